{
  "name": "Still leaning",
  "lander": {
    "dry_kg": 785,
    "fuel_kg": 100,
    "reserve_kg": 25,
    "throttle": {"min_n": 800, "max_n": 3400},
    "specific_impulse_s": 310,
    "max_sink_m_s": 2,
    "max_ground_speed_m_s": 0.5,
    "max_turn_deg_s": 4,
    "max_touchdown_tilt_deg": 4
  },
  "start": {"altitude_m": 20, "short_of_site_m": 15, "forward_m_s": 3, "sink_m_s": 2.5},
  "phases": [
    {"name": "approach", "seconds": 10, "to": {"altitude_m": 0.6, "sink_m_s": 1}}
  ],
  "final_descent_m_s": 1,
  "diversion_floor_m": 0,
  "sites": [
    {"name": "Asha", "downrange_m": 0, "crossrange_m": 0, "radius_m": 30}
  ],
  "errors": {"thrust_percent": 1}
}
