{
  "name": "Held upright",
  "lander": {
    "dry_kg": 785,
    "fuel_kg": 100,
    "reserve_kg": 25,
    "throttle": {"min_n": 400, "max_n": 3400},
    "specific_impulse_s": 310,
    "max_sink_m_s": 2,
    "max_ground_speed_m_s": 0.5
  },
  "start": {"altitude_m": 150, "short_of_site_m": 150, "forward_m_s": 12},
  "phases": [
    {"name": "drop", "seconds": 8, "to": {"altitude_m": 115, "short_of_site_m": 60, "forward_m_s": 10, "sink_m_s": 4}, "max_tilt_deg": 25},
    {"name": "approach", "seconds": 10, "to": {"altitude_m": 90, "sink_m_s": 3}, "max_tilt_deg": 15},
    {"name": "descent", "seconds": 30, "to": {"altitude_m": 8, "sink_m_s": 1}, "max_tilt_deg": 5}
  ],
  "final_descent_m_s": 1,
  "diversion_floor_m": 0,
  "sites": [
    {"name": "Asha", "downrange_m": 0, "crossrange_m": 0, "radius_m": 30}
  ]
}
