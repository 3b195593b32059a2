{
  "name": "Left in orbit",
  "lander": {
    "dry_kg": 785,
    "fuel_kg": 0.5,
    "reserve_kg": 0,
    "throttle": {"min_n": 800, "max_n": 3400},
    "specific_impulse_s": 310,
    "max_sink_m_s": 2,
    "max_ground_speed_m_s": 0.5
  },
  "start": {"short_of_site_m": 745000, "altitude_m": 30000, "forward_m_s": 1680},
  "phases": [
    {"name": "descent", "seconds": 900, "to": {"altitude_m": 10, "sink_m_s": 1}}
  ],
  "final_descent_m_s": 1,
  "diversion_floor_m": 5,
  "sites": [
    {"name": "Asha", "downrange_m": 0, "crossrange_m": 0, "radius_m": 30},
    {"name": "Bela", "downrange_m": 120, "crossrange_m": 90, "radius_m": 25}
  ]
}
