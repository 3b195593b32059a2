{
  "name": "A wide crater",
  "lander": {
    "dry_kg": 785,
    "fuel_kg": 110,
    "reserve_kg": 25,
    "throttle": {"min_n": 800, "max_n": 3400},
    "specific_impulse_s": 310,
    "max_sink_m_s": 2,
    "max_ground_speed_m_s": 0.5,
    "max_touchdown_tilt_deg": 10
  },
  "start": {"altitude_m": 150},
  "phases": [
    {"name": "descent", "seconds": 55, "to": {"altitude_m": 10, "sink_m_s": 1}}
  ],
  "final_descent_m_s": 1,
  "diversion_floor_m": 5,
  "sites": [
    {"name": "Asha", "downrange_m": 0, "crossrange_m": 0, "radius_m": 30, "hazards": [{"name": "a crater", "radius_m": 126, "visible_below_m": 120}]},
    {"name": "Bela", "downrange_m": 120, "crossrange_m": 90, "radius_m": 25},
    {"name": "Charu", "downrange_m": -200, "crossrange_m": -570, "radius_m": 40}
  ]
}
