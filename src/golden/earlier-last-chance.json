{
  "name": "An earlier last chance",
  "lander": {
    "dry_kg": 785,
    "fuel_kg": 61.8,
    "reserve_kg": 25,
    "throttle": {"min_n": 800, "max_n": 3400},
    "specific_impulse_s": 310,
    "max_sink_m_s": 2,
    "max_ground_speed_m_s": 0.5,
    "max_turn_deg_s": 12,
    "max_touchdown_tilt_deg": 10
  },
  "start": {"altitude_m": 100},
  "phases": [
    {"name": "hover", "seconds": 20, "to": {"altitude_m": 100}},
    {"name": "descent", "seconds": 45, "to": {"altitude_m": 10, "sink_m_s": 1}, "max_tilt_deg": 20}
  ],
  "final_descent_m_s": 1,
  "diversion_floor_m": 5,
  "sites": [
    {"name": "Asha", "downrange_m": 0, "crossrange_m": 0, "radius_m": 10, "hazards": [{"name": "boulders", "radius_m": 5, "visible_below_m": 30}]},
    {"name": "Bela", "downrange_m": 16, "crossrange_m": 12, "radius_m": 10}
  ]
}
