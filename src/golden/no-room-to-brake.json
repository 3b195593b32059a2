{
  "name": "Too little room to brake",
  "lander": {
    "dry_kg": 785,
    "fuel_kg": 300,
    "reserve_kg": 25,
    "throttle": {"min_n": 1450, "max_n": 3400},
    "specific_impulse_s": 310,
    "max_sink_m_s": 2,
    "max_ground_speed_m_s": 0.5,
    "max_turn_deg_s": 20
  },
  "start": {"altitude_m": 60, "sink_m_s": 2},
  "phases": [
    {"name": "descent", "seconds": 25, "to": {"altitude_m": 1, "sink_m_s": 3}}
  ],
  "final_descent_m_s": 1,
  "diversion_floor_m": 0,
  "sites": [
    {"name": "Asha", "downrange_m": 0, "crossrange_m": 0, "radius_m": 10, "hazards": [{"name": "boulders", "radius_m": 5, "visible_below_m": 50}]},
    {"name": "Bela", "downrange_m": 30, "crossrange_m": 0, "radius_m": 10}
  ]
}
