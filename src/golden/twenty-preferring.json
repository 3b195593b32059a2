{
  "name": "Twenty trials",
  "lander": {
    "dry_kg": 785,
    "fuel_kg": 100,
    "reserve_kg": 25,
    "throttle": {"min_n": 800, "max_n": 3400},
    "specific_impulse_s": 310,
    "max_sink_m_s": 2,
    "max_ground_speed_m_s": 0.5
  },
  "start": {"altitude_m": 150},
  "phases": [
    {"name": "hover", "seconds": 12, "to": {"altitude_m": 150}},
    {"name": "descent", "seconds": 55, "to": {"altitude_m": 10, "sink_m_s": 1}}
  ],
  "final_descent_m_s": 1,
  "diversion_floor_m": 5,
  "preferred_site": "Charu",
  "sites": [
    {"name": "Asha", "downrange_m": 0, "crossrange_m": 0, "radius_m": 30, "hazards": [{"name": "a crater", "radius_m": 12, "visible_below_m": 200, "chance": 0.5}]},
    {"name": "Bela", "downrange_m": 80, "crossrange_m": 60, "radius_m": 25},
    {"name": "Charu", "downrange_m": -120, "crossrange_m": -160, "radius_m": 25}
  ],
  "errors": {
    "thrust_percent": 1,
    "fuel_gauge_kg": 1,
    "altimeter_m": {"bias": 0.3, "noise": 0.5},
    "velocimeter_m_s": {"bias": 0.02, "noise": 0.05},
    "terrain_camera_m": {"bias": 2, "noise": 2}
  }
}
