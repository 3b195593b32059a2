{
  "name": "No velocimeter",
  "lander": {
    "dry_kg": 785,
    "fuel_kg": 965,
    "reserve_kg": 25,
    "throttle": {"min_n": 800, "max_n": 3400},
    "specific_impulse_s": 310,
    "max_sink_m_s": 2.0,
    "max_ground_speed_m_s": 0.5
  },
  "start": {"short_of_site_m": 745000, "altitude_m": 30000, "forward_m_s": 1680},
  "phases": [
    {"name": "rough braking", "seconds": 680, "to": {"short_of_site_m": 31000, "altitude_m": 7400, "forward_m_s": 358, "sink_m_s": 61}},
    {"name": "fine braking", "seconds": 180, "to": {"altitude_m": 800}},
    {"name": "first hover", "seconds": 12, "to": {"altitude_m": 800}},
    {"name": "vertical descent", "seconds": 100, "to": {"altitude_m": 150}},
    {"name": "second hover", "seconds": 22, "to": {"altitude_m": 150}},
    {"name": "slow descent", "seconds": 55, "to": {"altitude_m": 10, "sink_m_s": 1}}
  ],
  "final_descent_m_s": 1,
  "diversion_floor_m": 5,
  "errors": {
    "start_position_m": 200,
    "start_velocity_m_s": 0.2,
    "thrust_percent": 1,
    "specific_impulse_percent": 0.3,
    "pointing_deg": 0.3,
    "fuel_gauge_kg": 2,
    "accelerometer_m_s2": {"bias": 0.0005, "noise": 0.01},
    "altimeter_m": {"bias": 0.3, "noise": 1, "below_m": 20000},
    "velocimeter_m_s": {"bias": 0.5, "below_m": 0},
    "terrain_camera_m": {"bias": 5, "noise": 10, "below_m": 7500},
    "hazard_camera": {"range_m": 100, "miss_chance": 0.02}
  },
  "sites": [
    {"name": "Asha", "downrange_m": 0, "crossrange_m": 0, "radius_m": 30, "hazards": [{"name": "a crater", "downrange_m": 4, "radius_m": 12, "visible_below_m": 200, "chance": 0.3}, {"name": "boulders", "crossrange_m": -6, "radius_m": 5, "visible_below_m": 40, "chance": 0.1}]},
    {"name": "Bela", "downrange_m": 120, "crossrange_m": 90, "radius_m": 25, "hazards": [{"name": "a steep slope", "radius_m": 8, "visible_below_m": 120, "chance": 0.15}]},
    {"name": "Charu", "downrange_m": -200, "crossrange_m": -570, "radius_m": 40},
    {"name": "Disha", "downrange_m": 3600, "crossrange_m": 1500, "radius_m": 100}
  ]
}
