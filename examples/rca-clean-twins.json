{
  "arm": { "speed_mm_per_s": 400, "acceleration_mm_per_s2": 250, "lift_s": 4, "lower_s": 4 },
  "load_mm": 0,
  "baths": [
    { "name": "Piranha", "position_mm": 700, "extra_tanks_mm": [1300], "shortest_s": 280, "longest_s": 330 },
    { "name": "Hot rinse", "position_mm": 1900, "shortest_s": 150, "longest_s": 240 },
    { "name": "SC-1", "position_mm": 2500, "extra_tanks_mm": [3100], "shortest_s": 270, "longest_s": 300 },
    { "name": "Rinse 1", "position_mm": 3700, "shortest_s": 120, "longest_s": 200 },
    { "name": "HF dip", "position_mm": 4300, "shortest_s": 30, "longest_s": 32 },
    { "name": "Rinse 2", "position_mm": 4900, "shortest_s": 120, "longest_s": 200 },
    { "name": "SC-2", "position_mm": 5500, "extra_tanks_mm": [6100], "shortest_s": 270, "longest_s": 300 },
    { "name": "Final rinse", "position_mm": 6700, "extra_tanks_mm": [7300], "shortest_s": 180, "longest_s": 300 }
  ],
  "unload_mm": 8000
}
