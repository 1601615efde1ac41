{
  "hours": 120,
  "daylight": {"from_hour": 6, "to_hour": 18},
  "groundings": [{"from_hour": 30, "to_hour": 40}],
  "sections": [
    {"name": "Homestead Gate", "km": 6},
    {"name": "Horse Paddock", "km": 7},
    {"name": "Windmill Flat", "km": 5.5},
    {"name": "Gidgee Creek", "km": 8},
    {"name": "Two Mile Bore", "km": 6.5},
    {"name": "Claypan", "km": 7},
    {"name": "Emu Crossing", "km": 5},
    {"name": "Mulga Run", "km": 9},
    {"name": "Red Ridge", "km": 6},
    {"name": "Dingo Gap", "km": 7.5},
    {"name": "Salt Lake", "km": 8},
    {"name": "Old Stockyard", "km": 5.5},
    {"name": "Spinifex Plain", "km": 9},
    {"name": "Camel Soak", "km": 6},
    {"name": "Breakaway", "km": 7},
    {"name": "Coolibah Bend", "km": 6.5},
    {"name": "Sandhill", "km": 8},
    {"name": "Lignum Swamp", "km": 5.5},
    {"name": "Ten Mile Tank", "km": 7},
    {"name": "Far Corner", "km": 6}
  ],
  "chargers_km": [0, 20, 45, 70, 95, 120],
  "drones": [
    {"name": "Kestrel", "speed_kmh": 70, "range_km": 60, "recharge_minutes": 40, "base_km": 0},
    {"name": "Galah", "speed_kmh": 45, "range_km": 35, "recharge_minutes": 45, "base_km": 20},
    {"name": "Brolga", "speed_kmh": 55, "range_km": 50, "recharge_minutes": 45, "base_km": 70, "lost_at_hour": 30},
    {"name": "Wedgie", "speed_kmh": 90, "range_km": 90, "recharge_minutes": 50, "base_km": 120}
  ],
  "radio": {"range_km": 1.5, "loss_percent": 20, "repeat_percent": 5},
  "damage": [
    {"what": "Top wire down", "km": 37.2, "hour": 3},
    {"what": "Camel push-through", "km": 93, "hour": 14.5},
    {"what": "Floodgate washed out", "km": 64.8, "hour": 31},
    {"what": "Dingo dig", "km": 128.4, "hour": 69}
  ]
}
