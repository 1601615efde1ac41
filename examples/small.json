{
  "hours": 8,
  "sections": [
    {"name": "Gate", "km": 10},
    {"name": "Bore", "km": 10},
    {"name": "Creek", "km": 10}
  ],
  "chargers_km": [0, 30],
  "radio": {"range_km": 1},
  "drones": [
    {"name": "Kestrel", "speed_kmh": 45, "range_km": 60, "recharge_minutes": 30, "base_km": 0},
    {"name": "Galah", "speed_kmh": 90, "range_km": 60, "recharge_minutes": 30, "base_km": 30,
     "lost_at_hour": 3}
  ],
  "damage": [{"what": "Wire down", "km": 25, "hour": 1}]
}
