{
  "time_zone": "Europe/London",
  "zones": [
    {"name": "trunk", "minimum": 20, "lowest": 45, "full": 60},
    {"name": "old-town", "fed_by": ["trunk"], "minimum": 20, "lowest": 35, "full": 50},
    {"name": "hilltop", "fed_by": ["old-town"], "minimum": 15, "lowest": 30, "full": 45},
    {"name": "harbor", "fed_by": ["trunk"], "minimum": 20, "lowest": 25, "full": 40}
  ]
}
