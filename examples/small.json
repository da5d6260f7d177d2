{
  "profile": [
    {"depth": 0, "speed": 1445},
    {"depth": 4, "speed": 1450},
    {"depth": 12, "speed": 1492},
    {"depth": 40, "speed": 1480},
    {"depth": 120, "speed": 1476}
  ],
  "beacons": [
    {"name": "A", "east": 0, "north": 0, "depth": 118},
    {"name": "B", "east": 1200, "north": 0, "depth": 112},
    {"name": "C", "east": 600, "north": 320, "depth": 115}
  ],
  "fixes": [
    {"name": "10:00", "depth": 6, "pings": [
      {"beacon": "A", "seconds": 0.342748},
      {"beacon": "B", "seconds": 0.498196},
      {"beacon": "C", "seconds": 0.173946}
    ]}
  ]
}
