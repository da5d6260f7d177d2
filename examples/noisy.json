{
  "profile": [
    {"depth": 0, "speed": 1450},
    {"depth": 10, "speed": 1480},
    {"depth": 50, "speed": 1480.66},
    {"depth": 90, "speed": 1481.28},
    {"depth": 91, "speed": 1481.3},
    {"depth": 92, "speed": 1481.31},
    {"depth": 93, "speed": 1481.31},
    {"depth": 94, "speed": 1481.35},
    {"depth": 95, "speed": 1481.36},
    {"depth": 96, "speed": 1481.41},
    {"depth": 97, "speed": 1481.36},
    {"depth": 98, "speed": 1481.49},
    {"depth": 99, "speed": 1481.33},
    {"depth": 100, "speed": 1481.44}
  ],
  "thinning": 0.2,
  "beacons": [
    {"name": "A", "east": 0, "north": 0, "depth": 97},
    {"name": "B", "east": 700, "north": 0, "depth": 98},
    {"name": "C", "east": 300, "north": 900, "depth": 96}
  ],
  "fixes": [
    {"name": "0", "depth": 93, "pings": [
      {"beacon": "A", "seconds": 0.337538},
      {"beacon": "B", "seconds": 0.381881},
      {"beacon": "C", "seconds": 0.337535}
    ]}
  ]
}
