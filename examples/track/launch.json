{
  "profile": [
    {"depth": 0, "speed": 1500},
    {"depth": 100, "speed": 1500}
  ],
  "top_speed": 2,
  "launch": {"time": 0, "east": 90, "north": 60},
  "beacons": [
    {"name": "A", "east": 0, "north": 0, "depth": 90},
    {"name": "B", "east": 1000, "north": 0, "depth": 90}
  ],
  "fixes": [
    {"name": "1", "time": 10, "depth": 20, "pings": [
      {"beacon": "A", "seconds": 0.09380832},
      {"beacon": "B", "seconds": 0.60361872}
    ]},
    {"name": "2", "time": 20, "depth": 40, "pings": [
      {"beacon": "A", "seconds": 0.09924661},
      {"beacon": "B", "seconds": 0.58846778}
    ]},
    {"name": "3", "time": 30, "depth": 40, "pings": [
      {"beacon": "A", "seconds": 0.10954451},
      {"beacon": "B", "seconds": 0.57619441}
    ]}
  ]
}
