{
  "profile": [
    {"depth": 0, "speed": 1500},
    {"depth": 100, "speed": 1500}
  ],
  "top_speed": 2,
  "beacons": [
    {"name": "A", "east": 0, "north": 0, "depth": 90},
    {"name": "B", "east": 1000, "north": 0, "depth": 90},
    {"name": "C", "east": 610, "north": 140, "depth": 90}
  ],
  "fixes": [
    {"name": "1", "time": 1800000000, "depth": 50, "pings": [
      {"beacon": "A", "seconds": 0.09797959},
      {"beacon": "B", "seconds": 0.60428102}
    ]},
    {"name": "2", "time": 1800000020, "depth": 50, "pings": [
      {"beacon": "A", "seconds": 0.11254629},
      {"beacon": "B", "seconds": 0.58442755},
      {"beacon": "C", "seconds": 0.32221456}
    ]},
    {"name": "3", "time": 1800000021.5, "depth": 50, "pings": [
      {"beacon": "A", "seconds": 0.08563488},
      {"beacon": "B", "seconds": 0.62414386},
      {"beacon": "C", "seconds": 0.36196992}
    ]}
  ]
}
