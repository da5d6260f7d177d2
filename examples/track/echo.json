{
  "profile": [
    {"depth": 0, "speed": 1500},
    {"depth": 100, "speed": 1500}
  ],
  "top_speed": 2,
  "beacons": [
    {"name": "A", "east": 0, "north": 0, "depth": 90},
    {"name": "B", "east": 1000, "north": 0, "depth": 90},
    {"name": "C", "east": 610, "north": 140, "depth": 90}
  ],
  "fixes": [
    {"name": "1", "time": 0, "depth": 50, "pings": [
      {"beacon": "A", "seconds": 0.09797959},
      {"beacon": "B", "seconds": 0.60428102}
    ]},
    {"name": "2", "time": 10, "depth": 50, "pings": [
      {"beacon": "A", "seconds": 0.10358893},
      {"beacon": "B", "seconds": 0.59633846},
      {"beacon": "C", "seconds": 0.33413504}
    ]},
    {"name": "3", "time": 20, "depth": 50, "pings": [
      {"beacon": "A", "seconds": 0.10949581},
      {"beacon": "B", "seconds": 0.58839745},
      {"beacon": "C", "seconds": 0.35285407}
    ]},
    {"name": "4", "time": 30, "depth": 50, "pings": [
      {"beacon": "A", "seconds": 0.11775681},
      {"beacon": "B", "seconds": 0.57781196},
      {"beacon": "C", "seconds": 0.31559468}
    ]}
  ]
}
