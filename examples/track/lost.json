{
  "profile": [
    {"depth": 0, "speed": 1500},
    {"depth": 100, "speed": 1500}
  ],
  "top_speed": 2,
  "beacons": [
    {"name": "A", "east": 0, "north": 0, "depth": 90},
    {"name": "B", "east": 1000, "north": 0, "depth": 90},
    {"name": "C", "east": 610, "north": 140, "depth": 90}
  ],
  "fixes": [
    {"name": "1", "time": 100, "depth": 50, "pings": [
      {"beacon": "A", "seconds": 0.09797959},
      {"beacon": "B", "seconds": 0.60428102},
      {"beacon": "C", "seconds": 0.34208511}
    ]},
    {"name": "2", "time": 104, "depth": 50, "pings": [
      {"beacon": "A", "seconds": 0.22978251},
      {"beacon": "B", "seconds": 0.4416132},
      {"beacon": "C", "seconds": 0.19379256}
    ]},
    {"name": "3", "time": 112.5, "depth": 50, "pings": [
      {"beacon": "A", "seconds": 0.10503968}
    ]},
    {"name": "4", "time": 120, "depth": 50, "pings": [
      {"beacon": "A", "seconds": 0.11367791},
      {"beacon": "B", "seconds": 0.58919003},
      {"beacon": "C", "seconds": 0.32571016}
    ]},
    {"name": "5", "time": 130, "depth": 50, "pings": []}
  ]
}
