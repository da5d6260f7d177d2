// Writes the surveys that several modules' tests share, as JSON.
import json

// A beacon's east, north and depth.
pub type Station = (F64, F64, F64)

pub const lone_beacon: List<Station> = [(0.0, 0.0, 60.0)]

// Beacons A to D, on the corners of a square.
pub fn square(side: F64, depth: F64) -> List<Station> {
  [(0.0, 0.0, depth), (side, 0.0, depth), (0.0, side, depth), (side, side, depth)]
}

pub const deep_cast: List<(F64, F64)> = [
  (0.0, 1470.0),
  (20.0, 1480.0),
  (40.0, 1480.5),
  (60.0, 1481.1),
  (100.0, 1482.0),
  (120.0, 1490.0),
  (150.0, 1470.0),
]

// The beacons are named from A on. `settings` has any other fields, as in `"top_speed": 2`.
pub fn survey_of(
  beacons: [Station],
  fixes: [Text],
  settings: Str = "",
  profile: [(F64, F64)] = [(0.0, 1500.0), (100.0, 1500.0)],
) -> Text {
  listed = List.filled_by(beacons.size, i => {
    (east, north, depth) = beacons[i]
    """
      \{"name": "{"ABCD"[i..i + 1]}", "east": {east}, "north": {north}, "depth": {depth}}
      """
  })

  others = if settings.is_empty() { "" } else { "{settings}," }
  """
    \{"profile": {profile_json(profile)}, {others}
     "beacons": [{listed.join(",")}], "fixes": [{fixes.join(",")}]}
    """
}

// Each point is a depth and a speed.
pub fn profile_json(points: [(F64, F64)]) -> Text {
  items = points.map(((depth, speed)) => "\{\"depth\":{depth},\"speed\":{speed}}")
  "[{items.join(",")}]"
}

// Each of `heard` is a beacon's name and a travel time.
pub fn fix_json(name: Text, time: F64?, depth: F64, heard: [(Str, F64)]) -> Text {
  pings = heard.map(((beacon, seconds)) => "\{\"beacon\": \"{beacon}\", \"seconds\": {seconds}}")
  timed = time.map(seconds => "\"time\": {seconds},") else ""
  """
    \{"name": {json.encode(name)}, {timed} "depth": {depth}, "pings": [{pings.join(",")}]}
    """
}

// One ping from each beacon, in their order.
pub fn in_turn(times: [F64]) -> List<(Str, F64)> {
  List.filled_by(times.size, i => ("ABCD"[i..i + 1], times[i]))
}
