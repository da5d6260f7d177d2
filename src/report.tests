import ./corrections { Position, Status }
import ./paths { Path }

fn ping_with(beacon: Str, status: Status, ranges: [F64]) -> PingReport {
  found = ranges.map(range => Path {
    range,
    across: 0.0,
    length: range,
    seconds: 0.5,
    degrees: 90.0,
    turns: 0,
    shallowest: 0.0,
    deepest: range,
  })

  PingReport { beacon, seconds: 0.5, status, is_too_short: false, paths: found }
}

fn fix_with(pings: [PingReport], positions: [Position] = []) -> FixReport {
  FixReport { name: "one", depth: 6.0, positions, pings, disagreements: [] }
}

test "up to three of a ping's ranges are printed, and more are summed up" {
  ranges = [10.0, 20.004, 30.126, 40.0]
  expect ranges_text(ping_with("A", :used, ranges[..3])) == "10.00 or 20.00 or 30.13"
  expect ranges_text(ping_with("A", :used, ranges)) == "10.00 to 40.00, by 4 paths"
}

test "a disagreement says which way the ping misses" {
  fix = fix_with(["A", "B", "C"].map(name => ping_with(name, :used, [10.0])))
  (metres_off, way) = each((2.5, "long"), (-2.5, "short"))
  item = Disagreement { ping: 1, against: [0, 2], position: 1, metres: metres_off }
  expect disagreement_text(fix, item)
    == "disagreement: ping 2 (B) is 2.50 m too {way} for position 2, from 1 (A), 3 (C)"
}

type Metres = Int where -9 <= it <= 9

test "both forms print each ping once with its status, and every position" (
  heard: List<(Bool, Status)>,
  places: List<(Metres, Metres)>,
) {
  pings = heard.map(((is_a, status)) => {
    ping_with(
      if is_a { "A" } else { "B" },
      status,
      if status == :no_direct_path { [] } else { [7.0] },
    )
  })

  found =
    places.map(((east, north)) => Position { east: F64(east), north: F64(north), misfits: [] })
  results = Report { fixes: [fix_with(pings, found)], maps: [] }
  expect json.decode<JsonReport>(results.as_json()) == JsonReport { fixes: results.fixes, maps: [] }

  lines = results.as_text().lines().map(line => line.words().list().join(" "))
  expect lines.filter(line => line.starts_with("position ")) == List.filled_by(places.size, at => {
    "position {at + 1}: east {places[at].0}.00, north {places[at].1}.00"
  })

  rows = lines.filter(line => line.contains(" 0.5 "))
  expect rows.size == pings.size
  for at, ping in pings {
    status = ping.status.name.replace("_", " ")
    expect rows[at].starts_with("{at + 1} {ping.beacon} 0.5 {status} ")
  }

  [used, bad, lost] = Status.all.map(kind => heard.count(item => item.1 == kind)) else panic("3")
  expect lines.last() == "Pings: {used} used, {bad} inconsistent, {lost} no direct path"
}
