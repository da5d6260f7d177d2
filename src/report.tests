import ./corrections { Position, Status }
import ./paths { Path }
import ./shadows { Shadow }

fn ping_with(beacon: Str, status: Status, ranges: [F64]) -> PingReport {
  found = ranges.map(range => Path {
    range,
    across: 0.0,
    length: range,
    seconds: 0.5,
    degrees: 90.0,
    turns: 0,
    shallowest: 0.0,
    deepest: range,
  })

  PingReport { beacon, seconds: 0.5, status, is_too_short: false, paths: found }
}

fn fix_with(pings: [PingReport], positions: [Position] = []) -> FixReport {
  FixReport { name: "one", depth: 6.0, positions, pings, disagreements: [] }
}

test "up to three of a ping's ranges are printed, and more are summed up" {
  ranges = [10.0, 20.004, 30.126, 40.0]
  expect ranges_text(ping_with("A", :used, ranges[..3])) == "10.00 or 20.00 or 30.13"
  expect ranges_text(ping_with("A", :used, ranges)) == "10.00 to 40.00, by 4 paths"
}

test "a disagreement says which way the ping misses" {
  fix = fix_with(["A", "B", "C"].map(name => ping_with(name, :used, [10.0])))
  (metres_off, way) = each((2.5, "long"), (-2.5, "short"))
  item = Disagreement { ping: 1, against: [0, 2], position: 1, metres: metres_off }
  expect disagreement_text(fix, item)
    == "disagreement: ping 2 (B) is 2.50 m too {way} for position 2, from 1 (A), 3 (C)"
}

test "a beacon's shadows are all listed, and one that ends says where" {
  lit = BeaconCoverage { beacon: "A", at: Point { east: 0.0, north: 0.0 }, shadows: [] }
  expect shadows_text(lit, 900.0) == "a direct path reaches the whole map"
  shadows = [Shadow { from: 100.0, to: 250.26 }, Shadow { from: 400.0, to: 900.0 }]
  expect shadows_text(BeaconCoverage { ..lit, shadows }, 900.0)
    == "no direct path from 100.0 m to 250.3 m, or from 400.0 m to past the map's edge"
}

type Metres = Int where -9 <= it <= 9

test "both forms print each ping once with its status, and every position" (
  heard: List<(Bool, Status)>,
  places: List<(Metres, Metres)>,
) {
  pings = heard.map(((is_a, status)) => {
    ping_with(
      if is_a { "A" } else { "B" },
      status,
      if status == :no_direct_path { [] } else { [7.0] },
    )
  })

  found =
    places.map(((east, north)) => Position { east: F64(east), north: F64(north), misfits: [] })
  results = Report { fixes: [fix_with(pings, found)], maps: [] }
  expect json.decode<Report>(results.as_json()) == results

  lines = results.as_text().lines().map(line => line.words().list().join(" "))
  expect lines.filter(line => line.starts_with("position ")) == List.filled_by(places.size, at => {
    "position {at + 1}: east {places[at].0}.00, north {places[at].1}.00"
  })

  rows = lines.filter(line => line.contains(" 0.5 "))
  expect rows.size == pings.size
  for at, ping in pings {
    status = ping.status.name.replace("_", " ")
    expect rows[at].starts_with("{at + 1} {ping.beacon} 0.5 {status} ")
  }

  [used, bad, lost] = Status.all.map(kind => heard.count(item => item.1 == kind)) else panic("3")
  expect lines.last() == "Pings: {used} used, {bad} inconsistent, {lost} no direct path"
}

test "any name can be read back from the table" (name: survey.Name) {
  rows = csv.rows(csv_table([FixReport { ..fix_with([]), name }]), ',')
  expect rows[1..] == [[name, "", "6", "", "", "", "", "", "", ""]]
}

test "the table leaves a name alone if it has no comma or double quote" {
  name = each(" a ", "a;b", "it's", "-1", "=1+1", "#1")
  expect csv_table([FixReport { ..fix_with([]), name }]) == "{csv_header}{name},,6,,,,,,,\n"
}

test "the table writes times and depths as JSON does, and places as the text does" {
  (number, written) = each((-0.0, "-0.0"), (1e-7, "1e-7"), (12.34567, "12.34567"))
  position = Position { east: -0.001, north: 6999999.996, misfits: [] }
  fix = FixReport { ..fix_with([], [position]), time: number, depth: number, track: :open }
  expect csv_table([fix]) == "{csv_header}one,{written},{written},0.00,7000000.00,open,,,,\n"
  full = Report { fixes: [fix], maps: [] }.as_json()
  expect full.contains("\"depth\":{written},") and full.contains("\"time\":{written},")
}
