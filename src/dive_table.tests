import ./corrections { PingReport }
import ./report { Report }
import ./survey

const statuses: List<Status> = [:used, :no_direct_path, :used]

fn position_at(north: F64, ruled_out: Bool? = none) -> Position {
  Position { east: 0.0, north, misfits: [], ruled_out }
}

fn fix_with(positions: [Position], estimate: Estimate? = none) -> FixReport {
  pings = statuses.map(status => {
    PingReport { beacon: "A", seconds: 0.5, status, is_too_short: false, paths: [] }
  })

  FixReport { name: "one", depth: 6.0, positions, pings, disagreements: [], estimate }
}

test "a fix with no place still has a row, with its pings" {
  expect rows_of(fix_with([])) == [Row { place: :nowhere, pings: statuses }]
}

test "a position and its mirror image both have rows, and the pings are listed once" {
  (north, south) = (position_at(70.0), position_at(-70.0))
  expect rows_of(fix_with([north, south]))
    == [Row { place: :position(north), pings: statuses }, Row { place: :position(south) }]
}

test "a ruled-out position keeps its place in the order, but doesn't get the pings" {
  (mirror, settled) = (position_at(-70.0, true), position_at(70.0, false))
  expect rows_of(fix_with([mirror, settled]))
    == [Row { place: :position(mirror) }, Row { place: :position(settled), pings: statuses }]
}

test "a lost fix's estimate has the pings, and comes before its ruled-out positions" {
  echo = position_at(40.0, true)
  estimate = Estimate { east: 1.0, north: 2.0, within: 3.0 }
  expect rows_of(fix_with([echo], estimate))
    == [Row { place: :estimate(estimate), pings: statuses }, Row { place: :position(echo) }]
}

test "pings are numbered from 1, under their own status" {
  row = Row { place: :nowhere, pings: statuses }
  expect row.ping_numbers(:used) == [1, 3]
  expect row.ping_numbers(:inconsistent).is_empty()
  expect row.ping_numbers(:no_direct_path) == [2]
}

fn fix_without_pings(positions: [Position]) -> FixReport {
  FixReport { ..fix_with(positions), pings: [] }
}

test "any name can be read back from the table" (name: survey.Name) {
  rows = csv.rows(as_csv([FixReport { ..fix_without_pings([]), name }]), ',')
  expect rows[1..] == [[name, "", "6", "", "", "", "", "", "", ""]]
}

test "the table leaves a name alone if it has no comma or double quote" {
  name = each(" a ", "a;b", "it's", "-1", "=1+1", "#1")
  expect as_csv([FixReport { ..fix_without_pings([]), name }]) == "{csv_header}{name},,6,,,,,,,\n"
}

test "the table writes times and depths as JSON does, and places as the text does" {
  (number, written) = each((-0.0, "-0.0"), (1e-7, "1e-7"), (12.34567, "12.34567"))
  position = Position { east: -0.001, north: 6999999.996, misfits: [] }
  fix = FixReport { ..fix_without_pings([position]), time: number, depth: number, track: :open }
  expect as_csv([fix]) == "{csv_header}one,{written},{written},0.00,7000000.00,open,,,,\n"
  full = Report { fixes: [fix], maps: [] }.as_json()
  expect full.contains("\"depth\":{written},") and full.contains("\"time\":{written},")
}
