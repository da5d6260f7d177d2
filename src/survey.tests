const valid = """
  \{"profile": [\{"depth": 0, "speed": 1450}, \{"depth": 100, "speed": 1490}],
   "beacons": [\{"name": "A", "east": 0, "north": 5, "depth": 100},
               \{"name": "Bø", "east": 300, "north": 0, "depth": 90}],
   "fixes": [\{"name": "one", "depth": 20, "pings": [\{"beacon": "Bø", "seconds": 0.2}]}]}
  """

fn refusal(old_text: Str, new_text: Str) -> Text {
  _ = parse(valid.replace(old_text, new_text)) catch e { return e.message }
  "accepted"
}

test "a survey is read, with its defaults" {
  read_survey = parse(valid)
  expect read_survey.tolerance == 1.0 and read_survey.sea.seabed() == 100.0
  expect read_survey.beacon(read_survey.fixes[0].pings[0]).east == 300.0
}

test "a number that's out of range is refused, by its place" {
  expect refusal("1490", "1.49") == "profile[1].speed: must be from 1000 to 2000 metres a second"
  expect refusal("0.2", each("0", "-1", "200"))
    == "fixes[0].pings[0].seconds: must be above 0 and at most 150 seconds"
  expect refusal(`"depth": 20`, `"depth": -1`) == "fixes[0].depth: must be from 0 to 11000 metres"
  expect refusal("300", each("1e8", "1e999", `"NaN"`)).starts_with("beacons[1].east: ")
  expect refusal(`"fixes"`, `"tolerance": 0, "fixes"`)
    == "tolerance: must be from 0.01 to 1000 metres"
}

test "thinning has to be from 0.01 to 10" {
  expect refusal(`"fixes"`, `"thinning": ` + each("0.01", "10") + `, "fixes"`) == "accepted"
  expect refusal(`"fixes"`, `"thinning": ` + each("0", "-1", "0.0099", "10.001") + `, "fixes"`)
    == "thinning: must be from 0.01 to 10 metres a second"
}

test "a profile is only thinned if the survey asks, and is checked first" {
  straight = valid.replace(`1450},`, `1450}, {"depth": 50, "speed": 1470},`)
  expect parse(straight).sea.samples.size == 3 and parse(straight).thinned is none
  asking = straight.replace(`"fixes"`, `"thinning": 0.5, "fixes"`)
  expect parse(asking).sea == parse(valid).sea
  expect parse(asking).thinned == Thinned { measured: 3, within: 0.5 }
  expect refusal(valid, asking.replace(`"depth": 50`, `"depth": 100`))
    == "profile: has two speeds at the same depth"
}

// A survey with these settings, and a fix at each time. An empty time is left out.
fn timed_refusal(settings: Str, times: [Str]) -> Text {
  fixes = times.map(time => {
    field = if time.is_empty() { "" } else { `"time": ` + time + ", " }
    `{"name": "x", ` + field + `"depth": 20, "pings": []}`
  })

  refusal(valid, valid.cut_text(`"fixes"`).0 + settings + `"fixes": [` + fixes.join(", ") + "]}")
}

const tracked = `"top_speed": 2, `

fn launch_at(time: Str, east: Str = "0") -> Text {
  `"launch": {"time": ` + time + `, "east": ` + east + `, "north": 0}, `
}

test "top_speed has to be from 0.01 to 100" {
  expect timed_refusal(`"top_speed": ` + each("0.01", "100") + ", ", []) == "accepted"
  expect timed_refusal(`"top_speed": ` + each("0", "-1", "0.0099", "100.01") + ", ", [])
    == "top_speed: must be from 0.01 to 100 metres a second"
}

test "a time has to be in range, with or without top_speed" {
  settings = each("", tracked)
  expect timed_refusal(settings, ["0", "1e10"]) == "accepted"
  expect timed_refusal(settings, ["0", each("-0.1", "10000000000.1")])
    == "fixes[1].time: must be from 0 to 10000000000 seconds"
}

test "only with top_speed does each fix need a time, later than the one before" {
  expect timed_refusal("", ["20", "", "5", "5"]) == "accepted"
  expect timed_refusal(tracked, [""]) == "fixes[0].time: is needed with top_speed"
  expect timed_refusal(tracked, ["1", "2", ""]) == "fixes[2].time: is needed with top_speed"
  expect timed_refusal(tracked, ["1", "10", each("10", "9.5")])
    == "fixes[2].time: must be later than the fix before, at 10 s"
}

test "a launch needs top_speed, and can't be later than the first fix" {
  expect timed_refusal(launch_at("0"), ["10"]) == "launch: needs top_speed"
  expect timed_refusal(tracked + launch_at(each("0", "10")), ["10", "20"]) == "accepted"
  expect timed_refusal(tracked + launch_at("1e10"), []) == "accepted"
  expect timed_refusal(tracked + launch_at("10.5"), ["10", "20"])
    == "launch.time: can't be later than the first fix, at 10 s"
}

test "a launch has a time and a place, in the usual ranges" {
  expect timed_refusal(tracked + launch_at("-1"), [])
    == "launch.time: must be from 0 to 10000000000 seconds"
  expect timed_refusal(tracked + launch_at("0", "1e8"), [])
    == "launch.east: must be within 10000 km of the origin"
  expect timed_refusal(tracked + `"launch": {"time": 0, "east": 0}, `, [])
    == "launch.north: is needed"
  expect timed_refusal(tracked + launch_at("0", `0, "depth": 0`), []).starts_with("launch.depth: ")
}

test "nothing may lie under the seabed" {
  expect refusal(`"depth": 20`, `"depth": 101`)
    == "fixes[0].depth: 101 m is below the seabed, at 100 m"
  expect refusal(`"fixes"`, `"seabed": 95, "fixes"`)
    == "beacons[0].depth: 100 m is below the seabed, at 95 m"
  expect refusal(`"fixes"`, `"seabed": 99.999, "fixes"`)
    == "beacons[0].depth: 100 m is below the seabed, at 99.999 m"
  expect refusal(`"fixes"`, `"seabed": 101, "fixes"`)
    == "profile: needs a speed at or below the seabed"
}

test "names have to be known, distinct and printable" {
  expect refusal(`"beacon": "Bø"`, `"beacon": "C"`)
    == "fixes[0].pings[0].beacon: no beacon is named C"
  expect refusal(`"A"`, `"Bø"`) == "beacons[1].name: another beacon is named Bø"
  expect refusal("one", each(" ", `a\nb`, `\u001b[2J`))
    == "fixes[0].name: must be printable and not blank"
}

test "a survey needs a beacon" {
  empty = valid.cut_text(`"beacons"`).0 + `"beacons": [], "fixes": []}`
  expect refusal(valid, empty) == "beacons: needs at least one"
}

test "a misspelled or missing field is refused" {
  expect refusal(`"fixes"`, `"tolerence": 5, "fixes"`).starts_with("tolerence: ")
  expect refusal(`"depth": 20, `, "") == "fixes[0].depth: is needed"
}

test "a syntax error gives its line" {
  expect refusal(`"east": 300,`, `"east": 300`).starts_with("line 3: ")
}

test "damaged input is read or refused, without a panic" (position: u16, new_byte: u8?) {
  var input = copy valid.bytes
  index = Int(position) % input.size
  if new_byte is some(byte) { input[index] = byte } else { input.truncate(index) }
  _ = parse(input) catch e { expect not e.message.is_empty() }
}
