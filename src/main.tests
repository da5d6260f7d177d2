// These tests run the real main, and the real C code, on a simulated machine.
import json
import server/scenarios { CommandResult, run_command }
import ./sample_surveys { Station, fix_json, in_turn, profile_json, square, survey_of }

const example: Str = embed "../examples/fjord.json"
const example_report: Str = embed "../examples/fjord.txt"
const noisy: Str = embed "../examples/noisy.json"
const noisy_report: Str = embed "../examples/noisy.txt"
const unthinned_report: Str = embed "../examples/noisy-unthinned.txt"

fn with_tool(scene: fn()) {
  scenarios.run(main, autostart: false, files: [("fjord.json", example)], scene)
}

// The example's times were worked out separately, for a robot at (750, 420) and then (300, -200).
test "the example's report, from a file or from standard input" with scenarios {
  with_tool(() => {
    expect run_command("fjord.json") == CommandResult { stdout: example_report }
    expect run_command("-", input: example) == CommandResult { stdout: example_report }
  })
}

test "JSON has the same positions and pings" with scenarios {
  with_tool(() => {
    output = json.parse(run_command("--json fjord.json").stdout)
    first = output.at("fixes").item(0)
    second = output.at("fixes").item(1)
    expect first.at("positions").item(0).at("east").float().is_near(750.0, 0.01)
    expect first.at("disagreements").item(0).at("ping").int() == 3
    expect second.at("positions").items().count() == 2
    expect second.at("pings").items().map(ping => copy ping.at("status").text())
      == ["used", "used", "no_direct_path"]
  })
}

test "other depths can be mapped, down to the seabed" with scenarios {
  with_tool(() => {
    arguments = "--json --map-depth 2 --map-depth 120 --map-margin 0 fjord.json"
    output = json.parse(run_command(arguments).stdout)
    expect output.at("maps").items().map(drawn => drawn.at("depth").float()) == [2.0, 120.0]
    expect output.at("maps").item(0).at("grid").at("cell").float() == 40.0
    expect run_command("--map-depth 121 fjord.json") == CommandResult {
      exit_code: 1,
      stderr: "bent-sound: --map-depth: 121 m is below the seabed, at 120 m\n",
    }

    expect run_command("--map-margin -1 fjord.json").exit_code == 2
  })
}

test "a survey with no fixes is only mapped at a depth that's asked for" with scenarios {
  with_tool(() => {
    plan = example.cut_text(`"fixes"`).0 + `"fixes": []}`
    totals = "Pings: 0 used, 0 inconsistent, 0 no direct path\n"
    expect run_command("-", input: plan) == CommandResult { stdout: totals }
    expect run_command("--map-depth 6 -", input: plan).stdout.contains("Coverage at depth 6 m")
  })
}

test "a fix with no position says why" with scenarios {
  with_tool(() => {
    apart = run_command("-", input: example.replace("0.433175", "0.1")).stdout
    expect apart.contains("Fix 10:15, at depth 6 m: no position, as the ranges don't meet\n")
    expect apart.contains("disagreement: the rings of pings 1 (A) and 2 (B) are 436.")
    early = run_command("-", input: example.replace("0.433175", "0.01")).stdout
    expect early.contains("no position, as too few beacons give a range\n")
    expect early.contains("no direct path  none: quicker than the vertical path\n")
  })
}

test "a bad survey exits with 1, and a missing file or a bad option with 2" with scenarios {
  with_tool(() => {
    expect run_command("-", input: example.replace("118", "121")) == CommandResult {
      exit_code: 1,
      stderr: "bent-sound: beacons[0].depth: 121 m is below the seabed, at 120 m\n",
    }

    expect run_command("x")
      == CommandResult { exit_code: 2, stderr: "bent-sound: \"x\": no such file or folder\n" }
    expect run_command("--fast fjord.json").exit_code == 2
  })
}

test "thinning takes away the shadows that noise casts" with scenarios {
  with_tool(() => {
    expect run_command("--map-margin 0 -", input: noisy) == CommandResult { stdout: noisy_report }
    unthinned = noisy.replace(`"thinning": 0.2,`, "")
    expect run_command("--map-margin 0 -", input: unthinned)
      == CommandResult { stdout: unthinned_report }
    expect run_command("--json -", input: unthinned).stdout.starts_with(`{"fixes":`)
  })
}

const lone_beacon: List<Station> = [(0.0, 0.0, 60.0)]

fn expect_kept(points: [(F64, F64)], settings: Str, kept: [(F64, F64)]) {
  stdout = `{"profile":` + profile_json(kept) + `,"fixes":[],"maps":[]}` + "\n"
  expect run_command("--json -", input: survey_of(lone_beacon, [], settings, points))
    == CommandResult { stdout }
}

const deep_cast: List<(F64, F64)> = [
  (0.0, 1470.0),
  (20.0, 1480.0),
  (40.0, 1480.5),
  (60.0, 1481.1),
  (100.0, 1482.0),
  (120.0, 1490.0),
  (150.0, 1470.0),
]

test "JSON begins with the kept speeds, from the surface down to the seabed" with scenarios {
  with_tool(() => {
    expect_kept(
      [
        (64.0, 1481.0),
        (0.0, 1446.0),
        (8.0, 1480.0),
        (2.0, 1446.5),
        (4.0, 1446.5),
        (128.0, 1482.0),
        (96.0, 1481.75),
        (36.0, 1480.5),
      ],
      `"thinning": 0.25`,
      [(0.0, 1446.0), (4.0, 1446.5), (8.0, 1480.0), (96.0, 1481.75), (128.0, 1482.0)],
    )
    expect_kept(
      [(0.0, 1480.0), (16.0, 1481.0), (32.0, 1481.0), (64.0, 1480.0)],
      `"thinning": 0.5`,
      [(0.0, 1480.0), (16.0, 1481.0), (64.0, 1480.0)],
    )
    expect_kept(deep_cast, `"seabed": 110, "thinning": 0.3`, [
      (0.0, 1470.0),
      (20.0, 1480.0),
      (100.0, 1482.0),
      (110.0, 1486.0),
    ])
  })
}

test "text begins with the counts of speeds down to the seabed, even if all are kept"
    with scenarios {
  with_tool(() => {
    totals = "Pings: 0 used, 0 inconsistent, 0 no direct path\n"
    expect run_command(
      "-",
      input: survey_of(lone_beacon, [], `"seabed": 110, "thinning": 10`, deep_cast),
    ) == CommandResult { stdout: "Profile: thinned from 6 speeds to 2, within 10 m/s\n\n{totals}" }
    ends = [(0.0, 1480.0), (64.0, 1481.0)]
    expect run_command("-", input: survey_of(lone_beacon, [], `"thinning": 0.01`, ends))
      == CommandResult {
        stdout: "Profile: thinned from 2 speeds to 2, within 0.01 m/s\n\n{totals}",
      }

    expect run_command("-", input: survey_of(lone_beacon, [], `"thinning": 0`, ends))
      == CommandResult {
        exit_code: 1,
        stderr: "bent-sound: thinning: must be from 0.01 to 10 metres a second\n",
      }
  })
}

// These seabeds lie on a sample, and between two, where the speed takes every digit of a float.
test "the reported profile gives the same fixes and maps, without thinning" with scenarios {
  with_tool(() => {
    seabed = each("100", "99.3337", "98.0005")
    rest = `, "seabed": ` + seabed + `, "beacons"` + (noisy.cut_text(`"beacons"`).1 else "")
    measured = noisy.cut_text(`"thinning"`).0 + `"thinning": ` + each("0.03", "0.2") + rest
    first = run_command("--json -", input: measured).stdout
    (profile, some(results)) = first.cut_text(`,"fixes"`) else panic("the profile comes first")
    expect run_command("--json -", input: profile + rest)
      == CommandResult { stdout: `{"fixes"` + results }
  })
}

const track_examples = embed "../examples/track/"

fn track_example(name: Str) -> Text {
  file = track_examples.first_where(item => item.0 == name) else panic("no such example")
  file.1.utf8_lossy()
}

test "the tracks' reports, and that of a survey with times but no top speed" with scenarios {
  with_tool(() => {
    name = each("echo", "lost", "launch", "no-top-speed")
    expect run_command("--map-margin 0 -", input: track_example("{name}.json"))
      == CommandResult { stdout: track_example("{name}.txt") }
  })
}

test "without its launch, a track and its mirror image both stay open" with scenarios {
  with_tool(() => {
    input =
      track_example("launch.json").replace(`"launch": {"time": 0, "east": 90, "north": 60},`, "")
    expect run_command("--map-margin 0 -", input: input)
      == CommandResult { stdout: track_example("no-launch.txt") }
  })
}

test "JSON ends each position and each fix with the track's fields" with scenarios {
  with_tool(() => {
    expect run_command("--json --map-margin 0 -", input: track_example("tie.json"))
      == CommandResult { stdout: track_example("tie-report.json") }

    lost = run_command("--json -", input: track_example("lost.json")).stdout
    expect lost.contains(`"time":104,"track":"lost","estimate":{"east":104.`)
    expect lost.contains(`"time":130,"track":"lost"}],"maps"`)
    output = json.parse(lost)
    estimate = output.at("fixes").item(1).at("estimate")
    expect ["east", "north", "within"].map(name => estimate.at(name).float().round_to(2))
      == [104.8, 102.0, 15.2]
  })
}

test "without top_speed, times change nothing in either report" with scenarios {
  with_tool(() => {
    timed = example.replace(`"pings"`, `"time": 7, "pings"`)
    arguments = each("-", "--json -")
    expect run_command(arguments, input: timed) == run_command(arguments, input: example)
    expect not run_command(arguments, input: timed).stdout.contains(each("ruled", "track"))
  })
}

test "the track has its totals even with no fixes" with scenarios {
  with_tool(() => {
    plan = survey_of(lone_beacon, [], `"top_speed": 2`, deep_cast)
    expect run_command("-", input: plan).stdout
      == "Pings: 0 used, 0 inconsistent, 0 no direct path\nTrack: 0 settled, 0 open, 0 lost\n"
    expect run_command("--json -", input: plan).stdout == `{"fixes":[],"maps":[]}` + "\n"
  })
}

test "a repeated time or a late launch exits with 1, and names the field" with scenarios {
  with_tool(() => {
    (was, now, message) = each(
      (`"time": 20`, `"time": 10`, "fixes[1].time: must be later than the fix before, at 10 s"),
      (`"time": 0`, `"time": 11`, "launch.time: can't be later than the first fix, at 10 s"),
    )
    expect run_command("-", input: track_example("launch.json").replace(was, now))
      == CommandResult { exit_code: 1, stderr: "bent-sound: {message}\n" }
  })
}

const csv_header = "fix,time,depth,east,north,track,within,used,inconsistent,no_direct_path\n"

fn expect_table(input: Str, rows: [Str]) {
  stdout = csv_header + rows.map(row => "{row}\n").join("")
  expect run_command("--csv -", input: input) == CommandResult { stdout }
}

const corners: List<Station> = square(400.0, 90.0)

test "the table has the fixes in order, even if a name repeats" with scenarios {
  with_tool(() => {
    fixes = [
      fix_json("start", none, 50.0, [("A", 0.1074968), ("B", 0.2170509), ("C", 0.2)]),
      fix_json("line 1", none, 12.5, [("A", 0.151249), ("B", 0.3265112), ("C", 0.1386788)]),
      fix_json("start", none, 0.0, [("A", 0.116619), ("B", 0.291053), ("C", 0.1771377)]),
    ]

    expect_table(survey_of(corners, fixes), [
      "start,,50,100.00,120.00,,,1 2 3,,",
      "line 1,,12.5,-35.50,210.25,,,1 2 3,,",
      "start,,0,0.00,150.00,,,1 2 3,,",
    ])
  })
}

test "the table has each ping under its status, and no times without top_speed" with scenarios {
  with_tool(() => {
    mixed = [("A", 0.1074968), ("B", 0.2170509), ("C", 0.2266667), ("D", 0.2748737), ("A", 0.001)]
    fixes = [
      fix_json("1", 10.0, 50.0, mixed),
      fix_json("2", 20.0, 50.0, [("B", 0.2170509)]),
      fix_json("3", 30.0, 50.0, []),
      fix_json("4", 40.0, 50.0, [("A", 0.05), ("B", 0.05)]),
    ]

    expect_table(survey_of(corners, fixes), [
      "1,,50,100.00,120.00,,,1 2 4,3,5",
      "2,,50,,,,,1,,",
      "3,,50,,,,,,,",
      "4,,50,,,,,,1 2,",
    ])
  })
}

const at_100_100: List<(Str, F64)> = [("A", 0.0979796), ("B", 0.2124984), ("C", 0.2124984)]

test "the table has the track's times, states and estimates" with scenarios {
  with_tool(() => {
    fixes = [
      fix_json("1", 1799999996.0, 50.0, [("A", 0.0957427)]),
      fix_json("2", 1800000000.0, 50.0, at_100_100),
      fix_json("3", 1800000004.0, 50.5, [("C", 0.2122779)]),
      fix_json("4", 1800000010.0, 51.0, [("A", 0.1055988), ("B", 0.2060097), ("C", 0.2119644)]),
      fix_json("5", 1800000012.5, 51.0, []),
    ]

    expect_table(survey_of(corners, fixes, `"top_speed": 2`), [
      "1,1799999996,50,,,lost,,1,,",
      "2,1800000000,50,100.00,100.00,settled,,1 2 3,,",
      "3,1800000004,50.5,104.80,102.00,lost,15.20,1,,",
      "4,1800000010,51,112.00,105.00,settled,,1 2 3,,",
      "5,1800000012.5,51,,,lost,,,,",
    ])
  })
}

test "the table quotes names, and gives an open fix's position" with scenarios {
  with_tool(() => {
    fixes = [
      fix_json("Sørfjord, west", 0.0, 50.0, at_100_100),
      fix_json(`the "Hole"`, 5.0, 50.0, [("A", 0.2251913), ("B", 0.1231079), ("C", 0.2617038)]),
    ]

    expect_table(survey_of(corners, fixes, `"top_speed": 2`), [
      `"Sørfjord, west",0,50,100.00,100.00,open,,1 2 3,,`,
      `"the ""Hole""",5,50,300.00,150.00,open,,1 2 3,,`,
    ])
  })
}

test "the table has no profile or totals, and only its header if there are no fixes"
    with scenarios {
  with_tool(() => {
    expect_table(noisy, ["0,,93,300.00,400.00,,,1 2 3,,"])
    expect_table(survey_of(corners, [], each("", `"top_speed": 2`)), [])
  })
}

test "the table has both of two possible positions, and their pings once" with scenarios {
  with_tool(() => {
    expect_table(example, [
      "10:00,,6,750.00,420.00,,,1 2 3,4,",
      "10:15,,6,300.00,-200.00,,,1 2,,3",
      "10:15,,6,300.00,200.00,,,,,",
    ])
  })
}

test "the table marks a ruled-out position, after its lost fix's estimate" with scenarios {
  with_tool(() => {
    expect_table(track_example("lost.json"), [
      "1,100,50,100.00,100.00,settled,,1 2 3,,",
      "2,104,50,104.80,102.00,lost,15.20,,1 2 3,",
      "2,104,50,340.00,40.00,ruled_out,,,,",
      "3,112.5,50,115.00,106.25,lost,26.75,1,,",
      "4,120,50,124.00,110.00,settled,,1 2 3,,",
      "5,130,50,,,lost,,,,",
    ])
  })
}

test "--csv with JSON or a map is a bad option, and the message names both" with scenarios {
  with_tool(() => {
    other = each("--json", "--map-depth 121", "--map-margin 0")
    stderr = "bent-sound: --csv can't be used with {other.cut(' ').0} (see --help)\n"
    expect run_command(each("--csv {other} fjord.json", "{other} --csv fjord.json"))
      == CommandResult { exit_code: 2, stderr }
  })
}

test "--csv is in the help, and changes no other failure" with scenarios {
  with_tool(() => {
    expect run_command("--help").stdout.contains("  --csv ")
    file = each("-", "missing.json")
    expect run_command("--csv {file}", input: "[]") == run_command(file, input: "[]")
  })
}

const nearly_in_line: List<Station> = [
  (0.0, -0.39, 90.0),
  (152.0, -0.15, 90.0),
  (452.0, -0.46, 100.0),
  (725.0, 0.7, 90.0),
]

test "both best fits are given near a line of beacons, and a launch settles which" with scenarios {
  with_tool(() => {
    heard = in_turn([0.863408, 0.762926, 0.562444, 0.38109])
    fix = fix_json("f", 1.0, 50.0, heard)
    expect_table(survey_of(nearly_in_line, [fix]), [
      "f,,50,1294.66,-20.46,,,1 2 3 4,,",
      "f,,50,1294.74,16.80,,,,,",
    ])

    launch = `"top_speed": 2, "launch": {"time": 0, "east": 1295, "north": 17}`
    expect_table(survey_of(nearly_in_line, [fix], launch), [
      "f,1,50,1294.66,-20.46,ruled_out,,,,",
      "f,1,50,1294.74,16.80,settled,,1 2 3 4,,",
    ])

    northward = nearly_in_line.map(((east, north, depth)) => (north, east, depth))
    others = [
      fix_json("back", none, 50.0, heard.reversed()),
      fix_json("twice", none, 50.0, heard + heard),
    ]
    expect_table(survey_of(northward, [fix] + others), [
      "f,,50,-20.46,1294.66,,,1 2 3 4,,",
      "f,,50,16.80,1294.74,,,,,",
      "back,,50,-20.46,1294.66,,,1 2 3 4,,",
      "back,,50,16.80,1294.74,,,,,",
      "twice,,50,-20.46,1294.66,,,1 2 3 4 5 6 7 8,,",
      "twice,,50,16.80,1294.74,,,,,",
    ])
  })
}

test "two best fits in one region are both given, with the closer first" with scenarios {
  with_tool(() => {
    four = [(-25.0, -0.1, 90.0), (105.0, -0.1, 90.0), (217.0, 0.0, 100.0), (327.0, 0.0, 100.0)]
    by_four = fix_json("f", none, 50.0, in_turn([0.344869, 0.259312, 0.185187, 0.11452]))
    expect_table(survey_of(four, [by_four]), [
      "f,,50,490.95,7.87,,,1 2 3 4,,",
      "f,,50,490.97,-7.09,,,,,",
    ])

    three = [(0.0, 0.96, 100.0), (343.0, 0.03, 90.0), (549.0, 0.73, 90.0)]
    by_three = fix_json("f", none, 50.0, in_turn([0.514998, 0.285977, 0.150291]))
    expect_table(survey_of(three, [by_three]), [
      "f,,50,770.45,-10.39,,,1 2 3,,",
      "f,,50,770.55,6.92,,,,,",
    ])
  })
}

const in_line: List<Station> = [(0.0, 0.0, 100.0), (300.0, 0.0, 100.0), (600.0, 0.0, 100.0)]

// Returns each position's east and north. They're sorted, since mirror images may tie.
fn places_of(beacons: [Station], depth: F64, times: [F64]) -> List<Text> {
  input = survey_of(beacons, [fix_json("f", none, depth, in_turn(times))])
  output = run_command("--csv -", input: input).stdout
  output.lines()[1..].map(row => row.split(',').list()[3..5].join(" ")).sorted()
}

test "beacons exactly in line give a position's mirror image" with scenarios {
  with_tool(() => {
    expect places_of(in_line, 50.0, [0.597553, 0.396925, 0.199305])
      == ["894.05 -16.28", "894.05 16.28"]
  })
}

test "a position has its mirror image even if the least-squares fit misses a ping" with scenarios {
  with_tool(() => {
    beacons = [0.0, 198.0, 328.0, 673.0].map(east => (east, 0.0, 90.0))
    expect places_of(beacons, 50.0, [0.1144, 0.2436, 0.331, 0.5603])
      == ["-165.89 -8.83", "-165.89 8.83"]
  })
}

test "an echo that's a millisecond late doesn't stall a fix" with scenarios {
  with_tool(() => {
    beacons = [(0.0, 0.0, 100.0), (200.0, 100.0, 100.0), (400.0, 100.0, 100.0)]
    heard = [("A", 0.23824), ("B", 0.386564), ("C", 0.514615), ("A", 0.239336)]
    profile = [(0.0, 1483.0), (102.0, 1483.0)]
    expect_table(survey_of(beacons, [fix_json("f", none, 50.0, heard)], profile: profile), [
      "f,,50,-335.69,-100.42,,,1 2 3 4,,",
    ])
  })
}

test "there's no position on the ridge between two best fits" with scenarios {
  with_tool(() => {
    expect places_of(in_line, 100.0, [0.8015, 0.6015, 0.4017])
      == ["1201.88 -27.85", "1201.88 27.85"]
  })
}

test "a region with a best fit has no position on its edge, so its fix is settled" with scenarios {
  with_tool(() => {
    beacons = [(0.0, 0.04, 100.0), (258.0, -0.04, 100.0), (381.0, 0.04, 100.0)]
    fix = fix_json("f", 1.0, 100.0, in_turn([0.264, 0.092, 0.01]))
    expect_table(survey_of(beacons, [fix], `"top_speed": 2`), [
      "f,1,100,396.00,0.02,settled,,1 2 3,,",
    ])

    exact = [0.0, 211.0, 577.0].map(east => (east, 0.0, 100.0))
    expect places_of(exact, 100.0, [0.010667, 0.151333, 0.395333]) is ["-16.00 0.18"]
      | ["-16.00 -0.18"]
  })
}

const triangle: List<Station> = [(0.0, 0.0, 100.0), (1000.0, 0.0, 100.0), (450.0, 900.0, 100.0)]

// Water that's 500 m deep, in this many layers, whose speed rises by about 0.02 a metre.
fn cast(layers: Int, curve: F64) -> List<(F64, F64)> {
  List.filled_by(layers + 1, i => {
    depth = 500.0 * F64(i) / F64(layers)
    (depth, (1480.0 + 0.02 * depth + curve * depth * depth).round_to(3))
  })
}

// This is the textbook's formula for one gradient, to a robot at 50 m in a cast with no curve.
fn time_in_cast(beacon: Station, east: F64, north: F64) -> F64 {
  range = (east - beacon.0).hypot(north - beacon.1).hypot(50.0)
  ((1.0 + (0.02 * range).powi(2) / (2.0 * 1481.0 * 1482.0)).acosh() / 0.02).round_to(7)
}

test "a dive through a cast with a speed every 20 cm finds the robot" with scenarios {
  with_tool(() => {
    robots = List.filled_by(20, i => (400.0 + 2.0 * F64(i), 300.0 + F64(i)))
    fixes = robots.map(((east, north)) => {
      fix_json("f", none, 50.0, in_turn(triangle.map(beacon => time_in_cast(beacon, east, north))))
    })

    rows = robots.map(((east, north)) => "f,,50,{east}.00,{north}.00,,,1 2 3,,")
    expect_table(survey_of(triangle, fixes, profile: cast(2500, 0.0)), rows.map(row => row[..]))
  })
}

test "a robot that changes depth is found in a gently curving cast" with scenarios {
  with_tool(() => {
    fixes = [
      fix_json("0", none, 40.0, in_turn([0.2667128, 0.5034053, 0.4521383])),
      fix_json("1", none, 41.0, in_turn([0.2669727, 0.503088, 0.4518361])),
      fix_json("499", none, 56.0, in_turn([0.4499328, 0.3966536, 0.3620647])),
    ]

    expect_table(survey_of(triangle, fixes, profile: cast(500, -1e-5)), [
      "0,,40,300.00,250.00,,,1 2 3,,",
      "1,,41,300.50,250.25,,,1 2 3,,",
      "499,,56,549.50,374.75,,,1 2 3,,",
    ])
  })
}
