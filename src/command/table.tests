// What the command prints with `--csv`.
import server/scenarios { CommandResult, run_command }
import ../main { example, expect_table, noisy, track_example, with_tool }
import ../sample_surveys { Station, fix_json, square, survey_of }

const corners: List<Station> = square(400.0, 90.0)

test "the table has the fixes in order, even if a name repeats" with scenarios {
  with_tool(() => {
    fixes = [
      fix_json("start", none, 50.0, [("A", 0.1074968), ("B", 0.2170509), ("C", 0.2)]),
      fix_json("line 1", none, 12.5, [("A", 0.151249), ("B", 0.3265112), ("C", 0.1386788)]),
      fix_json("start", none, 0.0, [("A", 0.116619), ("B", 0.291053), ("C", 0.1771377)]),
    ]

    expect_table(survey_of(corners, fixes), [
      "start,,50,100.00,120.00,,,1 2 3,,",
      "line 1,,12.5,-35.50,210.25,,,1 2 3,,",
      "start,,0,0.00,150.00,,,1 2 3,,",
    ])
  })
}

test "the table has each ping under its status, and no times without top_speed" with scenarios {
  with_tool(() => {
    mixed = [("A", 0.1074968), ("B", 0.2170509), ("C", 0.2266667), ("D", 0.2748737), ("A", 0.001)]
    fixes = [
      fix_json("1", 10.0, 50.0, mixed),
      fix_json("2", 20.0, 50.0, [("B", 0.2170509)]),
      fix_json("3", 30.0, 50.0, []),
      fix_json("4", 40.0, 50.0, [("A", 0.05), ("B", 0.05)]),
    ]

    expect_table(survey_of(corners, fixes), [
      "1,,50,100.00,120.00,,,1 2 4,3,5",
      "2,,50,,,,,1,,",
      "3,,50,,,,,,,",
      "4,,50,,,,,,1 2,",
    ])
  })
}

const at_100_100: List<(Str, F64)> = [("A", 0.0979796), ("B", 0.2124984), ("C", 0.2124984)]

test "the table has the track's times, states and estimates" with scenarios {
  with_tool(() => {
    fixes = [
      fix_json("1", 1799999996.0, 50.0, [("A", 0.0957427)]),
      fix_json("2", 1800000000.0, 50.0, at_100_100),
      fix_json("3", 1800000004.0, 50.5, [("C", 0.2122779)]),
      fix_json("4", 1800000010.0, 51.0, [("A", 0.1055988), ("B", 0.2060097), ("C", 0.2119644)]),
      fix_json("5", 1800000012.5, 51.0, []),
    ]

    expect_table(survey_of(corners, fixes, `"top_speed": 2`), [
      "1,1799999996,50,,,lost,,1,,",
      "2,1800000000,50,100.00,100.00,settled,,1 2 3,,",
      "3,1800000004,50.5,104.80,102.00,lost,15.20,1,,",
      "4,1800000010,51,112.00,105.00,settled,,1 2 3,,",
      "5,1800000012.5,51,,,lost,,,,",
    ])
  })
}

test "the table quotes names, and gives an open fix's position" with scenarios {
  with_tool(() => {
    fixes = [
      fix_json("Sørfjord, west", 0.0, 50.0, at_100_100),
      fix_json(`the "Hole"`, 5.0, 50.0, [("A", 0.2251913), ("B", 0.1231079), ("C", 0.2617038)]),
    ]

    expect_table(survey_of(corners, fixes, `"top_speed": 2`), [
      `"Sørfjord, west",0,50,100.00,100.00,open,,1 2 3,,`,
      `"the ""Hole""",5,50,300.00,150.00,open,,1 2 3,,`,
    ])
  })
}

test "the table has no profile or totals, and only its header if there are no fixes"
    with scenarios {
  with_tool(() => {
    expect_table(noisy, ["0,,93,300.00,400.00,,,1 2 3,,"])
    expect_table(survey_of(corners, [], each("", `"top_speed": 2`)), [])
  })
}

test "the table has both of two possible positions, and their pings once" with scenarios {
  with_tool(() => {
    expect_table(example, [
      "10:00,,6,750.00,420.00,,,1 2 3,4,",
      "10:15,,6,300.00,-200.00,,,1 2,,3",
      "10:15,,6,300.00,200.00,,,,,",
    ])
  })
}

test "the table marks a ruled-out position, after its lost fix's estimate" with scenarios {
  with_tool(() => {
    expect_table(track_example("lost.json"), [
      "1,100,50,100.00,100.00,settled,,1 2 3,,",
      "2,104,50,104.80,102.00,lost,15.20,,1 2 3,",
      "2,104,50,340.00,40.00,ruled_out,,,,",
      "3,112.5,50,115.00,106.25,lost,26.75,1,,",
      "4,120,50,124.00,110.00,settled,,1 2 3,,",
      "5,130,50,,,lost,,,,",
    ])
  })
}

test "--csv with JSON or a map is a bad option, and the message names both" with scenarios {
  with_tool(() => {
    other = each("--json", "--map-depth 121", "--map-margin 0")
    stderr = "bent-sound: --csv can't be used with {other.cut(' ').0} (see --help)\n"
    expect run_command(each("--csv {other} fjord.json", "{other} --csv fjord.json"))
      == CommandResult { exit_code: 2, stderr }
  })
}

test "--csv is in the help, and changes no other failure" with scenarios {
  with_tool(() => {
    expect run_command("--help").stdout.contains("  --csv ")
    file = each("-", "missing.json")
    expect run_command("--csv {file}", input: "[]") == run_command(file, input: "[]")
  })
}
