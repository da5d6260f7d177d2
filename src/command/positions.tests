// The positions that the command prints where they're hard to find: by lines of beacons, with
// echoes, and around one mooring.
import server/scenarios { run_command }
import ../main { expect_table, with_tool }
import ../sample_surveys { Station, fix_json, in_turn, survey_of }

const nearly_in_line: List<Station> = [
  (0.0, -0.39, 90.0),
  (152.0, -0.15, 90.0),
  (452.0, -0.46, 100.0),
  (725.0, 0.7, 90.0),
]

test "both best fits are given near a line of beacons, and a launch settles which" with scenarios {
  with_tool(() => {
    heard = in_turn([0.863408, 0.762926, 0.562444, 0.38109])
    fix = fix_json("f", 1.0, 50.0, heard)
    expect_table(survey_of(nearly_in_line, [fix]), [
      "f,,50,1294.66,-20.46,,,1 2 3 4,,",
      "f,,50,1294.74,16.80,,,,,",
    ])

    launch = `"top_speed": 2, "launch": {"time": 0, "east": 1295, "north": 17}`
    expect_table(survey_of(nearly_in_line, [fix], launch), [
      "f,1,50,1294.66,-20.46,ruled_out,,,,",
      "f,1,50,1294.74,16.80,settled,,1 2 3 4,,",
    ])

    northward = nearly_in_line.map(((east, north, depth)) => (north, east, depth))
    others = [
      fix_json("back", none, 50.0, heard.reversed()),
      fix_json("twice", none, 50.0, heard + heard),
    ]
    expect_table(survey_of(northward, [fix] + others), [
      "f,,50,-20.46,1294.66,,,1 2 3 4,,",
      "f,,50,16.80,1294.74,,,,,",
      "back,,50,-20.46,1294.66,,,1 2 3 4,,",
      "back,,50,16.80,1294.74,,,,,",
      "twice,,50,-20.46,1294.66,,,1 2 3 4 5 6 7 8,,",
      "twice,,50,16.80,1294.74,,,,,",
    ])
  })
}

test "two best fits in one region are both given, with the closer first" with scenarios {
  with_tool(() => {
    four = [(-25.0, -0.1, 90.0), (105.0, -0.1, 90.0), (217.0, 0.0, 100.0), (327.0, 0.0, 100.0)]
    by_four = fix_json("f", none, 50.0, in_turn([0.344869, 0.259312, 0.185187, 0.11452]))
    expect_table(survey_of(four, [by_four]), [
      "f,,50,490.95,7.87,,,1 2 3 4,,",
      "f,,50,490.97,-7.09,,,,,",
    ])

    three = [(0.0, 0.96, 100.0), (343.0, 0.03, 90.0), (549.0, 0.73, 90.0)]
    by_three = fix_json("f", none, 50.0, in_turn([0.514998, 0.285977, 0.150291]))
    expect_table(survey_of(three, [by_three]), [
      "f,,50,770.45,-10.39,,,1 2 3,,",
      "f,,50,770.55,6.92,,,,,",
    ])
  })
}

const in_line: List<Station> = [(0.0, 0.0, 100.0), (300.0, 0.0, 100.0), (600.0, 0.0, 100.0)]

// Returns each position's east and north. They're sorted, since mirror images may tie.
fn places_of(beacons: [Station], depth: F64, times: [F64]) -> List<Text> {
  input = survey_of(beacons, [fix_json("f", none, depth, in_turn(times))])
  output = run_command("--csv -", input: input).stdout
  output.lines()[1..].map(row => row.split(',').list()[3..5].join(" ")).sorted()
}

test "beacons exactly in line give a position's mirror image" with scenarios {
  with_tool(() => {
    expect places_of(in_line, 50.0, [0.597553, 0.396925, 0.199305])
      == ["894.05 -16.28", "894.05 16.28"]
  })
}

test "a position has its mirror image even if the least-squares fit misses a ping" with scenarios {
  with_tool(() => {
    beacons = [0.0, 198.0, 328.0, 673.0].map(east => (east, 0.0, 90.0))
    expect places_of(beacons, 50.0, [0.1144, 0.2436, 0.331, 0.5603])
      == ["-165.89 -8.83", "-165.89 8.83"]
  })
}

test "an echo that's a millisecond late doesn't stall a fix" with scenarios {
  with_tool(() => {
    beacons = [(0.0, 0.0, 100.0), (200.0, 100.0, 100.0), (400.0, 100.0, 100.0)]
    heard = [("A", 0.23824), ("B", 0.386564), ("C", 0.514615), ("A", 0.239336)]
    profile = [(0.0, 1483.0), (102.0, 1483.0)]
    expect_table(survey_of(beacons, [fix_json("f", none, 50.0, heard)], profile: profile), [
      "f,,50,-335.69,-100.42,,,1 2 3 4,,",
    ])
  })
}

test "there's no position on the ridge between two best fits" with scenarios {
  with_tool(() => {
    expect places_of(in_line, 100.0, [0.8015, 0.6015, 0.4017])
      == ["1201.88 -27.85", "1201.88 27.85"]
  })
}

test "a region with a best fit has no position on its edge, so its fix is settled" with scenarios {
  with_tool(() => {
    beacons = [(0.0, 0.04, 100.0), (258.0, -0.04, 100.0), (381.0, 0.04, 100.0)]
    fix = fix_json("f", 1.0, 100.0, in_turn([0.264, 0.092, 0.01]))
    expect_table(survey_of(beacons, [fix], `"top_speed": 2`), [
      "f,1,100,396.00,0.02,settled,,1 2 3,,",
    ])

    exact = [0.0, 211.0, 577.0].map(east => (east, 0.0, 100.0))
    expect places_of(exact, 100.0, [0.010667, 0.151333, 0.395333]) is ["-16.00 0.18"]
      | ["-16.00 -0.18"]
  })
}

test "beacons on one mooring have one vote, and so give no position" with scenarios {
  with_tool(() => {
    mooring = [(0.0, 0.0, 20.0), (0.0, 0.0, 60.0), (0.5, 0.0, 100.0)]
    fix = fix_json("0", none, 50.0, in_turn([0.1678624, 0.1667999, 0.169706]))
    expect_table(survey_of(mooring, [fix]), ["0,,50,,,,,1 2 3,,"])
  })
}
