// What the command prints for a finely sampled profile that isn't thinned.
import server/scenarios { CommandResult, run_command }
import ../main { expect_table, with_tool }
import ../sample_surveys { Station, fix_json, in_turn, survey_of }

const fine_cast_maps: Str = embed "reports/fine-cast.txt"

const triangle: List<Station> = [(0.0, 0.0, 100.0), (1000.0, 0.0, 100.0), (450.0, 900.0, 100.0)]

// Water that's 500 m deep, in this many layers, whose speed rises by about 0.02 a metre.
fn cast(layers: Int, curve: F64) -> List<(F64, F64)> {
  List.filled_by(layers + 1, i => {
    depth = 500.0 * F64(i) / F64(layers)
    (depth, (1480.0 + 0.02 * depth + curve * depth * depth).round_to(3))
  })
}

// This is the textbook's formula for one gradient, to a robot at 50 m in a cast with no curve.
fn time_in_cast(beacon: Station, east: F64, north: F64) -> F64 {
  range = (east - beacon.0).hypot(north - beacon.1).hypot(50.0)
  ((1.0 + (0.02 * range).powi(2) / (2.0 * 1481.0 * 1482.0)).acosh() / 0.02).round_to(7)
}

test "a dive through a cast with a speed every 20 cm finds the robot" with scenarios {
  with_tool(() => {
    robots = List.filled_by(20, i => (400.0 + 2.0 * F64(i), 300.0 + F64(i)))
    fixes = robots.map(((east, north)) => {
      fix_json("f", none, 50.0, in_turn(triangle.map(beacon => time_in_cast(beacon, east, north))))
    })

    rows = robots.map(((east, north)) => "f,,50,{east}.00,{north}.00,,,1 2 3,,")
    expect_table(survey_of(triangle, fixes, profile: cast(2500, 0.0)), rows.map(row => row[..]))
  })
}

test "a robot that changes depth is found in a gently curving cast" with scenarios {
  with_tool(() => {
    fixes = [
      fix_json("0", none, 40.0, in_turn([0.2667128, 0.5034053, 0.4521383])),
      fix_json("1", none, 41.0, in_turn([0.2669727, 0.503088, 0.4518361])),
      fix_json("499", none, 56.0, in_turn([0.4499328, 0.3966536, 0.3620647])),
    ]

    expect_table(survey_of(triangle, fixes, profile: cast(500, -1e-5)), [
      "0,,40,300.00,250.00,,,1 2 3,,",
      "1,,41,300.50,250.25,,,1 2 3,,",
      "499,,56,549.50,374.75,,,1 2 3,,",
    ])
  })
}

test "a cast with a speed every metre has no false shadows, at either of two depths"
    with scenarios {
  with_tool(() => {
    profile = List.filled_by(131, i => (F64(i), (1450.0 + 0.2 * F64(i)).round_to(1)))
    beacons = [(0.0, 0.0, 97.0), (2000.0, 0.0, 110.0), (960.0, 630.0, 90.0)]
    input = survey_of(beacons, [], `"seabed": 120`, profile)
    expect run_command("--map-depth 31 --map-depth 112 --map-margin 300 -", input: input)
      == CommandResult { stdout: fine_cast_maps }
  })
}
