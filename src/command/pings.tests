// What the text report says of each kind of ping.
import server/scenarios { CommandResult, run_command }
import ../main { with_tool }
import ../sample_surveys { fix_json, in_turn, survey_of }

const several_paths: Str = embed "reports/several-paths.txt"
const early_pings: Str = embed "reports/early-pings.txt"
const tight_tolerance: Str = embed "reports/tight-tolerance.txt"

fn expect_report(input: Str, stdout: Str) {
  expect run_command("--map-margin 0 -", input: input) == CommandResult { stdout }
}

test "a ping along a sound channel has a range for each of its paths" with scenarios {
  with_tool(() => {
    channel = [(0.0, 1500.0), (50.0, 1460.0), (200.0, 1510.0)]
    fixes = [
      fix_json("0", none, 20.0, in_turn([0.5])),
      fix_json("1", none, 20.0, in_turn([5.0])),
      fix_json("2", none, 20.0, in_turn([10.0])),
    ]

    expect_report(survey_of([(0.0, 0.0, 100.0)], fixes, profile: channel), several_paths)
  })
}

test "early pings, and rings that don't meet, are each explained" with scenarios {
  with_tool(() => {
    fixes = [
      fix_json("0", none, 30.0, in_turn([0.0396])),
      fix_json("1", none, 30.0, in_turn([0.039])),
      fix_json("2", none, 30.0, in_turn([0.05, 0.104])),
    ]

    expect_report(survey_of([(0.0, 0.0, 90.0), (400.0, 0.0, 90.0)], fixes), early_pings)
  })
}

test "at a tight tolerance, a ping that's 70 cm short is inconsistent" with scenarios {
  with_tool(() => {
    beacons = [(0.0, 0.0), (400.0, 0.0), (0.0, 200.0), (160.0, 240.0)].map(
      ((east, north)) => (350_000.0 + east, 6_780_000.0 + north, 90.0)
    )
    fix = fix_json("0", none, 50.0, in_turn([0.0884433, 0.1904381, 0.1355072, 0.1385641]))
    expect_report(survey_of(beacons, [fix], `"tolerance": 0.1`), tight_tolerance)
  })
}
