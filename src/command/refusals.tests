// The command's refusals, and which fault it names if there are several. survey.tests has each
// fault by itself.
import server/scenarios { CommandResult, run_command }
import ../main { with_tool }
import ../sample_surveys { Station, fix_json, square, survey_of }

const corners: List<Station> = square(400.0, 90.0)

fn expect_refusal(arguments: Str, input: Str, message: Str) {
  expect run_command(arguments, input: input)
    == CommandResult { exit_code: 1, stderr: "bent-sound: {message}\n" }
}

test "a fault in the beacons is named before any in the fixes or the launch" with scenarios {
  with_tool(() => {
    fix = fix_json("0", none, 150.0, [("Z", 0.1)])
    input = survey_of(corners[..3], [fix], `"launch": {"time": 0, "east": 0, "north": 0}`)
    expect_refusal("-", input.replace(`"C"`, `"A"`), "beacons[2].name: another beacon is named A")
  })
}

test "a fix's unknown beacon is named before a later fix's depth, or a missing time"
    with scenarios {
  with_tool(() => {
    fixes = [fix_json("0", none, 50.0, [("A", 0.1), ("Z", 0.1)]), fix_json("1", none, 150.0, [])]
    input = survey_of(corners[..2], fixes, `"top_speed": 2`)
    expect_refusal("-", input, "fixes[0].pings[1].beacon: no beacon is named Z")
  })
}

test "a map can't lie below a raised seabed, though the profile goes deeper" with scenarios {
  with_tool(() => {
    input = survey_of(corners[..2], [], `"seabed": 95`)
    expect_refusal("--map-depth 96 -", input, "--map-depth: 96 m is below the seabed, at 95 m")
  })
}
