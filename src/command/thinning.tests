// What the command prints for a survey with `thinning`.
import server/scenarios { CommandResult, run_command }
import ../main { noisy, with_tool }
import ../sample_surveys { deep_cast, lone_beacon, profile_json, survey_of }

const noisy_report: Str = embed "../../examples/noisy.txt"
const unthinned_report: Str = embed "../../examples/noisy-unthinned.txt"

test "thinning takes away the shadows that noise casts" with scenarios {
  with_tool(() => {
    expect run_command("--map-margin 0 -", input: noisy) == CommandResult { stdout: noisy_report }
    unthinned = noisy.replace(`"thinning": 0.2,`, "")
    expect run_command("--map-margin 0 -", input: unthinned)
      == CommandResult { stdout: unthinned_report }
    expect run_command("--json -", input: unthinned).stdout.starts_with(`{"fixes":`)
  })
}

fn expect_kept(points: [(F64, F64)], settings: Str, kept: [(F64, F64)]) {
  stdout = `{"profile":` + profile_json(kept) + `,"fixes":[],"maps":[]}` + "\n"
  expect run_command("--json -", input: survey_of(lone_beacon, [], settings, points))
    == CommandResult { stdout }
}

test "JSON begins with the kept speeds, from the surface down to the seabed" with scenarios {
  with_tool(() => {
    expect_kept(
      [
        (64.0, 1481.0),
        (0.0, 1446.0),
        (8.0, 1480.0),
        (2.0, 1446.5),
        (4.0, 1446.5),
        (128.0, 1482.0),
        (96.0, 1481.75),
        (36.0, 1480.5),
      ],
      `"thinning": 0.25`,
      [(0.0, 1446.0), (4.0, 1446.5), (8.0, 1480.0), (96.0, 1481.75), (128.0, 1482.0)],
    )
    expect_kept(
      [(0.0, 1480.0), (16.0, 1481.0), (32.0, 1481.0), (64.0, 1480.0)],
      `"thinning": 0.5`,
      [(0.0, 1480.0), (16.0, 1481.0), (64.0, 1480.0)],
    )
    expect_kept(deep_cast, `"seabed": 110, "thinning": 0.3`, [
      (0.0, 1470.0),
      (20.0, 1480.0),
      (100.0, 1482.0),
      (110.0, 1486.0),
    ])
  })
}

test "text begins with the counts of speeds down to the seabed, even if all are kept"
    with scenarios {
  with_tool(() => {
    totals = "Pings: 0 used, 0 inconsistent, 0 no direct path\n"
    expect run_command(
      "-",
      input: survey_of(lone_beacon, [], `"seabed": 110, "thinning": 10`, deep_cast),
    ) == CommandResult { stdout: "Profile: thinned from 6 speeds to 2, within 10 m/s\n\n{totals}" }
    ends = [(0.0, 1480.0), (64.0, 1481.0)]
    expect run_command("-", input: survey_of(lone_beacon, [], `"thinning": 0.01`, ends))
      == CommandResult {
        stdout: "Profile: thinned from 2 speeds to 2, within 0.01 m/s\n\n{totals}",
      }

    expect run_command("-", input: survey_of(lone_beacon, [], `"thinning": 0`, ends))
      == CommandResult {
        exit_code: 1,
        stderr: "bent-sound: thinning: must be from 0.01 to 10 metres a second\n",
      }
  })
}

// These seabeds lie on a sample, and between two, where the speed takes every digit of a float.
test "the reported profile gives the same fixes and maps, without thinning" with scenarios {
  with_tool(() => {
    seabed = each("100", "99.3337", "98.0005")
    rest = `, "seabed": ` + seabed + `, "beacons"` + (noisy.cut_text(`"beacons"`).1 else "")
    measured = noisy.cut_text(`"thinning"`).0 + `"thinning": ` + each("0.03", "0.2") + rest
    first = run_command("--json -", input: measured).stdout
    (profile, some(results)) = first.cut_text(`,"fixes"`) else panic("the profile comes first")
    expect run_command("--json -", input: profile + rest)
      == CommandResult { stdout: `{"fixes"` + results }
  })
}
