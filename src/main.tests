// These tests run the real main, and the real C code, on a simulated machine. This file has what
// they share, and the tests of the main report and the exit codes. command/ has a file for each of
// the other features.
import json
import server/scenarios { CommandResult, run_command }

pub const example: Str = embed "../examples/fjord.json"
const small: Str = embed "../examples/small.json"
const readme: Str = embed "../README.md"
const example_report: Str = embed "../examples/fjord.txt"
pub const noisy: Str = embed "../examples/noisy.json"

const track_examples = embed "../examples/track/"

pub fn track_example(name: Str) -> Text {
  file = track_examples.first_where(item => item.0 == name) else panic("no such example")
  file.1.utf8_lossy()
}

pub fn with_tool(scene: fn()) {
  scenarios.run(main, autostart: false, files: [("fjord.json", example)], scene)
}

const csv_header = "fix,time,depth,east,north,track,within,used,inconsistent,no_direct_path\n"

pub fn expect_table(input: Str, rows: [Str]) {
  stdout = csv_header + rows.map(row => "{row}\n").join("")
  expect run_command("--csv -", input: input) == CommandResult { stdout }
}

// The example's times were worked out separately, for a robot at (750, 420) and then (300, -200).
test "the example's report, from a file or from standard input" with scenarios {
  with_tool(() => {
    expect run_command("fjord.json") == CommandResult { stdout: example_report }
    expect run_command("-", input: example) == CommandResult { stdout: example_report }
  })
}

test "README.md's survey gives the report that it shows" with scenarios {
  with_tool(() => {
    report = run_command("--map-margin 0 -", input: small).stdout
    expect readme.contains("```json\n{small}```") and readme.contains("```text\n{report}```")
  })
}

test "JSON has the same positions and pings" with scenarios {
  with_tool(() => {
    output = json.parse(run_command("--json fjord.json").stdout)
    first = output.at("fixes").item(0)
    second = output.at("fixes").item(1)
    expect first.at("positions").item(0).at("east").float().is_near(750.0, 0.01)
    expect first.at("disagreements").item(0).at("ping").int() == 3
    expect second.at("positions").items().count() == 2
    expect second.at("pings").items().map(ping => copy ping.at("status").text())
      == ["used", "used", "no_direct_path"]
  })
}

test "other depths can be mapped, down to the seabed" with scenarios {
  with_tool(() => {
    arguments = "--json --map-depth 2 --map-depth 120 --map-margin 0 fjord.json"
    output = json.parse(run_command(arguments).stdout)
    expect output.at("maps").items().map(drawn => drawn.at("depth").float()) == [2.0, 120.0]
    expect output.at("maps").item(0).at("grid").at("cell").float() == 40.0
    expect run_command("--map-depth 121 fjord.json") == CommandResult {
      exit_code: 1,
      stderr: "bent-sound: --map-depth: 121 m is below the seabed, at 120 m\n",
    }

    expect run_command("--map-margin -1 fjord.json").exit_code == 2
  })
}

test "a survey with no fixes is only mapped at a depth that's asked for" with scenarios {
  with_tool(() => {
    plan = example.cut_text(`"fixes"`).0 + `"fixes": []}`
    totals = "Pings: 0 used, 0 inconsistent, 0 no direct path\n"
    expect run_command("-", input: plan) == CommandResult { stdout: totals }
    expect run_command("--map-depth 6 -", input: plan).stdout.contains("Coverage at depth 6 m")
  })
}

test "a fix with no position says why" with scenarios {
  with_tool(() => {
    apart = run_command("-", input: example.replace("0.433175", "0.1")).stdout
    expect apart.contains("Fix 10:15, at depth 6 m: no position, as the ranges don't meet\n")
    expect apart.contains("disagreement: the rings of pings 1 (A) and 2 (B) are 436.")
    early = run_command("-", input: example.replace("0.433175", "0.01")).stdout
    expect early.contains("no position, as too few beacons give a range\n")
    expect early.contains("no direct path  none: quicker than the vertical path\n")
  })
}

test "a bad survey exits with 1, and a missing file or a bad option with 2" with scenarios {
  with_tool(() => {
    expect run_command("-", input: example.replace("118", "121")) == CommandResult {
      exit_code: 1,
      stderr: "bent-sound: beacons[0].depth: 121 m is below the seabed, at 120 m\n",
    }

    expect run_command("x")
      == CommandResult { exit_code: 2, stderr: "bent-sound: \"x\": no such file or folder\n" }
    expect run_command("--fast fjord.json").exit_code == 2
  })
}
