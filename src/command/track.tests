// What the command prints for a survey with `top_speed`.
import json
import server/scenarios { CommandResult, run_command }
import ../main { example, track_example, with_tool }
import ../sample_surveys { deep_cast, lone_beacon, survey_of }

test "the tracks' reports, and that of a survey with times but no top speed" with scenarios {
  with_tool(() => {
    name = each("echo", "lost", "launch", "no-top-speed")
    expect run_command("--map-margin 0 -", input: track_example("{name}.json"))
      == CommandResult { stdout: track_example("{name}.txt") }
  })
}

test "without its launch, a track and its mirror image both stay open" with scenarios {
  with_tool(() => {
    input =
      track_example("launch.json").replace(`"launch": {"time": 0, "east": 90, "north": 60},`, "")
    expect run_command("--map-margin 0 -", input: input)
      == CommandResult { stdout: track_example("no-launch.txt") }
  })
}

test "JSON ends each position and each fix with the track's fields" with scenarios {
  with_tool(() => {
    expect run_command("--json --map-margin 0 -", input: track_example("tie.json"))
      == CommandResult { stdout: track_example("tie-report.json") }

    lost = run_command("--json -", input: track_example("lost.json")).stdout
    expect lost.contains(`"time":104,"track":"lost","estimate":{"east":104.`)
    expect lost.contains(`"time":130,"track":"lost"}],"maps"`)
    output = json.parse(lost)
    estimate = output.at("fixes").item(1).at("estimate")
    expect ["east", "north", "within"].map(name => estimate.at(name).float().round_to(2))
      == [104.8, 102.0, 15.2]
  })
}

test "without top_speed, times change nothing in either report" with scenarios {
  with_tool(() => {
    timed = example.replace(`"pings"`, `"time": 7, "pings"`)
    arguments = each("-", "--json -")
    expect run_command(arguments, input: timed) == run_command(arguments, input: example)
    expect not run_command(arguments, input: timed).stdout.contains(each("ruled", "track"))
  })
}

test "the track has its totals even with no fixes" with scenarios {
  with_tool(() => {
    plan = survey_of(lone_beacon, [], `"top_speed": 2`, deep_cast)
    expect run_command("-", input: plan).stdout
      == "Pings: 0 used, 0 inconsistent, 0 no direct path\nTrack: 0 settled, 0 open, 0 lost\n"
    expect run_command("--json -", input: plan).stdout == `{"fixes":[],"maps":[]}` + "\n"
  })
}

test "a repeated time or a late launch exits with 1, and names the field" with scenarios {
  with_tool(() => {
    (was, now, message) = each(
      (`"time": 20`, `"time": 10`, "fixes[1].time: must be later than the fix before, at 10 s"),
      (`"time": 0`, `"time": 11`, "launch.time: can't be later than the first fix, at 10 s"),
    )
    expect run_command("-", input: track_example("launch.json").replace(was, now))
      == CommandResult { exit_code: 1, stderr: "bent-sound: {message}\n" }
  })
}
