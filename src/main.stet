// The command: reads a survey, corrects it, and prints the report.
import cli
import io
import system
import ./corrections
import ./coverage
import ./dive_table
import ./report { Report }
import ./survey { Survey }
import ./water { Depth }

type Margin = F64 where 0.0 <= it <= 1e7, "must be from 0 to 10000000 metres"

// Corrects an underwater robot's acoustic ranges for sound bending through layered water.
data Options {
  survey: cli.FileOrDash,  // a JSON file, or - for standard input
  json: Bool,              // print JSON, with every path's details
  csv: Bool,               // print a table for plotting, with every position, even if ruled out
  map_depth: List<Depth>,  // map this depth, and not the robot's median depth
  map_margin: Margin?,     // how far the map reaches past the beacons and positions
}
  where not (csv and json), "--csv can't be used with --json",
    not csv or map_depth.is_empty(), "--csv can't be used with --map-depth",
    not csv or map_margin is none, "--csv can't be used with --map-margin"

Options is cli.Cli {
  survey as "SURVEY"
  map_depth as "--map-depth METRES"
  map_margin as "--map-margin METRES"
}

fn map_depths(site: Survey, asked: [Depth]) -> List<F64> {
  var depths = List<F64>()
  for depth in asked {
    survey.check_depth(site.sea, depth, "--map-depth")
    depths.push(depth)
  }

  if depths.is_empty() and coverage.usual_depth(site) is some(depth) { depths.push(depth) }
  depths
}

fn run(options: Options) -> Text {
  site = survey.parse(io.reader_or_stdin(options.survey.path()).read_all())
  depths = map_depths(site, options.map_depth)
  fixes = corrections.correct_all(site)
  if options.csv { return dive_table.as_csv(fixes) }

  places = corrections.places(fixes)
  maps = depths.map(depth => coverage.map_at(site, depth, places, options.map_margin))
  results = Report(site, fixes, maps)
  if options.json { results.as_json() } else { results.as_text() }
}

fn main() -> u8 {
  options = cli.read<Options>("bent-sound") catch e { return cli.report(e) }
  output = run(options) catch e {
    return match e {
      survey.Invalid(invalid) => io.report(1, "bent-sound: {system.unquoted_line(invalid.message)}")
      io.Error(reason) => io.report(2, "bent-sound: {reason}")
    }
  }

  io.write_stdout(output) catch e { return io.report(3, "bent-sound: output was lost: {e}") }
  0
}
