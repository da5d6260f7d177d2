// The command: reads a survey, corrects it, and prints the report.
import cli
import io
import system
import ./corrections
import ./report { Report }
import ./survey

// Corrects an underwater robot's acoustic ranges for sound bending through layered water.
data Options {
  survey: cli.FileOrDash,  // a JSON file, or - for standard input
  json: Bool,              // print JSON, with every path's details
}

Options is cli.Cli { survey as "SURVEY" }

fn run(options: Options) -> Text {
  site = survey.parse(io.reader_or_stdin(options.survey.path()).read_all())
  results = Report { fixes: corrections.correct_all(site) }
  if options.json { results.as_json() } else { results.as_text() }
}

fn main() -> u8 {
  options = cli.read<Options>("bent-sound") catch e { return cli.report(e) }
  output = run(options) catch e {
    return match e {
      survey.Invalid(invalid) => io.report(1, "bent-sound: {system.unquoted_line(invalid.message)}")
      io.Error(reason) => io.report(2, "bent-sound: {reason}")
    }
  }

  io.write_stdout(output) catch e { return io.report(3, "bent-sound: output was lost: {e}") }
  0
}
