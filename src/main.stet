// tiebreak RULES RESULTS
//
// Exits with 1 for a mistake in either file, with 2 for a wrong command line or a file that can't
// be read, and with 3 if output was lost.
import cli
import io
import ./interpreter
import ./source { Mistake }

// Ranks a round robin group by a chain of tiebreak criteria.
data Options {
  rules: cli.File,    // the chain of criteria
  results: cli.File,  // a line for each match, such as "Ana vs Ben: 3-1"
}

Options is cli.Cli { rules as "RULES", results as "RESULTS" }

fn main() -> u8 {
  options = cli.read<Options>("tiebreak") catch e { return cli.report(e) }
  (rules_text, results_text) = (
    io.read_text(options.rules.path()),
    io.read_text(options.results.path()),
  ) catch e {
    return io.report(2, "tiebreak: {e}")
  }

  output = interpreter.run(rules_text, results_text) catch mistake {
    io.print_error(match mistake.file {
      :rules => describe(mistake, options.rules.text(), rules_text)
      :results => describe(mistake, options.results.text(), results_text)
    })

    return 1
  }

  io.with_stdout(add => add(output)) catch e {
    return io.report(3, "tiebreak: the output is incomplete: {e}")
  }

  0
}

// Says where the mistake is, and quotes its line.
fn describe(mistake: Mistake, file_name: Str, text: Str) -> Text {
  line = mistake.line else return "{file_name}: {mistake.message}"
  "{file_name}:{line}: {mistake.message}\n  {line} | {text.lines()[line - 1].trim()}"
}
