// Runs a rule file against a results file. It uses no ports, and only fails with a Mistake.
import ./counting
import ./crosstable { Crosstable }
import ./ranking
import ./report
import ./results { Group, Player }
import ./round_robin
import ./rules { Criterion, Rules }
import ./source { Mistake }
import ./statistics { MissingPoints }

pub fn run(rules_text: Str, results_text: Str) -> Text {
  written = rules.parse(rules_text)
  group = results.parse(results_text)
  round_robin.check(group)
  report.standings(written, group, rank(written, group, count_matches(written, group)))
}

fn count_matches(written: Rules, group: Group) -> Crosstable {
  Crosstable.new(counting.outcomes(written, group.matches)) catch e {
    problem = match e.reason {
      :no_rule => "no rule says how to count this match"
      :undefined(line) => "the condition on line {line} of the rules is undefined for this match"
      :needs_points(line) => "the condition on line {line} of the rules needs this match's points"
      :already_over(line) =>
        "by line {line} of the rules, the match or its last game was already over"
    }

    fail Mistake {
      file: :results,
      line: e.line,
      message: "{group.names[e.player]} retired, and {problem}",
    }
  }
}

fn rank(written: Rules, group: Group, played: Crosstable) -> List<ranking.Standing> {
  everyone = List.filled_by(group.names.size, player => Player(player))
  ranking.rank(written.chain, everyone, 1, (criterion, player, tied) => {
    played.figure(written.definitions, criterion, player, tied) catch MissingPoints(missing) {
      fail lacks_points(group, criterion, missing.line)
    }
  }) catch ranking.Incomparable(e) {
    message = "this is undefined (as 0 / 0 is) for {group.names[e.player]}, but not for all of "
      + "{report.names(group, e.tied)}; use 'else' to say what it's worth"
    fail Mistake { file: :rules, line: written.chain[e.criterion].line, message }
  }
}

fn lacks_points(group: Group, criterion: Criterion, line: Int) -> Mistake {
  var message = "'{criterion.label}' needs the points of this match, and they aren't given"
  if group.matches.any(played => played.line == line and played.retired is not none) {
    message.add(" (check the rule for its retirement too)")
  }

  Mistake { file: :results, line, message }
}
