// Runs a rule file against a results file. It uses no ports, and only fails with a Mistake.
import ./counting
import ./crosstable { Crosstable }
import ./ranking
import ./report
import ./results { Group, Player }
import ./round_robin
import ./rules { Rules }
import ./source { Mistake }
import ./statistics { MissingPoints }

pub fn run(rules_text: Str, results_text: Str) -> Text {
  written = rules.parse(rules_text)
  group = results.parse(results_text)
  round_robin.check(group)
  report.standings(written, group, rank(written, group, count_matches(group)))
}

fn count_matches(group: Group) -> Crosstable {
  Crosstable.new(counting.outcomes(group.matches)) catch e {
    message = "{group.names[e.player]} retired, and no rule says how to count this match"
    fail Mistake { file: :results, line: e.line, message }
  }
}

fn rank(written: Rules, group: Group, played: Crosstable) -> List<ranking.Standing> {
  everyone = List.filled_by(group.names.size, player => Player(player))
  ranking.rank(written.chain, everyone, 1, (criterion, player, tied) => {
    played.figure(written.definitions, criterion, player, tied) catch MissingPoints(missing) {
      message = "'{criterion.label}' needs the points of this match, and they aren't given"
      fail Mistake { file: :results, line: missing.line, message }
    }
  }) catch ranking.Incomparable(e) {
    message = "this is undefined (as 0 / 0 is) for {group.names[e.player]}, but not for all of "
      + "{report.names(group, e.tied)}; use 'else' to say what it's worth"
    fail Mistake { file: :rules, line: written.chain[e.criterion].line, message }
  }
}
