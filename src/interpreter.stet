// Runs a rule file against a results file. It uses no ports, and only fails with a Mistake.
part interpreter_spec, interpreter_theorems, proofs/interpreter

import ./counting
import ./crosstable { Crosstable }
import ./groups { Group, Player }
import ./playable
import ./qualifying { Draw }
import ./ranking { NoFigure, Standing }
import ./refusals
import ./report
import ./results
import ./round_robin
import ./rules { Criterion, Rules }
import ./scheduling { Schedule, ShortPair }
import ./source { Mistake }
import ./statistics { MissingPoints }
import ./value { Value }
import ./withdrawal { Field }

pub fn run(rules_text: Str, results_text: Str) -> Text {
  // What's printed is the standings that the chain gives, by figures that are worked out afresh for
  // each tie, from the matches as the rules count them. So are the pairs that fell short, and with
  // a qualify line, who goes through.
  claim if succeeds {
    rules.parse(rules_text) returns written
      and results.parse(results_text) returns group
      and fits_format(written, group)
      and scheduling.is_complete(group)
      and withdrawal.apply(written, group, Schedule.new(group)) returns field
      and field.is_for(written, group)
      and withdrawal.are_countable(written, group)
      and counting.are_countable(written, field.matches)
      and scheduling.are_short_pairs(Schedule.new(group).short_pairs(group), group)
      and shows_standings_of(
        result,
        written,
        group.names,
        field,
        Schedule.new(group).short_pairs(group),
      )
  }

  // Files that can be read are only refused for one of these reasons.
  claim if fails
      and rules.parse(rules_text) returns written
      and results.parse(results_text) returns group {
    not fits_format(written, group)
      or not scheduling.is_complete(group)
      or not withdrawal.are_countable(written, group)
      or withdrawal.apply(written, group, Schedule.new(group)) returns field
        and (not counting.are_countable(written, field.matches) or cannot_be_ranked(written, field))
  }

  // If a score can't have been played, the mistake has the line of the first, whatever else is
  // wrong.
  claim if fails Mistake(mistake)
      and rules.parse(rules_text) returns written
      and results.parse(results_text) returns group
      and not fits_format(written, group) {
    written.format_line is some(given)
      and playable.points_to_first(mistake, given.format, group.matches)
  }

  // If the rules can't count a withdrawal, the mistake has the line of the first.
  claim if fails Mistake(mistake)
      and rules.parse(rules_text) returns written
      and results.parse(results_text) returns group
      and fits_format(written, group)
      and scheduling.is_complete(group)
      and not withdrawal.are_countable(written, group) {
    points_to_withdrawal(mistake, written, group)
  }

  // If the rules can't count a retirement, the mistake has the line of the first such match.
  claim if fails Mistake(mistake)
      and rules.parse(rules_text) returns written
      and results.parse(results_text) returns group
      and fits_format(written, group)
      and scheduling.is_complete(group)
      and withdrawal.apply(written, group, Schedule.new(group)) returns field
      and not counting.are_countable(written, field.matches) {
    points_to_retirement(mistake, written, field)
  }

  written = rules.parse(rules_text)
  group = results.parse(results_text)
  if written.format_line is some(given) { playable.check(given.format, group.matches) }
  schedule = Schedule.new(group)
  round_robin.check(group, schedule)
  field = withdrawal.apply(written, group, schedule) catch stop {
    fail refusals.uncovered_withdrawal(group.names, stop)
  }

  standings = rank(written, group, field, count_matches(written, group, field))
  standings_table = report.standings(written, group.names, field.statuses, standings)
  text = report.with_missed(standings_table, group.names, schedule.short_pairs(group))
  qualify = written.qualify_line else return text
  draw = qualifying.fill(qualify.places, field.statuses, standings)
  report.with_draw(text, group.names, qualify.places, draw)
}

fn count_matches(written: Rules, group: Group, field: Field) -> Crosstable {
  claim succeeds == counting.are_countable(written, field.matches)
  claim if fails Mistake(mistake) { points_to_retirement(mistake, written, field) }
  claim if succeeds { result.holds(counting.all_counted(written, field.matches)) }

  Crosstable.new(counting.outcomes(written, field.matches)) catch stop {
    fail refusals.uncovered_retirement(group.names, stop)
  }
}

fn rank(written: Rules, group: Group, field: Field, played: Crosstable) -> List<Standing> {
  proved require played.holds(counting.all_counted(written, field.matches))
  claim if succeeds { are_standings_of(result, written, field) }
  claim if fails { cannot_be_ranked(written, field) }

  rank_everyone(written, field, (criterion, player, tied) => {
    figure_in(written, group, field, played, criterion, player, tied)
  }) catch ranking.Incomparable(stop) {
    fail refusals.undefined_figure(group.names, written.chain, stop)
  }
}

// This is apart from `rank` so that the proof has a name for the closure.
fn rank_everyone<E>(
  written: Rules,
  field: Field,
  figure: fn(Criterion, Player, [Player]) -> Value? fails E,
) -> List<Standing> {
  spec is_true = gives_true_figures(written, field, figure)
  claim if is_true and succeeds { are_standings_of(result, written, field) }
  claim if is_true and fails { cannot_be_ranked(written, field) }

  everyone = field.ranked()
  proof if is_true {
    ranking.same_answer(written.chain, everyone, figure, (criterion, player, tied) => {
      true_figure(written, field, criterion, player, tied)
    })
  }

  ranking.rank(written.chain, everyone, 1, figure)
}

fn figure_in(
  written: Rules,
  group: Group,
  field: Field,
  played: Crosstable,
  criterion: Criterion,
  player: Player,
  tied: [Player],
) -> Value? {
  spec matches = counting.all_counted(written, field.matches)
  spec meant = crosstable.worth_in_tie(matches, written.definitions, criterion, player, tied)
  claim if played.holds(matches) and succeeds { identical(meant, :known(result)) }
  claim if played.holds(matches) and fails { meant is :needs_points }

  played.figure(written.definitions, criterion, player, tied) catch MissingPoints(missing) {
    fail refusals.missing_points(group.names, field.matches, criterion, player, missing)
  }
}
