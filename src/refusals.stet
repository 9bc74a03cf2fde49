// Words the ways in which the rules can fail to count or rank a group.
import ./counting
import ./groups { Match, Player }
import ./ranking { Incomparable }
import ./report
import ./rules { Criterion }
import ./source { Mistake }
import ./statistics { MissingPoints }
import ./withdrawal

pub fn uncovered_withdrawal(names: [Text], stop: withdrawal.Uncovered) -> Mistake {
  problem = match stop.gap {
    :no_rule => "no rule says how to count this withdrawal"
    :undefined(line) => "the condition on line {line} of the rules is undefined for their matches"
    :needs_points(line, match_line) =>
      "the condition on line {line} of the rules needs the points of the match on line {match_line}"
  }

  message = "{names[stop.withdrawal.player]} withdrew, and {problem}"
  Mistake { file: :results, line: stop.withdrawal.line, message }
}

pub fn uncovered_retirement(names: [Text], stop: counting.Uncovered) -> Mistake {
  problem = match stop.reason {
    :no_rule => "no rule says how to count this match"
    :undefined(line) => "the condition on line {line} of the rules is undefined for this match"
    :needs_points(line) => "the condition on line {line} of the rules needs this match's points"
    :already_over(line) =>
      "by line {line} of the rules, the match or its last game was already over"
  }

  event = if stop.is_missed {
    "withdrew, so the missed match against {names[stop.opponent]} is a retirement"
  } else {
    "retired"
  }

  message = "{names[stop.player]} {event}, and {problem}"
  Mistake { file: :results, line: stop.line, message }
}

pub fn missing_points(
  names: [Text],
  matches: [Match],
  criterion: Criterion,
  player: Player,
  missing: MissingPoints,
) -> Mistake {
  // The walkovers that one player gives share a line, so it takes both players to find the match.
  played = matches.first_where(each => {
    each.line == missing.line and each.has_player(player) and each.has_player(missing.opponent)
  }) else panic("every outcome is from one of the matches")

  which = if played.is_missed {
    "{names[played.first]}'s missed match against {names[played.second]}"
  } else {
    "this match"
  }

  var message = "'{criterion.label}' needs the points of {which}, and they aren't given"
  if played.retired is not none { message.add(" (check the rule for its retirement too)") }
  Mistake { file: :results, line: played.line, message }
}

pub fn undefined_figure(names: [Text], chain: [Criterion], stop: Incomparable) -> Mistake {
  message = "this is undefined (as 0 / 0 is) for {names[stop.player]}, but not for all of "
    + "{report.list_players(names, stop.tied)}; use 'else' to say what it's worth"
  Mistake { file: :rules, line: chain[stop.criterion].line, message }
}
