// What a group's standings have to be, in the terms that claims use. None of this is run.
part of interpreter

// Any score fits rules that have no format line.
spec fn fits_format(written: Rules, group: Group) -> Bool {
  if written.format_line is some(given) { playable.are_playable(given.format, group.matches) }
}

spec fn players_of(field: Field) -> [Player] {
  groups.players_below(field.statuses.size)
    .filter(player => withdrawal.is_ranked(field.statuses, player))
}

// A player's figure in a tie, worked out afresh from the matches that count.
spec fn true_figure(
  written: Rules,
  field: Field,
  criterion: Criterion,
  player: Player,
  tied: [Player],
) -> Value? fails NoFigure {
  matches = counting.all_counted(written, field.matches)
  match crosstable.worth_in_tie(matches, written.definitions, criterion, player, tied) {
    :known(found) => found
    :needs_points => fail NoFigure {}
  }
}

spec fn gives_true_figures<E>(
  written: Rules,
  field: Field,
  figure: fn(Criterion, Player, [Player]) -> Value? fails E,
) -> Bool {
  ranking.agrees_with(figure, (criterion, player, tied) => {
    true_figure(written, field, criterion, player, tied)
  })
}

spec fn are_standings_of(standings: [Standing], written: Rules, field: Field) -> Bool {
  ranking.are_standings_by(
    standings,
    written.chain,
    players_of(field),
    (criterion, player, tied) => { true_figure(written, field, criterion, player, tied) },
  )
}

// Some tie comes to a criterion that needs missing points, or is undefined for only part of it.
spec fn cannot_be_ranked(written: Rules, field: Field) -> Bool {
  ranking.must_stop_by(written.chain, players_of(field), (criterion, player, tied) => {
    true_figure(written, field, criterion, player, tied)
  })
}

spec fn shows_standings_of(
  output: Text,
  written: Rules,
  names: [Text],
  field: Field,
  pairs: [ShortPair],
) -> Bool {
  any standings: List<Standing> {
    are_standings_of(standings, written, field)
      and shows(output, written, names, field, standings, pairs)
  }
}

// The output is the table, the missed matches, and with a qualify line, the draw that those
// standings give.
spec fn shows(
  output: Text,
  written: Rules,
  names: [Text],
  field: Field,
  standings: [Standing],
  pairs: [ShortPair],
) -> Bool {
  standings_table = report.standings(written, names, field.statuses, standings)
  text = report.with_missed(standings_table, names, pairs)
  qualify = written.qualify_line else return text == output
  any draw: Draw {
    draw.is_for(qualify.places, field.statuses, standings)
      and draw.is_fair(qualify.places, field.statuses, standings)
      and report.with_draw(text, names, qualify.places, draw) == output
  }
}

spec fn points_to_withdrawal(mistake: Mistake, written: Rules, group: Group) -> Bool {
  withdrawal.first_refused(written, group) is some(first)
    and mistake.file is :results
    and mistake.line == first.line
}

spec fn points_to_retirement(mistake: Mistake, written: Rules, field: Field) -> Bool {
  counting.first_problem(written, field.matches) is some(stop)
    and mistake.file is :results
    and mistake.line == stop.line
}
