// What a group's standings have to be, in the terms that claims use. None of this is run.
part of interpreter

// Any score fits rules that have no format line.
spec fn fits_format(written: Rules, group: Group) -> Bool {
  if written.format_line is some(given) { playable.are_playable(given.format, group.matches) }
}

spec fn players_of(group: Group) -> [Player] {
  range_list(0, group.names.size).map(number => Player(number))
}

// A player's figure in a tie, worked out afresh from the group's matches.
spec fn true_figure(
  written: Rules,
  group: Group,
  criterion: Criterion,
  player: Player,
  tied: [Player],
) -> Value? fails NoFigure {
  matches = counting.all_counted(written, group.matches)
  match crosstable.worth_in_tie(matches, written.definitions, criterion, player, tied) {
    :known(found) => found
    :needs_points => fail NoFigure {}
  }
}

spec fn gives_true_figures<E>(
  written: Rules,
  group: Group,
  figure: fn(Criterion, Player, [Player]) -> Value? fails E,
) -> Bool {
  ranking.agrees_with(figure, (criterion, player, tied) => {
    true_figure(written, group, criterion, player, tied)
  })
}

spec fn are_standings_of(standings: [Standing], written: Rules, group: Group) -> Bool {
  ranking.are_standings_by(
    standings,
    written.chain,
    players_of(group),
    (criterion, player, tied) => { true_figure(written, group, criterion, player, tied) },
  )
}

// Some tie comes to a criterion that needs missing points, or is undefined for only part of it.
spec fn cannot_be_ranked(written: Rules, group: Group) -> Bool {
  ranking.must_stop_by(written.chain, players_of(group), (criterion, player, tied) => {
    true_figure(written, group, criterion, player, tied)
  })
}

spec fn shows_standings_of(output: Text, written: Rules, group: Group) -> Bool {
  any standings: List<Standing> {
    are_standings_of(standings, written, group)
      and report.standings(written, group.names, standings) == output
  }
}

spec fn points_to_retirement(mistake: Mistake, written: Rules, group: Group) -> Bool {
  counting.first_problem(written, group.matches) is some(stop)
    and mistake.file is :results
    and mistake.line == stop.line
}
