// The lemma behind `order_is_ignored` and `format_only_refuses`.
part of interpreter

proof fn same_output(output: Text, a_rules: Rules, a: Group, b_rules: Rules, b: Group) {
  require a.is_well_formed(), b.is_well_formed(), a.has_same_results(b)
  require a_rules.differs_only_in_format(b_rules)
  require round_robin.is_complete(a), counting.are_countable(a_rules, a.matches)
  require shows_standings_of(output, a_rules, a)
  claim round_robin.is_complete(b) and counting.are_countable(b_rules, b.matches)
  claim fits_format(b_rules, a) == fits_format(b_rules, b)
  claim not cannot_be_ranked(b_rules, b)
  claim every other: Text {
    if shows_standings_of(other, b_rules, b) { other == output }
  }

  results.same_numbers(a, b)
  if b_rules.format_line is some(given) {
    playable.order_is_ignored(given.format, a.matches, b.matches)
  }

  round_robin.order_is_ignored(a, b)
  counting.order_is_ignored(a_rules, a.matches, b.matches)
  prove every standings: List<Standing> {
    if are_standings_of(standings, a_rules, a) {
      not cannot_be_ranked(b_rules, b) and every rival: List<Standing> {
        if are_standings_of(rival, b_rules, b) { identical(rival, standings) }
      }
    }
  } by {
    same_figures(a_rules, a, b_rules, b)
    ranking.standings_are_unique(
      standings,
      a_rules.chain,
      players_of(a),
      (criterion, player, tied) => true_figure(a_rules, a, criterion, player, tied),
      (criterion, player, tied) => true_figure(b_rules, b, criterion, player, tied),
    )
  }
}

proof fn same_figures(a_rules: Rules, a: Group, b_rules: Rules, b: Group) {
  spec first = counting.all_counted(a_rules, a.matches)
  spec second = counting.all_counted(b_rules, b.matches)

  require is_permutation(first, second), a_rules.differs_only_in_format(b_rules)

  claim ranking.are_equal(
    (criterion, player, tied) => true_figure(a_rules, a, criterion, player, tied),
    (criterion, player, tied) => true_figure(b_rules, b, criterion, player, tied),
  )

  prove every criterion: Criterion {
    every player: Player {
      every tied: List<Player> {
        identical(
          crosstable.worth_in_tie(first, a_rules.definitions, criterion, player, tied),
          crosstable.worth_in_tie(second, a_rules.definitions, criterion, player, tied),
        )
      }
    }
  } by {
    crosstable.order_is_ignored(first, second, a_rules.definitions, criterion, player, tied)
  }
}
