// The lemmas behind interpreter_theorems.stet.
part of interpreter

proof fn same_output(
  output: Text,
  names: [Text],
  pairs: [ShortPair],
  a_rules: Rules,
  a: Field,
  b_rules: Rules,
  b: Field,
) {
  require identical(a.statuses, b.statuses)
  require is_permutation(groups.all_views(a.matches), groups.all_views(b.matches))
  require a_rules.differs_only_in_format(b_rules)
  require counting.are_countable(a_rules, a.matches)
  require shows_standings_of(output, a_rules, names, a, pairs)
  claim counting.are_countable(b_rules, b.matches)
  claim not cannot_be_ranked(b_rules, b)
  claim every other: Text {
    if shows_standings_of(other, b_rules, names, b, pairs) { other == output }
  }

  same_standings(a_rules, a, b_rules, b)
}

proof fn same_standings(a_rules: Rules, a: Field, b_rules: Rules, b: Field) {
  require identical(a.statuses, b.statuses)
  require is_permutation(groups.all_views(a.matches), groups.all_views(b.matches))
  require a_rules.ranks_like(b_rules)
  require counting.are_countable(a_rules, a.matches)
  claim counting.are_countable(b_rules, b.matches)
  claim every standings: List<Standing> {
    if are_standings_of(standings, a_rules, a) {
      not cannot_be_ranked(b_rules, b) and every rival: List<Standing> {
        if are_standings_of(rival, b_rules, b) { identical(rival, standings) }
      }
    }
  }

  counting.order_is_ignored(a_rules, a.matches, b.matches)
  prove every standings: List<Standing> {
    if are_standings_of(standings, a_rules, a) {
      not cannot_be_ranked(b_rules, b) and every rival: List<Standing> {
        if are_standings_of(rival, b_rules, b) { identical(rival, standings) }
      }
    }
  } by {
    same_figures(a_rules, a, b_rules, b)
    ranking.standings_are_unique(
      standings,
      a_rules.chain,
      players_of(a),
      (criterion, player, tied) => true_figure(a_rules, a, criterion, player, tied),
      (criterion, player, tied) => true_figure(b_rules, b, criterion, player, tied),
    )
  }
}

proof fn same_figures(a_rules: Rules, a: Field, b_rules: Rules, b: Field) {
  spec first = counting.all_counted(a_rules, a.matches)
  spec second = counting.all_counted(b_rules, b.matches)

  require is_permutation(first, second), a_rules.ranks_like(b_rules)

  claim ranking.are_equal(
    (criterion, player, tied) => true_figure(a_rules, a, criterion, player, tied),
    (criterion, player, tied) => true_figure(b_rules, b, criterion, player, tied),
  )

  prove every criterion: Criterion {
    every player: Player {
      every tied: List<Player> {
        identical(
          crosstable.worth_in_tie(first, a_rules.definitions, criterion, player, tied),
          crosstable.worth_in_tie(second, a_rules.definitions, criterion, player, tied),
        )
      }
    }
  } by {
    crosstable.order_is_ignored(first, second, a_rules.definitions, criterion, player, tied)
  }
}
