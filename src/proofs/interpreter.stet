// The lemma behind `order_is_ignored`.
part of interpreter

proof fn same_output(output: Text, written: Rules, a: Group, b: Group) {
  require a.is_well_formed(), b.is_well_formed(), a.has_same_results(b)
  require round_robin.is_complete(a), counting.are_countable(written, a.matches)
  require shows_standings_of(output, written, a)
  claim round_robin.is_complete(b) and counting.are_countable(written, b.matches)
  claim not cannot_be_ranked(written, b)
  claim every other: Text {
    if shows_standings_of(other, written, b) { other == output }
  }

  results.same_numbers(a, b)
  round_robin.order_is_ignored(a, b)
  counting.order_is_ignored(written, a.matches, b.matches)
  prove every standings: List<Standing> {
    if are_standings_of(standings, written, a) {
      not cannot_be_ranked(written, b) and every rival: List<Standing> {
        if are_standings_of(rival, written, b) { identical(rival, standings) }
      }
    }
  } by {
    same_figures(written, a, b)
    ranking.standings_are_unique(
      standings,
      written.chain,
      players_of(a),
      (criterion, player, tied) => true_figure(written, a, criterion, player, tied),
      (criterion, player, tied) => true_figure(written, b, criterion, player, tied),
    )
  }
}

proof fn same_figures(written: Rules, a: Group, b: Group) {
  spec first = counting.all_counted(written, a.matches)
  spec second = counting.all_counted(written, b.matches)

  require is_permutation(first, second)

  claim ranking.are_equal(
    (criterion, player, tied) => true_figure(written, a, criterion, player, tied),
    (criterion, player, tied) => true_figure(written, b, criterion, player, tied),
  )

  prove every criterion: Criterion {
    every player: Player {
      every tied: List<Player> {
        identical(
          crosstable.worth_in_tie(first, written.definitions, criterion, player, tied),
          crosstable.worth_in_tie(second, written.definitions, criterion, player, tied),
        )
      }
    }
  } by {
    crosstable.order_is_ignored(first, second, written.definitions, criterion, player, tied)
  }
}
