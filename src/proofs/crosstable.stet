// The lemmas about figures.
part of crosstable

proof fn in_scope_is_counted(row: [Outcome], scope: Scope, player: Player, tied: [Player]) {
  require every outcome in row { outcome.player == player }
  claim as_counted(row).filter(each => each.player == player) == as_counted(row)
  claim as_counted(row.filter(outcome => scope is :whole_group or tied.has(outcome.opponent)))
    == as_counted(row).filter(each => scope is :whole_group or tied.has(each.opponent))
}

pub proof fn order_is_ignored(
  a: [Counted],
  b: [Counted],
  definitions: [Definition],
  criterion: Criterion,
  player: Player,
  tied: [Player],
) {
  require is_permutation(a, b)
  claim identical(
    worth_in_tie(a, definitions, criterion, player, tied),
    worth_in_tie(b, definitions, criterion, player, tied),
  )

  formula.order_is_ignored(
    criterion.formula,
    definitions,
    selected(a, criterion.scope, player, tied),
    selected(b, criterion.scope, player, tied),
  )
}
