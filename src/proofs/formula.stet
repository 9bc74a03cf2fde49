// A formula comes to the same for any order of the matches.
part of formula

// A formula only depends on the matches through the statistics, which are sums.
pub proof fn order_is_ignored(
  formula: Formula,
  definitions: [Definition],
  a: [Counted],
  b: [Counted],
) {
  require is_permutation(a, b)
  claim identical(formula.worth(definitions, a), formula.worth(definitions, b))

  same_worth(formula, worths(definitions, a), a, b)
}

spec fn have_same_statistics(a: [Counted], b: [Counted]) -> Bool {
  every statistic: Statistic {
    statistics.meaning(statistic, a) == statistics.meaning(statistic, b)
  }
}

proof fn same_worth(formula: Formula, defined: [Worth], a: [Counted], b: [Counted]) {
  require have_same_statistics(a, b)
  claim identical(formula.worth_given(defined, a), formula.worth_given(defined, b))

  if formula is :negated(inner) { same_worth(inner, defined, a, b) }
  if formula is :chain(first, rest) {
    same_worth(first, defined, a, b)
    prove every operation in rest {
      identical(
        operation.operand.worth_given(defined, a),
        operation.operand.worth_given(defined, b),
      )
    } by {
      same_worth(operation.operand, defined, a, b)
    }

    if first.worth_given(defined, a) is :known(figure) { same_rest(figure, rest, 0, defined, a, b) }
  }
}

proof fn same_rest(
  so_far: Value?,
  rest: [Operation],
  at: Int,
  defined: [Worth],
  a: [Counted],
  b: [Counted],
) {
  require every operation in rest {
    identical(operation.operand.worth_given(defined, a), operation.operand.worth_given(defined, b))
  }

  claim identical(continued(so_far, rest, at, defined, a), continued(so_far, rest, at, defined, b))
}
