// What a formula means, in the terms that claims use. None of this is run.
part of formula

// A known figure is none if it's undefined, as 0 / 0 is.
pub spec type Worth = known(Value?) | needs_points

pub spec fn Formula.worth(self, definitions: [Definition], matches: [Counted]) -> Worth {
  @worth_given(worths(definitions, matches), matches)
}

// Each definition is worked out over the same matches, from those above it.
spec fn worths(definitions: [Definition], matches: [Counted]) -> [Worth] {
  last = definitions.last() else return []
  above = worths(definitions[..definitions.size - 1], matches)
  above + [last.formula.worth_given(above, matches)]
}

spec fn Formula.worth_given(self, defined: [Worth], matches: [Counted]) -> Worth {
  match self {
    :number(number) => :known(number)
    :statistic(statistic) => {
      total = statistics.meaning(statistic, matches) else return :needs_points

      // No list that fits in memory has a total outside an i128.
      :known(i128.of(total).map(number => Value.whole(number)))
    }
    // The parser only makes positions that exist, and the code would panic on any other.
    :defined(position) => defined.get(position) else :known(none)
    :negated(inner) => {
      :known(figure) = inner.worth_given(defined, matches) else return :needs_points
      :known(figure?.negated())
    }
    :chain(first, rest) => {
      :known(figure) = first.worth_given(defined, matches) else return :needs_points
      continued(figure, rest, 0, defined, matches)
    }
  }
}

// Applies the operations from `at` on, left to right. What follows `else` is only looked at if the
// figure so far is undefined.
spec fn continued(
  so_far: Value?,
  rest: [Operation],
  at: Int,
  defined: [Worth],
  matches: [Counted],
) -> Worth {
  if not 0 <= at < rest.size { return :known(so_far) }
  if rest[at].operator is :fallback and so_far is not none { return :known(so_far) }
  :known(operand) = rest[at].operand.worth_given(defined, matches) else return :needs_points
  continued(rest[at].operator.apply(so_far, operand), rest, at + 1, defined, matches)
}

// School arithmetic, on two finite fractions. A division by zero has its own claim, on
// `divided_by`.
spec fn Operator.is_exact(self, a: Value, b: Value, answer: Value?) -> Bool {
  if self is :over and b.top() == 0 { return true }
  found = answer else return false
  match self {
    :plus => found.is_ratio(a.top() * b.bottom() + b.top() * a.bottom(), a.bottom() * b.bottom())
    :minus => found.is_ratio(a.top() * b.bottom() - b.top() * a.bottom(), a.bottom() * b.bottom())
    :times => found.is_ratio(a.top() * b.top(), a.bottom() * b.bottom())
    :over => found.is_ratio(a.top() * b.bottom(), a.bottom() * b.top())
    :fallback => found == a
  }
}

spec fn as_worths(answers: [Answer]) -> [Worth] {
  answers.map(answer => if answer is :known(figure) {
    Worth.known(figure)
  } else {
    Worth.needs_points
  })
}

// A definition only blames a match that has no points.
spec fn are_honest(answers: [Answer], outcomes: [Outcome]) -> Bool {
  every answer in answers {
    if answer is :unknown(missing) { missing.is_among(outcomes) }
  }
}
