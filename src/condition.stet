// The conditions on a retirement's or a withdrawal's rule, such as `games_won + games_lost = 0`.
import ./formula { Definition, Formula }
import ./source { Line }
import ./statistics { Counted, Outcome, as_counted }

pub data Condition { left: Formula, relation: Relation, right: Formula }

// The columns say whether it holds when the left side is less, the same or greater. A symbol comes
// before any shorter one that it starts with.
pub table Relation | symbol: Str | if_less: Bool | if_same: Bool | if_greater: Bool {
  at_most          | "<="        | true          | true          | false
  at_least         | ">="        | false         | true          | true
  unequal          | "!="        | true          | false         | true
  less             | "<"         | true          | false         | false
  greater          | ">"         | false         | false         | true
  equal            | "="         | false         | true          | false
}

pub fn read(edit line: Line, definitions: [Definition]) -> Condition {
  left = formula.read(edit line, definitions)
  for relation in Relation.all {
    if line.eat_symbol(relation.symbol) {
      return Condition { left, relation, right: formula.read(edit line, definitions) }
    }
  }

  fail line.expected("=, !=, <, <=, > or >=")
}

pub spec type Truth = holds | does_not_hold | undefined | needs_points

// What a condition comes to for some of a player's matches. The left side is worked out first.
spec fn Condition.truth(self, definitions: [Definition], stood: [Counted]) -> Truth {
  :known(left) = @left.worth(definitions, stood) else return :needs_points
  a = left else return :undefined
  :known(right) = @right.worth(definitions, stood) else return :needs_points
  b = right else return :undefined
  is_true = match @relation {
    :at_most => not a.exceeds(b)
    :at_least => not b.exceeds(a)
    :unequal => a.exceeds(b) or b.exceeds(a)
    :less => b.exceeds(a)
    :greater => a.exceeds(b)
    :equal => not a.exceeds(b) and not b.exceeds(a)
  }

  if is_true { :holds } else { :does_not_hold }
}

// A rule's conditions are tried from left to right, and the first that doesn't hold decides.
pub spec fn truth_of_all(
  conditions: [Condition],
  definitions: [Definition],
  stood: [Counted],
) -> Truth {
  at = conditions.find_where(each => each.truth(definitions, stood) is not :holds)
    else return :holds
  conditions[at].truth(definitions, stood)
}

// Returns none if it comes to a condition that's undefined.
pub fn all_hold(conditions: [Condition], definitions: [Definition], stood: [Outcome]) -> Bool? {
  spec meant = truth_of_all(conditions, definitions, as_counted(stood))
  claim if fails { meant is :needs_points }
  claim if succeeds { meant == truth_of(result) }

  for condition in conditions {
    if not try condition.holds(definitions, stood) { return false }
  }

  true
}

spec fn truth_of(answer: Bool?) -> Truth {
  match answer {
    none => :undefined
    some(true) => :holds
    some(false) => :does_not_hold
  }
}

// Returns none if either side is undefined for these matches.
fn Condition.holds(self, definitions: [Definition], stood: [Outcome]) -> Bool? {
  spec meant = @truth(definitions, as_counted(stood))
  claim if fails { meant is :needs_points }
  claim if succeeds { meant == truth_of(result) }

  left = try @left.evaluate(definitions, stood)
  right = try @right.evaluate(definitions, stood)
  if right.is_above(left) { return @relation.if_less }
  if left.is_above(right) { @relation.if_greater } else { @relation.if_same }
}

pub proof fn order_is_ignored(
  conditions: [Condition],
  definitions: [Definition],
  a: [Counted],
  b: [Counted],
) {
  require is_permutation(a, b)
  claim truth_of_all(conditions, definitions, a) == truth_of_all(conditions, definitions, b)

  prove every each in conditions { each.truth(definitions, a) == each.truth(definitions, b) } by {
    formula.order_is_ignored(each.left, definitions, a, b)
    formula.order_is_ignored(each.right, definitions, a, b)
  }
}
