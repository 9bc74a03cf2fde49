// The conditions on a retirement's rule, such as `games_won + games_lost = 0`.
import ./formula { Definition, Formula }
import ./source { Line }
import ./statistics { Counted, Outcome }

pub data Condition { left: Formula, relation: Relation, right: Formula }

// The columns say whether it holds when the left side is less, the same or greater. A symbol comes
// before any shorter one that it starts with.
pub table Relation | symbol: Str | if_less: Bool | if_same: Bool | if_greater: Bool {
  at_most          | "<="        | true          | true          | false
  at_least         | ">="        | false         | true          | true
  unequal          | "!="        | true          | false         | true
  less             | "<"         | true          | false         | false
  greater          | ">"         | false         | false         | true
  equal            | "="         | false         | true          | false
}

pub fn read(edit line: Line, definitions: [Definition]) -> Condition {
  left = formula.read(edit line, definitions)
  for relation in Relation.all {
    if line.eat_symbol(relation.symbol) {
      return Condition { left, relation, right: formula.read(edit line, definitions) }
    }
  }

  fail line.expected("=, !=, <, <=, > or >=")
}

pub spec type Truth = holds | does_not_hold | undefined | needs_points

// What a condition comes to for one match. The left side is worked out first.
pub spec fn Condition.truth(self, definitions: [Definition], stood: Counted) -> Truth {
  :known(left) = @left.worth(definitions, [stood]) else return :needs_points
  a = left else return :undefined
  :known(right) = @right.worth(definitions, [stood]) else return :needs_points
  b = right else return :undefined
  is_true = match @relation {
    :at_most => not a.exceeds(b)
    :at_least => not b.exceeds(a)
    :unequal => a.exceeds(b) or b.exceeds(a)
    :less => b.exceeds(a)
    :greater => a.exceeds(b)
    :equal => not a.exceeds(b) and not b.exceeds(a)
  }

  if is_true { :holds } else { :does_not_hold }
}

// Returns none if either side is undefined for this match.
pub fn Condition.holds(self, definitions: [Definition], outcome: Outcome) -> Bool? {
  spec meant = @truth(definitions, outcome.counted())
  claim if fails { meant is :needs_points }
  claim if succeeds {
    meant == match result {
      none => :undefined
      some(true) => :holds
      some(false) => :does_not_hold
    }
  }

  left = try @left.evaluate(definitions, [outcome])
  right = try @right.evaluate(definitions, [outcome])
  if right.is_above(left) { return @relation.if_less }
  if left.is_above(right) { @relation.if_greater } else { @relation.if_same }
}
