// The conditions on a retirement's rule, such as `games_won + games_lost = 0`.
import ./formula { Definition, Formula }
import ./source { Line }
import ./statistics { Outcome }

pub data Condition { left: Formula, relation: Relation, right: Formula }

// The columns say whether it holds when the left side is less, the same or greater. A symbol comes
// before any shorter one that it starts with.
pub table Relation | symbol: Str | if_less: Bool | if_same: Bool | if_greater: Bool {
  at_most          | "<="        | true          | true          | false
  at_least         | ">="        | false         | true          | true
  unequal          | "!="        | true          | false         | true
  less             | "<"         | true          | false         | false
  greater          | ">"         | false         | false         | true
  equal            | "="         | false         | true          | false
}

pub fn read(edit line: Line, definitions: [Definition]) -> Condition {
  left = formula.read(edit line, definitions)
  for relation in Relation.all {
    if line.eat_symbol(relation.symbol) {
      return Condition { left, relation, right: formula.read(edit line, definitions) }
    }
  }

  fail line.expected("=, !=, <, <=, > or >=")
}

// Returns none if either side is undefined for this match.
pub fn Condition.holds(self, definitions: [Definition], outcome: Outcome) -> Bool? {
  left = try @left.evaluate(definitions, [outcome])
  right = try @right.evaluate(definitions, [outcome])
  if right.is_above(left) { return @relation.if_less }
  if left.is_above(right) { @relation.if_greater } else { @relation.if_same }
}
