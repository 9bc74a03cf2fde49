// Arithmetic on the statistics, such as `2 * matches_won + matches_drawn`.
part formula_spec, proofs/formula

import ./source { Line }
import ./statistics { Counted, MissingPoints, Outcome, Statistic, as_counted }
import ./value { Value }

// Operators of one precedence form a flat chain, so only parentheses make a formula deep.
pub type Formula =
  | number(Value)
  | statistic(Statistic)
  | defined(Size)  // a position among the definitions
  | negated(Formula)
  | chain(Formula, List<Operation>)

pub data Operation { operator: Operator, operand: Formula }

pub table Operator | symbol: Str | precedence: Int {
  fallback         | "else"      | 0
  plus             | "+"         | 1
  minus            | "-"         | 1
  times            | "*"         | 2
  over             | "/"         | 2
}

const highest_precedence = 2

// A definition can only use those above it, so none can depend on itself.
pub data Definition { name: Text, formula: Formula }

// The words that may follow a formula can't also be names in one.
const keywords: List<Text> = ["among", "and", "else", "when"]

// Reads `NAME = FORMULA`.
pub fn read_definition(edit line: Line, above: [Definition]) -> Definition {
  before = line
  name = line.eat_word()
  if name.is_empty() or name[0].is_digit() or keywords.has(name) { fail before.expected("a name") }
  if find_name(name, above) is not none { fail line.mistake("'{name}' is already defined") }
  line.expect_symbol("=")
  Definition { name, formula: read(edit line, above) }
}

pub fn read(edit line: Line, definitions: [Definition]) -> Formula {
  read_chain(edit line, definitions, 0) catch TooDeep {} {
    fail line.mistake("the formula is nested too deeply")
  }
}

fn read_chain(edit line: Line, definitions: [Definition], precedence: Int) -> Formula {
  max_depth 1000  // Each pair of parentheses takes four levels.

  if precedence > highest_precedence { return read_operand(edit line, definitions) }
  first = read_chain(edit line, definitions, precedence + 1)
  var rest = List<Operation>()
  while eat_operator(edit line, precedence) is some(operator) {
    rest.push(Operation { operator, operand: read_chain(edit line, definitions, precedence + 1) })
  }

  if rest.is_empty() { first } else { :chain(first, rest) }
}

fn eat_operator(edit line: Line, precedence: Int) -> Operator? {
  for operator in Operator.all {
    if operator.precedence != precedence { continue }
    symbol = operator.symbol
    is_next = if operator is :fallback { line.eat_keyword(symbol) } else { line.eat_symbol(symbol) }
    if is_next { return operator }
  }

  none
}

fn read_operand(edit line: Line, definitions: [Definition]) -> Formula {
  if line.eat_symbol("-") {
    return :negated(read_chain(edit line, definitions, highest_precedence + 1))
  }

  if line.eat_symbol("(") {
    inner = read_chain(edit line, definitions, 0)
    line.expect_symbol(")")
    return inner
  }

  numeral = line.eat_numeral()
  if not numeral.is_empty() {
    return :number(Value.parse(numeral) else fail line.mistake("{numeral} isn't a number"))
  }

  before = line
  name = line.eat_word()
  if name.is_empty() or keywords.has(name) { fail before.expected("a number, a name or '('") }
  find_name(name, definitions) else {
    built_in = Statistic.all.map(statistic => statistic.name).join(", ")
    fail line.mistake("'{name}' isn't defined above this line, and isn't one of {built_in}")
  }
}

fn find_name(name: Str, definitions: [Definition]) -> Formula? {
  if Statistic.from_name(name) is some(statistic) { return :statistic(statistic) }
  :defined(try definitions.find_where(definition => definition.name == name))
}

// What a definition came to. Missing points only matter if the definition is used.
type Answer = known(Value?) | unknown(MissingPoints)

// Works a formula out over some of one player's matches. It's none if it's undefined.
pub fn Formula.evaluate(self, definitions: [Definition], outcomes: [Outcome]) -> Value? {
  spec meant = @worth(definitions, as_counted(outcomes))
  claim if succeeds { identical(meant, :known(result)) }
  claim if fails MissingPoints(missing) { meant is :needs_points and missing.is_among(outcomes) }

  var answers = List<Answer>()
  for at, definition in definitions {
    invariant identical(as_worths(answers), worths(definitions[..at], as_counted(outcomes)))

    answer = Answer.known(definition.formula.value(answers, outcomes)) catch missing {
      Answer.unknown(missing)
    }

    answers.push(answer)
  }

  @value(answers, outcomes)
}

fn Formula.value(self, answers: [Answer], outcomes: [Outcome]) -> Value? {
  proved require are_honest(answers, outcomes)
  spec meant = @worth_given(as_worths(answers), as_counted(outcomes))
  claim if succeeds { identical(meant, :known(result)) }
  claim if fails MissingPoints(missing) { meant is :needs_points and missing.is_among(outcomes) }

  match self {
    :number(number) => number
    :statistic(statistic) => Value.whole(statistics.total(statistic, outcomes))
    :defined(position) => match answers[position] {
      :known(answer) => answer
      :unknown(missing) => fail missing
    }
    :negated(inner) => inner.value(answers, outcomes)?.negated()
    :chain(first, rest) => {
      var so_far = first.value(answers, outcomes)
      for operation in rest {
        if operation.operator is :fallback and so_far is not none { break }
        so_far = operation.operator.apply(so_far, operation.operand.value(answers, outcomes))
      }

      so_far
    }
  }
}

fn Operator.apply(self, left: Value?, right: Value?) -> Value? {
  claim if self is :fallback {
    identical(result, if left is none { right } else { left })
  } else {
    if left is none or right is none { result is none }
  }

  claim if left is some(a) and right is some(b) and a.bottom() > 0 and b.bottom() > 0 {
    @is_exact(a, b, result)
  }

  match self {
    :fallback => left else right
    :plus => (try left).plus(try right)
    :minus => (try left).minus(try right)
    :times => (try left).times(try right)
    :over => (try left).divided_by(try right)
  }
}
