// Reads a rule file:
//
//     matches are to 3 games
//     let game_ratio = games_won / games_lost
//     rank by highest matches_won
//     then by highest matches_won among tied when 2 tied
//     then by highest game_ratio
//     on retirement when games_won + games_lost = 0: void
//     on retirement: keep the score
//     on withdrawal when 2 * retirements > matches_played: strike out
//     on withdrawal: walkovers
//     qualify the top 2
import ./condition { Condition }
import ./covering { Rule }
import ./formula { Definition, Formula }
import ./match_format { Format }
import ./retirement { Treatment }
import ./source { Count, Line, Mistake }
import ./value { Value }

pub data Rules {
  format_line: FormatLine? = none,
  definitions: List<Definition> = [],
  chain: List<Criterion> = [],
  retirements: List<Rule<Treatment>> = [],
  withdrawals: List<Rule<Fate>> = [],
  qualify_line: QualifyLine? = none,
}

// The format that every match was played in.
pub data FormatLine { line: Int, format: Format }

// How many places the group has in the knockout draw.
pub data QualifyLine { line: Int, places: Count }

pub data Criterion {
  line: Int,
  label: Text,  // the referee's own words for it
  best: Best,
  formula: Formula,
  scope: Scope,
  tie_size: Int?,  // if given, it's passed over unless exactly this many players are tied
}

pub type Best = highest | lowest

// Which of a player's matches count.
pub type Scope = whole_group | among_tied

// What becomes of a player who withdrew.
pub type Fate =
  | struck_out  // none of their matches counts
  | walkovers   // they retire at 0-0 from each match that they missed

pub spec fn Rules.differs_only_in_format(self, other: Rules) -> Bool {
  identical(other, Rules { ..self, format_line: other.format_line })
}

pub spec fn Rules.differs_only_in_qualifying(self, other: Rules) -> Bool {
  identical(other, Rules { ..self, qualify_line: other.qualify_line })
}

// They agree on all that counts the matches and ranks the players.
pub spec fn Rules.ranks_like(self, other: Rules) -> Bool {
  identical(other, Rules {
    ..self,
    format_line: other.format_line,
    qualify_line: other.qualify_line,
  })
}

pub fn Criterion.applies_to(self, tied_count: Int) -> Bool {
  @tie_size is none or @tie_size == tied_count
}

pub fn Best.prefers(self, figure: Value, other: Value) -> Bool {
  match self {
    :highest => figure.is_above(other)
    :lowest => other.is_above(figure)
  }
}

pub fn parse(text: Str) -> Rules {
  var rules = Rules {}
  for index, line_text in source.split_lines(:rules, text) {
    var line = Line.new(:rules, index + 1, line_text)
    if line.is_at_end() { continue }
    rules.read_statement(edit line)
    line.expect_end()
  }

  rules.check_formats_agree()
  if rules.chain.is_empty() {
    fail Mistake { file: :rules, line: none, message: "there's no 'rank by' line" }
  }

  rules
}

fn Rules.read_statement(edit self, edit line: Line) {
  link = if @chain.is_empty() { "rank" } else { "then" }
  if line.eat_keyword("let") {
    @definitions.push(formula.read_definition(edit line, @definitions))
  } else if line.eat_keyword(link) {
    line.expect_keywords("by")
    @chain.push(read_criterion(edit line, @definitions))
  } else if line.eat_keyword("on") {
    @read_rule(edit line)
  } else if line.eat_keyword("matches") {
    line.expect_keywords("are to")
    if @format_line is some(above) {
      fail line.mistake("line {above.line} already gives the format of a match")
    }

    @format_line = FormatLine { line: line.number, format: match_format.read(edit line) }
  } else if line.eat_keyword("qualify") {
    line.expect_keywords("the top")
    if @qualify_line is some(above) {
      fail line.mistake("line {above.line} already says how many players qualify")
    }

    @qualify_line = QualifyLine { line: line.number, places: read_places(edit line) }
  } else {
    fail line.expected(
      "'matches are to', 'let', '{link} by', 'on retirement', 'on withdrawal' or 'qualify the top'"
    )
  }
}

// Reads what follows `on`.
fn Rules.read_rule(edit self, edit line: Line) {
  if line.eat_keyword("retirement") {
    add_rule(edit @retirements, "retirement", edit line, @definitions, retirement.read_treatment)
  } else if line.eat_keyword("withdrawal") {
    add_rule(edit @withdrawals, "withdrawal", edit line, @definitions, read_fate)
  } else {
    fail line.expected("'retirement' or 'withdrawal'")
  }
}

// Reads the rest of a rule, and puts it below the others of its kind.
fn add_rule<T>(
  edit rules: List<Rule<T>>,
  kind: Str,
  edit line: Line,
  definitions: [Definition],
  read_effect: fn(edit Line) -> T fails Mistake,
) {
  if rules.last() is some(above) and above.conditions.is_empty() {
    fail line.mistake("this would never apply, since line {above.line} covers every {kind}")
  }

  conditions = read_conditions(edit line, definitions)
  rules.push(Rule { line: line.number, conditions, effect: read_effect(edit line) })
}

// This waits for the whole file, since the format line may be below a `play out`.
fn Rules.check_formats_agree(self) {
  given = @format_line else return
  for rule in @retirements {
    if rule.effect is :play_out(format) and not format.agrees_with(given.format) {
      message =
        "this plays out to {format}, but by line {given.line}, matches are to {given.format}"
      fail Mistake { file: :rules, line: rule.line, message }
    }
  }
}

// Reads up to and including the colon.
fn read_conditions(edit line: Line, definitions: [Definition]) -> List<Condition> {
  var conditions = List<Condition>()
  while line.eat_keyword(if conditions.is_empty() { "when" } else { "and" }) {
    conditions.push(condition.read(edit line, definitions))
  }

  line.expect_symbol(":")
  conditions
}

fn read_fate(edit line: Line) -> Fate {
  if line.eat_keyword("walkovers") { return :walkovers }
  if not line.eat_keyword("strike") { fail line.expected("'strike out' or 'walkovers'") }
  line.expect_keywords("out")
  :struck_out
}

fn read_places(edit line: Line) -> Count {
  places = line.read_count("a number of players")
  if places == 0 {
    fail line.mistake("the number of players who qualify can't be 0")
  }

  places
}

fn read_criterion(edit line: Line, definitions: [Definition]) -> Criterion {
  label = line.rest().words().list().join(" ")
  before = line
  best = Best.from_name(line.eat_word()) else fail before.expected("'highest' or 'lowest'")
  measure = formula.read(edit line, definitions)
  scope = read_scope(edit line)
  tie_size = read_tie_size(edit line)
  Criterion { line: line.number, label, best, formula: measure, scope, tie_size }
}

fn read_scope(edit line: Line) -> Scope {
  if not line.eat_keyword("among") { return :whole_group }
  line.expect_keywords("tied")
  :among_tied
}

fn read_tie_size(edit line: Line) -> Int? {
  if not line.eat_keyword("when") { return none }
  size = line.read_count("a number of players")
  if size < 2 { fail line.mistake("a tie has at least 2 players") }
  line.expect_keywords("tied")
  size
}
