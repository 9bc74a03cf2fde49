// Finds the rule that counts a retirement or a withdrawal, which is the first that covers it.
import ./condition { Condition, truth_of_all }
import ./formula { Definition }
import ./statistics { Counted, Outcome, as_counted }

// An `on retirement` or `on withdrawal` line. It covers a case if all of its conditions hold, and
// `effect` is what follows its colon.
pub data Rule<T> { line: Int, conditions: List<Condition>, effect: T }

// Why there's no rule to go by.
pub type Gap = no_rule | undefined(rule_line: Int) | needs_points(rule_line: Int, match_line: Int)

pub spec type Choice<T> = covered_by(Rule<T>) | no_rule | undefined(Rule<T>) | needs_points(Rule<T>)

// A rule is only passed over if it's known not to cover the matches.
pub spec fn choice<T>(rules: [Rule<T>], definitions: [Definition], stood: [Counted]) -> Choice<T> {
  at = rules.find_where(
    rule => truth_of_all(rule.conditions, definitions, stood) is not :does_not_hold
  ) else return :no_rule
  rule = rules[at]
  truth = truth_of_all(rule.conditions, definitions, stood)
  if truth is :undefined { return :undefined(rule) }
  if truth is :needs_points { :needs_points(rule) } else { :covered_by(rule) }
}

// A condition that can't be worked out stops the run, since going on to the next rule would be a
// guess.
pub fn first_rule<T>(
  rules: [Rule<T>],
  definitions: [Definition],
  stood: [Outcome],
) -> read Rule<T> {
  spec meant = choice(rules, definitions, as_counted(stood))
  claim if succeeds { meant is :covered_by(rule) and identical(rule, result) }
  claim if fails Gap(gap) {
    match gap {
      :no_rule => meant is :no_rule
      :undefined(line) => meant is :undefined(rule) and rule.line == line
      :needs_points(line, _) => meant is :needs_points(rule) and rule.line == line
    }
  }

  rules.first_where(rule => rule.covers(definitions, stood)) else fail Gap.no_rule
}

fn Rule.covers(self, definitions: [Definition], stood: [Outcome]) -> Bool {
  spec meant = truth_of_all(@conditions, definitions, as_counted(stood))
  claim if succeeds {
    meant == if result { :holds } else { :does_not_hold }
  }

  claim if fails Gap(gap) {
    meant is :undefined and gap == :undefined(@line)
      or meant is :needs_points and gap is :needs_points(line, _) and line == @line
  }

  holds = condition.all_hold(@conditions, definitions, stood) catch missing {
    fail Gap.needs_points(@line, missing.line)
  }

  holds else fail Gap.undefined(@line)
}
