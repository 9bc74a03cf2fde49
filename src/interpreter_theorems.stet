// How two runs compare, which no claim on a single call of `run` can say. None of this is run.
part of interpreter

// The order of the results and withdrawals, and of the two names in a match, never changes the
// standings: if one file gives standings, the other isn't refused, and gives the same text.
pub proof fn order_is_ignored(rules_text: Str, one: Str, another: Str) {
  claim if results.parse(one) returns a
      and results.parse(another) returns b
      and a.has_same_results(b)
      and run(rules_text, one) returns output {
    (if run(rules_text, another) returns other_output { other_output == output })
      and (if run(rules_text, another) fails _ { false })
  }

  if rules.parse(rules_text) returns written
      and results.parse(one) returns a
      and results.parse(another) returns b
      and a.has_same_results(b)
      and run(rules_text, one) returns output
      and withdrawal.apply(written, a, Schedule.new(a)) returns a_field {
    groups.same_numbers(a, b)
    if written.format_line is some(given) {
      playable.order_is_ignored(given.format, a.matches, b.matches)
    }

    scheduling.order_is_ignored(a, b)
    withdrawal.are_counted_alike(written, a, written, b)
    if withdrawal.apply(written, b, Schedule.new(b)) returns b_field
        and Schedule.new(a).short_pairs(a) returns a_pairs {
      same_output(output, a.names, a_pairs, written, a_field, written, b_field)
      if Schedule.new(b).short_pairs(b) returns b_pairs {
        scheduling.same_short_pairs(a, a_pairs, b, b_pairs)
      }
    }
  }
}

// If the scores fit a format line, it makes no difference whether that line is there or is
// commented out: if one rule file gives standings, the other isn't refused, and gives the same
// text.
pub proof fn format_only_refuses(one: Str, another: Str, results_text: Str) {
  claim if rules.parse(one) returns a
      and rules.parse(another) returns b
      and a.differs_only_in_format(b)
      and results.parse(results_text) returns group
      and fits_format(b, group)
      and run(one, results_text) returns output {
    (if run(another, results_text) returns other_output { other_output == output })
      and (if run(another, results_text) fails _ { false })
  }

  if rules.parse(one) returns a
      and rules.parse(another) returns b
      and a.differs_only_in_format(b)
      and results.parse(results_text) returns group
      and run(one, results_text) returns output
      and withdrawal.apply(a, group, Schedule.new(group)) returns a_field {
    // The withdrawals leave the same players and matches, and those give the same text.
    withdrawal.are_counted_alike(a, group, b, group)
    if withdrawal.apply(b, group, Schedule.new(group)) returns b_field
        and Schedule.new(group).short_pairs(group) returns pairs {
      same_output(output, group.names, pairs, a, a_field, b, b_field)
    }
  }
}

// It makes no difference to the table whether a qualify line is there or is commented out: either
// both rule files are refused, or the one with the line gives the other's text and then some more.
pub proof fn qualifying_only_adds(without: Str, with_line: Str, results_text: Str) {
  claim if rules.parse(without) returns a
      and rules.parse(with_line) returns b
      and a.qualify_line is none
      and a.differs_only_in_qualifying(b) {
    (if run(without, results_text) returns plain {
      (if run(with_line, results_text) returns output { output.starts_with(plain) })
        and (if run(with_line, results_text) fails _ { false })
    })
      and (if run(without, results_text) fails _ and run(with_line, results_text) returns _ {
        false
      })
  }

  if rules.parse(without) returns a
      and rules.parse(with_line) returns b
      and a.differs_only_in_qualifying(b)
      and results.parse(results_text) returns group {
    withdrawal.are_counted_alike(a, group, b, group)
    withdrawal.are_counted_alike(b, group, a, group)
    if withdrawal.apply(a, group, Schedule.new(group)) returns a_field
        and withdrawal.apply(b, group, Schedule.new(group)) returns b_field {
      if run(without, results_text) returns _ { same_standings(a, a_field, b, b_field) }
      if run(with_line, results_text) returns _ { same_standings(b, b_field, a, a_field) }
    }
  }
}
