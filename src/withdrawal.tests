import ./refusals
import ./results

// Says what becomes of Cy, who is last by name, or why the run stops.
fn fate_of_cy(rule_lines: Str, results_text: Str) -> Text {
  written = rules.parse("{rule_lines}\nrank by highest 1")
  group = results.parse(results_text)
  field = apply(written, group, Schedule.new(group)) catch stop {
    mistake = refusals.uncovered_withdrawal(group.names, stop)
    return "{mistake.line else 0}: {mistake.message}"
  }

  match field.statuses[field.statuses.size - 1] {
    :stayed => "stayed"
    :withdrew(fate) => fate.name
  }
}

// Two matches were due for each pair. Cy missed one against Ben, and both against Bo.
const season = """
  Cy withdrew
  Ana vs Cy: 1-2 (11-9, 5-11, 7-11)
  Cy vs Ana: 1-0 (11-3, 2-1), Cy retired
  Ben vs Cy: 1-0 (11-4), Ben retired
  Bo withdrew without playing
  """

test "a condition sees all of the player's matches as they stood, and those that were missed" {
  figures = "matches_played = 6 and matches_won = 2 and matches_lost = 4 and retirements = 4 and "
    + "games_won = 3 and games_lost = 2 and points_won = 48 and points_lost = 38"
  others = each("on retirement: void", "on retirement: award 3-0", "")
  for_bo = each("walkovers", "strike out")
  rule_lines = "on withdrawal when {figures}: walkovers\n"
    + "on withdrawal when matches_won = 0: {for_bo}\n{others}"
  expect fate_of_cy(rule_lines, season) == "walkovers"
}

test "the first line whose conditions all hold counts the withdrawal" {
  limit = each(3, 4)
  rule_lines = """
    let unfinished = retirements
    on withdrawal when matches_played = 6 and unfinished > {limit}: strike out
    on withdrawal when matches_played > 0: walkovers
    on withdrawal: strike out
    """
  expect fate_of_cy(rule_lines, season) == if limit == 3 { "struck_out" } else { "walkovers" }
}

test "a condition that can't be worked out doesn't fall through to the next line" {
  (otherwise, text) = (": walkovers\non withdrawal: strike out", "Cy withdrew\nAna vs Cy: 1-0")
  subject = "1: Cy withdrew, and the condition on line 1 of the rules"
  expect fate_of_cy("on withdrawal when games_won / retirements > 1" + otherwise, text)
    == "{subject} is undefined for their matches"
  expect fate_of_cy("on withdrawal when points_won > 1" + otherwise, text)
    == "{subject} needs the points of the match on line 2"
}

test "of several withdrawals that can't be counted, the earliest is reported" {
  expect fate_of_cy("", season) == "1: Cy withdrew, and no rule says how to count this withdrawal"
  expect fate_of_cy("on withdrawal when matches_won > 0: walkovers", season)
    == "5: Bo withdrew, and no rule says how to count this withdrawal"
}
