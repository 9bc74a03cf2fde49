// Checks that everyone has played everyone. This is also what catches a line that was left out or
// typed twice, and a name that was misspelled.
import ./results { Group, Match, Player }
import ./source { Mistake }

fn pairing(played: Match) -> (Player, Player) {
  (min(played.first, played.second), max(played.first, played.second))
}

pub fn check(group: Group) {
  check_all_have_met(group)
  check_met_equally_often(group)
}

fn check_all_have_met(group: Group) {
  var opponents = List.filled(group.names.size, Set<Player>())
  for played in group.matches {
    opponents[played.first].add(played.second)
    opponents[played.second].add(played.first)
  }

  // A misspelled name has the fewest opponents, so that's the one to mention.
  player = opponents.find_min_by(met => met.size) else return
  var missing = List<Text>()
  for other, name in group.names {
    if other != player and not opponents[player].has(other) { missing.push(name) }
  }

  if not missing.is_empty() {
    message = "{group.names[player]} has no result against {missing.join(", ")}"
    fail Mistake { file: :results, line: none, message }
  }
}

fn check_met_equally_often(group: Group) {
  meetings = group.matches.group_by(played => pairing(played)).values()
  most = meetings.max_by(matches => matches.size) else return
  fewest = meetings.min_by(matches => matches.size) else return
  if most.size == fewest.size { return }

  fail Mistake {
    file: :results,
    line: most[fewest.size].line,
    message: "{describe(group, most)}, but {describe(group, fewest)}",
  }
}

fn describe(group: Group, meetings: [Match]) -> Text {
  (first, second) = pairing(meetings[0])
  "{group.names[first]} and {group.names[second]} have {meetings.size.with_noun("result", "results")}"
}
