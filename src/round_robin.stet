// Checks that everyone has played everyone. This is also what catches a line that was left out or
// typed twice, and a name that was misspelled.
part proofs/round_robin

import ./results { Group, Match, Player }
import ./source { Mistake }

fn pairing(played: Match) -> (Player, Player) {
  (min(played.first, played.second), max(played.first, played.second))
}

spec fn is_between(played: Match, a: Int, b: Int) -> Bool {
  played.first == a and played.second == b or played.first == b and played.second == a
}

// How many matches a player has against an opponent, whichever of them is named first.
pub spec fn meetings(group: Group, player: Int, opponent: Int) -> Int {
  group.matches.count(played => is_between(played, player, opponent))
}

spec fn have_all_met(group: Group) -> Bool {
  every a in 0..group.names.size {
    every b in 0..group.names.size { a == b or meetings(group, a, b) > 0 }
  }
}

// Every pair has met, and as often as the first two players have.
pub spec fn is_complete(group: Group) -> Bool {
  have_all_met(group) and every b in 0..group.names.size {
    every a in 0..b { meetings(group, a, b) == meetings(group, 0, 1) }
  }
}

pub fn check(group: Group) {
  claim if group.has_real_opponents() { succeeds == is_complete(group) }

  check_all_have_met(group)
  check_met_equally_often(group)
}

fn check_all_have_met(group: Group) {
  claim if group.has_real_opponents() { succeeds == have_all_met(group) }

  var opponents = List.filled(group.names.size, Set<Player>())
  for at, played in group.matches {
    invariant every a, met in opponents {
      every b: Player {
        met.has(b) == any done in group.matches[..at] { is_between(done, a, b) }
      }
    }

    opponents[played.first].add(played.second)
    opponents[played.second].add(played.first)
  }

  prove every a, met in opponents {
    every b: Player { met.has(b) == (meetings(group, a, b) > 0) }
  }

  // A misspelled name has the fewest opponents, so that's the one to mention.
  player = opponents.find_min_by(met => met.size) else return
  var missing = List<Text>()
  for other, name in group.names {
    invariant missing.is_empty()
      == every done in 0..other { done == player or opponents[player].has(Player(done)) }

    if other != player and not opponents[player].has(other) { missing.push(name) }
  }

  if not missing.is_empty() {
    message = "{group.names[player]} has no result against {missing.join(", ")}"
    fail Mistake { file: :results, line: none, message }
  }

  proof if group.has_real_opponents() {
    has_all_if_largest(opponents[player], player, opponents.size)
    prove every a, met in opponents {
      every b in 0..opponents.size { a == b or met.has(Player(b)) }
    } by {
      has_all_if_largest(met, a, opponents.size)
    }
  }
}

fn check_met_equally_often(group: Group) {
  claim if group.has_real_opponents() and have_all_met(group) { succeeds == is_complete(group) }

  by_pair = group.matches.group_by(played => pairing(played))
  prove every (a, b), matches in by_pair { a <= b and matches.size == meetings(group, a, b) }
  prove if have_all_met(group) {
    every b in 0..group.names.size {
      every a in 0..b { by_pair.has((Player(a), Player(b))) }
    }
  }

  pairs = by_pair.values()
  most = pairs.max_by(matches => matches.size) else return
  fewest = pairs.min_by(matches => matches.size) else return
  prove if have_all_met(group) {
    every b in 0..group.names.size {
      every a in 0..b { fewest.size <= meetings(group, a, b) <= most.size }
    }
  }

  if most.size == fewest.size { return }

  fail Mistake {
    file: :results,
    line: most[fewest.size].line,
    message: "{describe(group, most)}, but {describe(group, fewest)}",
  }
}

fn describe(group: Group, matches: [Match]) -> Text {
  (first, second) = pairing(matches[0])
  "{group.names[first]} and {group.names[second]} have {matches.size.with_noun("result", "results")}"
}
