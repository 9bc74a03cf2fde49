// Checks that everyone has played everyone, unless one of them withdrew. This is also what catches
// a line that was left out or typed twice, and a name that was misspelled.
part proofs/round_robin

import ./results { Group, Match, Player }
import ./source { Mistake }

fn pairing(played: Match) -> (Player, Player) {
  (min(played.first, played.second), max(played.first, played.second))
}

spec fn is_between(played: Match, a: Int, b: Int) -> Bool {
  played.first == a and played.second == b or played.first == b and played.second == a
}

// How many matches a player has against an opponent, whichever of them is named first.
pub spec fn meetings(group: Group, player: Int, opponent: Int) -> Int {
  group.matches.count(played => is_between(played, player, opponent))
}

spec fn have_all_met(group: Group) -> Bool {
  every a in 0..group.names.size {
    every b in 0..group.names.size { a == b or meetings(group, a, b) > 0 }
  }
}

// Every pair has met, and as often as the first two players have.
pub spec fn is_complete(group: Group) -> Bool {
  have_all_met(group) and every b in 0..group.names.size {
    every a in 0..b { meetings(group, a, b) == meetings(group, 0, 1) }
  }
}

pub fn check(group: Group) {
  claim if group.has_real_opponents() { succeeds == is_complete(group) }

  withdrawn = Set.of(group.withdrawals.map(withdrawal => withdrawal.player))
  check_all_have_met(group, withdrawn)
  check_met_equally_often(group, withdrawn)
}

fn check_all_have_met(group: Group, withdrawn: Set<Player>) {
  claim if group.has_real_opponents() { succeeds == have_all_met(group) }

  var opponents = List.filled(group.names.size, Set<Player>())
  for at, played in group.matches {
    invariant every a, met in opponents {
      every b: Player {
        met.has(b) == any done in group.matches[..at] { is_between(done, a, b) }
      }
    }

    if withdrawn.has(played.first) or withdrawn.has(played.second) { continue }
    opponents[played.first].add(played.second)
    opponents[played.second].add(played.first)
  }

  prove every a, met in opponents {
    every b: Player { met.has(b) == (meetings(group, a, b) > 0) }
  }

  // A misspelled name has the fewest opponents, so that's the one to mention.
  stayed = group.players().filter(each => not withdrawn.has(each))
  player = stayed.min_by(each => opponents[each].size) else return
  missing = stayed.filter(other => other != player and not opponents[player].has(other))
  if not missing.is_empty() {
    names = missing.map(other => group.names[other]).join(", ")
    message = "{group.names[player]} has no result against {names}"
    fail Mistake { file: :results, line: none, message }
  }

  proof if group.has_real_opponents() {
    has_all_if_largest(opponents[player], player, opponents.size)
    prove every a, met in opponents {
      every b in 0..opponents.size { a == b or met.has(Player(b)) }
    } by {
      has_all_if_largest(met, a, opponents.size)
    }
  }
}

fn check_met_equally_often(group: Group, withdrawn: Set<Player>) {
  claim if group.has_real_opponents() and have_all_met(group) { succeeds == is_complete(group) }

  // Any pair can show how many were due, but only a pair who stayed can fall short.
  pairs = results_by_pair(group).entry_list()
  stayed = pairs.filter(pair => not withdrawn.has(pair.key.0) and not withdrawn.has(pair.key.1))
  most = pairs.max_by(pair => pair.value) else return
  fewest = stayed.min_by(pair => pair.value) else return
  if most.value == fewest.value { return }

  fail Mistake {
    file: :results,
    line: group.matches.filter(played => pairing(played) == most.key)[fewest.value].line,
    message: "{describe(group, most.key, most.value)}, but {describe(group, fewest.key, fewest.value)}",
  }
}

// How often each pair met, and how often they were due to.
pub type Schedule { players: List<Player>, met: Map<(Player, Player), Int>, due: Int }

pub fn Schedule.new(group: Group) -> Schedule {
  met = results_by_pair(group)
  Schedule { players: group.players(), met, due: met.values().max() else 0 }
}

// Returns the opponent in each match that a player missed, in alphabetical order.
pub fn Schedule.missed_by(self, player: Player) -> List<Player> {
  @players.filter(opponent => opponent != player).flat_map(opponent => {
    met = @met.get((min(player, opponent), max(player, opponent))) else 0
    List.filled(@due - met, opponent)
  })
}

fn results_by_pair(group: Group) -> Map<(Player, Player), Int> {
  var counts = Map<(Player, Player), Int>()
  for played in group.matches { counts.increment(pairing(played)) }
  counts
}

fn describe(group: Group, pair: (Player, Player), count: Int) -> Text {
  "{group.names[pair.0]} and {group.names[pair.1]} have {count.with_noun("result", "results")}"
}
