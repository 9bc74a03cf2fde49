// Checks that everyone has played everyone, unless one of them withdrew. This is also what catches
// a line that was withdrawal out or typed twice, and a name that was misspelled.
part proofs/round_robin

import ./groups { Group, Match, Player }
import ./results
import ./source { Mistake }

fn pairing(played: Match) -> (Player, Player) {
  (min(played.first, played.second), max(played.first, played.second))
}

spec fn is_between(played: Match, a: Int, b: Int) -> Bool {
  played.first == a and played.second == b or played.first == b and played.second == a
}

// How many matches a player has against an opponent, whichever of them is named first.
pub spec fn meetings(group: Group, player: Int, opponent: Int) -> Int {
  group.matches.count(played => is_between(played, player, opponent))
}

// Every pair was due to meet as often as the pair with the most results.
spec fn times_due(group: Group) -> Int {
  claim every played in group.matches { meetings(group, played.first, played.second) <= result }
  claim result == 0 and group.matches.is_empty()
    or any played in group.matches { meetings(group, played.first, played.second) == result }

  group.matches.map(played => meetings(group, played.first, played.second)).max() else 0
}

// The opponent in each match that a player was due to play and didn't.
pub spec fn missed(group: Group, player: Player) -> [Player] {
  groups.players_below(group.names.size).flat_map(opponent => shortfall(group, player, opponent))
}

spec fn shortfall(group: Group, player: Player, opponent: Player) -> [Player] {
  if opponent == player { return [] }
  range_list(meetings(group, player, opponent), times_due(group)).map(_ => opponent)
}

spec fn both_stayed(group: Group, a: Int, b: Int) -> Bool {
  a != b and not group.has_withdrawn(a) and not group.has_withdrawn(b)
}

spec fn have_all_met(group: Group) -> Bool {
  every a in 0..group.names.size {
    every b in 0..group.names.size {
      if both_stayed(group, a, b) { meetings(group, a, b) > 0 }
    }
  }
}

// Every pair who stayed has met, and as often as they were due to.
pub spec fn is_complete(group: Group) -> Bool {
  have_all_met(group) and every b in 0..group.names.size {
    every a in 0..b {
      if both_stayed(group, a, b) { meetings(group, a, b) == times_due(group) }
    }
  }
}

spec fn are_withdrawn(withdrawn: Set<Player>, group: Group) -> Bool {
  every player: Player { withdrawn.has(player) == group.has_withdrawn(player) }
}

pub fn check(group: Group) {
  claim if group.has_real_opponents() { succeeds == is_complete(group) }

  withdrawn = Set.of(group.withdrawals.map(withdrawal => withdrawal.player))
  check_all_have_met(group, withdrawn)
  check_met_equally_often(group, withdrawn)
}

fn check_all_have_met(group: Group, withdrawn: Set<Player>) {
  proved require are_withdrawn(withdrawn, group)
  claim if group.has_real_opponents() { succeeds == have_all_met(group) }

  var opponents = List.filled(group.names.size, Set<Player>())
  for at, played in group.matches {
    invariant every a, met in opponents {
      every b: Player {
        met.has(b)
          == (not withdrawn.has(Player(a))
            and not withdrawn.has(b)
            and any done in group.matches[..at] { is_between(done, a, b) })
      }
    }

    if withdrawn.has(played.first) or withdrawn.has(played.second) { continue }
    opponents[played.first].add(played.second)
    opponents[played.second].add(played.first)
  }

  prove every a, met in opponents {
    every b: Player {
      met.has(b)
        == (not withdrawn.has(Player(a)) and not withdrawn.has(b) and meetings(group, a, b) > 0)
    }
  }

  // A misspelled name has the fewest opponents, so that's the one to mention.
  stayed = groups.players(group.names.size).filter(each => not withdrawn.has(each))
  player = stayed.min_by(each => opponents[each].size) else return
  missing = stayed.filter(other => other != player and not opponents[player].has(other))
  if not missing.is_empty() {
    names = results.list_players(group.names, missing)
    message = "{group.names[player]} has no result against {names}"
    fail Mistake { file: :results, line: none, message }
  }

  proof if group.has_real_opponents() {
    those_who_stayed(group.names.size, withdrawn)
    has_all_if_largest(opponents[player], player, stayed)
    prove every a in stayed {
      every b in opponents[a] { stayed.has(b) and b != a }
    }

    prove every a in stayed { opponents[a].size >= stayed.size - 1 }
    prove every a in stayed {
      every b in stayed { a == b or opponents[a].has(b) }
    } by {
      has_all_if_largest(opponents[a], a, stayed)
    }
  }
}

fn check_met_equally_often(group: Group, withdrawn: Set<Player>) {
  proved require are_withdrawn(withdrawn, group)
  claim if group.has_real_opponents() and have_all_met(group) { succeeds == is_complete(group) }

  // Any pair can show how many were due, but only a pair who stayed can fall short.
  schedule = Schedule.new(group)
  pairs = schedule.met.entry_list()
  stayed = pairs.filter(pair => not withdrawn.has(pair.key.0) and not withdrawn.has(pair.key.1))
  prove every b in 0..group.names.size {
    every a in 0..b {
      if both_stayed(group, a, b) and meetings(group, a, b) > 0 {
        any pair in stayed { pair.value == meetings(group, a, b) }
      }
    }
  } by {
    prove if meetings(group, a, b) > 0 {
      schedule.met.get((Player(a), Player(b))) == meetings(group, a, b)
    }
  }

  most = pairs.max_by(pair => pair.value) else return
  prove most.value == times_due(group)
  fewest = stayed.min_by(pair => pair.value) else return
  if most.value == fewest.value { return }

  spec (a, b) = fewest.key
  prove if group.has_real_opponents() {
    a < b < group.names.size and both_stayed(group, a, b) and meetings(group, a, b) == fewest.value
  }

  extra = group.matches.filter(played => pairing(played) == most.key)[fewest.value]
  message =
    "{describe(group, most.key, most.value)}, but {describe(group, fewest.key, fewest.value)}"
  fail Mistake { file: :results, line: extra.line, message }
}

// Two players who met less often than they were due to. The first is first alphabetically.
pub data ShortPair { first: Player, second: Player, missed: Int, due: Int }

spec fn ShortPair.is_true_of(self, group: Group) -> Bool {
  @first < @second < group.names.size
    and @due == times_due(group)
    and @missed > 0
    and meetings(group, @first, @second) + @missed == @due
}

spec fn ShortPair.is_before(self, a: Int, b: Int) -> Bool {
  @first < a or @first == a and @second < b
}

spec fn is_listed(pairs: [ShortPair], a: Int, b: Int) -> Bool {
  any pair in pairs { pair.first == a and pair.second == b }
}

spec fn are_in_order(pairs: [ShortPair]) -> Bool {
  pairs.strictly_sorted((one, other) => one.is_before(other.first, other.second))
}

// Every pair that fell short is listed, once and in order, and no other is.
pub spec fn are_short_pairs(pairs: [ShortPair], group: Group) -> Bool {
  are_in_order(pairs)
    and every pair in pairs { pair.is_true_of(group) }
    and every a in 0..group.names.size {
      every b in a + 1..group.names.size {
        if meetings(group, a, b) < times_due(group) { is_listed(pairs, a, b) }
      }
    }
}

// Returns them in alphabetical order, for a group that has passed `check`.
pub fn short_pairs(group: Group) -> List<ShortPair> {
  claim if is_complete(group) { are_short_pairs(result, group) }

  // No match that a withdrawal counts as missed, and so no walkover, goes unseen.
  claim if is_complete(group) {
    every player in 0..group.names.size {
      every opponent in missed(group, player) {
        is_listed(result, player, opponent) or is_listed(result, opponent, player)
      }
    }
  }

  if group.withdrawals.is_empty() { return [] }

  schedule = Schedule.new(group)
  var pairs = List<ShortPair>()
  for first in 0..group.names.size {
    invariant are_in_order(pairs)
    invariant every pair in pairs { pair.is_true_of(group) and pair.first < first }
    invariant every a in 0..first {
      every b in a + 1..group.names.size {
        if meetings(group, a, b) < times_due(group) { is_listed(pairs, a, b) }
      }
    }

    for second in first + 1..group.names.size {
      invariant are_in_order(pairs)
      invariant every pair in pairs { pair.is_true_of(group) and pair.is_before(first, second) }
      invariant every a in 0..=first {
        every b in a + 1..group.names.size {
          if (a < first or b < second) and meetings(group, a, b) < times_due(group) {
            is_listed(pairs, a, b)
          }
        }
      }

      met = schedule.met.get((first, second)) else 0
      prove met == meetings(group, first, second)
      if met < schedule.due {
        pairs.push(ShortPair { first, second, missed: schedule.due - met, due: schedule.due })
      }
    }
  }

  pairs
}

// How often each pair met, and how often they were due to.
pub type Schedule { met: Map<(Player, Player), Int>, due: Int }

pub spec fn Schedule.is_for(self, group: Group) -> Bool {
  are_meetings(@met, group) and @due == times_due(group)
}

pub fn Schedule.new(group: Group) -> Schedule {
  claim result.is_for(group)

  met = results_by_pair(group)
  Schedule { met, due: met.values().max() else 0 }
}

// Returns the opponent in each match that a player missed, in alphabetical order.
pub fn Schedule.missed_by(self, group: Group, player: Player) -> List<Player> {
  claim if @is_for(group) { result == missed(group, player) }

  groups.players(group.names.size).flat_map(opponent => @missed_against(group, player, opponent))
}

fn Schedule.missed_against(self, group: Group, player: Player, opponent: Player) -> List<Player> {
  claim if @is_for(group) { result == shortfall(group, player, opponent) }

  if opponent == player { return [] }
  met = @met.get((min(player, opponent), max(player, opponent))) else 0
  prove if @is_for(group) { met == meetings(group, player, opponent) }
  List.filled(@due - met, opponent)
}

spec fn are_meetings(counts: Map<(Player, Player), Int>, group: Group) -> Bool {
  every (a, b), count in counts { a <= b and count > 0 and count == meetings(group, a, b) }
    and every played in group.matches { counts.has(pairing(played)) }
}

fn results_by_pair(group: Group) -> Map<(Player, Player), Int> {
  claim are_meetings(result, group)

  var counts = Map<(Player, Player), Int>()
  for at, played in group.matches {
    invariant every (a, b), count in counts {
      a <= b and count > 0 and count == group.matches[..at].count(done => is_between(done, a, b))
    }

    invariant every done in group.matches[..at] { counts.has(pairing(done)) }

    counts.increment(pairing(played))
  }

  counts
}

fn describe(group: Group, pair: (Player, Player), count: Int) -> Text {
  "{group.names[pair.0]} and {group.names[pair.1]} have {count.with_noun("result", "results")}"
}
