// Counts how often each pair met, and how often they were due to. A pair's shortfall is their
// missed matches, which both the walkovers and the `Missed:` lines come from.
part scheduling_spec, proofs/scheduling

import ./groups { Group, Match, Player }

// How often each pair met, and how often they were due to.
pub type Schedule { pub readonly met: Map<(Player, Player), Int>, due: Int }

pub fn Schedule.new(group: Group) -> Schedule {
  claim result.is_for(group)

  met = results_by_pair(group)
  Schedule { met, due: met.values().max() else 0 }
}

fn results_by_pair(group: Group) -> Map<(Player, Player), Int> {
  claim are_meetings(result, group)

  var counts = Map<(Player, Player), Int>()
  for at, played in group.matches {
    invariant every (a, b), count in counts {
      a <= b and count > 0 and count == group.matches[..at].count(done => is_between(done, a, b))
    }

    invariant every done in group.matches[..at] { counts.has(pairing(done)) }

    counts.increment(pairing(played))
  }

  counts
}

// The two players in alphabetical order, which is how a Schedule knows them.
pub fn pairing(played: Match) -> (Player, Player) {
  (min(played.first, played.second), max(played.first, played.second))
}

// How often two players met, whichever of them is given first.
pub fn Schedule.times_met(self, a: Player, b: Player) -> Int {
  claim every group: Group {
    if @is_for(group) { result == meetings(group, a, b) }
  }

  @met.get((min(a, b), max(a, b))) else 0
}

// How many matches two players were due to play and didn't.
fn Schedule.times_missed(self, a: Player, b: Player) -> Int {
  if a == b { 0 } else { @due - @times_met(a, b) }
}

// Returns the opponent in each match that a player missed, in alphabetical order.
pub fn Schedule.missed_by(self, group: Group, player: Player) -> List<Player> {
  claim if @is_for(group) { result == missed(group, player) }

  groups.players(group.names.size)
    .flat_map(opponent => List.filled(@times_missed(player, opponent), opponent))
}

// Two players who met less often than they were due to. The first is first alphabetically.
pub data ShortPair { first: Player, second: Player, missed: Int, due: Int }

// Returns them in alphabetical order, for a group that has passed `round_robin.check`.
pub fn Schedule.short_pairs(self, group: Group) -> List<ShortPair> {
  proved require @is_for(group)
  claim if is_complete(group) { are_short_pairs(result, group) }

  // No match that a withdrawal counts as missed, and so no walkover, goes unseen.
  claim if is_complete(group) {
    every player in 0..group.names.size {
      every opponent in missed(group, player) {
        is_listed(result, player, opponent) or is_listed(result, opponent, player)
      }
    }
  }

  if group.withdrawals.is_empty() { return [] }

  var pairs = List<ShortPair>()
  for first in 0..group.names.size {
    invariant are_in_order(pairs)
    invariant every pair in pairs { pair.is_true_of(group) and pair.first < first }
    invariant every a in 0..first {
      every b in a + 1..group.names.size {
        if meetings(group, a, b) < times_due(group) { is_listed(pairs, a, b) }
      }
    }

    for second in first + 1..group.names.size {
      invariant are_in_order(pairs)
      invariant every pair in pairs { pair.is_true_of(group) and pair.is_before(first, second) }
      invariant every a in 0..=first {
        every b in a + 1..group.names.size {
          if (a < first or b < second) and meetings(group, a, b) < times_due(group) {
            is_listed(pairs, a, b)
          }
        }
      }

      times = @times_missed(first, second)
      if times > 0 {
        pairs.push(ShortPair { first, second, missed: times, due: @due })
      }
    }
  }

  pairs
}
