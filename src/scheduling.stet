// Counts how often each pair met, and how often they were due to. A pair's shortfall is their
// missed matches, which both the walkovers and the `Missed:` lines come from.
part scheduling_spec, proofs/scheduling

import ./groups { Group, Match, Player }

// How often each pair met, and how often they were due to.
pub type Schedule { pub readonly met: Map<(Player, Player), Int>, due: Int }

pub fn Schedule.new(group: Group) -> Schedule {
  claim result.is_for(group)

  met = results_by_pair(group)
  Schedule { met, due: met.values().max() else 0 }
}

fn results_by_pair(group: Group) -> Map<(Player, Player), Int> {
  claim are_meetings(result, group)

  var counts = Map<(Player, Player), Int>()
  for at, played in group.matches {
    invariant every (a, b), count in counts {
      a <= b and count > 0 and count == group.matches[..at].count(done => is_between(done, a, b))
    }

    invariant every done in group.matches[..at] { counts.has(pairing(done)) }

    counts.increment(pairing(played))
  }

  counts
}

// The two players in alphabetical order, which is how a Schedule knows them.
pub fn pairing(played: Match) -> (Player, Player) {
  (min(played.first, played.second), max(played.first, played.second))
}

// Returns the opponent in each match that a player missed, in alphabetical order.
pub fn Schedule.missed_by(self, group: Group, player: Player) -> List<Player> {
  claim if @is_for(group) { result == missed(group, player) }

  groups.players(group.names.size).flat_map(opponent => @missed_against(group, player, opponent))
}

fn Schedule.missed_against(self, group: Group, player: Player, opponent: Player) -> List<Player> {
  claim if @is_for(group) { result == shortfall(group, player, opponent) }

  if opponent == player { return [] }
  met = @met.get((min(player, opponent), max(player, opponent))) else 0
  prove if @is_for(group) { met == meetings(group, player, opponent) }
  List.filled(@due - met, opponent)
}

// Two players who met less often than they were due to. The first is first alphabetically.
pub data ShortPair { first: Player, second: Player, missed: Int, due: Int }

// Returns them in alphabetical order, for a group that has passed `check`.
pub fn short_pairs(group: Group) -> List<ShortPair> {
  claim if is_complete(group) { are_short_pairs(result, group) }

  // No match that a withdrawal counts as missed, and so no walkover, goes unseen.
  claim if is_complete(group) {
    every player in 0..group.names.size {
      every opponent in missed(group, player) {
        is_listed(result, player, opponent) or is_listed(result, opponent, player)
      }
    }
  }

  if group.withdrawals.is_empty() { return [] }

  schedule = Schedule.new(group)
  var pairs = List<ShortPair>()
  for first in 0..group.names.size {
    invariant are_in_order(pairs)
    invariant every pair in pairs { pair.is_true_of(group) and pair.first < first }
    invariant every a in 0..first {
      every b in a + 1..group.names.size {
        if meetings(group, a, b) < times_due(group) { is_listed(pairs, a, b) }
      }
    }

    for second in first + 1..group.names.size {
      invariant are_in_order(pairs)
      invariant every pair in pairs { pair.is_true_of(group) and pair.is_before(first, second) }
      invariant every a in 0..=first {
        every b in a + 1..group.names.size {
          if (a < first or b < second) and meetings(group, a, b) < times_due(group) {
            is_listed(pairs, a, b)
          }
        }
      }

      met = schedule.met.get((first, second)) else 0
      prove met == meetings(group, first, second)
      if met < schedule.due {
        pairs.push(ShortPair { first, second, missed: schedule.due - met, due: schedule.due })
      }
    }
  }

  pairs
}
