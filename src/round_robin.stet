// Checks that everyone has played everyone, unless one of them withdrew. This is also what catches
// a line that was left out or typed twice, and a name that was misspelled.
part proofs/round_robin

import ./groups { Group, Player }
import ./report
import ./scheduling { Schedule, both_stayed, have_all_met, is_complete, meetings, pairing }
import ./source { Mistake }

spec fn are_withdrawn(withdrawn: Set<Player>, group: Group) -> Bool {
  every player: Player { withdrawn.has(player) == group.has_withdrawn(player) }
}

spec fn is_in(pair: (Player, Player), player: Int) -> Bool { pair.0 == player or pair.1 == player }

pub fn check(group: Group, schedule: Schedule) {
  proved require schedule.is_for(group)
  claim if group.has_real_opponents() { succeeds == is_complete(group) }

  withdrawn = Set.of(group.withdrawals.map(withdrawal => withdrawal.player))
  check_all_have_met(group, schedule, withdrawn)
  check_met_equally_often(group, schedule, withdrawn)
}

fn check_all_have_met(group: Group, schedule: Schedule, withdrawn: Set<Player>) {
  proved require schedule.is_for(group), are_withdrawn(withdrawn, group)
  claim if group.has_real_opponents() { succeeds == have_all_met(group) }

  stayed = groups.players(group.names.size).filter(each => not withdrawn.has(each))
  var pairs = schedule.met.keys()
  pairs.retain(pair => not withdrawn.has(pair.0) and not withdrawn.has(pair.1))
  proof those_who_stayed(group, withdrawn)
  proof if group.has_real_opponents() { pairs_who_stayed(group, schedule, withdrawn) }

  // A misspelled name has the fewest opponents, so that's the one to mention.
  opponent_counts = count_opponents(group.names.size, pairs)
  player = stayed.min_by(each => opponent_counts[each]) else return
  missing = stayed.filter(other => other != player and schedule.times_met(player, other) == 0)
  if not missing.is_empty() {
    names = report.list_players(group.names, missing)
    message = "{group.names[player]} has no result against {names}"
    fail Mistake { file: :results, line: none, message }
  }

  proof if group.has_real_opponents() { fewest_decides(group, pairs, stayed, player) }
}

// Returns how many of the pairs each player is in.
fn count_opponents(player_count: Size, pairs: [(Player, Player)]) -> List<Int> {
  claim result.size == player_count
  claim if every pair in pairs { pair.0 != pair.1 } {
    every player, count in result { count == pairs.count(pair => is_in(pair, player)) }
  }

  var counts = List.filled(player_count, 0)
  for pair in pairs {
    counts[pair.0] += 1
    counts[pair.1] += 1
  }

  counts
}

fn check_met_equally_often(group: Group, schedule: Schedule, withdrawn: Set<Player>) {
  proved require schedule.is_for(group), are_withdrawn(withdrawn, group)
  claim if group.has_real_opponents() and have_all_met(group) { succeeds == is_complete(group) }

  // Any pair can show how many were due, but only a pair who stayed can fall short.
  pairs = schedule.met.entry_list()
  stayed = pairs.filter(pair => not withdrawn.has(pair.key.0) and not withdrawn.has(pair.key.1))
  prove every b in 0..group.names.size {
    every a in 0..b {
      if both_stayed(group, a, b) and meetings(group, a, b) > 0 {
        any pair in stayed { pair.value == meetings(group, a, b) }
      }
    }
  } by {
    prove if meetings(group, a, b) > 0 {
      schedule.met.get((Player(a), Player(b))) == meetings(group, a, b)
    }
  }

  most = pairs.max_by(pair => pair.value) else return
  prove most.value == scheduling.times_due(group)
  fewest = stayed.min_by(pair => pair.value) else return
  if most.value == fewest.value { return }

  spec (a, b) = fewest.key
  prove if group.has_real_opponents() {
    a < b < group.names.size and both_stayed(group, a, b) and meetings(group, a, b) == fewest.value
  }

  extra = group.matches.filter(played => pairing(played) == most.key)[fewest.value]
  message =
    "{describe(group, most.key, most.value)}, but {describe(group, fewest.key, fewest.value)}"
  fail Mistake { file: :results, line: extra.line, message }
}

fn describe(group: Group, pair: (Player, Player), count: Int) -> Text {
  "{group.names[pair.0]} and {group.names[pair.1]} have {count.with_noun("result", "results")}"
}
