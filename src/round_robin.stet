// Checks that everyone has played everyone, unless one of them withdrew. This is also what catches
// a line that was withdrawal out or typed twice, and a name that was misspelled.
part proofs/round_robin

import ./groups { Group, Player }
import ./report
import ./scheduling {
  Schedule, both_stayed, have_all_met, is_between, is_complete, meetings, pairing,
}
import ./source { Mistake }

spec fn are_withdrawn(withdrawn: Set<Player>, group: Group) -> Bool {
  every player: Player { withdrawn.has(player) == group.has_withdrawn(player) }
}

pub fn check(group: Group) {
  claim if group.has_real_opponents() { succeeds == is_complete(group) }

  withdrawn = Set.of(group.withdrawals.map(withdrawal => withdrawal.player))
  check_all_have_met(group, withdrawn)
  check_met_equally_often(group, withdrawn)
}

fn check_all_have_met(group: Group, withdrawn: Set<Player>) {
  proved require are_withdrawn(withdrawn, group)
  claim if group.has_real_opponents() { succeeds == have_all_met(group) }

  var opponents = List.filled(group.names.size, Set<Player>())
  for at, played in group.matches {
    invariant every a, met in opponents {
      every b: Player {
        met.has(b)
          == (not withdrawn.has(Player(a))
            and not withdrawn.has(b)
            and any done in group.matches[..at] { is_between(done, a, b) })
      }
    }

    if withdrawn.has(played.first) or withdrawn.has(played.second) { continue }
    opponents[played.first].add(played.second)
    opponents[played.second].add(played.first)
  }

  prove every a, met in opponents {
    every b: Player {
      met.has(b)
        == (not withdrawn.has(Player(a)) and not withdrawn.has(b) and meetings(group, a, b) > 0)
    }
  }

  // A misspelled name has the fewest opponents, so that's the one to mention.
  stayed = groups.players(group.names.size).filter(each => not withdrawn.has(each))
  player = stayed.min_by(each => opponents[each].size) else return
  missing = stayed.filter(other => other != player and not opponents[player].has(other))
  if not missing.is_empty() {
    names = report.list_players(group.names, missing)
    message = "{group.names[player]} has no result against {names}"
    fail Mistake { file: :results, line: none, message }
  }

  proof if group.has_real_opponents() {
    those_who_stayed(group.names.size, withdrawn)
    has_all_if_largest(opponents[player], player, stayed)
    prove every a in stayed {
      every b in opponents[a] { stayed.has(b) and b != a }
    }

    prove every a in stayed { opponents[a].size >= stayed.size - 1 }
    prove every a in stayed {
      every b in stayed { a == b or opponents[a].has(b) }
    } by {
      has_all_if_largest(opponents[a], a, stayed)
    }
  }
}

fn check_met_equally_often(group: Group, withdrawn: Set<Player>) {
  proved require are_withdrawn(withdrawn, group)
  claim if group.has_real_opponents() and have_all_met(group) { succeeds == is_complete(group) }

  // Any pair can show how many were due, but only a pair who stayed can fall short.
  schedule = Schedule.new(group)
  pairs = schedule.met.entry_list()
  stayed = pairs.filter(pair => not withdrawn.has(pair.key.0) and not withdrawn.has(pair.key.1))
  prove every b in 0..group.names.size {
    every a in 0..b {
      if both_stayed(group, a, b) and meetings(group, a, b) > 0 {
        any pair in stayed { pair.value == meetings(group, a, b) }
      }
    }
  } by {
    prove if meetings(group, a, b) > 0 {
      schedule.met.get((Player(a), Player(b))) == meetings(group, a, b)
    }
  }

  most = pairs.max_by(pair => pair.value) else return
  prove most.value == scheduling.times_due(group)
  fewest = stayed.min_by(pair => pair.value) else return
  if most.value == fewest.value { return }

  spec (a, b) = fewest.key
  prove if group.has_real_opponents() {
    a < b < group.names.size and both_stayed(group, a, b) and meetings(group, a, b) == fewest.value
  }

  extra = group.matches.filter(played => pairing(played) == most.key)[fewest.value]
  message =
    "{describe(group, most.key, most.value)}, but {describe(group, fewest.key, fewest.value)}"
  fail Mistake { file: :results, line: extra.line, message }
}

fn describe(group: Group, pair: (Player, Player), count: Int) -> Text {
  "{group.names[pair.0]} and {group.names[pair.1]} have {count.with_noun("result", "results")}"
}
