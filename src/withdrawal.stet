// Decides what becomes of each player who withdrew, and so which players and matches count.
import ./results { Group, Match, Player, Withdrawal }
import ./rules { Fate, Rules }
import ./source { Mistake }

// A group once its withdrawals have been counted.
pub data Field {
  fates: List<Fate?>,    // for each player, or none if they stayed
  matches: List<Match>,  // those that count
}

// The players who get a place, in alphabetical order.
pub fn Field.ranked(self) -> List<Player> {
  List
    .filled_by(@fates.size, player => Player(player))
    .filter(player => not is_struck_out(@fates, player))
}

pub fn apply(written: Rules, group: Group) -> Field {
  var fates: List<Fate?> = List.filled(group.names.size, none)
  for left in group.withdrawals { fates[left.player] = decide(written, group, left) }

  matches = group.matches.filter(played => {
    not is_struck_out(fates, played.first) and not is_struck_out(fates, played.second)
  })

  Field { fates, matches }
}

fn is_struck_out(fates: [Fate?], player: Player) -> Bool { fates[player] is some(:struck_out) }

fn decide(written: Rules, group: Group, left: Withdrawal) -> Fate {
  written.withdrawals.first()?.fate
    else fail uncovered(group, left, "no rule says how to count this withdrawal")
}

fn uncovered(group: Group, left: Withdrawal, problem: Str) -> Mistake {
  message = "{group.names[left.player]} withdrew, and {problem}"
  Mistake { file: :results, line: left.line, message }
}
