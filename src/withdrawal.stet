// Decides what becomes of each player who withdrew, and so which players and matches count.
import ./results { Group, Match, Player, Withdrawal }
import ./round_robin { Schedule }
import ./rules { Fate, Rules }
import ./score { Pair, Score }
import ./source { Mistake }

// A group once its withdrawals have been counted.
pub data Field {
  fates: List<Fate?>,    // for each player, or none if they stayed
  matches: List<Match>,  // those that count, in the order of their lines
}

// The players who get a place, in alphabetical order.
pub fn Field.ranked(self) -> List<Player> {
  List
    .filled_by(@fates.size, player => Player(player))
    .filter(player => not is_struck_out(@fates, player))
}

pub fn apply(written: Rules, group: Group) -> Field {
  var fates: List<Fate?> = List.filled(group.names.size, none)
  if group.withdrawals.is_empty() { return Field { fates, matches: group.matches } }

  schedule = Schedule.new(group)
  for left in group.withdrawals { fates[left.player] = decide(written, group, left) }

  matches = group.matches.filter(played => {
    not is_struck_out(fates, played.first) and not is_struck_out(fates, played.second)
  })

  walkovers = group.withdrawals.flat_map(left => walkovers_of(left, schedule, fates))
  Field { fates, matches: (matches + walkovers).sorted_by(played => played.line) }
}

// A match that was missed between two players who both withdrew counts for neither.
fn walkovers_of(left: Withdrawal, schedule: Schedule, fates: [Fate?]) -> List<Match> {
  if fates[left.player] is not some(:walkovers) { return [] }
  opponents = schedule.missed_by(left.player).filter(opponent => fates[opponent] is none)
  opponents.map(opponent => missed_match(left, opponent))
}

// The player's own retirement at 0-0 (0-0), on the line where they withdrew.
fn missed_match(left: Withdrawal, opponent: Player) -> Match {
  nil = Pair { won: 0, lost: 0 }
  score = Score { games: nil, points: some([]), unfinished: nil }
  Match { line: left.line, first: left.player, second: opponent, score, retired: :first }
}

fn is_struck_out(fates: [Fate?], player: Player) -> Bool { fates[player] is some(:struck_out) }

fn decide(written: Rules, group: Group, left: Withdrawal) -> Fate {
  written.withdrawals.first()?.fate
    else fail uncovered(group, left, "no rule says how to count this withdrawal")
}

fn uncovered(group: Group, left: Withdrawal, problem: Str) -> Mistake {
  message = "{group.names[left.player]} withdrew, and {problem}"
  Mistake { file: :results, line: left.line, message }
}
