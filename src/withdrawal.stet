// Decides what becomes of each player who withdrew, and so which players and matches count.
import ./condition
import ./counting
import ./crosstable { Crosstable }
import ./results { Group, Match, Player, Withdrawal }
import ./round_robin { Schedule }
import ./rules { Fate, Rules, WithdrawalRule }
import ./score { Pair, Score }
import ./source { Mistake }
import ./statistics { Outcome }

// A group once its withdrawals have been counted.
pub data Field {
  fates: List<Fate?>,    // for each player, or none if they stayed
  matches: List<Match>,  // those that count, in the order of their lines
}

// The players who get a place, in alphabetical order.
pub fn Field.ranked(self) -> List<Player> {
  List
    .filled_by(@fates.size, player => Player(player))
    .filter(player => not is_struck_out(@fates, player))
}

pub fn apply(written: Rules, group: Group) -> Field {
  var fates: List<Fate?> = List.filled(group.names.size, none)
  if group.withdrawals.is_empty() { return Field { fates, matches: group.matches } }

  schedule = Schedule.new(group)
  stood = Crosstable.new(counting.as_they_stood(group.matches))
  for left in group.withdrawals {
    fates[left.player] = decide(written, group, left, record_of(left, stood, schedule))
  }

  matches = group.matches.filter(played => {
    not is_struck_out(fates, played.first) and not is_struck_out(fates, played.second)
  })

  walkovers = group.withdrawals.flat_map(left => walkovers_of(left, schedule, fates))
  Field { fates, matches: (matches + walkovers).sorted_by(played => played.line) }
}

// A match that was missed between two players who both withdrew counts for neither.
fn walkovers_of(left: Withdrawal, schedule: Schedule, fates: [Fate?]) -> List<Match> {
  if fates[left.player] is not some(:walkovers) { return [] }
  opponents = schedule.missed_by(left.player).filter(opponent => fates[opponent] is none)
  opponents.map(opponent => missed_match(left, opponent))
}

// The player's own retirement at 0-0 (0-0), on the line where they withdrew.
fn missed_match(left: Withdrawal, opponent: Player) -> Match {
  nil = Pair { won: 0, lost: 0 }
  score = Score { games: nil, points: some([]), unfinished: nil }
  Match { line: left.line, first: left.player, second: opponent, score, retired: :first }
}

fn is_struck_out(fates: [Fate?], player: Player) -> Bool { fates[player] is some(:struck_out) }

// All of a player's matches, played or missed, before any rule or other withdrawal is applied.
fn record_of(left: Withdrawal, stood: Crosstable, schedule: Schedule) -> List<Outcome> {
  missed = schedule.missed_by(left.player).map(opponent => missed_match(left, opponent))
  stood.outcomes_of(left.player) + missed.map(each => counting.as_retired(each))
}

fn decide(written: Rules, group: Group, left: Withdrawal, record: [Outcome]) -> Fate {
  rule = written.withdrawals.first_where(rule => covers(written, rule, group, left, record))
    else fail uncovered(group, left, "no rule says how to count this withdrawal")
  rule.fate
}

// A condition that can't be worked out stops the run, as a retirement's does.
fn covers(
  written: Rules,
  rule: WithdrawalRule,
  group: Group,
  left: Withdrawal,
  record: [Outcome],
) -> Bool {
  subject = "the condition on line {rule.line} of the rules"
  holds = condition.all_hold(rule.conditions, written.definitions, record) catch missing {
    fail uncovered(group, left, "{subject} needs the points of the match on line {missing.line}")
  }

  holds else fail uncovered(group, left, "{subject} is undefined for their matches")
}

fn uncovered(group: Group, left: Withdrawal, problem: Str) -> Mistake {
  message = "{group.names[left.player]} withdrew, and {problem}"
  Mistake { file: :results, line: left.line, message }
}
