// Decides what becomes of each player who withdrew, and so which players and matches count.
part withdrawal_spec, proofs/withdrawal

import ./condition
import ./counting
import ./covering { Gap }
import ./crosstable { Crosstable }
import ./groups { Group, Match, Player, View, Withdrawal }
import ./rules { Fate, Rules }
import ./scheduling { Schedule }
import ./score { ExactPair, ExactScore, ExactTally, Pair, Score }
import ./statistics { Counted, Outcome, as_counted }

pub type Status = stayed | withdrew(Fate)

// A group once its withdrawals have been counted.
pub data Field {
  statuses: List<Status>,  // for each player
  matches: List<Match>,    // those that count, in the order of their lines
}

// The players who get a place, in alphabetical order.
pub fn Field.ranked(self) -> List<Player> {
  claim result
    == groups.players_below(@statuses.size).filter(player => is_ranked(@statuses, player))

  groups.players(@statuses.size).filter(player => not is_struck_out(@statuses, player))
}

// The rules don't say how to count this withdrawal.
pub data Uncovered { withdrawal: Withdrawal, gap: Gap }

pub fn apply(written: Rules, group: Group, schedule: Schedule) -> Field {
  proved require schedule.is_for(group)
  claim if succeeds { result.is_for(written, group) }

  // It stops exactly when the rules can't count some withdrawal, and points to the first.
  claim succeeds == are_countable(written, group)
  claim if fails Uncovered(stop) { first_refused(written, group) == stop.withdrawal }

  // Nobody who stayed is struck out or marked, and nobody gains from a struck-out player's match.
  claim if succeeds {
    every player, status in result.statuses {
      (status is not :stayed) == group.has_withdrawn(player)
    }
  }

  claim if succeeds {
    every played in result.matches {
      is_ranked(result.statuses, played.first) and is_ranked(result.statuses, played.second)
    }
  }

  // A match is only made up for a player who withdrew, against one who stayed, on the former's
  // line.
  claim if succeeds {
    every played in result.matches {
      group.matches.has(played)
        or has_stayed(result.statuses, played.second) and any withdrawal in group.withdrawals {
          withdrawal.line == played.line and withdrawal.player == played.first
        }
    }
  }

  claim if succeeds {
    if group.withdrawals.is_empty() {
      result.matches == group.matches
    } else {
      result.matches.map(played => played.line).is_sorted()
    }
  }

  if group.withdrawals.is_empty() {
    return Field { statuses: List.filled(group.names.size, Status.stayed), matches: group.matches }
  }

  statuses = decide_all(written, group, schedule)
  walkovers =
    group.withdrawals.flat_map(withdrawal => walkovers_of(group, withdrawal, schedule, statuses))
  prove groups.all_views(walkovers)
    == group.withdrawn_players().flat_map(player => walkover_views(group, statuses, player))
  var matches = played_among_ranked(group.matches, statuses) + walkovers
  spec unsorted = matches
  matches.sort_by(played => played.line)
  proof pieces_are_reordered(matches, unsorted, played => played.views())
  Field { statuses, matches }
}

fn decide_all(written: Rules, group: Group, schedule: Schedule) -> List<Status> {
  proved require schedule.is_for(group)
  claim if succeeds { are_statuses_of(result, written, group) }
  claim succeeds == are_countable(written, group)
  claim if fails Uncovered(stop) { first_refused(written, group) == stop.withdrawal }

  stood = Crosstable.new(counting.as_they_stood(group.matches))
  var statuses = List.filled(group.names.size, Status.stayed)
  for at, withdrawal in group.withdrawals {
    invariant every done in group.withdrawals[..at] {
      ruling(written, group, done.player) is not :refused
    }

    record = record_of(group, withdrawal, stood, schedule)
    statuses[withdrawal.player] = :withdrew(decide(written, group, withdrawal, record))
  }

  statuses
}

fn played_among_ranked(matches: [Match], statuses: [Status]) -> List<Match> {
  claim groups.all_views(result) == played_views(matches, statuses)
  claim every played in result {
    matches.has(played) and is_ranked(statuses, played.first) and is_ranked(statuses, played.second)
  }

  matches.filter(played => {
    not is_struck_out(statuses, played.first) and not is_struck_out(statuses, played.second)
  })
}

// A match that was missed between two players who both withdrew counts for neither.
fn walkovers_of(
  group: Group,
  withdrawal: Withdrawal,
  schedule: Schedule,
  statuses: [Status],
) -> List<Match> {
  proved require schedule.is_for(group)
  claim groups.all_views(result) == walkover_views(group, statuses, withdrawal.player)

  claim every played in result {
    played.line == withdrawal.line
      and played.first == withdrawal.player
      and is_ranked(statuses, withdrawal.player)
      and has_stayed(statuses, played.second)
  }

  if statuses[withdrawal.player] is not :withdrew(:walkovers) { return [] }
  opponents =
    schedule.missed_by(group, withdrawal.player).filter(opponent => statuses[opponent] is :stayed)
  matches = opponents.map(opponent => missed_match(withdrawal, opponent))
  proof flat_map_same(
    matches,
    played => played.views(),
    opponents,
    opponent => missed_views(withdrawal.player, opponent),
  )
  matches
}

// The player's own retirement at 0-0 (0-0), on the line where they withdrew.
fn missed_match(withdrawal: Withdrawal, opponent: Player) -> Match {
  claim result.view() == missed_view(withdrawal.player, opponent)

  nil = Pair { won: 0, lost: 0 }
  score = Score { games: nil, points: some([]), unfinished: nil }
  Match {
    line: withdrawal.line,
    first: withdrawal.player,
    second: opponent,
    score,
    retired: :first,
    is_missed: true,
  }
}

fn is_struck_out(statuses: [Status], player: Player) -> Bool {
  statuses[player] is :withdrew(:struck_out)
}

// All of a player's matches, played or missed, before any rule or other withdrawal is applied.
fn record_of(
  group: Group,
  withdrawal: Withdrawal,
  stood: Crosstable,
  schedule: Schedule,
) -> List<Outcome> {
  proved require schedule.is_for(group), stood.holds(counting.all_unruled(group.matches))
  claim as_counted(result) == all_matches_of(group, withdrawal.player)

  missed =
    schedule.missed_by(group, withdrawal.player).map(opponent => missed_match(withdrawal, opponent))
  stood.outcomes_of(withdrawal.player) + missed.map(each => counting.as_retired(each))
}

fn decide(written: Rules, group: Group, withdrawal: Withdrawal, record: [Outcome]) -> Fate {
  spec meant = ruling(written, group, withdrawal.player)
  proved require as_counted(record) == all_matches_of(group, withdrawal.player)
  claim if succeeds { meant == :counts_as(result) }
  claim if fails Uncovered(stop) { meant is :refused and stop.withdrawal == withdrawal }

  rule = covering.first_rule(written.withdrawals, written.definitions, record) catch gap {
    fail Uncovered { withdrawal, gap }
  }

  rule.effect
}
