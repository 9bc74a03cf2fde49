// What a withdrawal has to count as, in the terms that claims use. None of this is run.
part of withdrawal

// A retirement at 0-0 (0-0).
spec fn missed_view(player: Player, opponent: Player) -> View {
  nil = ExactPair { won: 0, lost: 0 }
  tally = ExactTally { games: nil, points: nil }
  score = ExactScore { tally, listed: some([]), unfinished: nil }
  View { player, opponent, score, ending: :player_retired }
}

spec fn missed_views(player: Player, opponent: Player) -> [View] {
  [missed_view(player, opponent), missed_view(player, opponent).flipped()]
}

// What a withdrawal's conditions see.
spec fn all_matches_of(group: Group, player: Player) -> [Counted] {
  missed = scheduling.missed(group, player).map(opponent => missed_view(player, opponent))
  counting.all_unruled(group.matches).filter(each => each.player == player)
    + missed.map(view => counting.unruled(view))
}

spec type Ruling = counts_as(Fate) | refused

// What the rules make of a player's withdrawal.
spec fn ruling(written: Rules, group: Group, player: Player) -> Ruling {
  chosen = covering.choice(written.withdrawals, written.definitions, all_matches_of(group, player))
  if chosen is :covered_by(rule) { :counts_as(rule.effect) } else { :refused }
}

pub spec fn are_countable(written: Rules, group: Group) -> Bool {
  every withdrawal in group.withdrawals {
    ruling(written, group, withdrawal.player) is not :refused
  }
}

pub spec fn first_refused(written: Rules, group: Group) -> Withdrawal? {
  group.withdrawals.first_where(withdrawal => ruling(written, group, withdrawal.player) is :refused)
}

spec fn are_statuses_of(statuses: [Status], written: Rules, group: Group) -> Bool {
  statuses.size == group.names.size and every player, status in statuses {
    match status {
      :stayed => not group.has_withdrawn(player)
      :withdrew(fate) =>
        group.has_withdrawn(player) and ruling(written, group, Player(player)) == :counts_as(fate)
    }
  }
}

pub spec fn has_stayed(statuses: [Status], player: Player) -> Bool {
  statuses.get(player) == Status.stayed
}

pub spec fn is_ranked(statuses: [Status], player: Player) -> Bool {
  statuses.get(player) != Status.withdrew(:struck_out)
}

// Both sides of each walkover that a player gives.
spec fn walkover_views(group: Group, statuses: [Status], player: Player) -> [View] {
  if statuses.get(player) != Status.withdrew(:walkovers) { return [] }
  scheduling.missed(group, player)
    .filter(opponent => has_stayed(statuses, opponent))
    .flat_map(opponent => missed_views(player, opponent))
}

spec fn played_views(matches: [Match], statuses: [Status]) -> [View] {
  groups.all_views(matches)
    .filter(view => is_ranked(statuses, view.player) and is_ranked(statuses, view.opponent))
}

// Each withdrawal has the fate that the rules give it. The matches are just those that were played
// between ranked players, and the walkovers.
pub spec fn Field.is_for(self, written: Rules, group: Group) -> Bool {
  are_statuses_of(@statuses, written, group)
    and is_permutation(
      groups.all_views(@matches),
      played_views(group.matches, @statuses)
        + group.withdrawn_players().flat_map(player => walkover_views(group, @statuses, player)),
    )
}
