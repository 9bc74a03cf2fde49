// What a withdrawal has to count as, in the terms that claims use. None of this is run.
part of withdrawal

// A retirement at 0-0 (0-0).
spec fn missed_view(player: Player, opponent: Player) -> View {
  nil = ExactPair { won: 0, lost: 0 }
  tally = ExactTally { games: nil, points: nil }
  score = ExactScore { tally, listed: some([]), unfinished: nil }
  View { player, opponent, score, ending: :player_retired }
}

spec fn missed_views(player: Player, opponent: Player) -> [View] {
  [missed_view(player, opponent), missed_view(player, opponent).flipped()]
}

// What a withdrawal's conditions see.
spec fn all_matches_of(group: Group, player: Player) -> [Counted] {
  missed = scheduling.missed(group, player).map(opponent => missed_view(player, opponent))
  counting.all_unruled(group.matches).filter(each => each.player == player)
    + missed.map(view => counting.unruled(view))
}

// It's none if the run stops.
spec fn ruling(written: Rules, record: [Counted]) -> Fate? {
  :covered_by(rule) =
    covering.choice(written.withdrawals, written.definitions, record) else return none
  rule.effect
}

spec fn fate_of(written: Rules, group: Group, player: Player) -> Fate? {
  ruling(written, all_matches_of(group, player))
}

pub spec fn are_countable(written: Rules, group: Group) -> Bool {
  every withdrawal in group.withdrawals { fate_of(written, group, withdrawal.player) is not none }
}

pub spec fn points_to_first(mistake: Mistake, written: Rules, group: Group) -> Bool {
  group.withdrawals.first_where(withdrawal => fate_of(written, group, withdrawal.player) is none)
      is some(first)
    and mistake.file is :results
    and mistake.line == first.line
}

spec fn are_fates_of(fates: [Fate?], written: Rules, group: Group) -> Bool {
  fates.size == group.names.size and every player, fate in fates {
    fate == if group.has_withdrawn(player) { fate_of(written, group, Player(player)) } else { none }
  }
}

pub spec fn is_ranked(fates: [Fate?], player: Player) -> Bool {
  fates.get(player) is not some(some(:struck_out))
}

// Both sides of each walkover that a player gives.
spec fn walkover_views(group: Group, fates: [Fate?], player: Player) -> [View] {
  if fates.get(player) is not some(some(:walkovers)) { return [] }
  scheduling.missed(group, player)
    .filter(opponent => fates.get(opponent) is some(none))
    .flat_map(opponent => missed_views(player, opponent))
}

spec fn played_views(matches: [Match], fates: [Fate?]) -> [View] {
  groups.all_views(matches)
    .filter(view => is_ranked(fates, view.player) and is_ranked(fates, view.opponent))
}

// Each withdrawal has the fate that the rules give it. The matches are just those that were played
// between ranked players, and the walkovers.
pub spec fn Field.is_for(self, written: Rules, group: Group) -> Bool {
  are_fates_of(@fates, written, group)
    and is_permutation(
      groups.all_views(@matches),
      played_views(group.matches, @fates)
        + group.withdrawn_players().flat_map(player => walkover_views(group, @fates, player)),
    )
}
