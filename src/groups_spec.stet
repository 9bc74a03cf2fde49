// What a group is, in the terms that claims use. None of this is run.
part of groups

pub spec fn Match.player_on(self, side: Side) -> Player {
  if side is :first { @first } else { @second }
}

// A match as one of its players saw it. It doesn't say which line it's on, or who was named first.
pub spec data View { player: Player, opponent: Player, score: ExactScore, ending: Ending }
pub spec type Ending = finished | player_retired | opponent_retired

pub spec fn Match.view(self) -> View {
  ending: Ending = match @retired {
    none => :finished
    some(:first) => :player_retired
    some(:second) => :opponent_retired
  }

  View { player: @first, opponent: @second, score: @score.exact(), ending }
}

pub spec fn View.flipped(self) -> View {
  ending: Ending = match @ending {
    :finished => :finished
    :player_retired => :opponent_retired
    :opponent_retired => :player_retired
  }

  View { player: @opponent, opponent: @player, score: @score.flipped(), ending }
}

// Both players' views. If one of them retired, theirs is first.
pub spec fn Match.views(self) -> [View] {
  if @retired is some(:second) {
    [@view().flipped(), @view()]
  } else {
    [@view(), @view().flipped()]
  }
}

pub spec fn all_views(matches: [Match]) -> [View] { matches.flat_map(played => played.views()) }

pub spec fn players_below(count: Size) -> [Player] {
  claim result.size == count and every at, player in result { player == at }

  range_list(0, count).map(number => Player(number))
}

pub spec fn Group.withdrawn_players(self) -> [Player] {
  @withdrawals.map(withdrawal => withdrawal.player)
}

pub spec fn Group.has_withdrawn(self, player: Int) -> Bool {
  any withdrawal in @withdrawals { withdrawal.player == player }
}

pub spec fn Group.has_played(self, player: Int) -> Bool {
  any played in @matches { played.first == player or played.second == player }
}

// The names are just those of the matches and the withdrawals, once each and in order. Nobody plays
// themselves, or withdraws twice.
pub spec fn Group.is_well_formed(self) -> Bool {
  @names.strictly_sorted((a, b) => is_listed_before(a, b))
    and @has_real_opponents()
    and every withdrawal in @withdrawals { withdrawal.player < @names.size }
    and every j in 0..@withdrawals.size {
      every i in 0..j { @withdrawals[i].player != @withdrawals[j].player }
    }
    and every player in 0..@names.size { @has_withdrawn(player) or @has_played(player) }
}

pub spec fn Group.has_real_opponents(self) -> Bool {
  every played in @matches {
    played.first < @names.size and played.second < @names.size and played.first != played.second
  }
}

pub spec fn have_consistent_scores(matches: [Match]) -> Bool {
  every played in matches { played.score.exact().is_consistent() }
}

// Whether two groups have the same matches and withdrawals, in any order and with either player
// named first.
pub spec fn Group.has_same_results(self, other: Group) -> Bool {
  is_permutation(@named_views(), other.named_views())
    and is_permutation(@withdrawn_names(), other.withdrawn_names())
}

// The same, by the players' numbers.
pub spec fn Group.has_same_numbers(self, other: Group) -> Bool {
  identical(@names, other.names)
    and is_permutation(all_views(@matches), all_views(other.matches))
    and is_permutation(@withdrawn_players(), other.withdrawn_players())
}

// That does let a match move to any line, and have its names the other way around.
pub proof fn either_name_may_be_first(a: Match, b: Match) {
  require b.view() == a.view() or b.view() == a.view().flipped()
  claim is_permutation(a.views(), b.views())
}

spec data NamedView { player: Text?, opponent: Text?, score: ExactScore, ending: Ending }

spec fn Group.named_views(self) -> [NamedView] {
  all_views(@matches).map(view => named(view, @names))
}

spec fn Group.withdrawn_names(self) -> [Text?] {
  @withdrawn_players().map(player => @names.get(player))
}

spec fn named(view: View, names: [Text]) -> NamedView {
  NamedView {
    player: names.get(view.player),
    opponent: names.get(view.opponent),
    score: view.score,
    ending: view.ending,
  }
}

pub spec fn is_listed_before(a: Text, b: Text) -> Bool {
  (text_search.fold(a), a) < (text_search.fold(b), b)
}
