// Who met whom, and who was due to, in the terms that claims use. None of this is run.
part of scheduling

spec fn is_between(played: Match, a: Int, b: Int) -> Bool {
  played.first == a and played.second == b or played.first == b and played.second == a
}

// How many matches a player has against an opponent, whichever of them is named first.
pub spec fn meetings(group: Group, player: Int, opponent: Int) -> Int {
  group.matches.count(played => is_between(played, player, opponent))
}

// Every pair was due to meet as often as the pair with the most results.
pub spec fn times_due(group: Group) -> Int {
  claim every played in group.matches { meetings(group, played.first, played.second) <= result }
  claim result == 0 and group.matches.is_empty()
    or any played in group.matches { meetings(group, played.first, played.second) == result }

  group.matches.map(played => meetings(group, played.first, played.second)).max() else 0
}

// The opponent in each match that a player was due to play and didn't.
pub spec fn missed(group: Group, player: Player) -> [Player] {
  groups.players_below(group.names.size).flat_map(opponent => shortfall(group, player, opponent))
}

spec fn shortfall(group: Group, player: Player, opponent: Player) -> [Player] {
  if opponent == player { return [] }
  range_list(meetings(group, player, opponent), times_due(group)).map(_ => opponent)
}

pub spec fn both_stayed(group: Group, a: Int, b: Int) -> Bool {
  a != b and not group.has_withdrawn(a) and not group.has_withdrawn(b)
}

pub spec fn have_all_met(group: Group) -> Bool {
  every a in 0..group.names.size {
    every b in 0..group.names.size {
      if both_stayed(group, a, b) { meetings(group, a, b) > 0 }
    }
  }
}

// Every pair who stayed has met, and as often as they were due to.
pub spec fn is_complete(group: Group) -> Bool {
  have_all_met(group) and every b in 0..group.names.size {
    every a in 0..b {
      if both_stayed(group, a, b) { meetings(group, a, b) == times_due(group) }
    }
  }
}

spec fn ShortPair.is_true_of(self, group: Group) -> Bool {
  @first < @second < group.names.size
    and @due == times_due(group)
    and @missed > 0
    and meetings(group, @first, @second) + @missed == @due
}

spec fn ShortPair.is_before(self, a: Int, b: Int) -> Bool {
  @first < a or @first == a and @second < b
}

spec fn is_listed(pairs: [ShortPair], a: Int, b: Int) -> Bool {
  any pair in pairs { pair.first == a and pair.second == b }
}

spec fn are_in_order(pairs: [ShortPair]) -> Bool {
  pairs.strictly_sorted((one, other) => one.is_before(other.first, other.second))
}

// Every pair that fell short is listed, once and in order, and no other is.
pub spec fn are_short_pairs(pairs: [ShortPair], group: Group) -> Bool {
  are_in_order(pairs)
    and every pair in pairs { pair.is_true_of(group) }
    and every a in 0..group.names.size {
      every b in a + 1..group.names.size {
        if meetings(group, a, b) < times_due(group) { is_listed(pairs, a, b) }
      }
    }
}

pub spec fn Schedule.is_for(self, group: Group) -> Bool {
  are_meetings(@met, group) and @due == times_due(group)
}

spec fn are_meetings(counts: Map<(Player, Player), Int>, group: Group) -> Bool {
  every (a, b), count in counts { a <= b and count > 0 and count == meetings(group, a, b) }
    and every played in group.matches { counts.has(pairing(played)) }
}
