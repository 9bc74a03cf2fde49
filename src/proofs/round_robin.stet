// The lemmas about complete round robins.
part of round_robin

spec fn pair_of(a: Player, b: Player) -> (Player, Player) {
  if a < b { (a, b) } else { (b, a) }
}

// A player has met all the others exactly when they've met as many as there are.
proof fn has_all_if_largest(pairs: [(Player, Player)], player: Player, players: [Player]) {
  require are_distinct(players), players.has(player), pairs.all_distinct(pair => pair)
  require every pair in pairs {
    pair.0 < pair.1 and players.has(pair.0) and players.has(pair.1)
  }

  claim (pairs.count(pair => is_in(pair, player)) >= players.size - 1)
    == every other in players { other == player or pairs.has(pair_of(player, other)) }

  own = pairs.filter(pair => is_in(pair, player))
  others = players.filter(other => other != player)
  pigeonhole(own, pair => if pair.0 == player { pair.1 } else { pair.0 }, others)
  if every other in players { other == player or pairs.has(pair_of(player, other)) } {
    pigeonhole(others, other => pair_of(player, other), own)
  }
}

spec fn are_distinct(players: [Player]) -> Bool {
  every j in 0..players.size {
    every i in 0..j { players[i] != players[j] }
  }
}

spec fn are_those_who_stayed(stayed: [Player], group: Group) -> Bool {
  are_distinct(stayed) and every player: Player {
    stayed.has(player) == (player < group.names.size and not group.has_withdrawn(player))
  }
}

proof fn those_who_stayed(group: Group, withdrawn: Set<Player>) {
  spec stayed = groups.players_below(group.names.size).filter(each => not withdrawn.has(each))

  require are_withdrawn(withdrawn, group)

  claim are_those_who_stayed(stayed, group)
}

// Each pair who stayed and met is there once, and no other is.
spec fn are_pairs_who_stayed(pairs: [(Player, Player)], group: Group) -> Bool {
  pairs.all_distinct(pair => pair)
    and every pair in pairs {
      pair.0 < pair.1 < group.names.size
        and both_stayed(group, pair.0, pair.1)
        and meetings(group, pair.0, pair.1) > 0
    }
    and every a: Player {
      every b: Player {
        if both_stayed(group, a, b) and meetings(group, a, b) > 0 { pairs.has(pair_of(a, b)) }
      }
    }
}

proof fn pairs_who_stayed(group: Group, schedule: Schedule, withdrawn: Set<Player>) {
  require group.has_real_opponents(), schedule.is_for(group), are_withdrawn(withdrawn, group)
  claim are_pairs_who_stayed(
    schedule.met.keys().filter(pair => not withdrawn.has(pair.0) and not withdrawn.has(pair.1)),
    group,
  )
}

// If the player with the fewest opponents has met all the others, so has everyone.
proof fn fewest_decides(group: Group, pairs: [(Player, Player)], stayed: [Player], player: Player) {
  require are_those_who_stayed(stayed, group),
    are_pairs_who_stayed(pairs, group),
    stayed.has(player)
  require every other in stayed { other == player or meetings(group, player, other) > 0 }
  require every other in stayed {
    pairs.count(pair => is_in(pair, player)) <= pairs.count(pair => is_in(pair, other))
  }

  claim have_all_met(group)

  has_all_if_largest(pairs, player, stayed)

  // So nobody has fewer opponents than there are others.
  prove every a in stayed { pairs.count(pair => is_in(pair, a)) >= stayed.size - 1 }
  prove every a in stayed {
    every b in stayed { a == b or pairs.has(pair_of(a, b)) }
  } by {
    has_all_if_largest(pairs, a, stayed)
  }

  prove every a in 0..group.names.size {
    every b in 0..group.names.size {
      if both_stayed(group, a, b) { meetings(group, a, b) > 0 }
    }
  } by {
    prove if both_stayed(group, a, b) { pairs.has(pair_of(Player(a), Player(b))) }
  }
}
