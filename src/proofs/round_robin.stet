// The lemmas about complete round robins.
part of round_robin

// A player has met all the others exactly when they've met as many as there are.
proof fn has_all_if_largest(met: Set<Player>, player: Player, players: [Player]) {
  require are_distinct(players), players.has(player)
  require every other in met { players.has(other) and other != player }
  claim (met.size >= players.size - 1)
    == every other in players { other == player or met.has(other) }

  others = players.filter(other => other != player)
  pigeonhole(met.keys(), other => other, others)
  if every other in players { other == player or met.has(other) } {
    pigeonhole(others, other => other, met.keys())
  }
}

spec fn are_distinct(players: [Player]) -> Bool {
  every j in 0..players.size {
    every i in 0..j { players[i] != players[j] }
  }
}

proof fn those_who_stayed(count: Size, withdrawn: Set<Player>) {
  spec stayed = groups.players_below(count).filter(each => not withdrawn.has(each))
  claim are_distinct(stayed)
  claim every player: Player {
    stayed.has(player) == (player < count and not withdrawn.has(player))
  }
}
