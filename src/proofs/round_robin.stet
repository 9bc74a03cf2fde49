// The lemmas about complete round robins.
part of round_robin

// A player has met all the others exactly when they've met as many as there are.
proof fn has_all_if_largest(met: Set<Player>, player: Int, count: Size) {
  require 0 <= player < count, every other in met { other < count and other != player }
  claim (met.size >= count - 1)
    == every other in 0..count { other == player or met.has(Player(other)) }

  others = range_list(0, count).filter(other => other != player)
  prove others.size == count - 1
  opponents = met.keys().map(other => Int(other))
  prove every other in opponents { 0 <= other < count and other != player }
  prove every other in 0..count { range_list(0, count)[other] == other }
  prove every other in 0..count { others.has(other) == (other != player) }
  prove every other in 0..count { opponents.has(other) == met.has(Player(other)) }
  pigeonhole(opponents, other => other, others)
  if every other in 0..count { other == player or met.has(Player(other)) } {
    pigeonhole(others, other => other, opponents)
  }
}

pub proof fn order_is_ignored(a: Group, b: Group) {
  require a.names.size == b.names.size
  require is_permutation(results.all_views(a.matches), results.all_views(b.matches))
  claim if is_complete(a) { is_complete(b) }

  prove every x in 0..a.names.size {
    every y in 0..a.names.size { x == y or meetings(a, x, y) == meetings(b, x, y) }
  } by {
    meetings_are_views(a.matches, x, y)
    meetings_are_views(b.matches, x, y)  // So both sides count the same views.
  }
}

proof fn meetings_are_views(matches: [Match], a: Int, b: Int) {
  require a != b
  claim matches.count(played => is_between(played, a, b))
    == results.all_views(matches).count(view => view.player == a and view.opponent == b)
}
