// The same results, in any order, have the same meetings and the same missed matches.
part of scheduling

pub proof fn order_is_ignored(a: Group, b: Group) {
  require a.has_same_numbers(b), a.has_real_opponents(), b.has_real_opponents()
  claim if is_complete(a) { is_complete(b) }

  same_meetings(a, b)
  prove every player: Player { a.has_withdrawn(player) == b.has_withdrawn(player) }
}

pub proof fn same_missed(a: Group, b: Group, player: Player) {
  require a.has_same_numbers(b), a.has_real_opponents(), b.has_real_opponents()
  claim identical(missed(a, player), missed(b, player))

  same_meetings(a, b)
}

pub proof fn same_short_pairs(a: Group, a_pairs: [ShortPair], b: Group, b_pairs: [ShortPair]) {
  require a.has_same_numbers(b), a.has_real_opponents(), b.has_real_opponents()
  require are_short_pairs(a_pairs, a), are_short_pairs(b_pairs, b)
  claim identical(a_pairs, b_pairs)

  same_meetings(a, b)
  prove every pair in a_pairs {
    is_listed(b_pairs, pair.first, pair.second) and b_pairs.has(pair)
  }

  prove every pair in b_pairs {
    is_listed(a_pairs, pair.first, pair.second) and a_pairs.has(pair)
  }

  same_members_sorted(a_pairs, b_pairs, (one, other) => one.is_before(other.first, other.second))
}

proof fn same_meetings(a: Group, b: Group) {
  require a.has_same_numbers(b), a.has_real_opponents(), b.has_real_opponents()
  claim every x: Player {
    every y: Player { x == y or meetings(a, x, y) == meetings(b, x, y) }
  }

  claim times_due(a) == times_due(b)

  prove every x: Player {
    every y: Player { x == y or meetings(a, x, y) == meetings(b, x, y) }
  } by {
    meetings_are_views(a.matches, x, y)
    meetings_are_views(b.matches, x, y)  // So both sides count the same views.
  }

  is_due_as_often(a, b)
  is_due_as_often(b, a)
}

proof fn is_due_as_often(a: Group, b: Group) {
  require a.has_real_opponents()
  require every x: Player {
    every y: Player { x == y or meetings(a, x, y) == meetings(b, x, y) }
  }

  claim times_due(a) <= times_due(b)

  prove every played in a.matches { meetings(a, played.first, played.second) <= times_due(b) }
}

proof fn meetings_are_views(matches: [Match], a: Int, b: Int) {
  require a != b
  claim matches.count(played => is_between(played, a, b))
    == groups.all_views(matches).count(view => view.player == a and view.opponent == b)
}
