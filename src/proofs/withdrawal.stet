// The lemmas about withdrawals.
part of withdrawal

// The same players and matches are left to count, whatever order the results are in, and whatever
// format line or qualify line the rules have.
pub proof fn are_counted_alike(a_rules: Rules, a: Group, b_rules: Rules, b: Group) {
  require a.has_same_numbers(b),
    a.has_real_opponents(),
    b.has_real_opponents(),
    a_rules.ranks_like(b_rules)
  claim if are_countable(a_rules, a) { are_countable(b_rules, b) }
  claim every one: Field {
    every other: Field {
      if one.is_for(a_rules, a) and other.is_for(b_rules, b) {
        identical(one.statuses, other.statuses)
          and is_permutation(groups.all_views(one.matches), groups.all_views(other.matches))
      }
    }
  } by {
    same_field(one, a_rules, a, other, b_rules, b)
  }

  prove every player: Player { ruling(a_rules, a, player) == ruling(b_rules, b, player) } by {
    same_ruling(a_rules, a, b_rules, b, player)
  }
}

proof fn same_ruling(a_rules: Rules, a: Group, b_rules: Rules, b: Group, player: Player) {
  require a.has_same_numbers(b),
    a.has_real_opponents(),
    b.has_real_opponents(),
    a_rules.ranks_like(b_rules)
  claim ruling(a_rules, a, player) == ruling(b_rules, b, player)

  scheduling.same_missed(a, b, player)
  (one, other) = (all_matches_of(a, player), all_matches_of(b, player))
  prove every rule in a_rules.withdrawals {
    condition.truth_of_all(rule.conditions, a_rules.definitions, one)
      == condition.truth_of_all(rule.conditions, a_rules.definitions, other)
  } by {
    condition.order_is_ignored(rule.conditions, a_rules.definitions, one, other)
  }
}

proof fn same_field(one: Field, a_rules: Rules, a: Group, other: Field, b_rules: Rules, b: Group) {
  require a.has_same_numbers(b),
    a.has_real_opponents(),
    b.has_real_opponents(),
    a_rules.ranks_like(b_rules)
  require one.is_for(a_rules, a), other.is_for(b_rules, b)
  claim identical(one.statuses, other.statuses)
  claim is_permutation(groups.all_views(one.matches), groups.all_views(other.matches))

  prove every player: Player { ruling(a_rules, a, player) == ruling(b_rules, b, player) } by {
    same_ruling(a_rules, a, b_rules, b, player)
  }

  prove every player: Player { a.has_withdrawn(player) == b.has_withdrawn(player) }

  statuses = one.statuses
  prove every player: Player {
    identical(walkover_views(a, statuses, player), walkover_views(b, statuses, player))
  } by {
    scheduling.same_missed(a, b, player)
  }

  pieces_are_reordered(
    a.withdrawn_players(),
    b.withdrawn_players(),
    player => walkover_views(a, statuses, player),
  )
  prove identical(
    b.withdrawn_players().flat_map(player => walkover_views(a, statuses, player)),
    b.withdrawn_players().flat_map(player => walkover_views(b, statuses, player)),
  )
}

proof fn pieces_are_reordered<T: Exact>(a: [T], b: [T], views: fn(T) -> [View]) {
  require is_permutation(a, b)
  claim is_permutation(a.flat_map(views), b.flat_map(views))

  prove every view in a.flat_map(views) + b.flat_map(views) {
    a.flat_map(views).count_of(view) == b.flat_map(views).count_of(view)
  } by {
    times_seen(a, views, view)

    // Both counts are sums over the items, and so don't depend on their order.
    permutation_sum(a, b, item => views(item).count_of(view))
  }
}

proof fn times_seen<T: Exact>(items: [T], views: fn(T) -> [View], view: View) {
  claim items.flat_map(views).count_of(view) == items.sum(item => views(item).count_of(view))
}
