// The same matches, in any order, count as the same.
part of counting

pub proof fn order_is_ignored(written: Rules, a: [Match], b: [Match]) {
  require is_permutation(groups.all_views(a), groups.all_views(b))
  claim is_permutation(all_counted(written, a), all_counted(written, b))
  claim are_countable(written, a) == are_countable(written, b)

  prove every each in all_counted(written, a) + all_counted(written, b) {
    all_counted(written, a).count_of(each) == all_counted(written, b).count_of(each)
  } by {
    times_counted(written, groups.all_views(a), each)
    times_counted(written, groups.all_views(b), each)

    // Both counts are sums over the views, and so don't depend on their order.
    permutation_sum(
      groups.all_views(a),
      groups.all_views(b),
      view => counted(written, view).count_of(each),
    )
  }

  countable_by_views(written, a)
  countable_by_views(written, b)  // So this depends only on the views too.
}

proof fn times_counted(written: Rules, views: [View], each: Counted) {
  claim views.flat_map(view => counted(written, view)).count_of(each)
    == views.sum(view => counted(written, view).count_of(each))
}

proof fn countable_by_views(written: Rules, matches: [Match]) {
  claim are_countable(written, matches) == groups.all_views(matches)
    .all(view => view.ending is not :player_retired or ruling(written, view) is not :refused(_))
}
