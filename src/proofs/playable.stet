// The same matches fit a format in any order, and with either player named first.
part of playable

pub proof fn order_is_ignored(format: Format, a: [Match], b: [Match]) {
  require is_permutation(groups.all_views(a), groups.all_views(b))
  claim are_playable(format, a) == are_playable(format, b)

  playable_by_views(format, a)
  playable_by_views(format, b)  // So both answers depend only on the views.
}

proof fn playable_by_views(format: Format, matches: [Match]) {
  claim are_playable(format, matches)
    == groups.all_views(matches).all(view => could_be_played(format, view))

  prove every played in matches {
    could_be_played(format, played.view().flipped()) == could_be_played(format, played.view())
  } by {
    same_from_either_side(format, played.view())
  }
}

proof fn same_from_either_side(format: Format, view: View) {
  claim could_be_played(format, view.flipped()) == could_be_played(format, view)

  if format.game is some(game) { match_format.same_from_either_side(game) }
}
