// Groups with the same results give each player the same number.
part of groups

pub proof fn same_numbers(a: Group, b: Group) {
  require a.is_well_formed(), b.is_well_formed(), a.has_same_results(b)
  claim a.has_same_numbers(b)

  names_are_in_views(a)
  names_are_in_views(b)
  same_members_sorted(a.names, b.names, (x, y) => is_listed_before(x, y))

  numbers_come_back(a)
  numbers_come_back(b)  // So each list of views is the same function of its named views.
}

// Every view is from one of the matches, and both views of every match are there.
pub proof fn views_of_matches(matches: [Match]) {
  claim every view in all_views(matches) {
    any played in matches { view == played.view() or view == played.view().flipped() }
  }

  claim every played in matches {
    all_views(matches).has(played.view()) and all_views(matches).has(played.view().flipped())
  }
}

proof fn names_are_in_views(group: Group) {
  require group.is_well_formed()
  claim every name in group.names {
    group.withdrawn_names().has(name) or any view in group.named_views() { view.player == name }
  }

  claim every view in group.named_views() { view.player is some(name) and group.names.has(name) }
  claim every withdrawn in group.withdrawn_names() {
    withdrawn is some(name) and group.names.has(name)
  }

  views_of_matches(group.matches)
}

spec fn numbered(view: NamedView, names: [Text]) -> View {
  View {
    player: number_of(view.player, names),
    opponent: number_of(view.opponent, names),
    score: view.score,
    ending: view.ending,
  }
}

spec fn number_of(name: Text?, names: [Text]) -> Player {
  Player.of(names.find_where(each => name == each) else 0) else 0
}

proof fn numbers_come_back(group: Group) {
  require group.is_well_formed()
  claim identical(
    group.named_views().map(view => numbered(view, group.names)),
    all_views(group.matches),
  )
  claim identical(
    group.withdrawn_names().map(name => number_of(name, group.names)),
    group.withdrawn_players(),
  )

  prove every player, name in group.names { number_of(name, group.names) == player }
}
