// Who has to qualify, in the terms that claims use. None of this is run.
part of qualifying

spec fn those_who_stayed(statuses: [Status], standings: [Standing]) -> [Standing] {
  standings.filter(standing => has_stayed(statuses, standing.player))
}

pub spec fn is_best_first(standings: [Standing]) -> Bool {
  every j in 0..standings.size {
    every i in 0..j { standings[i].place <= standings[j].place }
  }
}

spec fn count_above(stayed: [Standing], place: Int) -> Int {
  stayed.count(other => other.place < place)
}

spec fn count_down_to(stayed: [Standing], place: Int) -> Int {
  stayed.count(other => other.place <= place)
}

// There's room for a player, and for all who are above them or level with them.
spec fn is_through(own: Standing, places: Int, stayed: [Standing]) -> Bool {
  count_down_to(stayed, own.place) <= places
}

// Those who are above a player leave some room, but not enough for the player's whole tie.
spec fn is_undecided(own: Standing, places: Int, stayed: [Standing]) -> Bool {
  count_above(stayed, own.place) < places < count_down_to(stayed, own.place)
}

pub spec fn Draw.is_for(self, places: Int, statuses: [Status], standings: [Standing]) -> Bool {
  stayed = those_who_stayed(statuses, standings)
  @qualified == stayed.filter(own => is_through(own, places, stayed)).map(own => own.player)
    and @undecided == stayed.filter(own => is_undecided(own, places, stayed)).map(own => own.player)
}

// The draw isn't overfilled, and has nobody who withdrew. Nobody who stayed is passed over for a
// player who did no better. No place is left empty that someone who stayed could have had, unless
// more players are named as tied for it than there's room for.
pub spec fn Draw.is_fair(self, places: Int, statuses: [Status], standings: [Standing]) -> Bool {
  stayed = those_who_stayed(statuses, standings)
  @qualified.size <= places
    and every player in @qualified { has_stayed(statuses, player) }
    and every player in @qualified {
      any own in standings {
        own.player == player and every other in stayed {
          if other.place <= own.place { @qualified.has(other.player) }
        }
      }
    }
    and (@qualified.size == min(places, stayed.size) or places < @qualified.size + @undecided.size)
}
