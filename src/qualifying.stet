// Decides who goes through to the knockout.
part qualifying_spec, proofs/qualifying

import ./groups { Player }
import ./ranking { Standing }
import ./source { Count }
import ./withdrawal { Status, has_stayed }

// Both lists are in the order of the standings.
pub data Draw {
  qualified: List<Player>,
  undecided: List<Player>,  // those who are tied for the places that are left, and don't all fit
}

// `standings` is best first. `statuses` has an item for each player.
pub fn fill(places: Count, statuses: [Status], standings: [Standing]) -> Draw {
  claim if is_best_first(standings) { result.is_for(places, statuses, standings) }
  claim if is_best_first(standings) { result.is_fair(places, statuses, standings) }

  stayed = standings.filter(standing => statuses[standing.player] is :stayed)
  prove identical(stayed, those_who_stayed(statuses, standings))
  first_out = stayed.get(places) else return Draw { qualified: players_in(stayed), undecided: [] }

  // Those who share a place are listed alphabetically, which mustn't decide who goes through.
  above = stayed.filter(standing => standing.place < first_out.place)
  level = stayed.filter(standing => standing.place == first_out.place)
  proof if is_best_first(standings) { sides_of_the_cut(stayed, places, first_out.place) }
  prove every own in above {
    standings.has(own) and every other in stayed {
      if other.place <= own.place { players_in(above).has(other.player) }
    }
  }

  Draw {
    qualified: players_in(above),
    undecided: if above.size < places { players_in(level) } else { [] },
  }
}

fn players_in(standings: [Standing]) -> List<Player> { standings.map(standing => standing.player) }
