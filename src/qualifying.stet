// Decides who goes through to the knockout.
import ./ranking { Standing }
import ./results { Player }
import ./rules { Fate }
import ./source { Count }

// Both lists are in the order of the standings.
pub data Draw {
  qualified: List<Player>,
  undecided: List<Player>,  // those who are tied for the places that are left, and don't all fit
}

// `standings` is best first. `fates` has an item for each player, which is none if they stayed.
pub fn fill(places: Count, fates: [Fate?], standings: [Standing]) -> Draw {
  stayed = standings.filter(standing => fates[standing.player] is none)
  first_out = stayed.get(places) else return Draw { qualified: players_in(stayed), undecided: [] }

  // Those who share a place are listed alphabetically, which mustn't decide who goes through.
  above = stayed.filter(standing => standing.place < first_out.place)
  level = stayed.filter(standing => standing.place == first_out.place)
  Draw {
    qualified: players_in(above),
    undecided: if above.size < places { players_in(level) } else { [] },
  }
}

fn players_in(standings: [Standing]) -> List<Player> { standings.map(standing => standing.player) }
