// Runs the chain of criteria, and starts it again whenever a tie is partly resolved.
//
// This module knows nothing of matches. Its caller passes `figure`, which says what a criterion
// comes to for a player, given who is tied at that moment, or none if it's undefined.
import ./results { Player }
import ./rules { Best, Criterion }
import ./value { Value }

pub data Standing {
  player: Player,
  place: Int,
  last_tie: List<Player>,  // the smallest tie that the player was in
  settled_by: Decision?,   // none if nothing could split that tie
}

// `criterion` is a position in the chain.
pub data Decision { criterion: Size, figure: Value }

// The criterion is undefined for this player, but not for everyone else in the tie.
pub data Incomparable { criterion: Size, player: Player, tied: List<Player> }

data Entrant { player: Player, figure: Value }
data Split { criterion: Size, entrants: List<Entrant> }

// Returns the standings of `tied`, best first, counting from `place`. Those who share a place stay
// in the order that they were given in.
pub fn rank<E>(
  chain: [Criterion],
  tied: [Player],
  place: Int,
  figure: fn(Criterion, Player, [Player]) -> Value? fails E,
) -> List<Standing> {
  split = first_split(chain, tied, figure)
    else return tied.map(player => Standing { player, place, last_tie: tied, settled_by: none })

  // Players are level exactly when the same number of others are ahead of them.
  best = chain[split.criterion].best
  entrants = split.entrants
  ahead = entrants.map(
    entrant => (entrants.count(rival => best.prefers(rival.figure, entrant.figure)), entrant)
  )

  var standings = List<Standing>()
  for count in 0..tied.size {
    level = ahead.filter(each => each.0 == count).map(each => each.1)
    if level is [alone] {
      settled_by = Decision { criterion: split.criterion, figure: alone.figure }
      standings.push(Standing {
        player: alone.player,
        place: place + count,
        last_tie: tied,
        settled_by,
      })
    } else if not level.is_empty() {
      standings.append(rank(chain, level.map(entrant => entrant.player), place + count, figure))
    }
  }

  standings
}

// Finds the first criterion in the chain that tells any of the players apart.
fn first_split<E>(
  chain: [Criterion],
  tied: [Player],
  figure: fn(Criterion, Player, [Player]) -> Value? fails E,
) -> Split? {
  for position, criterion in chain {
    if not criterion.applies_to(tied.size) { continue }
    figures = tied.map(player => figure(criterion, player, tied))
    if figures.all(found => found is none) { continue }

    var entrants = List<Entrant>()
    for at, player in tied {
      found = figures[at] else fail Incomparable { criterion: position, player, tied }
      entrants.push(Entrant { player, figure: found })
    }

    first = entrants[0].figure
    if entrants.any(other => other.figure.is_above(first) or first.is_above(other.figure)) {
      return Split { criterion: position, entrants }
    }
  }

  none
}
