// Runs the chain of criteria, and starts it again whenever a tie is partly resolved.
//
// This module knows nothing of matches. Its caller passes `figure`, which says what a criterion
// comes to for a player, given who is tied at that moment, or none if it's undefined.
part ranking_spec, proofs/ranking, proofs/ranking_figures, proofs/ranking_uniqueness

import ./groups { Player }
import ./rules { Best, Criterion }
import ./value { Value }

pub data Standing {
  player: Player,
  place: Int,
  last_tie: List<Player>,  // the smallest tie that the player was in
  settled_by: Decision?,   // none if nothing could split that tie
}

// `criterion` is a position in the chain.
pub data Decision { criterion: Size, figure: Value }

// The criterion is undefined for this player, but not for everyone else in the tie.
pub data Incomparable { criterion: Size, player: Player, tied: List<Player> }

data Entrant { player: Player, figure: Value }
data Split { criterion: Size, entrants: List<Entrant> }

// Returns the standings of `tied`, best first, counting from `place`. Those who share a place stay
// in the order that they were given in.
pub fn rank<E>(
  chain: [Criterion],
  tied: [Player],
  place: Int,
  figure: fn(Criterion, Player, [Player]) -> Value? fails E,
) -> List<Standing> {
  claim if succeeds {
    every standing in result { is_earned(standing, chain, tied, place, figure) }
  }

  // Nobody is left out or listed twice.
  claim if succeeds { result.size == tied.size }
  claim if succeeds {
    every player: Player {
      result.count(standing => standing.player == player) == tied.count(each => each == player)
    }
  }

  claim if succeeds {
    every standing in result { tied.has(standing.player) }
  }

  claim if succeeds { are_numbered_from(result, place) }
  claim if succeeds { has_places_from(result, place) }
  claim if succeeds and is_ascending(tied) { are_in_order(result) }

  // Nobody is left in a tie that some criterion would have split.
  claim if succeeds {
    every standing in result {
      if standing.settled_by is none { is_deadlocked(chain, standing.last_tie, figure) }
    }
  }

  // It refuses exactly when the chain brings some player to a criterion whose figure fails, or is
  // undefined for only part of their tie. So a criterion that no tie gets to can't stop it.
  claim fails == must_stop(chain, tied, figure)
  claim if fails Incomparable(stop) { is_incomparable(stop, chain, figure) }

  // These let a caller apply its own claims about `figure`, which only cover calls that end.
  claim if succeeds { were_all_followed(chain, tied, figure) }
  claim if fails { was_followed_to_a_stop(chain, tied, figure) }

  split = first_split(chain, tied, figure)
    else return tied.map(player => Standing { player, place, last_tie: tied, settled_by: none })

  spec criterion = chain[split.criterion]
  levels = by_number_ahead(chain[split.criterion].best, split.entrants)
  var standings = List<Standing>()
  for ahead in 0..tied.size {
    invariant every standing in standings { is_earned(standing, chain, tied, place, figure) }
    invariant standings.size == tied.count(each => ahead_of(criterion, each, tied, figure) < ahead)
    invariant every player: Player {
      standings.count(standing => standing.player == player)
        == if ahead_of(criterion, player, tied, figure) < ahead {
          tied.count(each => each == player)
        } else {
          0
        }
    }

    invariant every standing in standings { tied.has(standing.player) }
    invariant are_numbered_from(standings, place)
    invariant has_places_from(standings, place)
    invariant if is_ascending(tied) { are_in_order(standings) }
    invariant every standing in standings {
      if standing.settled_by is none { is_deadlocked(chain, standing.last_tie, figure) }
    }

    invariant every player in tied {
      if ahead_of(criterion, player, tied, figure) < ahead {
        not is_stopped(player, chain, tied, figure) and was_followed(player, chain, tied, figure)
      }
    }

    level = levels[ahead]
    players = level.map(entrant => entrant.player)
    proof level_of_entrants(criterion, tied, figure, split.entrants, ahead)
    prove players == tied.filter(each => ahead_of(criterion, each, tied, figure) == ahead)
    proof facts_of_level(criterion, tied, figure, ahead, players)
    prove every player in players {
      is_stopped(player, chain, tied, figure)
        == (players.size != 1 and is_stopped(player, chain, players, figure))
    }

    prove every player in players {
      was_followed(player, chain, tied, figure)
        == (players.size == 1 or was_followed(player, chain, players, figure))
    }

    if level is [alone] {
      settled_by = Decision { criterion: split.criterion, figure: alone.figure }
      standing = Standing { player: alone.player, place: place + ahead, last_tie: tied, settled_by }
      prove players[0] == alone.player
      prove figure(criterion, alone.player, tied) returns some(own) and own == alone.figure
      prove is_earned(standing, chain, tied, place, figure)
      proof stay_in_order(standings, [standing], place)
      standings.push(standing)
    } else if not level.is_empty() {
      proof stop_is_passed_up(chain, tied, players, figure)
      proof filter_is_ascending(tied, each => ahead_of(criterion, each, tied, figure) == ahead)
      below = rank(chain, players, place + ahead, figure)
      prove every standing in below { players.has(standing.player) }
      prove every standing in below { is_earned(standing, chain, tied, place, figure) }
      proof stay_in_order(standings, below, place)
      standings.append(below)
    }
  }

  proof all_are_reached(criterion, tied, figure)
  standings
}

// Entrants are level exactly when the same number of others are ahead of them. The result has a
// list for each such number, which is empty if nobody has it.
fn by_number_ahead(best: Best, entrants: [Entrant]) -> List<List<Entrant>> {
  claim result.size == entrants.size
  claim every ahead, level in result {
    level == entrants.filter(entrant => number_ahead(best, entrant, entrants) == ahead)
  }

  var levels = List.filled(entrants.size, List<Entrant>())
  for at, entrant in entrants {
    invariant every ahead, level in levels {
      level == entrants[..at].filter(each => number_ahead(best, each, entrants) == ahead)
    }

    ahead = entrants.count(rival => best.prefers(rival.figure, entrant.figure))
    prove ahead == number_ahead(best, entrant, entrants)
    levels[ahead].push(entrant)
  }

  levels
}

// Finds the first criterion in the chain that tells any of the players apart.
fn first_split<E>(
  chain: [Criterion],
  tied: [Player],
  figure: fn(Criterion, Player, [Player]) -> Value? fails E,
) -> Split? {
  claim if succeeds and result is none {
    every criterion in chain { not separates(criterion, tied, figure) }
  }

  claim if succeeds and result is some(split) {
    chain.find_where(criterion => separates(criterion, tied, figure)) == some(split.criterion)
      and split.criterion < chain.size
      and separates(chain[split.criterion], tied, figure)
      and are_entrants(split.entrants, chain[split.criterion], tied, figure)
  }

  spec decisive = chain.find_where(each => effect_of(each, tied, figure) is not :passed_over)
  claim if succeeds and result is none { decisive is none }
  claim if succeeds and result is some(split) {
    decisive == some(split.criterion) and effect_of(chain[split.criterion], tied, figure) is :splits
  }

  claim if fails {
    tied.size > 0 and decisive is some(at) and effect_of(chain[at], tied, figure) is :stops
  }

  claim if fails Incomparable(stop) { is_incomparable(stop, chain, figure) }

  claim every criterion in chain[..(decisive.map(at => at + 1) else chain.size)] {
    was_answered(criterion, tied, figure)
  }

  for position, criterion in chain {
    invariant every earlier in chain[..position] { was_answered(earlier, tied, figure) }
    invariant every earlier in chain[..position] {
      effect_of(earlier, tied, figure) is :passed_over
    }

    invariant every earlier in chain[..position] { not separates(earlier, tied, figure) }

    if not criterion.applies_to(tied.size) { continue }
    figures = tied.map(player => ask(criterion, player, tied, figure))
    prove every at, player in tied {
      figure(criterion, player, tied) returns own and own == figures[at]
    }

    prove every player in tied { ask(criterion, player, tied, figure) returns _ }
    prove not any player in tied { figure(criterion, player, tied) fails _ }
    if figures.all(found => found is none) {
      prove effect_of(criterion, tied, figure) is :passed_over
      continue
    }

    var entrants = List<Entrant>()
    for at, player in tied {
      invariant entrants.size == at and every i, entrant in entrants {
        entrant.player == tied[i] and figures[i] == some(entrant.figure)
      }

      found = figures[at] else fail Incomparable { criterion: position, player, tied }
      entrants.push(Entrant { player, figure: found })
    }

    prove entrants.map(entrant => entrant.player) == tied
    prove are_entrants(entrants, criterion, tied, figure)
    first = entrants[0].figure
    if entrants.any(other => other.figure.is_above(first) or first.is_above(other.figure)) {
      return Split { criterion: position, entrants }
    }

    prove not separates(criterion, tied, figure)
    prove effect_of(criterion, tied, figure) is :passed_over
  }

  none
}

// `figure` is only called through this, since a claim can ask whether a named function's call came
// to an end, but not a closure's.
fn ask<E>(
  criterion: Criterion,
  player: Player,
  tied: [Player],
  figure: fn(Criterion, Player, [Player]) -> Value? fails E,
) -> Value? {
  figure(criterion, player, tied)
}
