// Every player's outcomes, and the figures that come from them.
part proofs/crosstable

import ./formula { Definition, Worth }
import ./groups { Player }
import ./rules { Criterion, Scope }
import ./statistics { Counted, MissingPoints, Outcome, as_counted }
import ./value { Value }

pub type Crosstable { by_player: Map<Player, List<Outcome>> }
  claim every player, row in @by_player {
    every outcome in row { outcome.player == player }
  }

pub spec fn Crosstable.row(self, player: Player) -> [Outcome] {
  if @by_player.get(player) is some(own) { own } else { [] }
}

// Whether the table has exactly these matches, each in its player's row.
pub spec fn Crosstable.holds(self, matches: [Counted]) -> Bool {
  every player: Player {
    as_counted(@row(player)) == matches.filter(each => each.player == player)
  }
}

// What a criterion comes to for a player in a tie. A head-to-head figure is worked out from just
// their matches against the others in that tie.
pub spec fn worth_in_tie(
  matches: [Counted],
  definitions: [Definition],
  criterion: Criterion,
  player: Player,
  tied: [Player],
) -> Worth {
  criterion.formula.worth(definitions, selected(matches, criterion.scope, player, tied))
}

spec fn selected(matches: [Counted], scope: Scope, player: Player, tied: [Player]) -> [Counted] {
  own = matches.filter(each => each.player == player)
  own.filter(each => scope is :whole_group or tied.has(each.opponent))
}

pub fn Crosstable.new(outcomes: [Outcome]) -> Crosstable {
  claim every player: Player {
    result.row(player) == outcomes.filter(outcome => outcome.player == player)
  }

  claim result.holds(as_counted(outcomes))

  Crosstable { by_player: outcomes.group_by(outcome => outcome.player) }
}

pub fn Crosstable.outcomes_of(self, player: Player) -> List<Outcome> {
  claim result == @row(player)

  own = @by_player.get(player) else return []
  own
}

// Nothing is cached, so a head-to-head figure is always for the players who are tied now.
pub fn Crosstable.figure(
  self,
  definitions: [Definition],
  criterion: Criterion,
  player: Player,
  tied: [Player],
) -> Value? {
  spec meant = worth_in_tie(as_counted(@row(player)), definitions, criterion, player, tied)
  claim if succeeds { identical(meant, :known(result)) }
  claim if fails MissingPoints(missing) {
    meant is :needs_points and missing.is_among(@row(player))
  }

  proof in_scope_is_counted(@row(player), criterion.scope, player, tied)
  criterion.formula.evaluate(definitions, @in_scope(criterion.scope, player, tied))
}

fn Crosstable.in_scope(self, scope: Scope, player: Player, tied: [Player]) -> List<Outcome> {
  claim result
    == @row(player).filter(outcome => scope is :whole_group or tied.has(outcome.opponent))

  own = @by_player.get(player) else return []
  match scope {
    :whole_group => own
    :among_tied => {
      rivals = Set.of(tied)
      own.filter(outcome => rivals.has(outcome.opponent))
    }
  }
}
