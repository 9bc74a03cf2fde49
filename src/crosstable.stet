// Every player's outcomes, and the figures that come from them.
import ./formula { Definition }
import ./results { Player }
import ./rules { Criterion, Scope }
import ./statistics { Outcome }
import ./value { Value }

pub type Crosstable { by_player: Map<Player, List<Outcome>> }

pub spec fn Crosstable.row(self, player: Player) -> [Outcome] {
  if @by_player.get(player) is some(own) { own } else { [] }
}

pub fn Crosstable.new(outcomes: [Outcome]) -> Crosstable {
  claim every player: Player {
    result.row(player) == outcomes.filter(outcome => outcome.player == player)
  }

  Crosstable { by_player: outcomes.group_by(outcome => outcome.player) }
}

// Nothing is cached, so a head-to-head figure is always for the players who are tied now.
pub fn Crosstable.figure(
  self,
  definitions: [Definition],
  criterion: Criterion,
  player: Player,
  tied: [Player],
) -> Value? {
  criterion.formula.evaluate(definitions, @in_scope(criterion.scope, player, tied))
}

fn Crosstable.in_scope(self, scope: Scope, player: Player, tied: [Player]) -> List<Outcome> {
  claim result
    == @row(player).filter(outcome => scope is :whole_group or tied.has(outcome.opponent))

  own = @by_player.get(player) else return []
  match scope {
    :whole_group => own
    :among_tied => {
      rivals = Set.of(tied)
      own.filter(outcome => rivals.has(outcome.opponent))
    }
  }
}
