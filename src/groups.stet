// A group's players, matches and withdrawals.
part groups_spec, proofs/groups

import text_search
import ./score { ExactScore, Score }

// A position in the group's list of names.
pub type Player = Size

pub type Side = first | second

pub data Match {
  line: Int,
  first: Player,
  second: Player,
  score: Score,
  retired: Side?,
  is_missed: Bool = false,  // made up for the first player, who withdrew on this line
}

pub fn Match.has_player(self, player: Player) -> Bool { @first == player or @second == player }

// Returns the same match, with the other player named first.
pub fn Match.flipped(self) -> Match {
  claim result.line == @line and result.view() == @view().flipped()

  Match {
    line: @line,
    first: @second,
    second: @first,
    score: @score.flipped(),
    retired: @retired.map(side => if side is :first { Side.second } else { Side.first }),
    is_missed: @is_missed,
  }
}

// The player left the group. `is_no_show` is whether the line says `without playing`.
pub data Withdrawal { line: Int, player: Player, is_no_show: Bool }

// The names are in alphabetical order, so a player's number doesn't depend on the file's order.
pub data Group { names: List<Text>, matches: List<Match>, withdrawals: List<Withdrawal> }

pub fn players(count: Size) -> List<Player> {
  claim result == players_below(count)

  List.filled_by(count, player => Player(player))
}
