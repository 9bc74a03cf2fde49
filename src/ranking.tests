// Ranks the players 0 to count - 1. `figure` is given the criterion's line, and each standing is
// shown as place:player/criterion.
fn ranked(text: Str, count: Size, figure: fn(Int, Player, [Player]) -> Int?) -> Text {
  players = List.filled_by(count, player => Size(player))
  standings = rank(rules.parse(text).chain, players, 1, (criterion, player, tied) => {
    Value.whole(try figure(criterion.line, player, tied))
  })

  standings
    .map(standing => {
      criterion = standing.settled_by.map(decision => "{decision.criterion + 1}") else "tied"
      "{standing.place}:{standing.player}/{criterion}"
    })
    .join(" ")
}

const two_criteria = "rank by highest 0\nthen by lowest 0"

test "a later criterion only splits those whom the earlier ones left level" {
  figures = [[5, 7, 5, 1], [3, 9, 2, 0]]
  expect ranked(two_criteria, 4, (line, player, _) => figures[line - 1][player])
    == "1:1/1 2:2/2 3:0/2 4:3/1"
}

test "those who are still level start again from the top" {
  // The first criterion only separates a pair. The second would put that pair the other way around.
  expect ranked(two_criteria, 3, (line, player, tied) => match (line, tied.size) {
    (1, 2) => player
    (1, _) => 0
    (_, 2) => player
    else => min(player, 1)
  }) == "1:0/2 2:2/1 3:1/1"
}

test "players whom nothing separates share a place, and the next is skipped" {
  figures = [1, 2, 2, 3]
  expect ranked(two_criteria, 4, (_, player, _) => figures[player])
    == "1:3/1 2:1/tied 2:2/tied 4:0/1"
}

test "a criterion for ties of one size is passed over in others" {
  text = "rank by highest 0 when 2 tied\nthen by highest 0"
  expect ranked(text, 3, (line, player, _) => if line == 1 { player } else { -min(player, 1) })
    == "1:0/2 2:2/1 3:1/1"
}

test "a figure that's undefined for all leaves them level, but for only some it's an error" {
  expect ranked(two_criteria, 2, (line, player, _) => if line == 1 { none } else { player })
    == "1:0/2 2:1/2"
  expect ranked(two_criteria, 3, (_, player, _) => if player == 1 {
    none
  } else {
    0
  }) fails Incomparable { criterion: 0, player: 1, .. }
}
