// Lays the standings out for people to read.
import unicode
import ./ranking { Standing }
import ./results { Group, Player }
import ./rules { Rules }

pub fn standings(written: Rules, group: Group, ranked: [Standing]) -> Text {
  var rows: List<List<Text>> = [["Place", "Player", "Settled by", "Figure", "Tie"]]
  for standing in ranked { rows.push(row(written, group, standing)) }
  unicode.format_table(rows, [])
}

fn row(written: Rules, group: Group, standing: Standing) -> List<Text> {
  name = group.names[standing.player]
  is_everyone = standing.last_tie.size == group.names.size
  tie = if is_everyone { "everyone" } else { names(group, standing.last_tie) }
  decision = standing.settled_by
    else return ["{standing.place}=", name, "tied: no criterion separates them", "", tie]
  ["{standing.place}", name, written.chain[decision.criterion].label, decision.figure.text(), tie]
}

pub fn names(group: Group, players: [Player]) -> Text {
  players.map(player => group.names[player]).join(", ")
}
