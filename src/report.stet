// Lays the standings out for people to read.
import unicode
import ./ranking { Standing }
import ./results { Group, Player }
import ./rules { Rules }

pub fn standings(written: Rules, group: Group, ranked: [Standing]) -> Text {
  var rows: List<List<Text>> = [["Place", "Player", "Settled by", "Figure"]]
  for standing in ranked { rows.push(row(written, group, standing)) }
  unicode.format_table(rows, [])
}

fn row(written: Rules, group: Group, standing: Standing) -> List<Text> {
  name = group.names[standing.player]
  decision =
    standing.settled_by else return ["{standing.place}=", name, "tied: no criterion separates them"]
  ["{standing.place}", name, written.chain[decision.criterion].label, decision.figure.text()]
}

pub fn names(group: Group, players: [Player]) -> Text {
  players.map(player => group.names[player]).join(", ")
}
