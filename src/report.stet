// Lays the standings out for people to read. It isn't given the matches, so their order can't show.
import unicode
import ./ranking { Standing }
import ./results { Player }
import ./rules { Rules }

pub fn standings(written: Rules, names: [Text], ranked: [Standing]) -> Text {
  var rows: List<List<Text>> = [["Place", "Player", "Settled by", "Figure", "Tie"]]
  for standing in ranked { rows.push(row(written, names, standing)) }
  unicode.format_table(rows, [])
}

fn row(written: Rules, names: [Text], standing: Standing) -> List<Text> {
  name = names[standing.player]
  is_everyone = standing.last_tie.size == names.size
  tie = if is_everyone { "everyone" } else { list_players(names, standing.last_tie) }
  decision = standing.settled_by
    else return ["{standing.place}=", name, "tied: no criterion separates them", "", tie]
  ["{standing.place}", name, written.chain[decision.criterion].label, decision.figure.text(), tie]
}

pub fn list_players(names: [Text], players: [Player]) -> Text {
  players.map(player => names[player]).join(", ")
}
