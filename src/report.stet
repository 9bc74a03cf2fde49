// Lays the standings out for people to read. It isn't given the matches, so their order can't show.
import unicode
import ./groups { Player }
import ./qualifying { Draw }
import ./ranking { Standing }
import ./rules { Rules }
import ./scheduling { ShortPair }
import ./withdrawal { Status }

// `statuses` has an item for each name.
pub fn standings(written: Rules, names: [Text], statuses: [Status], ranked: [Standing]) -> Text {
  labels = List.filled_by(names.size, player => {
    if statuses[player] is :stayed { names[player] } else { "{names[player]} (withdrew)" }
  })

  var rows: List<List<Text>> = [["Place", "Player", "Settled by", "Figure", "Tie"]]
  if ranked is [only] {
    rows.push(["1", labels[only.player], "the only player left"])
  } else {
    for standing in ranked {
      is_everyone = standing.last_tie.size == ranked.size
      tie = if is_everyone { "everyone" } else { list_players(names, standing.last_tie) }
      rows.push(row(written, standing, labels[standing.player], tie))
    }
  }

  for player, status in statuses {
    if status is :withdrew(:struck_out) { rows.push(["-", labels[player], "struck out"]) }
  }

  unicode.format_table(rows, [])
}

fn row(written: Rules, standing: Standing, name: Str, tie: Str) -> List<Text> {
  decision = standing.settled_by
    else return ["{standing.place}=", name, "tied: no criterion separates them", "", tie]
  ["{standing.place}", name, written.chain[decision.criterion].label, decision.figure.text(), tie]
}

// Returns the table, followed by the missed matches for the referee to check.
pub fn with_missed(standings_table: Str, names: [Text], pairs: [ShortPair]) -> Text {
  if pairs.is_empty() { return standings_table }
  var text = "{standings_table}\n"
  for pair in pairs {
    count = if pair.due > 1 { " ({pair.missed} of {pair.due})" } else { "" }
    text.add("Missed: {names[pair.first]} vs {names[pair.second]}{count}\n")
  }

  text
}

// Returns the text above, followed by the names to copy into the knockout draw.
pub fn with_draw(above: Str, names: [Text], places: Int, draw: Draw) -> Text {
  qualified = if draw.qualified.is_empty() { "nobody" } else { list_players(names, draw.qualified) }
  var text = "{above}\nQualified: {qualified}\n"
  if not draw.undecided.is_empty() {
    open = (places - draw.qualified.size).with_noun("open place", "open places")
    text.add("Tied for {open}: {list_players(names, draw.undecided)}\n")
  }

  text
}

// `names` is the whole group's, so that all of its lists have the same separator.
pub fn list_players(names: [Text], listed: [Player]) -> Text {
  separator = if names.any(name => name.has(',')) { "; " } else { ", " }
  listed.map(player => names[player]).join(separator)
}
