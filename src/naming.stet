// Says when two names are the same player's, and refuses slips that would turn one player into two.
import unicode
import ./groups { Group, Player }
import ./source { Mistake }

// Extra spaces, and how an accent was typed, make no difference to a name.
pub fn tidy_name(text: Str) -> Text { unicode.nfc(unicode.words(text).join(" ")) }

// Invisible characters aren't just dropped, since some scripts need them to shape their letters.
pub fn check_names_look_different(group: Group) {
  var by_look = Map<Text, Player>()
  for player, name in group.names {
    look = tidy_name(unicode.split_where(name, c => unicode.is_default_ignorable(c)).join(""))
    twin = by_look.get_or_insert(look, player)
    if twin == player { continue }

    (longer, shorter) = if name.size > group.names[twin].size {
      (player, twin)
    } else {
      (twin, player)
    }

    message = "{look} has an invisible character here that's not on line "
      + "{first_line_of(group, shorter)}; type the name again"
    fail Mistake { file: :results, line: first_line_of(group, longer), message }
  }
}

fn first_line_of(group: Group, player: Player) -> Int {
  played = group.matches.filter(each => each.has_player(player))
  withdrawals = group.withdrawals.filter(each => each.player == player)
  (played.map(each => each.line) + withdrawals.map(each => each.line)).min()
    else panic("every player is on some line")
}

// Each withdrawal has to be right about whether its player is in a match. Otherwise a misspelled
// name would add a player, and leave the real one free to qualify.
pub fn check_who_played(group: Group) {
  claim succeeds == every withdrawal in group.withdrawals {
    withdrawal.is_no_show != group.has_played(withdrawal.player)
  }

  var has_played = List.filled(group.names.size, false)
  for at, played in group.matches {
    invariant every player, is_seen in has_played {
      is_seen == any done in group.matches[..at] { done.first == player or done.second == player }
    }

    has_played[played.first] = true
    has_played[played.second] = true
  }

  wrong = group.withdrawals.first_where(
    withdrawal => withdrawal.is_no_show == has_played[withdrawal.player]
  ) else return
  name = group.names[wrong.player]
  message = if wrong.is_no_show {
    "{name} is in a match; check the name, or write just '{name} withdrew'"
  } else {
    "{name} is in no match; check the spelling, or write '{name} withdrew without playing' "
      + "if they never turned up"
  }

  fail Mistake { file: :results, line: wrong.line, message }
}
