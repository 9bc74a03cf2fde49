// Reads the results of a group, which has a line for each match and each withdrawal:
//
//     Ana vs Ben: 2-1 (11-7, 9-11, 11-5)
//     Ana vs Cy: 0-1, Cy retired
//     Cy withdrew
//     Bo withdrew without playing
import text_search
import ./groups { Group, Match, Player, Side, Withdrawal, have_consistent_scores, is_listed_before }
import ./naming { tidy_name }
import ./score { Score }
import ./source { Line, Mistake }

// A match whose players have yet to be numbered.
type MatchEntry { line: Int, first: Text, second: Text, score: Score, retired: Side? }
  claim @first != @second
  claim @score.exact().is_consistent()

// A withdrawal whose player has yet to be numbered.
type WithdrawalEntry { line: Int, is_no_show: Bool }

pub fn parse(text: Str) -> Group {
  claim if succeeds { result.is_well_formed() }
  claim if succeeds { have_consistent_scores(result.matches) }

  // A plain `withdrew` line never adds a player: whoever is in no match withdrew without playing.
  // And nobody else did.
  claim if succeeds {
    every player in 0..result.names.size {
      result.has_played(player) != any withdrawal in result.withdrawals {
        withdrawal.player == player and withdrawal.is_no_show
      }
    }
  }

  var matches = List<MatchEntry>(), withdrawals = Map<Text, WithdrawalEntry>()
  for index, line_text in source.split_lines(:results, text) {
    var line = Line.new(:results, index + 1, line_text)
    check_is_not_a_seed(line)
    if line.is_at_end() { continue }

    names = read_names(edit line)
    if line.is_at_end() and withdrawal_in(names, line.number) is some((name, entry)) {
      first = withdrawals.get_or_insert(name, entry).line
      if first != line.number {
        fail line.mistake("line {first} already says that {name} withdrew")
      }
    } else {
      matches.push(read_match(edit line, names))
    }
  }

  if matches.is_empty() {
    fail Mistake { file: :results, line: none, message: "there are no matches" }
  }

  group = number_players(matches, withdrawals)
  naming.check_names_look_different(group)
  naming.check_who_played(group)
  group
}

// A line that starts with a seed, such as `#1 Ana`, would be a comment, and its player could
// vanish.
fn check_is_not_a_seed(line: Line) {
  if line.comment.get(0) is some('0'..='9') and line.rest().is_blank() {
    advice = "remove the '#' from a name, or put a space after it for a comment"
    fail line.mistake("a line can't start with '#' and a digit; {advice}")
  }
}

// Reads as far as a match's colon, or else the whole line.
fn read_names(edit line: Line) -> Text {
  names = tidy_name(line.eat_until(':'))
  if names.chars.any(c => c.is_unsafe_to_print()) {
    fail line.mistake("a name has a control character in it")
  }

  names
}

// Returns the player's name and their withdrawal, or none if the text isn't a withdrawal.
fn withdrawal_in(text: Str, line: Int) -> (Str, WithdrawalEntry)? {
  is_no_show = text.ends_with(" without playing")
  name = try text.trim_suffix(" without playing").strip_suffix(" withdrew")
  if name.words().has("vs") { none } else { (name, WithdrawalEntry { line, is_no_show }) }
}

fn read_match(edit line: Line, players: Str) -> MatchEntry {
  // With a second `vs`, as in `A vs vs B`, the names would depend on which is written first.
  names = players.split_text(" vs ").list()
  if names.size != 2 or names.any(name => name.words().has("vs")) or not line.eat_symbol(":") {
    fail line.mistake("expected a match such as 'Ana vs Ben: 3-1'")
  }

  (first, second) = (names[0], names[1])
  if first == second { fail line.mistake("{first} is on both sides of the match") }

  var played = score.read(edit line)
  if line.eat_symbol(",") {
    retired = read_retirement(line, first, second)
    return MatchEntry { line: line.number, first, second, score: played, retired }
  }

  line.expect_end()
  played.check_is_final(line)

  // A draw with no games has no points to record.
  if played.games.won + played.games.lost == 0 { played.points = some([]) }

  MatchEntry { line: line.number, first, second, score: played, retired: none }
}

fn read_retirement(line: Line, first: Str, second: Str) -> Side {
  remark = tidy_name(line.rest())
  if remark == "{first} retired" { return :first }
  if remark == "{second} retired" { return :second }
  fail line.mistake("expected '{first} retired' or '{second} retired' after the comma")
}

// `withdrawals` has each withdrawal under its player's name.
fn number_players(matches: [MatchEntry], withdrawals: Map<Text, WithdrawalEntry>) -> Group {
  claim result.is_well_formed()

  // Each match is kept as it was written, and its numbers stand for its own two names.
  claim result.matches.size == matches.size
  claim every at, played in result.matches {
    result.names.get(played.first) == matches[at].first
      and result.names.get(played.second) == matches[at].second
      and played.line == matches[at].line
      and played.score == matches[at].score
      and played.retired == matches[at].retired
  }

  // So is each withdrawal.
  claim result.withdrawals.size == withdrawals.size
  claim every withdrawal in result.withdrawals {
    result.names.get(withdrawal.player) is some(name)
      and withdrawals.get(name)
        == WithdrawalEntry { line: withdrawal.line, is_no_show: withdrawal.is_no_show }
  }

  names = names_in(matches, withdrawals.keys())
  var numbers = Map<Text, Player>()
  for player, name in names {
    invariant every known, number in numbers { names.get(number) == known }

    numbers[name] = player
  }

  numbered_matches = matches.map(entry => Match {
    line: entry.line,
    first: numbers.get(entry.first) else panic("every name was numbered"),
    second: numbers.get(entry.second) else panic("every name was numbered"),
    score: entry.score,
    retired: entry.retired,
  })

  numbered_withdrawals = withdrawals.map((name, entry) => Withdrawal {
    line: entry.line,
    player: numbers.get(name) else panic("every name was numbered"),
    is_no_show: entry.is_no_show,
  })

  prove every player, name in names {
    if withdrawals.has(name) {
      any withdrawal in numbered_withdrawals { withdrawal.player == player }
    }
  }

  prove every player, name in names {
    withdrawals.has(name)
      or any played in numbered_matches { played.first == player or played.second == player }
  }

  Group { names, matches: numbered_matches, withdrawals: numbered_withdrawals }
}

fn names_in(matches: [MatchEntry], withdrawals: [Text]) -> List<Text> {
  claim result.strictly_sorted((a, b) => is_listed_before(a, b))
  claim every name: Text {
    result.has(name)
      == (withdrawals.has(name)
        or any entry in matches { entry.first == name or entry.second == name })
  }

  var seen = Set.of(withdrawals)
  for at, entry in matches {
    invariant every name: Text {
      seen.has(name)
        == (withdrawals.has(name)
          or any done in matches[..at] { done.first == name or done.second == name })
    }

    seen.add(entry.first)
    seen.add(entry.second)
  }

  seen.keys().sorted_by(name => (text_search.fold(name), name))
}
