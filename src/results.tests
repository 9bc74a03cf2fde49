import ./mistakes { mistake_from }
import ./score { Pair }

fn mistake_in(text: Str) -> Text {
  mistake_from(() => { _ = parse(text) })
}

test "a match has games, and may have points and a retirement" {
  group = parse("# Group A\n\nCy vs Ana: 1-0 (11-7, 5-3), Ana retired  # ankle\r\nBen vs Cy:3 - 1")
  expect group.names == ["Ana", "Ben", "Cy"]

  stopped = Score {
    games: Pair { won: 1, lost: 0 },
    points: some([Pair { won: 11, lost: 7 }]),
    unfinished: Pair { won: 5, lost: 3 },
  }

  finished = Score { games: Pair { won: 3, lost: 1 }, points: none }
  expect group.matches == [
    Match { line: 3, first: 2, second: 0, score: stopped, retired: :second },
    Match { line: 4, first: 1, second: 2, score: finished, retired: none },
  ]
}

test "names may have spaces, commas and accents, however they were typed" {
  group = parse("Zo\u{eb}  Li vs de Wit, J.: 0-0, de Wit, J. retired\nAl vs Zoe\u{308} Li: 1-1")
  expect group.names == ["Al", "de Wit, J.", "Zo\u{eb} Li"]
  expect group.matches[0].retired == :second
}

test "a name keeps its invisible characters, if it always has them" {
  alireza = "\u{639}\u{644}\u{6cc}\u{200c}\u{631}\u{636}\u{627}"
  expect parse("Al vs {alireza}: 1-0\n{alireza} vs Al: 1-0").names == ["Al", alireza]
}

test "a line that isn't a match is refused" {
  expect mistake_in("# nothing\n") == "0: there are no matches"
  expect mistake_in("\n" + each("A B: 3-1", "A vs B 3-1", "A vs : 3-1", "A vs B vs C: 3-1"))
    == "2: expected a match such as 'Ana vs Ben: 3-1'"
  expect mistake_in("A vs A: 3-1") == "1: A is on both sides of the match"
  expect mistake_in("A\u{1b} vs B: 3-1") == "1: a name has a control character in it"
  expect mistake_in("A vs B: 3-1 retired") == "1: expected the end of the line, but found 'retired'"
  expect mistake_in("A vs B: 1-1, C retired")
    == "1: expected 'A retired' or 'B retired' after the comma"
}

test "a name can't have the word vs, whether it's written first or second" {
  expect mistake_in(each("A vs vs B", "B vs A vs", "vs B vs A", "vs vs A", "A vs vs") + ": 3-1")
    == "1: expected a match such as 'Ana vs Ben: 3-1'"
  expect parse("Evs vs vsB: 3-1").names == ["Evs", "vsB"]
}

test "a score that's malformed or contradicts itself is refused" {
  expect mistake_in("A vs B:") == "1: expected a score such as 3-1, but the line ends"
  expect mistake_in("A vs B: 3:1") == "1: expected '-', but found ':1'"
  expect mistake_in("A vs B: 0.5-0.5") == "1: 0.5 isn't a whole number below a billion"
  expect mistake_in("A vs B: 1000000000-0") == "1: 1000000000 isn't a whole number below a billion"
  expect mistake_in("A vs B: 2-0 (11-7 11-5)") == "1: expected ',' or ')', but found '11-5)'"
  expect mistake_in("A vs B: 2-0 (11-7)") == "1: the score has 2 games, but points for 1"
  expect mistake_in("A vs B: 1-0 (11-7, 5-3)") == "1: the score has 1 game, but points for 2"
  expect mistake_in("A vs B: 2-0 (11-7, 9-11)") == "1: the points make it 1-1, not 2-0"
  expect mistake_in("A vs B: 0-1 (9-9)") == "1: a finished game has no winner"
}

test "a withdrawal may be on any line, and puts its player in the group" {
  group = parse(
    "Zoe\u{308}  Li \t withdrew  # ankle\nBen vs Zo\u{eb} Li: 1-0\nAl withdrew without playing"
  )
  expect group.names == ["Al", "Ben", "Zo\u{eb} Li"]
  expect group.withdrawals == [
    Withdrawal { line: 1, player: 2, is_no_show: false },
    Withdrawal { line: 3, player: 0, is_no_show: true },
  ]
}

test "a line with a colon is a match, whatever its names end with" {
  group = parse("A vs B withdrew: 1-0\nB withdrew withdrew")
  expect group.names == ["A", "B withdrew"]
  expect group.withdrawals == [Withdrawal { line: 2, player: 1, is_no_show: false }]
}

test "a player withdraws once, from a group that has a match" {
  expect mistake_in("Zo\u{eb} withdrew\nA vs B: 1-0\nZoe\u{308}  withdrew\nA vs A: 1-0")
    == "3: line 1 already says that Zo\u{eb} withdrew"
  expect mistake_in("A withdrew\nB withdrew") == "0: there are no matches"
}

test "the name in a withdrawal follows the rules for any name" {
  expect mistake_in(
    each("withdrew", "Awithdrew", "A vs B withdrew", "vs withdrew", "A: withdrew", "A withdrew:")
  ) == "1: expected a match such as 'Ana vs Ben: 3-1'"
  expect mistake_in("A\u{1b} withdrew") == "1: a name has a control character in it"
  expect mistake_in("A vs B: 1-0\nB\u{200b} withdrew")
    == "2: B has an invisible character here that's not on line 1; type the name again"
  expect mistake_in("B withdrew\nA vs B: 1-0\nA vs B\u{200b}: 1-0")
    == "3: B has an invisible character here that's not on line 1; type the name again"
}

test "a withdrawal without playing is read like any other" {
  expect parse("A vs B: 1-0\n C  withdrew \t without  playing # ill").names == ["A", "B", "C"]
  expect mistake_in("C withdrew{each("", " without playing")}\nC withdrew without playing")
    == "2: line 1 already says that C withdrew"
  expect mistake_in("C withdrew without playing") == "0: there are no matches"
  expect mistake_in("A vs B: 1-0\nB\u{200b} withdrew without playing")
    == "2: B has an invisible character here that's not on line 1; type the name again"
}

test "'without playing' only counts after a name and 'withdrew'" {
  start = each("withdrew", "A", "A vs B withdrew", "A: withdrew", "A withdrew without playing")
  expect mistake_in("{start} without playing") == "1: expected a match such as 'Ana vs Ben: 3-1'"
}

test "the earliest withdrawal that's wrong about whether its player played is refused" {
  played: List<Text> = ["Ana", "O'Neil", "Zo\u{eb} Li"]
  others: List<Text> = ["ana", "An", "Anna", "O’Neil", "Zoe Li", "Li", "Ana and O'Neil", "Bo"]
  var lines: List<Text> = ["Ana vs O'Neil: 1-0", "Ana vs Zo\u{eb} Li: 0-0, Zo\u{eb} Li retired"]
  var names = played + others, wrong = Set<Text>()
  for _ in 0..2 {
    (name, is_plain) = (names.remove(each(0..names.size)), each(true, false))
    line = "{name} withdrew{if is_plain { "" } else { " without playing" }}"
    lines.insert(each(0, lines.size), line)
    if is_plain != played.has(name) { wrong.add(line) }
  }

  if lines.find_where(line => wrong.has(line)) is some(at) {
    expect parse(lines.join("\n")) fails Mistake(found) and found.line == at + 1
  } else {
    expect parse(lines.join("\n")).withdrawals.size == 2
  }
}

test "every other mistake in reading comes before a withdrawal of the wrong form" {
  start = each("C withdrew", "A withdrew without playing") + "\nA vs B: 1-0\n"
  expect mistake_in(start + "A vs A: 1-0") == "3: A is on both sides of the match"
  expect mistake_in(start + "B withdrew\nB withdrew") == "4: line 3 already says that B withdrew"
  expect mistake_in(start + "A vs B\u{200b}: 1-0")
    == "3: B has an invisible character here that's not on line 2; type the name again"
}

test "a seed is a mistake in reading, which is reported in the order of the lines" {
  seed = each("", " \u{feff}", "\u{a0}") + each("#1 A vs B: 1-0", "#0", "#2027 season")
  expect mistake_in(seed + each("", "\nA vs A: 1-0")).starts_with("1: a line can't start with '#'")
  expect mistake_in("A vs A: 1-0\n{seed}") == "1: A is on both sides of the match"
  expect mistake_in("C withdrew\nA vs B: 1-0\n{seed}").starts_with("3: a line can't start with '#'")
}
