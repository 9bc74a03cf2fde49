// Counts the kinds of case that come up in random groups, so that a test can tell that it has tried
// those that matter. Nothing here checks an answer.
import random
import ../source { Mistake }
import ./events { Event }
import ./slow { Prediction, Row }

// How many groups each kind of case came up in.
pub type Census { counts: Map<Text, Int> }

// `try_group` makes up one group, and returns the kinds that came up in it.
pub fn Census.of<E>(groups: Int, try_group: fn(edit random.Rng) -> List<Text> fails E) -> Census {
  var rng = random.new(2027), counts = Map<Text, Int>()
  for _ in 0..groups {
    for kind in Set.of(try_group(edit rng)) { counts.increment(kind) }
  }

  Census { counts }
}

pub fn Census.rarer_than(self, least: Int, kinds: [Text]) -> List<Text> {
  kinds.filter(kind => (@counts.get(kind) else 0) < least)
}

// A few words from each message that refuses a group.
pub const refusals: List<Text> = [
  "no rule says",
  "is undefined for this match",
  "needs this match's points",
  "was already over",
  "needs the points of this match",
  "check the rule for its retirement",
  "but not for all of",
]

// The same, for those that need a withdrawal or a lost result.
pub const withdrawal_refusals: List<Text> = [
  "has no result against",
  "results, but",
  "how to count this withdrawal",
  "is undefined for their matches",
  "needs the points of the match on line",
  "is a retirement, and no rule says",
  "is a retirement, and the condition",
  "'s missed match against",
]

pub fn kinds_in(event: Event, predicted: Prediction) -> List<Text> {
  match predicted {
    :refused(mistake) => kinds_of_refusal(mistake)
    :ranked(rows) => kinds_of_place(event, rows) + kinds_of_fate(event, rows) + kinds_missed(event)
  }
}

fn kinds_of_refusal(mistake: Mistake) -> List<Text> {
  kinds = (refusals + withdrawal_refusals).filter(words => mistake.message.contains(words))
  if not mistake.message.contains("; P") { return kinds }
  kinds + kinds.map(words => "{words}, with semicolons")
}

fn kinds_of_place(event: Event, rows: [Row]) -> List<Text> {
  has_retirement = event.matches.any(played => played.quitter != "")
  var kinds = List<Text>()
  for row in rows {
    if row.needed_restart { kinds.push("restart") }
    (link, figure) = row.settled_by else {
      kinds.push("shared")
      continue
    }

    kinds.push(link.measure.name)
    if figure.bottom == 0 { kinds.push("infinity") }
    if link.tie_size is some(size) { kinds.push("when {size} tied") }
    if has_retirement
        and link.measure is :point_lead | :point_ratio
        and event.on_retirement is [only] {
      kinds.push("points after {only.treatment.name}")
    }
  }

  kinds
}

fn kinds_of_fate(event: Event, rows: [Row]) -> List<Text> {
  var kinds = List<Text>()
  if rows.size < event.players.size { kinds.push("struck out, leaving {min(rows.size, 2)}") }
  if rows.any(row => event.has_withdrawn(row.player)) {
    kinds.push(if rows.size < event.players.size { "both fates" } else { "walkovers" })
  }

  kinds
}

fn kinds_missed(event: Event) -> List<Text> {
  var kinds = List<Text>()
  for line in slow.missed_lines(event) {
    (pair, count) = (line.strip_prefix("Missed: ") else continue).trim_suffix(")").cut_text(" (")
    (a, some(b)) = pair.cut_text(" vs ") else continue
    have_both_withdrawn = event.has_withdrawn(a) and event.has_withdrawn(b)
    kinds.push("{count else "1 of 1"} missed")
    kinds.push(if have_both_withdrawn { "both missed" } else { "one missed" })
  }

  if not event.withdrawals.is_empty() and kinds.is_empty() { kinds.push("none missed") }
  kinds
}

// The kinds that come up if the group has this many places in the draw.
pub fn kinds_in_draw(event: Event, predicted: Prediction, places: Int) -> List<Text> {
  :ranked(rows) = predicted else return ["refused"]
  var kinds = List<Text>()
  stayed = rows.filter(row => not event.has_withdrawn(row.player))
  if stayed.size < places {
    kinds.push(if stayed.is_empty() { "all withdrew" } else { "room to spare" })
  }

  ending = slow.draw_lines(event, rows, places)
  if ending.size > 1 { kinds.push("tie across the cut") }
  for row in rows {
    if not ending[0].contains(row.player) { continue }
    if row.place > places { kinds.push("moved up") }
    if row.settled_by is none {
      is_with_withdrawn =
        rows.any(other => other.place == row.place and event.has_withdrawn(other.player))
      kinds.push(if is_with_withdrawn { "tied with one who withdrew" } else { "tie that fits" })
    }
  }

  kinds
}
