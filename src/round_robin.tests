import ./mistakes { mistake_from }
import ./results

const three = "Ana vs Ben: 1-0\nCy vs Ana: 1-0\nBen vs Cy: 1-0\n"

fn mistake_in(text: Str) -> Text {
  group = results.parse(text)
  mistake_from(() => check(group, Schedule.new(group)))
}

test "single and double round robins are accepted" {
  expect mistake_in(three.repeat(each(1, 2))) == "no mistake"
}

test "a missing match is named" {
  expect mistake_in(three + "Dee vs Ben: 1-0") == "0: Dee has no result against Ana, Cy"
}

test "a misspelled name is the one that's mentioned" {
  expect mistake_in(three + "Dee vs Ben: 1-0\nDee vs Cy: 1-0\nDee vs Anna: 1-0")
    == "0: Anna has no result against Ana, Ben, Cy"
}

test "a match that was entered twice is pointed to, whoever is named first" {
  expect mistake_in(three + each("Ana vs Cy: 0-1", "Cy vs Ana: 1-0"))
    == "4: Ana and Cy have 2 results, but Ana and Ben have 1 result"
}

test "a pair may fall short if one of them withdrew" {
  dee = each("Dee withdrew without playing", "Dee vs Ben: 1-0\nDee withdrew")
  expect mistake_in(three.repeat(each(1, 2)) + dee) == "no mistake"
  expect mistake_in("Ana vs Ben: 1-0\nAna withdrew\nBen withdrew\nCy withdrew without playing")
    == "no mistake"
}

test "only those who stayed are said to have no result" {
  expect mistake_in(three + "Dee vs Ben: 1-0\nBo withdrew without playing")
    == "0: Dee has no result against Ana, Cy"

  // Ana has met everyone who stayed, though she has no more opponents than the others.
  results = "Ana vs Ben: 1-0\nAna vs Cy: 1-0\nBen vs Dee: 1-0\nCy vs Dee: 1-0\nDee withdrew"
  expect mistake_in(results) == "0: Ben has no result against Cy"
}

test "the pair with the most results says how many were due, even if one of them withdrew" {
  expect mistake_in("Dee vs Cy: 1-0\n{three}Dee vs Ben: 1-0\nBen vs Dee: 1-0\nDee withdrew")
    == "6: Ben and Dee have 2 results, but Ana and Ben have 1 result"
}
