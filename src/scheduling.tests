import ./results

test "a player missed whatever they fall short by, against each opponent" {
  three = "Ana vs Ben: 1-0\nCy vs Ana: 1-0\nBen vs Cy: 1-0\n"
  group = results.parse(three.repeat(2) + "Dee vs Ana: 1-0\nAna vs Dee: 1-0\nBen vs Dee: 1-0")
  expect Schedule.new(group).missed_by(group, 3) == [1, 2, 2]
  expect Schedule.new(group).missed_by(group, 0) == []
}

test "a pair that fell short is listed once, with how many they missed" {
  group = results.parse("Ana vs Cy: 1-0\n".repeat(3) + "Cy vs ben: 1-0\nben withdrew")
  expect Schedule.new(group).short_pairs(group) == [
    ShortPair { first: 0, second: 1, missed: 3, due: 3 },
    ShortPair { first: 1, second: 2, missed: 2, due: 3 },
  ]
}
