fn ratio(top: Int, bottom: Int) -> Value? { Value.whole(top).divided_by(Value.whole(bottom)) }
fn of(top: Int, bottom: Int) -> Value { ratio(top, bottom) else panic("0 / 0") }
fn shown(value: Value?) -> Text { value?.text() else "undefined" }

test "fractions are shown in their lowest terms" {
  expect of(6, 3).text() == "2"
  expect of(0, -3).text() == "0"
  expect of(8, 6).text() == "4/3 (1.333)"
  expect of(2, -300).text() == "-1/150 (-0.007)"
  expect of(7, 0).text() == "infinity"
  expect of(-7, 0).text() == "-infinity"
}

test "decimals are read exactly" {
  expect Value.parse("12") == of(12, 1)
  expect Value.parse("0.250") == of(1, 4)
  expect Value.parse(each("", ".", "1.", ".5", "1.2.3", "-1", "x")) is none
}

test "any decimal with nine places is read without rounding" (whole: u32, digits: u32) {
  billionths = Int(digits) % 1_000_000_000
  expect Value.parse("{whole}.{billionths.zero_pad(9)}")
    == of(Int(whole) * 1_000_000_000 + billionths, 1_000_000_000)
}

test "a decimal's last digit counts, however long it is" {
  longer = Value.parse("1." + "0".repeat(60) + "1") else panic("it's a number")
  expect longer.is_above(of(1, 1))
}

test "fractions that floats can't tell apart are in order" {
  large = 1_000_000_000_000_000_000
  expect of(large, large - 1).is_above(of(large + 1, large))
  expect of(1, 10).plus(of(2, 10)) == of(3, 10)
}

// Floats are exact enough for numbers this small, and follow the same rules for infinity.
test "arithmetic agrees with floats, including every division by zero" {
  (a, b, c, d) = (each(-2..=2), each(0..=2), each(-2..=2), each(0..=2))
  (some(x), some(y)) = (ratio(a, b), ratio(c, d)) else return
  (p, q) = (F64(a) / F64(b), F64(c) / F64(d))

  expect shown(x.plus(y)) == shown(from_float(p + q))
  expect shown(x.minus(y)) == shown(from_float(p - q))
  expect shown(x.times(y)) == shown(from_float(p * q))
  expect shown(x.divided_by(y)) == shown(from_float(p / q))
  expect x.is_above(y) == (p > q)
}

// Every finite answer above is a whole number of quarters.
fn from_float(number: F64) -> Value? {
  if number.is_nan() { return none }
  if number.abs() == F64.infinity() {
    return ratio(if number > 0.0 { 1 } else { -1 }, 0)
  }

  ratio((number * 4.0).to_int() else panic("it's small"), 4)
}
