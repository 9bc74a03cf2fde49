// The numbers that formulas work with: exact fractions of any size, and the two infinities that
// come from dividing by zero. An operation with no sensible answer, such as 0 / 0, returns none.
import big { Integer }

// An infinity has a denominator of 0, and its numerator gives its sign.
pub type Value { numerator: Integer, denominator: Integer }
  where not denominator.negative, not (numerator.is_zero() and denominator.is_zero())

// The numerator and the denominator, as numbers that claims can do exact arithmetic on.
pub spec fn Value.top(self) -> Int { @numerator.value() }
pub spec fn Value.bottom(self) -> Int { @denominator.value() }

// Whether the value is finite, and is exactly `top / bottom`.
pub spec fn Value.is_ratio(self, top: Int, bottom: Int) -> Bool {
  @bottom() > 0 and @top() * bottom == top * @bottom()
}

pub spec fn Value.exceeds(self, other: Value) -> Bool {
  if @bottom() == 0 and other.bottom() == 0 { return other.top() < 0 < @top() }
  @top() * other.bottom() > other.top() * @bottom()
}

// Values can be put in order: none is above one that's above it, and being level is transitive.
pub proof fn is_an_order(a: Value, b: Value, c: Value) {
  claim not (a.exceeds(b) and b.exceeds(a))
  claim if a.exceeds(c) { a.exceeds(b) or b.exceeds(c) }
}

pub fn Value.whole(number: i128) -> Value {
  claim result.is_ratio(number, 1)

  Value { numerator: Integer.from_i128(number), denominator: Integer.from_int(1) }
}

// Reads a number such as 3 or 0.25.
pub fn Value.parse(text: Str) -> Value? {
  (whole, after_point) = text.cut('.')
  if whole.is_empty() or after_point == "" { return none }
  places = after_point else ""
  digits = whole + places
  fraction(
    (try big.Nat.parse_decimal(digits, digits.size)).to_integer(),
    Integer.from_int(10).pow(places.size),
  )
}

fn divide_exactly(number: Integer, factor: Integer) -> Integer {
  claim factor.value() != 0 and result.value() * factor.value() == number.value()

  division = number.div_rem_truncated(factor) else panic("a common factor is never zero")
  if not division.remainder.is_zero() { panic("a common factor leaves no remainder") }
  division.quotient
}

// Returns the fraction in its lowest terms, or none for 0 / 0.
fn fraction(numerator: Integer, denominator: Integer) -> Value? {
  claim (result is none) == (numerator.value() == 0 and denominator.value() == 0)
  claim if denominator.value() != 0 {
    result is some(value) and value.is_ratio(numerator.value(), denominator.value())
  }

  claim if denominator.value() == 0 and result is some(value) {
    value.bottom() == 0 and (value.top() > 0) == (numerator.value() > 0)
  }

  if numerator.is_zero() and denominator.is_zero() { return none }
  factor = Integer.from_sign_and_magnitude(
    denominator.negative,
    numerator.magnitude.gcd(denominator.magnitude),
  )

  top = divide_exactly(numerator, factor)
  prove if denominator.value() == 0 { denominator.is_zero() }
  prove if denominator.value() == 0 { not denominator.negative }
  Value { numerator: top, denominator: divide_exactly(denominator, factor) }
}

fn Value.is_infinite(self) -> Bool { @denominator.is_zero() }

pub fn Value.negated(self) -> Value {
  claim result.top() == -@top() and result.bottom() == @bottom()

  Value { ..self, numerator: @numerator.neg() }
}

pub fn Value.plus(self, other: Value) -> Value? {
  claim if @bottom() > 0 and other.bottom() > 0 {
    result is some(sum)
      and sum.is_ratio(
        @top() * other.bottom() + other.top() * @bottom(),
        @bottom() * other.bottom(),
      )
  }

  if @is_infinite() and other.is_infinite() {
    return if @numerator.negative == other.numerator.negative { self } else { none }
  }

  fraction(
    @numerator.mul(other.denominator).add(other.numerator.mul(@denominator)),
    @denominator.mul(other.denominator),
  )
}

pub fn Value.minus(self, other: Value) -> Value? {
  claim if @bottom() > 0 and other.bottom() > 0 {
    result is some(difference)
      and difference.is_ratio(
        @top() * other.bottom() - other.top() * @bottom(),
        @bottom() * other.bottom(),
      )
  }

  @plus(other.negated())
}

pub fn Value.times(self, other: Value) -> Value? {
  claim if @bottom() > 0 and other.bottom() > 0 {
    result is some(product) and product.is_ratio(@top() * other.top(), @bottom() * other.bottom())
  }

  fraction(@numerator.mul(other.numerator), @denominator.mul(other.denominator))
}

pub fn Value.divided_by(self, other: Value) -> Value? {
  claim if @bottom() > 0 and other.bottom() > 0 and other.top() != 0 {
    result is some(quotient) and quotient.is_ratio(@top() * other.bottom(), @bottom() * other.top())
  }

  claim if @bottom() > 0 and other.top() == 0 {
    if result is some(infinite) {
      infinite.bottom() == 0 and infinite.top() * @top() > 0
    } else {
      @top() == 0
    }
  }

  // The divisor's sign moves to the top first, since a denominator of 0 can't carry it.
  top = @numerator.mul(other.denominator)
  fraction(
    if other.numerator.negative { top.neg() } else { top },
    @denominator.mul(other.numerator.abs()),
  )
}

pub fn Value.is_above(self, other: Value) -> Bool {
  claim result == @exceeds(other)

  if @is_infinite() and other.is_infinite() {
    return other.numerator.negative and not @numerator.negative
  }

  @numerator.mul(other.denominator).compare(other.numerator.mul(@denominator)) > 0
}

// A fraction is shown exactly, since two that differ may round to the same decimal.
pub fn Value.text(self) -> Text {
  sign = if @numerator.negative { "-" } else { "" }
  if @denominator == Integer.from_int(1) { return @numerator.decimal() }
  thousandths = @numerator.abs().mul_int(1000).div_rounded(@denominator, :half_even)
    else return "{sign}infinity"
  digits = thousandths.decimal().pad_start(4, '0')
  point = digits.size - 3
  "{@numerator}/{@denominator} ({sign}{digits[..point]}.{digits[point..]})"
}
