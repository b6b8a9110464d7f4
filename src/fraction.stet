// Exact numbers of any size, and how the leaflet writes them.
import big { Integer }
import ./ratio { Ratio }

// It needn't be in lowest terms, so `==` doesn't compare values.
pub data Fraction { numerator: Integer, denominator: Integer } where is_positive(denominator)

pub fn is_positive(number: Integer) -> Bool {
  claim result == (number.value() > 0)

  not number.negative and not number.is_zero()
}

pub proof fn sign_follows_value(number: Integer) {
  claim number.negative == (number.value() < 0)

  prove number.magnitude.is_zero() == (number.value() == 0)
}

pub spec fn Fraction.value(self) -> Ratio {
  Ratio { top: @numerator.value(), bottom: @denominator.value() }
}

pub fn Fraction.whole(take number: Integer) -> Fraction {
  Fraction { numerator: number, denominator: Integer.from_int(1) }
}

pub fn Fraction.is_zero(self) -> Bool { @numerator.is_zero() }

pub fn Fraction.is_negative(self) -> Bool { @numerator.negative }

pub fn Fraction.negated(self) -> Fraction { Fraction { ..self, numerator: @numerator.neg() } }

pub fn Fraction.abs(self) -> Fraction { Fraction { ..self, numerator: @numerator.abs() } }

pub fn Fraction.in_percent(self) -> Fraction {
  Fraction { ..self, numerator: @numerator.mul_int(100) }
}

pub fn Fraction.is_below(self, other: Fraction) -> Bool {
  claim result == @value().is_below(other.value())

  @numerator.mul(other.denominator).compare(other.numerator.mul(@denominator)) < 0
}

pub fn Fraction.floor(self) -> Integer {
  claim result.value() == @value().floor()

  floor_quotient(@numerator, @denominator)
}

pub fn floor_quotient(dividend: Integer, divisor: Integer) -> Integer {
  require is_positive(divisor)
  claim result.value() * divisor.value()
    <= dividend.value()
    < (result.value() + 1) * divisor.value()

  (dividend.div_rem_floor(divisor) else panic("the divisor is positive")).quotient
}

// Returns the greatest common divisor, which is never negative.
pub fn common_factor(a: Integer, b: Integer) -> Integer {
  a.magnitude.gcd(b.magnitude).to_integer()
}

// Divides a number by one of its factors.
pub fn cancel(number: Integer, factor: Integer) -> Integer {
  claim factor.value() != 0 and result.value() * factor.value() == number.value()

  division = number.div_rem_floor(factor) else panic("a factor is never zero")
  if not division.remainder.is_zero() { panic("a factor leaves no remainder") }
  division.quotient
}

// Writes the number without rounding it: as a decimal if that ends, and otherwise as in `100/3`.
pub fn Fraction.text(self) -> Text { @text_with_places(0) }

// Writes an amount of money exactly, with at least two decimal places unless it's whole.
pub fn Fraction.money(self) -> Text { @text_with_places(2) }

fn Fraction.text_with_places(self, least_places: Size) -> Text {
  factor = common_factor(@numerator, @denominator)
  top = cancel(@numerator, factor)
  bottom = cancel(@denominator, factor)
  needed = decimal_places(bottom) else return "{grouped(top)}/{grouped(bottom)}"
  if needed == 0 { return grouped(top) }

  places = max(needed, least_places)
  scaled = cancel(top.abs().mul(Integer.from_int(10).pow(places)), bottom)
  digits = scaled.decimal().pad_start(places + 1, '0')
  point = digits.size - places
  sign = if top.negative { "-" } else { "" }
  "{sign}{in_threes(digits[..point])}.{digits[point..]}"
}

// Returns how many decimal places 1 / denominator has, or none if they never end.
fn decimal_places(denominator: Integer) -> Size? {
  var rest = copy denominator, places: Size = 0
  while rest != Integer.from_int(1) {
    factor = common_factor(rest, Integer.from_int(10))
    if factor == Integer.from_int(1) { return none }
    rest = cancel(rest, factor)
    places += 1
  }

  places
}

// Writes a whole number with a space between its thousands, as in `11 294`.
pub fn grouped(number: Integer) -> Text {
  sign = if number.negative { "-" } else { "" }
  "{sign}{in_threes(number.magnitude.decimal())}"
}

fn in_threes(digits: Str) -> Text {
  var text = ""
  for at in 0..digits.size {
    if at > 0 and (digits.size - at) % 3 == 0 { text.push(' ') }
    text.add(digits[at..at + 1])
  }

  text
}
