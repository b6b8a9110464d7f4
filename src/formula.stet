// An amount that takes one multiplication and one subtraction to work out from the income.
import big { Integer }
import ./fraction { Fraction, cancel, common_factor, floor_quotient, is_positive }
import ./ratio { Ratio, whole }
import ./span { Span }

// The amount is (slope × income + offset) / denominator.
pub data Formula { slope: Integer, offset: Integer, denominator: Integer }
  where is_positive(denominator)

pub spec fn Formula.value_at(self, income: Int) -> Ratio {
  Ratio { top: @slope.value() * income + @offset.value(), bottom: @denominator.value() }
}

pub spec fn Formula.floor_at(self, income: Int) -> Int { @value_at(income).floor() }

pub fn Formula.fixed(amount: Fraction) -> Formula {
  claim every income: Integer { result.value_at(income.value()) == amount.value() }

  Formula { slope: Integer.from_int(0), offset: amount.numerator, denominator: amount.denominator }
}

pub fn Formula.whole(amount: Int) -> Formula {
  claim every income: Integer { result.value_at(income.value()) == whole(amount) }

  Formula.fixed(Fraction.whole(Integer.from_int(amount)))
}

// The formula for the income itself.
pub fn Formula.income() -> Formula {
  claim every income: Integer { result.value_at(income.value()) == whole(income.value()) }

  one = Integer.from_int(1)
  Formula { slope: one, offset: Integer.from_int(0), denominator: one }
}

pub fn Formula.at(self, income: Integer) -> Fraction {
  claim result.value() == @value_at(income.value())

  Fraction { numerator: @slope.mul(income).add(@offset), denominator: @denominator }
}

// The leaflet has the amount as income × rate - deduction.
pub fn Formula.rate(self) -> Fraction { Fraction { numerator: @slope, denominator: @denominator } }

pub fn Formula.deduction(self) -> Fraction {
  claim every income: Integer {
    whole(income.value())
      .times(@rate().value())
      .minus(result.value())
      .equals(@value_at(income.value()))
  }

  Fraction { numerator: @offset.neg(), denominator: @denominator }
}

pub fn Formula.is_fixed(self) -> Bool { @slope.is_zero() }

// Writes the formula exactly, with `income` in the income's place.
pub fn Formula.text(
  self,
  income: Str,
  number: fn(Fraction) -> Text,
  money: fn(Fraction) -> Text,
) -> Text {
  (rate, deduction) = (@rate(), @deduction())
  addition = deduction.negated()
  if rate.is_zero() { return money(addition) }
  if rate.is_negative() and deduction.is_negative() {
    return "{money(addition)} - {income} × {number(rate.negated())}"
  }

  product = "{income} × {number(rate)}"
  if deduction.is_zero() { return product }
  if deduction.is_negative() {
    "{product} + {money(addition)}"
  } else {
    "{product} - {money(deduction)}"
  }
}

pub fn Formula.agrees_at(self, other: Formula, income: Integer) -> Bool {
  claim result == @value_at(income.value()).equals(other.value_at(income.value()))

  (mine, theirs) = (@at(income), other.at(income))
  not mine.is_below(theirs) and not theirs.is_below(mine)
}

pub fn Formula.is_same_as(self, other: Formula) -> Bool {
  claim result
    == (@rate().value().equals(other.rate().value())
      and @deduction().value().equals(other.deduction().value()))
  claim if result {
    every income: Integer {
      @value_at(income.value()).equals(other.value_at(income.value()))
    }
  }

  @slope.mul(other.denominator).compare(other.slope.mul(@denominator)) == 0
    and @offset.mul(other.denominator).compare(other.offset.mul(@denominator)) == 0
}

// Keeps the numbers small, however many rules a formula has been through.
fn Formula.reduced(self) -> Formula {
  claim every income: Integer {
    result.value_at(income.value()).equals(@value_at(income.value()))
  }

  factor = common_factor(common_factor(@slope, @denominator), @offset)
  Formula {
    slope: cancel(@slope, factor),
    offset: cancel(@offset, factor),
    denominator: cancel(@denominator, factor),
  }
}

pub fn Formula.plus(self, other: Formula) -> Formula {
  claim every income: Integer {
    x = income.value()
    result.value_at(x).equals(@value_at(x).plus(other.value_at(x)))
  }

  Formula {
    slope: @slope.mul(other.denominator).add(other.slope.mul(@denominator)),
    offset: @offset.mul(other.denominator).add(other.offset.mul(@denominator)),
    denominator: @denominator.mul(other.denominator),
  }.reduced()
}

pub fn Formula.minus(self, other: Formula) -> Formula {
  claim every income: Integer {
    x = income.value()
    result.value_at(x).equals(@value_at(x).minus(other.value_at(x)))
  }

  @plus(Formula { ..other, slope: other.slope.neg(), offset: other.offset.neg() })
}

// Returns none if both vary with the income, since their product is then a curve.
pub fn Formula.times(self, other: Formula) -> Formula? {
  claim (result is not none) == (@is_fixed() or other.is_fixed())
  claim if result is some(product) {
    every income: Integer {
      x = income.value()
      product.value_at(x).equals(@value_at(x).times(other.value_at(x)))
    }
  }

  if not @is_fixed() and not other.is_fixed() { return none }
  Formula {
    slope: @slope.mul(other.offset).add(other.slope.mul(@offset)),
    offset: @offset.mul(other.offset),
    denominator: @denominator.mul(other.denominator),
  }.reduced()
}

// Returns none if the divisor is zero or varies with the income.
pub fn Formula.over(self, divisor: Formula) -> Formula? {
  claim (result is not none) == (divisor.is_fixed() and divisor.offset.value() != 0)
  claim if result is some(quotient) {
    every income: Integer {
      x = income.value()
      quotient.value_at(x).equals(@value_at(x).over(divisor.value_at(x)))
    }
  }

  if not divisor.is_fixed() or divisor.offset.is_zero() { return none }
  scale = if divisor.offset.negative { divisor.denominator.neg() } else { divisor.denominator }
  Formula {
    slope: @slope.mul(scale),
    offset: @offset.mul(scale),
    denominator: @denominator.mul(divisor.offset.abs()),
  }.reduced()
}

// Says whether this amount is below the other at the span's first income, and ends the span at the
// last income that has the same answer. Every boundary in a table is found here.
pub fn Formula.stays_below(self, other: Formula, edit span: Span) -> Bool {
  claim span.is_start_of(old span)
  claim every income: Integer {
    x = income.value()
    if span.has(x) { result == @value_at(x).is_below(other.value_at(x)) }
  }

  claim if span.last is some(last) and (old span).has(last.value() + 1) {
    result != @value_at(last.value() + 1).is_below(other.value_at(last.value() + 1))
  }

  // This amount is below the other wherever slope × income < gap.
  slope = @slope.mul(other.denominator).sub(other.slope.mul(@denominator))
  gap = other.offset.mul(@denominator).sub(@offset.mul(other.denominator))

  product_stays_below(slope, gap, edit span)
}

fn product_stays_below(slope: Integer, gap: Integer, edit span: Span) -> Bool {
  claim span.is_start_of(old span)
  claim every income: Integer {
    if span.has(income.value()) { result == (slope.value() * income.value() < gap.value()) }
  }

  claim if span.last is some(last) and (old span).has(last.value() + 1) {
    result != (slope.value() * (last.value() + 1) < gap.value())
  }

  is_below = slope.mul(span.first).compare(gap) < 0
  if is_below and is_positive(slope) { span.end_by(floor_quotient(gap.sub_int(1), slope)) }
  if not is_below and slope.negative { span.end_by(floor_quotient(gap.neg(), slope.neg())) }
  is_below
}

// Where one amount is, compared with another.
pub type Side = below | at_or_above

pub spec fn Formula.is_on(self, side: Side, other: Formula, income: Int) -> Bool {
  @value_at(income).is_below(other.value_at(income)) == (side is :below)
}

// Returns the span's first income at which this amount is on that side of the other.
pub fn Formula.first_on(self, side: Side, other: Formula, span: Span) -> Integer? {
  proved require span.has(span.first.value())
  claim if result is some(found) {
    span.has(found.value()) and @is_on(side, other, found.value())
  }

  claim every income: Integer {
    if span.has(income.value()) and @is_on(side, other, income.value()) {
      result is some(found) and found.value() <= income.value()
    }
  }

  var start = copy span
  if @stays_below(other, edit start) == (side is :below) { return span.first }

  // The span is only cut short where the amount changes sides. If it wasn't, it never does.
  last = try start.last
  if span.last is some(end) and end.compare(last) == 0 { none } else { last.add_int(1) }
}

pub proof fn same_figures_agree(a: Formula, b: Formula, income: Integer) {
  claim if a.rate().value().equals(b.rate().value())
      and a.deduction().value().equals(b.deduction().value()) {
    a.value_at(income.value()).equals(b.value_at(income.value()))
  }

  prove a.deduction().value().top == -a.offset.value()
  prove b.deduction().value().top == -b.offset.value()
}
