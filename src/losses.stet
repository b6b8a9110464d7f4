// Finds every point where earning one more euro leaves a household with less, after its rounded
// tax.
//
// That can happen at a boundary, or inside a band whose rate is over 100%. Such a band may be
// endless, so its points are given as one stretch, from the first of them to the last.
import big { Integer }
import ./formula { Formula }
import ./fraction { Fraction, floor_quotient, sign_follows_value }
import ./ratio { Ratio, equal_operands, whole }
import ./recovery { recovery_from }
import ./rounding { Rounding, step_is_near_rate }
import ./rules { Rule, exact_tax }
import ./span { AnyIncome, Span }
import ./tax_table { TaxTable, band_is_found, income_has_a_band, tax_follows_rules }

// What's left falls on the way from `start` to `end`, or forever. `rate` is that of the band where
// it starts, and `recovery` is the income that makes up for it.
pub data Loss { start: Point, end: Point?, rate: Fraction, recovery: Integer? }

// An income, and the euros that are left of it after tax.
pub data Point { income: Integer, left: Fraction }

// True if it's over a single extra euro, and not a stretch.
pub fn Loss.is_one_euro(self) -> Bool { @end?.income == @start.income.add_int(1) }

// True if the step from this income to the next is part of the loss.
pub spec fn Loss.has_step(self, income: Int) -> Bool {
  @start.income.value() <= income and not (@end is some(end) and end.income.value() <= income)
}

// True if the step from this income to the next is the loss's first or its last.
pub spec fn Loss.has_outer_step(self, income: Int) -> Bool {
  @start.income.value() == income or @end is some(end) and end.income.value() == income + 1
}

// True if one more euro than this income leaves less.
pub spec fn is_loss(table: TaxTable, income: Int) -> Bool {
  income >= 0 and table.left_at(income + 1) < table.left_at(income)
}

// True if its first and last steps leave less, and it's either one step or all taxed at over 100%.
pub spec fn is_real_loss(table: TaxTable, loss: Loss) -> Bool {
  start = loss.start.income.value()
  loss.has_step(start)
    and is_loss(table, start)
    and (if loss.end is some(end) { is_loss(table, end.income.value() - 1) })
    and (if loss.has_step(start + 1) { is_in_steep_band(table, loss) })
}

// True if one band has all of the loss, and that band's rate is over 100%.
spec fn is_in_steep_band(table: TaxTable, loss: Loss) -> Bool {
  band = table.bands[table.position_of(loss.start.income.value())]
  band.formula.slope.value() > band.formula.denominator.value()
    and band.span.has(loss.start.income.value())
    and if loss.end is some(end) {
      band.span.has(end.income.value())
    } else {
      band.span.last is none
    }
}

spec fn Loss.has_figures_of(self, table: TaxTable) -> Bool {
  @start.is_in(table)
    and (if @end is some(end) { end.is_in(table) })
    and @rate == table.formula_at(@start.income.value()).rate()
    and not @start.income.negative
    and @recovery == recovery_from(table, @start.income)
}

spec fn Point.is_in(self, table: TaxTable) -> Bool {
  @left.value() == table.rounding.worth(table.left_at(@income.value()))
}

pub fn find_losses(table: TaxTable) -> List<Loss> {
  claim every income: Integer {
    if is_loss(table, income.value()) {
      any loss in result { loss.has_step(income.value()) }
    }
  } by {
    if income.value() >= 0 { income_has_a_band(table, income.value()) }
  }

  claim every loss in result { is_real_loss(table, loss) }
  claim every loss in result { loss.has_figures_of(table) }

  var losses = List<Loss>()
  for at in 0..table.bands.size {
    invariant every done in 0..at {
      every income: Integer {
        if table.bands[done].span.has(income.value()) and is_loss(table, income.value()) {
          any loss in losses { loss.has_step(income.value()) }
        }
      }
    }

    if losses_inside(table, at) is some(loss) { losses.push(loss) }
    if loss_on_leaving(table, at) is some(loss) { losses.push(loss) }
  }

  losses
}

fn loss_on_leaving(table: TaxTable, at: Size) -> Loss? {
  require at < table.bands.size
  claim if result is some(loss) { is_real_loss(table, loss) and loss.has_figures_of(table) }
  claim if table.bands[at].span.last is some(last) and is_loss(table, last.value()) {
    result is some(loss) and loss.has_step(last.value())
  }

  last = try table.bands[at].span.last
  proof band_is_found(table, at, last.value())
  next = last.add_int(1)
  proof sign_follows_value(last)
  if table.left(next).compare(table.left(last)) >= 0 { return none }
  loss_between(table, last, next)
}

fn losses_inside(table: TaxTable, at: Size) -> Loss? {
  require at < table.bands.size
  claim if result is some(loss) { is_real_loss(table, loss) and loss.has_figures_of(table) }
  claim every income: Integer {
    x = income.value()
    if table.bands[at].span.has(x) and table.bands[at].span.has(x + 1) and is_loss(table, x) {
      result is some(loss) and loss.has_step(x)
    }
  }

  band = table.bands[at]
  left = table.rounding.left_after(band.formula)
  prove every income: AnyIncome {
    x = income.euros
    if band.span.has(x) {
      x >= 0 and table.position_of(x) == at and left.floor_at(x) == table.left_at(x)
    }
  } by {
    band_is_found(table, at, income.euros)
  }

  fall = try falling_part(left, band.span)
  prove band.formula.slope.value() > band.formula.denominator.value()
  loss_between(table, fall.first, fall.last)
}

fn loss_between(table: TaxTable, start: Integer, end: Integer?) -> Loss {
  proved require start.value() >= 0 and not (end is some(income) and income.value() < 0)
  claim result.start.income == start and result.end?.income == end
  claim result.has_figures_of(table)

  proof sign_follows_value(start)
  Loss {
    start: point_at(table, start),
    end: end.map(income => point_at(table, income)),
    rate: table.band_for(start).formula.rate(),
    recovery: recovery_from(table, start),
  }
}

fn point_at(table: TaxTable, income: Integer) -> Point {
  proved require income.value() >= 0
  claim result.income == income and result.is_in(table)

  Point { income, left: table.rounding.in_euros(table.left(income)) }
}

spec fn falls_after(amount: Formula, span: Span, income: Int) -> Bool {
  span.has(income)
    and span.has(income + 1)
    and amount.floor_at(income + 1) < amount.floor_at(income)
}

// Returns the part of the span over which the amount, rounded down, falls. It starts just before
// the first fall, and ends just after the last.
fn falling_part(amount: Formula, span: Span) -> Span? {
  claim if result is some(part) {
    amount.slope.negative
      and part.has(part.first.value() + 1)
      and falls_after(amount, span, part.first.value())
      and if part.last is some(last) {
        falls_after(amount, span, last.value() - 1)
      } else {
        span.last is none
      }
  }

  claim every income: Integer {
    if falls_after(amount, span, income.value()) {
      result is some(part) and part.has(income.value()) and part.has(income.value() + 1)
    }
  }

  if not amount.slope.negative { return none }
  first = last_at_or_above(amount, amount.at(span.first).floor())
  end = span.last else return Span { first }
  if first.compare(end) >= 0 { return none }
  last_fall = last_at_or_above(amount, amount.at(end).floor().add_int(1))
  prove amount.floor_at(end.value()) <= amount.floor_at(first.value() + 1) by {
    floor_never_rises(amount, first.value() + 1, end.value())
  }

  prove every income: Integer {
    if falls_after(amount, span, income.value()) { income.value() <= last_fall.value() }
  } by {
    floor_never_rises(amount, income.value() + 1, end.value())
  }

  Span { first, last: last_fall.add_int(1) }
}

// Returns the last income at which a falling amount is at least this level.
fn last_at_or_above(amount: Formula, level: Integer) -> Integer {
  require amount.slope.negative
  claim every income: AnyIncome {
    (income.euros <= result.value()) == (amount.floor_at(income.euros) >= level.value())
  }

  floor_quotient(amount.offset.sub(level.mul(amount.denominator)), amount.slope.neg())
}

// The same promise in terms of the original rules, with no mention of bands: wherever they leave
// less of the next income than of this one, that's reported.
pub proof fn every_loss_is_found(
  rules: [Rule],
  rounding: Rounding,
  income: Integer,
  next: Integer,
) {
  require rules.size > 0, not income.negative, next.value() == income.value() + 1

  spec x = income.value()
  claim if TaxTable.new(rules, rounding) returns table
      and rounding.left(x + 1, exact_tax(rules, x + 1)) < rounding.left(x, exact_tax(rules, x)) {
    any loss in find_losses(table) { loss.has_step(x) }
  }

  if TaxTable.new(rules, rounding) returns table {
    tax_follows_rules(table, rules, income)
    tax_follows_rules(table, rules, next)
  }
}

// There's no false alarm. By the original rules, one more euro never leaves more at an income
// that's reported, and it leaves less at a single point and at each end of a stretch.
pub proof fn no_false_alarm(rules: [Rule], rounding: Rounding, income: Integer, next: Integer) {
  require rules.size > 0, not income.negative, next.value() == income.value() + 1

  spec x = income.value()
  spec before = rounding.left(x, exact_tax(rules, x))
  spec after = rounding.left(x + 1, exact_tax(rules, x + 1))
  claim if TaxTable.new(rules, rounding) returns table {
    every loss in find_losses(table) {
      (if loss.has_step(x) { after <= before }) and (if loss.has_outer_step(x) { after < before })
    }
  }

  if TaxTable.new(rules, rounding) returns table {
    tax_follows_rules(table, rules, income)
    tax_follows_rules(table, rules, next)
    prove every loss in find_losses(table) {
      if loss.has_step(x) { after <= before }
    } by {
      never_rises(table, loss, x)
    }

    prove table.left_at(x) == before and table.left_at(x + 1) == after
    prove every loss in find_losses(table) {
      if loss.has_outer_step(x) { after < before }
    }
  }
}

// All through a stretch, the original rules take more than the whole of each extra euro, at the
// rate of the band where it starts.
pub proof fn stretch_has_its_rate(
  rules: [Rule],
  rounding: Rounding,
  income: Integer,
  next: Integer,
) {
  require rules.size > 0, not income.negative, next.value() == income.value() + 1

  spec x = income.value()
  claim if TaxTable.new(rules, rounding) returns table {
    every loss in find_losses(table) {
      if loss.has_step(x) and loss.has_step(loss.start.income.value() + 1) {
        rate = table.formula_at(loss.start.income.value()).rate().value()
        whole(1).is_below(rate) and exact_tax(rules, x + 1).minus(exact_tax(rules, x)).equals(rate)
      }
    }
  }

  if TaxTable.new(rules, rounding) returns table {
    tax_follows_rules(table, rules, income)
    prove every loss in find_losses(table) {
      if loss.has_step(x) and loss.has_step(loss.start.income.value() + 1) {
        rate = table.formula_at(loss.start.income.value()).rate().value()
        whole(1).is_below(rate) and exact_tax(rules, x + 1).minus(exact_tax(rules, x)).equals(rate)
      }
    } by {
      band_is_found(table, table.position_of(loss.start.income.value()), x)
      step_is_rate(table.formula_at(x), x, exact_tax(rules, x), exact_tax(rules, x + 1))
    }
  }
}

proof fn step_is_rate(formula: Formula, income: Int, tax: Ratio, next_tax: Ratio) {
  require formula.value_at(income).equals(tax), formula.value_at(income + 1).equals(next_tax)
  claim next_tax.minus(tax).equals(formula.rate().value())

  (a, b) = (formula.value_at(income + 1), formula.value_at(income))
  equal_operands(a, b, next_tax, tax)
}

proof fn never_rises(table: TaxTable, loss: Loss, income: Int) {
  require is_real_loss(table, loss), loss.has_step(income)
  claim table.left_at(income + 1) <= table.left_at(income)

  if loss.has_step(loss.start.income.value() + 1) {
    at = table.position_of(loss.start.income.value())
    band_is_found(table, at, income)
    band_is_found(table, at, income + 1)
    steep_step(table.rounding, table.bands[at].formula, income)
  }
}

proof fn steep_step(rounding: Rounding, tax: Formula, income: Int) {
  require tax.slope.value() > tax.denominator.value()
  claim rounding.left(income + 1, tax.value_at(income + 1))
    <= rounding.left(income, tax.value_at(income))

  step_is_near_rate(rounding, tax, income)
}

proof fn floor_never_rises(amount: Formula, lower: Int, higher: Int) {
  require amount.slope.value() < 0, lower <= higher
  claim amount.floor_at(higher) <= amount.floor_at(lower)
}
