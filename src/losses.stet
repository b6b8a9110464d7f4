// Finds every point where earning one more euro leaves a household with less, after its rounded
// tax.
//
// That can happen at a boundary, or inside a band whose rate is over 100%. Such a band may be
// endless, so its points are given as a span, which starts at the first of them and ends at the
// last.
import big { Integer }
import ./formula { Formula }
import ./fraction { floor_quotient }
import ./ratio { Ratio, equal_operands, equals_is_transitive, whole }
import ./rounding { Rounding, step_is_near_rate }
import ./rules { Rule, exact_tax }
import ./span { AnyIncome, Span }
import ./tax_table { TaxTable, band_is_found, income_has_a_band, tax_follows_rules }

// True if one more euro than this income leaves less.
pub spec fn is_loss(table: TaxTable, income: Int) -> Bool {
  income >= 0 and table.left_at(income + 1) < table.left_at(income)
}

// True if the span's ends are both losses, and it's either one income or all taxed at over 100%.
pub spec fn is_real_loss(table: TaxTable, span: Span) -> Bool {
  first = span.first.value()
  span.has(first)
    and is_loss(table, first)
    and (if span.last is some(last) { is_loss(table, last.value()) })
    and (if span.has(first + 1) { is_in_steep_band(table, span) })
}

// True if one band has the span and the income after it, and that band's rate is over 100%.
spec fn is_in_steep_band(table: TaxTable, span: Span) -> Bool {
  band = table.bands[table.position_of(span.first.value())]
  band.formula.slope.value() > band.formula.denominator.value()
    and band.span.has(span.first.value())
    and if span.last is some(last) {
      band.span.has(last.value() + 1)
    } else {
      band.span.last is none
    }
}

pub fn find_losses(table: TaxTable) -> List<Span> {
  claim every income: Integer {
    if is_loss(table, income.value()) {
      any span in result { span.has(income.value()) }
    }
  } by {
    if income.value() >= 0 { income_has_a_band(table, income.value()) }
  }

  claim every span in result { is_real_loss(table, span) }

  var losses = List<Span>()
  for at in 0..table.bands.size {
    invariant every done in 0..at {
      every income: Integer {
        if table.bands[done].span.has(income.value()) and is_loss(table, income.value()) {
          any span in losses { span.has(income.value()) }
        }
      }
    }

    if losses_inside(table, at) is some(span) { losses.push(span) }
    if loss_on_leaving(table, at) is some(span) { losses.push(span) }
  }

  losses
}

fn loss_on_leaving(table: TaxTable, at: Size) -> Span? {
  require at < table.bands.size
  claim if result is some(span) { is_real_loss(table, span) }
  claim if table.bands[at].span.last is some(last) and is_loss(table, last.value()) {
    result is some(span) and span.has(last.value())
  }

  last = try table.bands[at].span.last
  proof band_is_found(table, at, last.value())
  proof band_is_found(table, at + 1, last.value() + 1)
  before = table.rounding.coins_left(last, table.bands[at].formula)
  after = table.rounding.coins_left(last.add_int(1), table.bands[at + 1].formula)
  if after.compare(before) < 0 { Span { first: last, last } } else { none }
}

fn losses_inside(table: TaxTable, at: Size) -> Span? {
  require at < table.bands.size
  claim if result is some(span) { is_real_loss(table, span) }
  claim every income: Integer {
    x = income.value()
    if table.bands[at].span.has(x) and table.bands[at].span.has(x + 1) and is_loss(table, x) {
      result is some(span) and span.has(x)
    }
  }

  band = table.bands[at]
  left = table.rounding.left_after(band.formula)
  prove every income: AnyIncome {
    x = income.euros
    if band.span.has(x) {
      x >= 0 and table.position_of(x) == at and left.floor_at(x) == table.left_at(x)
    }
  } by {
    band_is_found(table, at, income.euros)
  }

  falling_part(left, band.span)
}

spec fn falls_after(amount: Formula, span: Span, income: Int) -> Bool {
  span.has(income)
    and span.has(income + 1)
    and amount.floor_at(income + 1) < amount.floor_at(income)
}

// Returns the incomes from the first to the last after which the amount, rounded down, falls.
fn falling_part(amount: Formula, span: Span) -> Span? {
  claim if result is some(part) {
    amount.slope.negative
      and part.has(part.first.value())
      and falls_after(amount, span, part.first.value())
      and if part.last is some(last) {
        falls_after(amount, span, last.value())
      } else {
        span.last is none
      }
  }

  claim every income: Integer {
    if falls_after(amount, span, income.value()) {
      result is some(part) and part.has(income.value())
    }
  }

  if not amount.slope.negative { return none }
  first = last_at_or_above(amount, amount.at(span.first).floor())
  end = span.last else return Span { first }
  if first.compare(end) >= 0 { return none }
  last = last_at_or_above(amount, amount.at(end).floor().add_int(1))
  prove amount.floor_at(end.value()) <= amount.floor_at(first.value() + 1) by {
    floor_never_rises(amount, first.value() + 1, end.value())
  }

  prove every income: Integer {
    if falls_after(amount, span, income.value()) { income.value() <= last.value() }
  } by {
    floor_never_rises(amount, income.value() + 1, end.value())
  }

  Span { first, last }
}

// Returns the last income at which a falling amount is at least this level.
fn last_at_or_above(amount: Formula, level: Integer) -> Integer {
  require amount.slope.negative
  claim every income: AnyIncome {
    (income.euros <= result.value()) == (amount.floor_at(income.euros) >= level.value())
  }

  floor_quotient(amount.offset.sub(level.mul(amount.denominator)), amount.slope.neg())
}

// The same promise in terms of the original rules, with no mention of bands: wherever they leave
// less of the next income than of this one, that's reported.
pub proof fn every_loss_is_found(
  rules: [Rule],
  rounding: Rounding,
  income: Integer,
  next: Integer,
) {
  require rules.size > 0, not income.negative, next.value() == income.value() + 1

  spec x = income.value()
  claim if TaxTable.new(rules, rounding) returns table
      and rounding.left(x + 1, exact_tax(rules, x + 1)) < rounding.left(x, exact_tax(rules, x)) {
    any span in find_losses(table) { span.has(x) }
  }

  if TaxTable.new(rules, rounding) returns table {
    tax_follows_rules(table, rules, income)
    tax_follows_rules(table, rules, next)
  }
}

// There's no false alarm. By the original rules, one more euro never leaves more at an income
// that's reported, and it leaves less at a single point and at each end of a stretch.
pub proof fn no_false_alarm(rules: [Rule], rounding: Rounding, income: Integer, next: Integer) {
  require rules.size > 0, not income.negative, next.value() == income.value() + 1

  spec x = income.value()
  spec before = rounding.left(x, exact_tax(rules, x))
  spec after = rounding.left(x + 1, exact_tax(rules, x + 1))
  claim if TaxTable.new(rules, rounding) returns table {
    every span in find_losses(table) {
      (if span.has(x) { after <= before }) and (if span.is_end(x) { after < before })
    }
  }

  if TaxTable.new(rules, rounding) returns table {
    tax_follows_rules(table, rules, income)
    tax_follows_rules(table, rules, next)
    prove every span in find_losses(table) {
      if span.has(x) { after <= before }
    } by {
      never_rises(table, span, x)
    }

    prove table.left_at(x) == before and table.left_at(x + 1) == after
    prove every span in find_losses(table) {
      if span.is_end(x) { after < before }
    }
  }
}

// All through a stretch, the original rules take more than the whole of each extra euro, at the
// rate of the band where it starts.
pub proof fn stretch_has_its_rate(
  rules: [Rule],
  rounding: Rounding,
  income: Integer,
  next: Integer,
) {
  require rules.size > 0, not income.negative, next.value() == income.value() + 1

  spec x = income.value()
  claim if TaxTable.new(rules, rounding) returns table {
    every span in find_losses(table) {
      if span.has(x) and span.has(span.first.value() + 1) {
        rate = table.formula_at(span.first.value()).rate().value()
        whole(1).is_below(rate) and exact_tax(rules, x + 1).minus(exact_tax(rules, x)).equals(rate)
      }
    }
  }

  if TaxTable.new(rules, rounding) returns table {
    tax_follows_rules(table, rules, income)
    prove every span in find_losses(table) {
      if span.has(x) and span.has(span.first.value() + 1) {
        rate = table.formula_at(span.first.value()).rate().value()
        whole(1).is_below(rate) and exact_tax(rules, x + 1).minus(exact_tax(rules, x)).equals(rate)
      }
    } by {
      band_is_found(table, table.position_of(span.first.value()), x)
      step_is_rate(table.formula_at(x), x, exact_tax(rules, x), exact_tax(rules, x + 1))
    }
  }
}

proof fn step_is_rate(formula: Formula, income: Int, tax: Ratio, next_tax: Ratio) {
  require formula.value_at(income).equals(tax), formula.value_at(income + 1).equals(next_tax)
  claim next_tax.minus(tax).equals(formula.rate().value())

  (a, b) = (formula.value_at(income + 1), formula.value_at(income))
  equal_operands(a, b, next_tax, tax)
}

proof fn never_rises(table: TaxTable, span: Span, income: Int) {
  require is_real_loss(table, span), span.has(income)
  claim table.left_at(income + 1) <= table.left_at(income)

  if span.has(span.first.value() + 1) {
    at = table.position_of(span.first.value())
    band_is_found(table, at, income)
    band_is_found(table, at, income + 1)
    steep_step(table.rounding, table.bands[at].formula, income)
  }
}

proof fn steep_step(rounding: Rounding, tax: Formula, income: Int) {
  require tax.slope.value() > tax.denominator.value()
  claim rounding.left(income + 1, tax.value_at(income + 1))
    <= rounding.left(income, tax.value_at(income))

  step_is_near_rate(rounding, tax, income)
}

proof fn floor_never_rises(amount: Formula, lower: Int, higher: Int) {
  require amount.slope.value() < 0, lower <= higher
  claim amount.floor_at(higher) <= amount.floor_at(lower)
}
