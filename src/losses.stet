// Finds every point where earning one more euro leaves a household with less, after its rounded
// tax.
//
// That can happen at a boundary, or inside a band whose rate is over 100%. Such a band may be
// endless, so its points are given as a span, which starts at the first of them and ends at the
// last.
import big { Integer }
import ./bands { income_is_in_one_band }
import ./formula { Formula }
import ./fraction { floor_quotient }
import ./rounding { Rounding, equal_amounts_round_alike }
import ./rules { Rule, exact_tax }
import ./span { AnyIncome, Span }
import ./tax_table { TaxTable }

// True if this income is in the band at this position, and one more euro leaves less.
pub spec fn is_loss(table: TaxTable, at: Int, income: Int) -> Bool {
  if not (0 <= at < table.bands.size and table.bands[at].span.has(income)) { return false }
  band = table.bands[at]
  next = if band.span.has(income + 1) { band } else { table.bands.get(at + 1) else band }
  table.rounding.left(income + 1, next.formula.value_at(income + 1))
    < table.rounding.left(income, band.formula.value_at(income))
}

// True if the span's ends are both losses in the band at this position.
pub spec fn is_loss_at_ends(table: TaxTable, at: Int, span: Span) -> Bool {
  is_loss(table, at, span.first.value())
    and (if span.last is some(last) { is_loss(table, at, last.value()) })
}

pub fn find_losses(table: TaxTable) -> List<Span> {
  claim every at in 0..table.bands.size {
    every income: Integer {
      if is_loss(table, at, income.value()) {
        any span in result { span.has(income.value()) }
      }
    }
  }

  claim every span in result {
    any at in 0..table.bands.size { is_loss_at_ends(table, at, span) }
  }

  var losses = List<Span>()
  for at in 0..table.bands.size {
    invariant every done in 0..at {
      every income: Integer {
        if is_loss(table, done, income.value()) {
          any span in losses { span.has(income.value()) }
        }
      }
    }

    if losses_inside(table, at) is some(span) { losses.push(span) }
    if loss_on_leaving(table, at) is some(span) { losses.push(span) }
  }

  losses
}

// The same promise in terms of the original rules, with no mention of bands: wherever they leave
// less of the next income than of this one, that's reported.
pub proof fn every_loss_is_found(
  rules: [Rule],
  rounding: Rounding,
  income: Integer,
  next: Integer,
) {
  require rules.size > 0, not income.negative, next.value() == income.value() + 1

  spec x = income.value()
  claim if TaxTable.new(rules, rounding) returns table
      and rounding.left(x + 1, exact_tax(rules, x + 1)) < rounding.left(x, exact_tax(rules, x)) {
    any span in find_losses(table) { span.has(x) }
  }

  if TaxTable.new(rules, rounding) returns table {
    income_is_in_one_band(table.bands, x)
    if table.bands.find_where(band => band.span.has(x)) is some(at) {
      band = table.bands[at]
      following = if band.span.has(x + 1) { band } else { table.bands[at + 1] }
      prove following.span.has(next.value())
      prove following.formula.value_at(next.value()).equals(exact_tax(rules, next.value()))
      equal_amounts_round_alike(rounding, band.formula.value_at(x), exact_tax(rules, x))
      equal_amounts_round_alike(
        rounding,
        following.formula.value_at(x + 1),
        exact_tax(rules, x + 1),
      )
      prove is_loss(table, at, x)
        == (rounding.left(x + 1, exact_tax(rules, x + 1)) < rounding.left(x, exact_tax(rules, x)))
    }
  }
}

fn loss_on_leaving(table: TaxTable, at: Size) -> Span? {
  require at < table.bands.size
  claim if result is some(span) { is_loss_at_ends(table, at, span) }
  claim if table.bands[at].span.last is some(last) and is_loss(table, at, last.value()) {
    result is some(span) and span.has(last.value())
  }

  last = try table.bands[at].span.last
  before = table.rounding.coins_left(last, table.bands[at].formula)
  after = table.rounding.coins_left(last.add_int(1), table.bands[at + 1].formula)
  if after.compare(before) < 0 { Span { first: last, last } } else { none }
}

fn losses_inside(table: TaxTable, at: Size) -> Span? {
  require at < table.bands.size
  claim if result is some(span) { is_loss_at_ends(table, at, span) }
  claim every income: Integer {
    x = income.value()
    if is_loss(table, at, x) and table.bands[at].span.has(x + 1) {
      result is some(span) and span.has(x)
    }
  }

  band = table.bands[at]
  left = table.rounding.left_after(band.formula)
  falling_part(left, band.span)
}

spec fn falls_after(amount: Formula, span: Span, income: Int) -> Bool {
  span.has(income)
    and span.has(income + 1)
    and amount.floor_at(income + 1) < amount.floor_at(income)
}

// Returns the incomes from the first to the last after which the amount, rounded down, falls.
fn falling_part(amount: Formula, span: Span) -> Span? {
  claim if result is some(part) {
    falls_after(amount, span, part.first.value())
      and (if part.last is some(last) { falls_after(amount, span, last.value()) })
  }

  claim every income: Integer {
    if falls_after(amount, span, income.value()) {
      result is some(part) and part.has(income.value())
    }
  }

  if not amount.slope.negative { return none }
  first = last_at_or_above(amount, amount.at(span.first).floor())
  end = span.last else return Span { first }
  if first.compare(end) >= 0 { return none }
  Span { first, last: last_at_or_above(amount, amount.at(end).floor().add_int(1)) }
}

// Returns the last income at which a falling amount is at least this level.
fn last_at_or_above(amount: Formula, level: Integer) -> Integer {
  require amount.slope.negative
  claim every income: AnyIncome {
    (income.euros <= result.value()) == (amount.floor_at(income.euros) >= level.value())
  }

  floor_quotient(amount.offset.sub(level.mul(amount.denominator)), amount.slope.neg())
}
