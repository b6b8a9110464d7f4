// How much more a household has to earn to make up for a loss.
import big { Integer }
import ./formula { Formula }
import ./fraction { Fraction }
import ./ratio { Ratio, whole }
import ./rounding { Rounding }
import ./rules { Rule, exact_tax }
import ./span { AnyIncome, Span }
import ./tax_table { TaxTable, band_is_found, tax_follows_rules }

// True if `higher` is above `income`, and leaves at least as much.
pub spec fn makes_up_for(table: TaxTable, income: Int, higher: Int) -> Bool {
  income < higher and table.left_at(higher) >= table.left_at(income)
}

// Returns the first higher income that leaves at least as much as this one, if there is one.
pub fn recovery_from(table: TaxTable, income: Integer) -> Integer? {
  require not income.negative

  spec x = income.value()
  claim if result is some(found) { makes_up_for(table, x, found.value()) }
  claim every higher: Integer {
    if makes_up_for(table, x, higher.value()) {
      result is some(found) and found.value() <= higher.value()
    }
  }

  target = table.left(income)
  next = income.add_int(1)
  for at, band in table.bands {
    invariant every higher: Integer {
      if makes_up_for(table, x, higher.value()) {
        at < table.bands.size and table.bands[at].span.first.value() <= higher.value()
      }
    }

    if band.span.last is some(last) and last.compare(next) < 0 { continue }
    var rest = copy band.span
    if rest.first.compare(next) < 0 { rest.first = next }

    left = table.rounding.left_after(band.formula)
    prove every higher: AnyIncome {
      if band.span.has(higher.euros) { left.floor_at(higher.euros) == table.left_at(higher.euros) }
    } by {
      band_is_found(table, at, higher.euros)
    }

    if first_to_reach(left, target, rest) is some(found) { return found }
  }

  none
}

// Returns the span's first income at which the amount, rounded down, is at least the target.
fn first_to_reach(amount: Formula, target: Integer, span: Span) -> Integer? {
  proved require span.has(span.first.value())
  claim if result is some(found) {
    span.has(found.value()) and amount.floor_at(found.value()) >= target.value()
  }

  claim every income: Integer {
    if span.has(income.value()) and amount.floor_at(income.value()) >= target.value() {
      result is some(found) and found.value() <= income.value()
    }
  }

  // The target is whole, so it makes no difference that the formula isn't rounded down.
  level = Formula.fixed(Fraction.whole(target))
  prove every income: Integer {
    x = income.value()
    amount.value_at(x).is_below(level.value_at(x)) == (amount.floor_at(x) < target.value())
  } by {
    below_whole(amount.value_at(income.value()), target.value())
  }

  amount.first_on(:at_or_above, level, span)
}

proof fn below_whole(amount: Ratio, level: Int) {
  require amount.bottom > 0
  claim amount.is_below(whole(level)) == (amount.floor() < level)
}

// The same promises in terms of the original rules. The income that's found is higher and leaves at
// least as much, and no income between them does. If none is found, no higher income does.
pub proof fn recovery_follows_rules(
  rules: [Rule],
  rounding: Rounding,
  income: Integer,
  other: Integer,
) {
  require rules.size > 0, not income.negative, not other.negative

  spec x = income.value()
  spec y = other.value()
  spec makes_up =
    x < y and rounding.left(y, exact_tax(rules, y)) >= rounding.left(x, exact_tax(rules, x))
  claim if TaxTable.new(rules, rounding) returns table {
    if recovery_from(table, income) is some(found) {
      x < found.value() and (if y <= found.value() { makes_up == (y == found.value()) })
    } else {
      not makes_up
    }
  }

  if TaxTable.new(rules, rounding) returns table {
    tax_follows_rules(table, rules, income)
    tax_follows_rules(table, rules, other)
  }
}
