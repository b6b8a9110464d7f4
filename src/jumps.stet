// Finds the sudden jumps in the tax owed.
//
// `is_jump` defines a jump, and `find_jumps` finds exactly those. The promises that follow it say
// what that means for a reader, starting with the main one, `only_a_slope_goes_unnoted`.
import big { Integer }
import ./bands { Band }
import ./formula { Formula }
import ./fraction { Fraction, sign_follows_value }
import ./ratio { Ratio, whole }
import ./rounding { Rounding, step_is_near_rate }
import ./rules { Rule, exact_tax }
import ./tax_table { TaxTable, band_is_found, income_has_a_band, tax_follows_rules }

// The rounded tax is `before` at this income and `after` at the next, and `size` is how far apart
// those are. All three are in euros.
pub data Jump { income: Integer, before: Fraction, after: Fraction, size: Fraction }

pub fn Jump.next_income(self) -> Integer { @income.add_int(1) }

pub fn Jump.is_drop(self) -> Bool { @after.is_below(@before) }

// True if one more euro than this income changes the tax more steeply than either income's band can
// account for.
pub spec fn is_jump(table: TaxTable, income: Int) -> Bool {
  change = table.tax_at(income + 1) - table.tax_at(income)
  income >= 0
    and outruns_band_spec(change, table.bands[table.position_of(income)], table.rounding)
    and outruns_band_spec(change, table.bands[table.position_of(income + 1)], table.rounding)
}

spec fn Jump.is_in(self, table: TaxTable) -> Bool {
  x = @income.value()
  (before, after) = (table.tax_at(x), table.tax_at(x + 1))
  is_jump(table, x)
    and @before.value() == table.rounding.worth(before)
    and @after.value() == table.rounding.worth(after)
    and @size.value() == table.rounding.worth((after - before).abs())
}

// Only a band's last income is tried, and its first if it has two. Inside a longer band, one more
// euro changes the tax by the band's rate, rounded either down or up.
pub fn find_jumps(table: TaxTable) -> List<Jump> {
  claim every jump in result { jump.is_in(table) }
  claim every income: Integer {
    if is_jump(table, income.value()) {
      any jump in result { jump.income.value() == income.value() }
    }
  } by {
    jumps_are_at_band_ends(table, income.value())
  }

  var jumps = List<Jump>()
  for at, band in table.bands {
    invariant every done in table.bands[..at] {
      if done.span.last is some(last) {
        is_noted(table, jumps, last.value())
          and if done.span.first.value() + 1 == last.value() {
            is_noted(table, jumps, done.span.first.value())
          }
      }
    }

    last = band.span.last else continue
    proof band_is_found(table, at, band.span.first.value())
    proof sign_follows_value(band.span.first)
    has_two_incomes = band.span.first.add_int(1).compare(last) == 0
    if has_two_incomes and jump_from(table, band.span.first) is some(jump) { jumps.push(jump) }
    if jump_from(table, last) is some(jump) { jumps.push(jump) }
  }

  jumps
}

// True if the list has this income's jump, should there be one.
spec fn is_noted(table: TaxTable, jumps: [Jump], income: Int) -> Bool {
  not is_jump(table, income) or any jump in jumps { jump.income.value() == income }
}

fn jump_from(table: TaxTable, income: Integer) -> Jump? {
  proved require not income.negative
  claim (result is not none) == is_jump(table, income.value())
  claim if result is some(jump) { jump.income == income and jump.is_in(table) }

  (next, rounding) = (income.add_int(1), table.rounding)
  (before, after) = (table.tax(income), table.tax(next))
  change = after.sub(before)
  if not outruns_band(change, table.band_for(income), rounding) { return none }
  if not outruns_band(change, table.band_for(next), rounding) { return none }
  Jump {
    income,
    before: rounding.in_euros(before),
    after: rounding.in_euros(after),
    size: rounding.in_euros(change.abs()),
  }
}

// Any one or two amounts lie on a straight line, so a band of one or two incomes isn't a slope,
// whatever its rate. It accounts for a rise or a drop of one euro at most.
spec fn outruns_band_spec(change: Int, band: Band, rounding: Rounding) -> Bool {
  outruns_rate_spec(change, band.formula, rounding)
    or not band.span.has(band.span.first.value() + 2) and change.abs() > rounding.coin.per_euro
}

fn outruns_band(change: Integer, band: Band, rounding: Rounding) -> Bool {
  claim result == outruns_band_spec(change.value(), band, rounding)

  is_over_a_euro = change.abs().compare(Integer.from_int(rounding.coin.per_euro)) > 0
  outruns_rate(change, band.formula, rounding) or band.span.has_at_most(2) and is_over_a_euro
}

// True if a rise or a drop of this many coins goes a whole coin or more beyond the formula's rate.
spec fn outruns_rate_spec(change: Int, tax: Formula, rounding: Rounding) -> Bool {
  rate = Ratio { top: tax.slope.value() * rounding.coin.per_euro, bottom: tax.denominator.value() }
  change > 0 and not whole(change - 1).is_below(rate)
    or change < 0 and not rate.is_below(whole(change + 1))
}

// The rate can account for any change up to itself, rounded either down or up.
fn outruns_rate(change: Integer, tax: Formula, rounding: Rounding) -> Bool {
  claim result == outruns_rate_spec(change.value(), tax, rounding)

  highest = Rounding { ..rounding, direction: :up }.coins(tax.rate())
  lowest = Rounding { ..rounding, direction: :down }.coins(tax.rate())
  spec rate = tax.slope.value() * rounding.coin.per_euro
  spec d = tax.denominator.value()
  prove lowest.value() * d <= rate < (lowest.value() + 1) * d
  prove (highest.value() - 1) * d < rate <= highest.value() * d
  prove (change.value() > highest.value()) == ((change.value() - 1) * d >= rate)
  prove (change.value() < lowest.value()) == ((change.value() + 1) * d <= rate)
  change.sign() > 0 and change.compare(highest) > 0
    or change.sign() < 0 and change.compare(lowest) < 0
}

proof fn jumps_are_at_band_ends(table: TaxTable, income: Int) {
  claim if is_jump(table, income) {
    span = table.bands[table.position_of(income)].span
    span.last is some(last)
      and (last.value() == income or span.first.value() == income and last.value() == income + 1)
  }

  if income >= 0 {
    income_has_a_band(table, income)
    band_is_found(table, table.position_of(income), income + 1)

    // Inside a band, rounding can't take the change a whole coin away from the rate.
    band = table.bands[table.position_of(income)]
    if band.span.has(income + 1) {
      step_is_near_rate(table.rounding, band.formula, income)
      prove not outruns_rate_spec(
        table.tax_at(income + 1) - table.tax_at(income),
        band.formula,
        table.rounding,
      )
    }
  }
}

// The main promise. If one more euro moves the tax by more than a euro, that's noted, unless one of
// the two incomes is on a slope that explains it.
pub proof fn only_a_slope_goes_unnoted(table: TaxTable, income: Integer) {
  require not income.negative

  spec x = income.value()
  spec change = table.tax_at(x + 1) - table.tax_at(x)
  claim if change.abs() > table.rounding.coin.per_euro {
    slope_explains(table, x, change)
      or slope_explains(table, x + 1, change)
      or any jump in find_jumps(table) { jump.income.value() == x }
  }
}

// True if this income's band has three incomes or more, and its rate goes the same way as the
// change, and falls short of it by less than a coin, if at all.
spec fn slope_explains(table: TaxTable, income: Int, change: Int) -> Bool {
  band = table.bands[table.position_of(income)]
  rate = band.formula.rate().value().times(whole(table.rounding.coin.per_euro))
  band.span.has(band.span.first.value() + 2)
    and if change > 0 { whole(change - 1).is_below(rate) } else { rate.is_below(whole(change + 1)) }
}

// Where no band has a rate under 0% or over 100%, there's no such exception. Any drop in the tax is
// noted, and so is any rise that's more than the extra euro itself.
pub proof fn ordinary_rates_hide_no_jump(table: TaxTable, income: Integer) {
  require not income.negative
  require every band in table.bands {
    0 <= band.formula.slope.value() <= band.formula.denominator.value()
  }

  spec x = income.value()
  spec change = table.tax_at(x + 1) - table.tax_at(x)
  claim if change < 0 or change > table.rounding.coin.per_euro {
    any jump in find_jumps(table) { jump.income.value() == x }
  }
}

// Whatever the rates and the bands, a step in the tax is noted if it stands out, judging by nothing
// but what's owed at the incomes around it.
pub proof fn step_that_stands_out_is_noted(table: TaxTable, income: Integer) {
  require not income.negative

  spec x = income.value()
  claim if stands_out(table, x, 1) or stands_out(table, x, -1) {
    any jump in find_jumps(table) { jump.income.value() == x }
  }

  income_has_a_band(table, x)
  income_has_a_band(table, x + 1)
  (lower, upper) = (table.position_of(x), table.position_of(x + 1))
  band_is_found(table, lower, x - 1)
  band_is_found(table, lower, x + 1)
  band_is_found(table, upper, x)
  band_is_found(table, upper, x + 2)
  change = table.tax_at(x + 1) - table.tax_at(x)
  outruns_rate_if_well_over_a_step(change, table.bands[lower].formula, table.rounding, x - 1)
  outruns_rate_if_well_over_a_step(change, table.bands[upper].formula, table.rounding, x + 1)
  prove if stands_out(table, x, 1) or stands_out(table, x, -1) { is_jump(table, x) }
}

// True if one more euro moves the tax in this direction by more than a euro, and by at least two
// coins more than the euro before it or the euro after it does. Rounding can account for one coin.
spec fn stands_out(table: TaxTable, income: Int, sign: Int) -> Bool {
  step = sign * (table.tax_at(income + 1) - table.tax_at(income))
  step > table.rounding.coin.per_euro
    and (income == 0 or step >= sign * (table.tax_at(income) - table.tax_at(income - 1)) + 2)
    and step >= sign * (table.tax_at(income + 2) - table.tax_at(income + 1)) + 2
}

proof fn outruns_rate_if_well_over_a_step(
  change: Int,
  tax: Formula,
  rounding: Rounding,
  income: Int,
) {
  spec step = rounding.rounded(tax.value_at(income + 1)) - rounding.rounded(tax.value_at(income))
  claim if change > 0 and change >= step + 2 or change < 0 and change <= step - 2 {
    outruns_rate_spec(change, tax, rounding)
  }

  step_is_near_rate(rounding, tax, income)
}

// A jump's two amounts are what the original rules give, and they differ by its size.
pub proof fn jumps_follow_rules(rules: [Rule], rounding: Rounding, income: Integer, next: Integer) {
  require rules.size > 0, not income.negative, next.value() == income.value() + 1

  spec x = income.value()
  spec before = rounding.rounded(exact_tax(rules, x))
  spec after = rounding.rounded(exact_tax(rules, x + 1))
  claim if TaxTable.new(rules, rounding) returns table {
    every jump in find_jumps(table) {
      if jump.income.value() == x {
        jump.before.value() == rounding.worth(before)
          and jump.after.value() == rounding.worth(after)
          and jump.size.value() == rounding.worth((after - before).abs())
          and before != after
      }
    }
  }

  if TaxTable.new(rules, rounding) returns table {
    tax_follows_rules(table, rules, income)
    tax_follows_rules(table, rules, next)
  }
}
