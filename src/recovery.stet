// How much more a household has to earn to make up for a loss.
import big { Integer }
import ./formula { Formula }
import ./fraction { Fraction }
import ./tax_table { TaxTable }

// Returns the first higher income that leaves at least as much as this one, if there is one.
pub fn recovery_from(table: TaxTable, income: Integer) -> Integer? {
  require not income.negative

  target = Formula.fixed(Fraction.whole(table.left(income)))
  next = income.add_int(1)
  for band in table.bands {
    if band.span.last is some(last) and last.compare(next) < 0 { continue }
    var short = copy band.span
    if short.first.compare(next) < 0 { short.first = next }

    // The target is whole, so it makes no difference that the formula isn't rounded down.
    if not table.rounding.left_after(band.formula).stays_below(target, edit short) {
      return short.first
    }

    if short.last is some(last) and short.last != band.span.last { return last.add_int(1) }
  }

  none
}
