// Finds the sudden jumps in the tax owed.
import big { Integer }
import ./rounding { Rounding }
import ./tax_table { TaxTable }

// The tax, in coins, is `before` at this income and `after` at one euro more.
pub data Jump { income: Integer, before: Integer, after: Integer }

// Inside a band, one more euro changes the tax by the band's rate, rounded either down or up. A
// jump is a rise or a drop at a boundary that's steeper than that, for the bands on both sides.
pub fn find_jumps(table: TaxTable) -> List<Jump> {
  down = Rounding { ..table.rounding, direction: :down }
  up = Rounding { ..table.rounding, direction: :up }
  var jumps = List<Jump>()
  for at in 1..table.bands.size {
    next = table.bands[at].span.first
    income = next.sub_int(1)
    (before, after) = (table.tax(income), table.tax(next))
    change = after.sub(before)
    sides = table.bands[at - 1..at + 1]
    is_rise =
      change.sign() > 0 and sides.all(band => change.compare(up.coins(band.formula.rate())) > 0)
    is_drop =
      change.sign() < 0 and sides.all(band => change.compare(down.coins(band.formula.rate())) < 0)
    if is_rise or is_drop { jumps.push(Jump { income, before, after }) }
  }

  jumps
}
