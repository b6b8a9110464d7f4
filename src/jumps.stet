// Finds the sudden jumps in the tax owed.
import big { Integer }
import ./bands { Band }
import ./rounding { Rounding }
import ./tax_table { TaxTable }

// The tax, in coins, is `before` at this income and `after` at one euro more.
pub data Jump { income: Integer, before: Integer, after: Integer }

// Inside a band, one more euro changes the tax by the band's rate, rounded either down or up. A
// jump is a change at a boundary that's outside the range of those changes for the two bands.
pub fn find_jumps(table: TaxTable) -> List<Jump> {
  down = Rounding { ..table.rounding, direction: :down }
  up = Rounding { ..table.rounding, direction: :up }
  var jumps = List<Jump>()
  for at in 1..table.bands.size {
    next = table.bands[at].span.first
    income = next.sub_int(1)
    (before, after) = (table.tax(income), table.tax(next))
    change = after.sub(before)
    sides = table.bands[at - 1..at + 1]
    if sides.all(band => change.compare(down.coins(band.formula.rate())) < 0)
        or sides.all(band => change.compare(up.coins(band.formula.rate())) > 0) {
      jumps.push(Jump { income, before, after })
    }
  }

  jumps
}
