// Finds out whether a household's tax is ever below zero.
import big { Integer }
import ./bands { Band }
import ./formula { Formula }
import ./tax_table { TaxTable }

// Returns an income whose tax is below zero before it's rounded, if there is one.
pub fn find_refund(table: TaxTable) -> Integer? {
  for band in table.bands {
    if refund_in(band) is some(income) { return income }
  }

  none
}

// `stays_below` only cuts the span short where the tax crosses zero.
fn refund_in(band: Band) -> Integer? {
  var span = copy band.span
  if band.formula.stays_below(Formula.whole(0), edit span) { return span.first }
  last = try span.last
  if band.span.last is some(end) and end.compare(last) == 0 { none } else { last.add_int(1) }
}
