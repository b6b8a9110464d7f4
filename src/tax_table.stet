// A household's finished table, and the tax that a reader works out from it.
import big { Integer }
import ./bands { Band, are_consecutive, tabulate }
import ./formula { same_figures_agree }
import ./rounding { Rounding, equal_amounts_round_alike }
import ./rules { Rule, exact_tax }

pub type TaxTable { pub readonly bands: List<Band>, pub readonly rounding: Rounding }
  claim are_consecutive(@bands) and @bands[@bands.size - 1].span.last is none
  claim every i in 1..@bands.size { @bands[i].departs_from(@bands[i - 1]) }

// True if each band gives exactly the tax that these rules do.
pub spec fn TaxTable.is_exact(self, rules: [Rule]) -> Bool {
  every band in @bands { band.is_exact(rules) }
}

pub fn TaxTable.new(rules: [Rule], rounding: Rounding) -> TaxTable {
  require rules.size > 0
  claim if succeeds { result.rounding == rounding and result.is_exact(rules) }

  TaxTable { bands: tabulate(rules), rounding }
}

pub fn TaxTable.band_for(self, income: Integer) -> Band {
  require not income.negative
  claim @bands.has(result) and result.span.has(income.value())

  var low: Size = 0, high = @bands.size
  while high - low > 1 {
    invariant high == @bands.size or income.value() < @bands[high].span.first.value()

    middle = (low + high) / 2
    if @bands[middle].span.first.compare(income) <= 0 { low = middle } else { high = middle }
  }

  @bands[low]
}

// The tax owed, in coins.
pub fn TaxTable.tax(self, income: Integer) -> Integer {
  require not income.negative

  @rounding.coins(@band_for(income).formula.at(income))
}

// What's left of the income after tax, in coins.
pub fn TaxTable.left(self, income: Integer) -> Integer {
  require not income.negative

  @rounding.coins_left(income, @band_for(income).formula)
}

// For any whole income, the table gives exactly the same tax as the original rules, with rounding
// applied once at the end.
pub proof fn table_matches_rules(rules: [Rule], rounding: Rounding, income: Integer) {
  require rules.size > 0, not income.negative
  claim if TaxTable.new(rules, rounding) returns table {
    table.tax(income).value() == rounding.rounded(exact_tax(rules, income.value()))
  }

  if TaxTable.new(rules, rounding) returns table {
    x = income.value()
    equal_amounts_round_alike(
      rounding,
      table.band_for(income).formula.value_at(x),
      exact_tax(rules, x),
    )
  }
}

// No two bands that touch have both the same rate and the same deduction, as the leaflet has them.
pub proof fn neighbors_differ(table: TaxTable, at: Size) {
  require 1 <= at < table.bands.size

  spec lower = table.bands[at - 1].formula
  spec upper = table.bands[at].formula
  claim not (lower.rate().value().equals(upper.rate().value())
    and lower.deduction().value().equals(upper.deduction().value()))

  same_figures_agree(lower, upper, table.bands[at].span.first)
}
