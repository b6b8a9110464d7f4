// A household's finished table, and the tax that a reader works out from it.
import big { Integer }
import ./bands { Band, are_consecutive, bands_are_in_order, income_is_in_one_band, tabulate }
import ./formula { Formula, same_figures_agree }
import ./rounding { Rounding, equal_amounts_round_alike }
import ./rules { Rule, exact_tax }

pub type TaxTable { pub readonly bands: List<Band>, pub readonly rounding: Rounding }
  claim are_consecutive(@bands) and @bands[@bands.size - 1].span.last is none
  claim every i in 1..@bands.size { @bands[i].departs_from(@bands[i - 1]) }
  claim every i in 1..@bands.size { not @bands[i - 1].is_covered_by(@bands[i]) }

// True if each band gives exactly the tax that these rules do.
pub spec fn TaxTable.is_exact(self, rules: [Rule]) -> Bool {
  every band in @bands { band.is_exact(rules) }
}

// The position of the band that has this income.
pub spec fn TaxTable.position_of(self, income: Int) -> Int {
  claim 0 <= result < @bands.size

  @bands.find_where(band => band.span.has(income)) else 0
}

pub spec fn TaxTable.formula_at(self, income: Int) -> Formula {
  @bands[@position_of(income)].formula
}

// The tax that a reader works out for this income, in coins.
pub spec fn TaxTable.tax_at(self, income: Int) -> Int {
  @rounding.rounded(@formula_at(income).value_at(income))
}

pub spec fn TaxTable.left_at(self, income: Int) -> Int {
  income * @rounding.coin.per_euro - @tax_at(income)
}

pub fn TaxTable.new(rules: [Rule], rounding: Rounding) -> TaxTable {
  require rules.size > 0
  claim if succeeds { result.rounding == rounding and result.is_exact(rules) }

  TaxTable { bands: tabulate(rules), rounding }
}

pub fn TaxTable.band_for(self, income: Integer) -> Band {
  require not income.negative
  claim result == @bands[@position_of(income.value())] and result.span.has(income.value())

  var low: Size = 0, high = @bands.size
  while high - low > 1 {
    invariant high == @bands.size or income.value() < @bands[high].span.first.value()

    middle = (low + high) / 2
    if @bands[middle].span.first.compare(income) <= 0 { low = middle } else { high = middle }
  }

  proof band_is_found(self, low, income.value())
  @bands[low]
}

// The tax owed, in coins.
pub fn TaxTable.tax(self, income: Integer) -> Integer {
  require not income.negative
  claim result.value() == @tax_at(income.value())

  @rounding.coins(@band_for(income).formula.at(income))
}

// What's left of the income after tax, in coins.
pub fn TaxTable.left(self, income: Integer) -> Integer {
  require not income.negative
  claim result.value() == @left_at(income.value())

  @rounding.coins_left(income, @band_for(income).formula)
}

// For any whole income, the table gives exactly the same tax as the original rules, with rounding
// applied once at the end.
pub proof fn table_matches_rules(rules: [Rule], rounding: Rounding, income: Integer) {
  require rules.size > 0, not income.negative
  claim if TaxTable.new(rules, rounding) returns table {
    table.tax(income).value() == rounding.rounded(exact_tax(rules, income.value()))
  }

  if TaxTable.new(rules, rounding) returns table { tax_follows_rules(table, rules, income) }
}

pub proof fn tax_follows_rules(table: TaxTable, rules: [Rule], income: Integer) {
  require table.is_exact(rules), not income.negative

  spec x = income.value()
  claim table.formula_at(x).value_at(x).equals(exact_tax(rules, x))
  claim table.tax_at(x) == table.rounding.rounded(exact_tax(rules, x))

  income_has_a_band(table, x)
  equal_amounts_round_alike(table.rounding, table.formula_at(x).value_at(x), exact_tax(rules, x))
}

// Every income from zero up is in one of a table's bands,
pub proof fn income_has_a_band(table: TaxTable, income: Int) {
  require income >= 0
  claim table.bands[table.position_of(income)].span.has(income)

  income_is_in_one_band(table.bands, income)
}

// and in no other.
pub proof fn band_is_found(table: TaxTable, at: Int, income: Int) {
  require 0 <= at < table.bands.size
  claim if table.bands[at].span.has(income) { income >= 0 and table.position_of(income) == at }

  if at > 0 { bands_are_in_order(table.bands, 0, at) }
  if table.position_of(income) < at {
    bands_are_in_order(table.bands, table.position_of(income), at)
  }
}

// No two bands that touch have both the same rate and the same deduction, as the leaflet has them.
pub proof fn neighbors_differ(table: TaxTable, at: Size) {
  require 1 <= at < table.bands.size

  spec lower = table.bands[at - 1].formula
  spec upper = table.bands[at].formula
  claim not (lower.rate().value().equals(upper.rate().value())
    and lower.deduction().value().equals(upper.deduction().value()))

  same_figures_agree(lower, upper, table.bands[at].span.first)
}
