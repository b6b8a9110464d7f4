// Finds out whether a household's tax is ever below zero.
import big { Integer }
import ./bands { Band }
import ./formula { Formula }
import ./ratio { equal_operands, whole }
import ./rounding { Rounding }
import ./rules { Rule, exact_tax }
import ./tax_table { TaxTable, band_is_found, income_has_a_band, tax_follows_rules }

// True if the formula is below zero at this income, before it's rounded.
spec fn is_refund(tax: Formula, income: Int) -> Bool { tax.value_at(income).is_below(whole(0)) }

// Returns an income whose tax is below zero before it's rounded, if there is one.
pub fn find_refund(table: TaxTable) -> Integer? {
  claim if result is some(found) {
    found.value() >= 0 and is_refund(table.formula_at(found.value()), found.value())
  }

  claim every income: Integer {
    x = income.value()
    if x >= 0 and is_refund(table.formula_at(x), x) { result is not none }
  } by {
    if income.value() >= 0 { income_has_a_band(table, income.value()) }
  }

  for at, band in table.bands {
    if refund_in(band) is some(income) {
      proof band_is_found(table, at, income.value())
      return income
    }
  }

  none
}

fn refund_in(band: Band) -> Integer? {
  proved require band.span.has(band.span.first.value())
  claim if result is some(found) {
    band.span.has(found.value()) and is_refund(band.formula, found.value())
  }

  claim every income: Integer {
    x = income.value()
    if band.span.has(x) and is_refund(band.formula, x) { result is not none }
  }

  band.formula.first_on(:below, Formula.whole(0), band.span)
}

// The same promises in terms of the original rules. The income that's found has a tax below zero.
// If none is found, no income has, and nobody is paid a refund after rounding either.
pub proof fn refunds_follow_rules(rules: [Rule], rounding: Rounding, income: Integer) {
  require rules.size > 0, not income.negative

  spec x = income.value()
  spec tax = exact_tax(rules, x)
  claim if TaxTable.new(rules, rounding) returns table {
    if find_refund(table) is some(found) {
      found.value() >= 0 and (if found.value() == x { tax.is_below(whole(0)) })
    } else {
      not tax.is_below(whole(0)) and rounding.rounded(tax) >= 0
    }
  }

  if TaxTable.new(rules, rounding) returns table {
    tax_follows_rules(table, rules, income)
    equal_operands(table.formula_at(x).value_at(x), whole(0), tax, whole(0))
  }
}
