// What the tests of many modules need.
import big { Integer }
import ./fraction { Fraction }
import ./leaflet
import ./rulebook { Rulebook, parse }
import ./section { NoTable }
import ./tax_table { TaxTable }

pub fn fraction(top: Int, bottom: Int = 1) -> Fraction {
  Fraction { numerator: Integer.from_int(top), denominator: Integer.from_int(bottom) }
}

// A rules file with one household and this tax. `rounding` is worded as in "down to the cent".
pub fn file_for(tax: Str, rounding: Str? = none) -> Text {
  setting = if rounding is some(words) { "round {words} " } else { "" }
  "{setting}household \"A\" tax = {tax}"
}

pub fn book_for(tax: Str, rounding: Str? = none) -> Rulebook { parse(file_for(tax, rounding)) }

pub fn table_for(tax: Str, rounding: Str? = none) -> TaxTable {
  book = book_for(tax, rounding)
  TaxTable.new(book.rules, book.rounding)
}

// The tax that the household at this position owes, as it's printed.
pub fn tax_in(file: Str, household: Size, income: Int) -> Text {
  book = parse(file)
  table = TaxTable.new(book.rules_for(book.households[household]), book.rounding)
  table.rounding.in_euros(table.tax(Integer.from_int(income))).money()
}

// Returns the mistake that stops a rules file from being read, as in "2:7: expected a name".
pub fn mistake_in(file: Str) -> Text? {
  _ = parse(file) catch e { return "{e.line}:{e.column}: {e.message}" }
  none
}

// Returns why some household has no table, if one hasn't. `n` is 1 for household A, and 0 for B.
pub fn obstacle_in(rules: Str) -> Text? {
  book = parse("household \"A\": n = 1  household \"B\": n = 0  {rules}")
  _ = leaflet.write(book) catch NoTable(e) {
    return "{e.household} at {e.cause.income}: {e.cause.rule}, {e.cause.obstacle.name}"
  }

  none
}
