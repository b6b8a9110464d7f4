import ./rulebook { parse }

fn formula_for(tax: Str) -> Text {
  book = parse("household \"A\" tax = {tax}")
  formula_text(TaxTable.new(book.rules, Rounding {}).bands[0].formula, "income")
}

test formula_for {
  "0"                       => "0"
  "-12.5"                   => "-12.50"
  "income"                  => "income × 1"
  "11% * (income - 11 294)" => "income × 0.11 - 1 242.34"
  "(income + 100) / 3"      => "income × 1/3 + 100/3"
  "(5 000 - income) / 10"   => "500 - income × 0.1"
  "-income / 10 - 5"        => "income × -0.1 - 5"
}
