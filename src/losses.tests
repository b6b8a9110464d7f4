import ./rulebook { parse }

fn losses_in(text: Str) -> List<(Int?, Int?)> {
  book = parse("household \"A\" {text}")
  table = TaxTable.new(book.rules, book.rounding)
  find_losses(table).map(loss => (loss.start.income.to_int(), loss.end?.income.to_int()))
}

test losses_in {
  "tax = income - 0.5"                            => []
  "tax = if income > 100 then 1 else 0"           => []
  "tax = if income > 100 then 2 else 0"           => [(100, 101)]
  "tax = if income > 100 then 1.4 else 0"         => []
  "round to the nearest cent tax = if income > 100 then 1.4 else 0" => [(100, 101)]
  "tax = if income > 100 then 1.1 + 0.4 else 0.4" => [(100, 101)]
  "tax = if income > 100 then 0 else -50"         => [(100, 101)]
  "tax = 110% * income"                           => [(4, none)]
  "tax = 110% * min(income, 30)"                  => [(4, 25)]
  "tax = 110% * min(income, 4)"                   => []
  "tax = if income < 10 then 3 * income else 100" => [(0, 9), (9, 10)]
}
