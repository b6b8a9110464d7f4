import ./helpers { table_for }

// Returns the incomes at which each loss starts and ends.
fn losses_in(tax: Str, rounding: Str? = none) -> List<(Int?, Int?)> {
  find_losses(table_for(tax, rounding))
    .map(loss => (loss.start.income.to_int(), loss.end?.income.to_int()))
}

test losses_in {
  "income - 0.5"                            => []
  "if income > 100 then 1 else 0"           => []
  "if income > 100 then 2 else 0"           => [(100, 101)]
  "if income > 100 then 1.4 else 0"         => []
  "if income > 100 then 1.4 else 0", "to the nearest cent" => [(100, 101)]
  "if income > 100 then 1.1 + 0.4 else 0.4" => [(100, 101)]
  "if income > 100 then 0 else -50"         => [(100, 101)]
  "110% * income"                           => [(4, none)]
  "110% * min(income, 30)"                  => [(4, 25)]
  "110% * min(income, 4)"                   => []
  "if income < 10 then 3 * income else 100" => [(0, 9), (9, 10)]
}
