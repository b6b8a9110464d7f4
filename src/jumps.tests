import ./helpers { table_for }

fn jumps_in(tax: Str, rounding: Str? = none) -> List<Text> {
  find_jumps(table_for(tax, rounding))
    .map(jump => "{jump.income}: {jump.before.money()} to {jump.after.money()}")
}

test jumps_in {
  "30% * income"                                        => []
  "max(0, 250% * (income - 100.3))"                     => []
  "if income > 100 then 1 else 0"                       => ["100: 0 to 1"]
  "if income < 100 then 50% * income else 10% * income" => ["99: 50 to 10"]
  "if income = 7 then 5 else 0"                         => ["6: 0 to 5", "7: 5 to 0"]
}

test "a steep formula for just one income doesn't hide a jump" {
  expect jumps_in("if income = 7 then 100 * income - 650 else 0") == ["6: 0 to 50", "7: 50 to 0"]
  expect jumps_in("if income = 7 then 650 - 100 * income else 0") == ["6: 0 to -50", "7: -50 to 0"]

  // None of these rates is over 100%. The steep one comes from multiplying by the switch.
  expect jumps_in("min(1, max(0, income - 10 000)) * min(income, 10 002) / 2")
    == ["10000: 0 to 5 001"]
}

test "an ordinary rate for just one income isn't a jump" {
  tax = "10% * income + 80% * min(1.5, max(0, income - 100.25))"
  expect jumps_in(tax, "to the nearest cent").is_empty()
}

test "a step that rounding hides isn't a jump" {
  tax = "if income > 100 then 0.25 else 0"
  expect jumps_in(tax).is_empty()
  expect jumps_in(tax, "to the nearest cent") == ["100: 0 to 0.25"]
}

test "a pause between two steep bands isn't a jump" {
  expect jumps_in("if income <= 31 then 3.5 * income + 19.95 else 5 * income - 31.8").is_empty()
}

test "a band of two incomes explains one euro at most" {
  expect jumps_in("min(1, income)").is_empty() and jumps_in("-min(1, income)").is_empty()
  expect jumps_in("2 * min(1, income)") == ["0: 0 to 2"]
  expect jumps_in("-2 * min(1, income)") == ["0: 0 to -2"]

  // It's the rounded tax that has to move by more than a euro.
  expect jumps_in("1.01 * min(1, income)").is_empty()
  expect jumps_in("1.01 * min(1, income)", "to the nearest cent") == ["0: 0 to 1.01"]
  expect jumps_in("min(1, income)", "to the nearest cent").is_empty()
}
