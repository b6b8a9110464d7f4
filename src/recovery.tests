import ./helpers { table_for }

fn recovery_from_100(tax: Str) -> Int? {
  table = table_for("if income <= 100 then 0 else {tax}")
  recovery_from(table, Integer.from_int(100))?.to_int()
}

test recovery_from_100 {
  "50"                              => 150
  "50% * income"                    => 200
  "49.4"                            => 149
  "if income < 120 then 50 else 0"  => 120
  "if income < 150 then 50 else 60" => 160
  "income"                          => none
  "2 * income"                      => none
}
