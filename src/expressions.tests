import ./collapse { collapse }
import ./rules { Rule }
import ./span { Span }

fn value_at_ten(text: Str) -> Text {
  var input = scan.new(text)
  expression = read_expression(edit input, Map())
  input.expect_end()
  var span = Span { first: Integer.from_int(10) }
  collapse([Rule { name: "tax", line: 1, expression }], edit span)[0].at(span.first).text()
}

test value_at_ten {
  "1 + 2 * income"                            => "21"
  "(1 + 2) × income"                          => "30"
  "income - 3 - 2"                            => "5"
  "income / 4 / 3"                            => "5/6"
  "-income + 15% * -2"                        => "-10.3"
  "income - 20%"                              => "9.8"
  "income * (1 - 20%)"                        => "8"
  "min(12, income, 11) + max(1, 2, 3)"        => "13"
  "if income < 10 then 1 else 2"              => "2"
  "if income <= 10 then 1 else 2"             => "1"
  "if income > 10 then 1 else 2"              => "2"
  "if income >= 10 then 1 else 2"             => "1"
  "if income = 9 then 1 else if income = 11 then 2 else if income = 10 then 3 else 4" => "3"
  "if 1 < 2 or 1 < 2 and 2 < 1 then 1 else 2" => "1"
  "if 2 < 1 and 1 / 0 < 1 then 1 else 2"      => "2"
  "5 * if 1 < 2 then 1 else 2 + 3"            => "5"
}

test "a malformed expression is refused" {
  text =
    each("", "1 +", "(1", "min(1)", "max(0,5)", "incomes", "if 1 then 2 else 3", "if 1 < 2 then 3")
  expect value_at_ten(text) fails scan.ParseError { .. }
}

test "endless nesting is refused" { expect value_at_ten("(".repeat(100_000)) fails TooDeep {} }

test "nested tests for equality don't double in size" {
  expect value_at_ten("if (".repeat(60) + "income" + ") = 10 then 10 else 0".repeat(60)) == "10"
}
