// Returns the number at the start of the text, and what follows it.
fn number_in(text: Str) -> (Text, Text) {
  var input = scan.new(text)
  number = read_number(edit input)
  (number.text(), input.rest)
}

test number_in {
  "11 294"                         => ("11 294", "")
  "1 234 567.5)"                   => ("1 234 567.5", ")")
  "45.25%"                         => ("0.4525", "")
  "11 % above"                     => ("0.11", " above")
  "1, 500"                         => ("1", ", 500")
  "1 50"                           => ("1", "50")
  "1 5000"                         => ("1", "5000")
  "1000 500"                       => ("1 000", "500")
  "123456789012345678901234567890" => ("123 456 789 012 345 678 901 234 567 890", "")
}

test "a decimal comma or a bare point is refused" {
  expect number_in(each("0,5", "11,294", "1.", ".5", "")) fails scan.ParseError { .. }
}

test "a point is a decimal unless it could be between thousands" {
  expect number_in("0.125").0 == "0.125"
  expect number_in("012.125").0 == "12.125"
  expect number_in("1.12").0 == "1.12"
  expect number_in("1.1250").0 == "1.125"
  expect number_in(each("5.125%", "5.125 %")).0 == "0.05125"
  expect number_in(each("1234.567", "1 234.567")).0 == "1 234.567"
  expect number_in(each("1.125", "999.999", "1.000 000", "1.000.000%")) fails scan.ParseError { .. }
}

test "a word may have accents, and is only eaten whole" {
  var input = scan.new(" décote_2 if")
  expect not eat_word(edit input, "dé")
  expect eat_word(edit input, "décote_2")
  expect peek_word(edit input) == "if"
}

fn quoted_in(text: Str) -> Text {
  var input = scan.new(text)
  read_quoted(edit input)
}

test "a quoted name is one line of visible text" {
  expect quoted_in(`"Célibataire, # 1"`) == "Célibataire, # 1"
  expect quoted_in(each("a", `"a`, "\"a\nb\"", `" "`, "\"\u{1b}[2J\"")) fails scan.ParseError { .. }
}
