import ./french
import ./helpers { book_for, file_for, fraction, mistake_in, tax_in }
import ./leaflet
import ./rulebook { parse }

// Returns the number at the start of the text, and what follows it.
fn number_in(text: Str) -> (Text, Text) {
  var input = scan.new(text)
  number = read_number(edit input)
  (number.text(), input.rest)
}

test number_in {
  "11 294"                         => ("11 294", "")
  "1 234 567.5)"                   => ("1 234 567.5", ")")
  "45.25%"                         => ("0.4525", "")
  "11 % above"                     => ("0.11", " above")
  "1, 500"                         => ("1", ", 500")
  "1 50"                           => ("1", "50")
  "1 5000"                         => ("1", "5000")
  "1000 500"                       => ("1 000", "500")
  "123456789012345678901234567890" => ("123 456 789 012 345 678 901 234 567 890", "")
}

test "a decimal comma or a bare point is refused" {
  expect number_in(each("0,5", "11,294", "1.", ".5", "")) fails scan.ParseError { .. }
}

test "a point is a decimal unless it could be between thousands" {
  expect number_in("0.125").0 == "0.125"
  expect number_in("012.125").0 == "12.125"
  expect number_in("1.12").0 == "1.12"
  expect number_in("1.1250").0 == "1.125"
  expect number_in(each("5.125%", "5.125 %")).0 == "0.05125"
  expect number_in(each("1234.567", "1 234.567")).0 == "1 234.567"
  expect number_in(each("1.125", "999.999", "1.000 000", "1.000.000%")) fails scan.ParseError { .. }
}

// Each file has a `?` on its second line. Between them, they have every place that takes a number.
const places: List<Text> = [
  "household \"A\":\nn = ?\ntax = n",
  "household \"A\": m = 1, n = 1 household \"B\":\nn = ?, m = 1 tax = n",
  "household \"A\" brackets b\n10% above ?\n# 5%\n\ntax = b(income)",
  "household \"A\" brackets b 5% above 0\n10% above ?\n20% above 1 000 000 000 000 000 tax = b(income)",
  "household \"A\" brackets b 5% above 0\ntax = b(?)",
  "household \"A\"\ntax = ?",
  "household \"A\"\ntax = -?*5%",
  "household \"A\"\ntax = income / ?",
  "household \"A\"\ntax = min(?, income)",
  "household \"A\"\ntax = if income > ? then 1 else 0",
  "household \"A\"\ntax = if income > 1 then ? else 0",
]

type Lead = Int where 1 <= it <= 999
type Group = Int where 0 <= it <= 999
type Groups = List<Group> where 1 <= it.size <= 4

test "an amount with points between its thousands is refused, wherever it is" (
  lead: Lead,
  thousands: Groups,
) {
  groups = ["{lead}"] + thousands.map(group => group.zero_pad(3))
  for place in places {
    for cents in ["", ",50", ".50"] {
      refusal =
        mistake_in(place.replace("?", groups.join(".") + cents)) else panic("it was accepted")
      expect refusal.starts_with("2:") and refusal.contains("thousands")
      expect refusal.contains("`{groups.join(" ")}`") and refusal.contains("`{lead}.{groups[1]}0`")
    }
  }
}

test "each way out of that refusal gives the number that was meant" (lead: Lead, rest: Group) {
  (joined, decimal) = ("{lead}{rest.zero_pad(3)}", "{lead}.{rest.zero_pad(3)}")
  for place in places {
    spaced = parse(place.replace("?", "{lead} {rest.zero_pad(3)}"))
    expect leaflet.write(spaced) == leaflet.write(parse(place.replace("?", joined)))
  }

  for (written, meant) in [
    ("{decimal}0", "{joined} / 1000"),
    ("{decimal}%", "{joined} / 100000"),
    ("{decimal} %", "{joined} / 100000"),
  ] {
    expect leaflet.write(book_for(written)) == leaflet.write(book_for(meant))
  }
}

type Top = Int where -100_000 <= it <= 100_000
type Bottom = Int where 1 <= it <= 3_000

test "a figure that's copied from either edition keeps its value, or is refused" (
  top: Top,
  bottom: Bottom,
) {
  value = fraction(top, bottom)
  meant = leaflet.write(book_for("income * ({top} / {bottom})"))
  english = [value.text(), value.money(), "{value.in_percent().text()}%"]
  for figure in english[..] + [french.number(value), french.percentage(value)] {
    file = file_for("income * {figure}")
    if mistake_in(file) is some(refusal) {
      expect refusal.starts_with("1:")
    } else {
      expect leaflet.write(parse(file)) == meant
    }
  }
}

// Each is written in a different way.
const numbers: List<Text> = ["1", "100", "10 000", "2.5", "0.125", "1 234.567"]

test "a fraction of a percent is refused, wherever it is" {
  (top, bottom) = (each(numbers), each(numbers))
  for place in places {
    for sign in ["%", " %", "\u{a0}%"] {
      refusal = mistake_in(place.replace("?", "{top}/{bottom}{sign}")) else panic("it was accepted")
      expect refusal.starts_with("2:")
      expect refusal.contains("`({top}% / {bottom})`") and refusal.contains("`{top} / {bottom}%`")
    }
  }
}

test "each way out of that refusal gives the amount that was meant" {
  (top, bottom) = (each(numbers), each(numbers))
  for rule in ["income * ?", "905 / ?", "905/ -?", "905 / # a rate\n?", "1 - ? * income"] {
    file = file_for(rule)
    refusal = mistake_in(file.replace("?", "{top}/{bottom} %")) else panic("it was accepted")
    advice = refusal.split('`').list()
    expect advice.size == 5
    for (written, meant) in [
      (advice[1], "({top} / {bottom} / 100)"),
      (advice[3], "{top} / ({bottom} / 100)"),
    ] {
      expect leaflet.write(parse(file.replace("?", written)))
        == leaflet.write(parse(file.replace("?", meant)))
    }
  }
}

fn amount_of(rule: Str) -> Text {
  tax_in("round down to the cent household \"A\": part2 = 2 tax = {rule}", 0, 6)
}

// These are all just divisions.
test amount_of {
  "905 / 45.25%" => "2 000"
  "100 /4%"      => "2 500"
  "100/ 4%"      => "2 500"
  "100%/3"       => "0.33"
  "10%/4%"       => "2.50"
  "10 %/4 %"     => "2.50"
  "income/3%"    => "200"
  "part2/4%"     => "50"
  "(100)/4%"     => "2 500"
  "100/(4%)"     => "2 500"
  "1/4"          => "0.25"
  "1/4*100%"     => "0.25"
}

test "a word may have accents, and is only eaten whole" {
  var input = scan.new(" décote_2 if")
  expect not eat_word(edit input, "dé")
  expect eat_word(edit input, "décote_2")
  expect peek_word(edit input) == "if"
}

fn quoted_in(text: Str) -> Text {
  var input = scan.new(text)
  read_quoted(edit input)
}

test "a quoted name is one line of visible text" {
  expect quoted_in(`"Célibataire, # 1"`) == "Célibataire, # 1"
  expect quoted_in(each("a", `"a`, "\"a\nb\"", `" "`, "\"\u{1b}[2J\"")) fails scan.ParseError { .. }
}
