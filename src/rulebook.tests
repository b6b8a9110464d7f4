import random
import ./french
import ./helpers { book_for, file_for, fraction, mistake_in, tax_in }
import ./leaflet
import ./samples { make_sample }

const income_tax: [u8] = embed "../examples/income-tax.rules"

fn income_tax_on(household: Size, income: Int) -> Text {
  tax_in(income_tax.utf8_lossy(), household, income)
}

// These were worked out by hand.
test income_tax_on {
  0, 17_000  => "0"
  0, 20_000  => "518"    // 957.66, less a rebate of 439.65885
  0, 30_000  => "2 286"  // 1 925.33 + 360.90
  1, 60_000  => "4 572"
  2, 60_000  => "2 729"   // 2 872.98, less a rebate of 143.97655
  2, 100_000 => "13 054"  // 16 572.46 without the children, less the cap of 3 518
}

test "facts can be given in any order" {
  text = "household \"A\": a = 1, b = 2  household \"B\": b = 30, a = 4  tax = a - b"
  expect tax_in(text, 0, 0) == "-1" and tax_in(text, 1, 0) == "-26"
}

test "a file from a French word processor is read" {
  text = "\u{feff}round down to the cent\r\nhousehold \"A\"\u{a0}:a=1\u{202f}000\r\ntax = a / 3 * 2\u{a0}%\r\n"
  expect tax_in(text, 0, 0) == "6.66"
}

test "a figure from a typeset document is read" {
  scale = "brackets scale\n  11\u{2009}% above 11\u{2009}294\n"
  text = "household \"Single\"\n{scale}tax = min(scale(income), 1\u{2007}100)\n"
  expect tax_in(text, 0, 11_294) == "0" and tax_in(text, 0, 12_294) == "110"
  expect tax_in(text, 0, 30_000) == "1 100"
}

test "a comment ends at a word processor's line break" {
  line_break = each("\r", "\u{b}", "\u{2028}")
  scale = "brackets scale\n10% above 0  # the lower rate{line_break}30% above 1 000\n"
  expect tax_in("household \"A\"\n{scale}tax = scale(income)\n", 0, 2_000) == "400"
}

// These are all the ways to end a line that Unicode lists.
const line_endings: List<Text> = [
  "\n",
  "\r\n",
  "\r",
  "\u{b}",
  "\u{c}",
  "\u{85}",
  "\u{2028}",
  "\u{2029}",
]

test "comments and line endings change neither a leaflet nor a mistake's line" (seed: u64) {
  plain = make_sample(seed).text
  comments = ["", " ", "#", " # + 1", "# \"20% above 5\", à revoir # tax = 0"]
  var rng = random.new(seed), commented = ""
  for line in plain.lines() {
    commented.add(line + comments[rng.below(comments.size)])
    commented.add(line_endings[rng.below(line_endings.size)])
  }

  expect leaflet.write(parse(commented)) == leaflet.write(parse(plain))
  expect mistake_in("{commented}?") == "{plain.lines().size + 1}:1: expected a name"
}

// These are the spaces that typesetters put in figures: plain, no-break, figure, thin and narrow.
const spaces: List<Char> = [' ', '\u{a0}', '\u{2007}', '\u{2009}', '\u{202f}']

test "the kind of space never changes a leaflet, wherever it is" (seed: u64) {
  plain = "title \"A made-up tax\"\n{make_sample(seed).text.replace("%", " %")}"
  var rng = random.new(seed), typeset = ""
  for character in plain.chars {
    typeset.push_char(if character == ' ' { spaces[rng.below(spaces.size)] } else { character })
  }

  expect leaflet.write(parse(typeset)) == leaflet.write(parse(plain))
}

// Each file has a `?` on its second line. Between them, they have every place that takes a number.
const places: List<Text> = [
  "household \"A\":\nn = ?\ntax = n",
  "household \"A\": m = 1, n = 1 household \"B\":\nn = ?, m = 1 tax = n",
  "household \"A\" brackets b\n10% above ?\n# 5%\n\ntax = b(income)",
  "household \"A\" brackets b 5% above 0\n10% above ?\n20% above 1 000 000 000 000 000 tax = b(income)",
  "household \"A\" brackets b 5% above 0\ntax = b(?)",
  "household \"A\"\ntax = ?",
  "household \"A\"\ntax = -?*5%",
  "household \"A\"\ntax = income / ?",
  "household \"A\"\ntax = min(?, income)",
  "household \"A\"\ntax = if income > ? then 1 else 0",
  "household \"A\"\ntax = if income > 1 then ? else 0",
]

type Lead = Int where 1 <= it <= 999
type Group = Int where 0 <= it <= 999
type Groups = List<Group> where 1 <= it.size <= 4

test "an amount with points between its thousands is refused, wherever it is" (
  lead: Lead,
  thousands: Groups,
) {
  groups = ["{lead}"] + thousands.map(group => group.zero_pad(3))
  for place in places {
    for cents in ["", ",50", ".50"] {
      refusal =
        mistake_in(place.replace("?", groups.join(".") + cents)) else panic("it was accepted")
      expect refusal.starts_with("2:") and refusal.contains("thousands")
      expect refusal.contains("`{groups.join(" ")}`") and refusal.contains("`{lead}.{groups[1]}0`")
    }
  }
}

test "each way out of that refusal gives the number that was meant" (lead: Lead, rest: Group) {
  (digits, decimal) = ("{lead}{rest.zero_pad(3)}", "{lead}.{rest.zero_pad(3)}")
  for place in places {
    spaced = parse(place.replace("?", "{lead} {rest.zero_pad(3)}"))
    expect leaflet.write(spaced) == leaflet.write(parse(place.replace("?", digits)))
  }

  for (written, meant) in [
    ("{decimal}0", "{digits} / 1000"),
    ("{decimal}%", "{digits} / 100000"),
    ("{decimal} %", "{digits} / 100000"),
  ] {
    expect leaflet.write(book_for(written)) == leaflet.write(book_for(meant))
  }
}

type Top = Int where -100_000 <= it <= 100_000
type Bottom = Int where 1 <= it <= 3_000

test "a figure that's copied from either edition keeps its value, or is refused" (
  top: Top,
  bottom: Bottom,
) {
  value = fraction(top, bottom)
  meant = leaflet.write(book_for("income * ({top} / {bottom})"))
  english = [value.text(), value.money(), "{value.in_percent().text()}%"]
  for figure in english[..] + [french.number(value), french.percentage(value)] {
    file = file_for("income * {figure}")
    if mistake_in(file) is some(refusal) {
      expect refusal.starts_with("1:")
    } else {
      expect leaflet.write(parse(file)) == meant
    }
  }
}

// Each is written in a different way.
const numbers: List<Text> = ["1", "100", "10 000", "2.5", "0.125", "1 234.567"]

test "a fraction of a percent is refused, wherever it is" {
  (top, bottom) = (each(numbers), each(numbers))
  for place in places {
    for sign in ["%", " %", "\u{a0}%"] {
      refusal = mistake_in(place.replace("?", "{top}/{bottom}{sign}")) else panic("it was accepted")
      expect refusal.starts_with("2:")
      expect refusal.contains("`({top}% / {bottom})`") and refusal.contains("`{top} / {bottom}%`")
    }
  }
}

test "each way out of that refusal gives the amount that was meant" {
  (top, bottom) = (each(numbers), each(numbers))
  for rule in ["income * ?", "905 / ?", "905/ -?", "905 / # a rate\n?", "1 - ? * income"] {
    file = file_for(rule)
    refusal = mistake_in(file.replace("?", "{top}/{bottom} %")) else panic("it was accepted")
    advice = refusal.split('`').list()
    expect advice.size == 5
    for (written, meant) in [
      (advice[1], "({top} / {bottom} / 100)"),
      (advice[3], "{top} / ({bottom} / 100)"),
    ] {
      expect leaflet.write(parse(file.replace("?", written)))
        == leaflet.write(parse(file.replace("?", meant)))
    }
  }
}

fn amount_of(rule: Str) -> Text {
  tax_in("round down to the cent household \"A\": part2 = 2 tax = {rule}", 0, 6)
}

// These are all just divisions.
test amount_of {
  "905 / 45.25%" => "2 000"
  "100 /4%"      => "2 500"
  "100/ 4%"      => "2 500"
  "100%/3"       => "0.33"
  "10%/4%"       => "2.50"
  "10 %/4 %"     => "2.50"
  "income/3%"    => "200"
  "part2/4%"     => "50"
  "(100)/4%"     => "2 500"
  "100/(4%)"     => "2 500"
  "1/4"          => "0.25"
  "1/4*100%"     => "0.25"
}

fn mistake_after_household(lines: Str) -> Text? {
  mistake_in("household \"A\": shares = 1\n{lines}")
}

test mistake_after_household {
  "tax = 1"                               => none
  ""                                      => "2:1: the last rule has to be `tax = ...`"
  "tax = 1\nrebate = 2"                   => "3:11: the last rule has to be `tax = ...`"
  "tax = tax"                             => "2:7: `tax` isn't defined above this rule"
  "shares = 2"                            => "2:1: `shares` is already defined"
  "income = 2"                            => "2:1: `income` is a keyword, so it can't be a name"
  "tax = 1 2"                             => "2:9: expected a name"
  `title "a" title "b"`                   => "2:11: there's already a title"
  "round up to the euro round up to the cent" => "2:22: the tax is only rounded once"
  "round to the nearest ten"              => "2:6: expected `to the nearest`, `down to the` or `up to the`, and `euro` or `cent`"
  `household "A": shares = 2`             => "2:1: there's already a household of this name"
  `household "B"`                         => "2:1: every household needs the same facts as the first: shares"
  `household "B": shares = 1, shares = 2` => "2:1: every household needs the same facts as the first: shares"
  `tax = 1 household "B"`                 => "2:9: households go above the rules"
  "brackets b tax = 1"                    => "2:12: expected a number"
  "brackets b 11 above 5"                 => "2:12: a rate needs a % sign"
  "brackets b\n1% above 5\n2% above 5"    => "4:1: each threshold has to be higher than the one before"
  "tax = {"(".repeat(5_000)}"             => "2:1007: this is nested too deeply"
}

test "there has to be a household" {
  expect mistake_in("") == "1:1: there's no household"
  expect mistake_in("tax = 1") == "1:1: name a household above the first rule"
}
