import random
import ./helpers { mistake_in, tax_in }
import ./leaflet
import ./samples { make_sample }

const income_tax: [u8] = embed "../examples/income-tax.rules"

fn income_tax_on(household: Size, income: Int) -> Text {
  tax_in(income_tax.utf8_lossy(), household, income)
}

// These were worked out by hand.
test income_tax_on {
  0, 17_000  => "0"
  0, 20_000  => "518"    // 957.66, less a rebate of 439.65885
  0, 30_000  => "2 286"  // 1 925.33 + 360.90
  1, 60_000  => "4 572"
  2, 60_000  => "2 729"   // 2 872.98, less a rebate of 143.97655
  2, 100_000 => "13 054"  // 16 572.46 without the children, less the cap of 3 518
}

test "facts can be given in any order" {
  text = "household \"A\": a = 1, b = 2  household \"B\": b = 30, a = 4  tax = a - b"
  expect tax_in(text, 0, 0) == "-1" and tax_in(text, 1, 0) == "-26"
}

test "a file from a French word processor is read" {
  text = "\u{feff}round down to the cent\r\nhousehold \"A\"\u{a0}:a=1\u{202f}000\r\ntax = a / 3 * 2\u{a0}%\r\n"
  expect tax_in(text, 0, 0) == "6.66"
}

test "a figure from a typeset document is read" {
  scale = "brackets scale\n  11\u{2009}% above 11\u{2009}294\n"
  text = "household \"Single\"\n{scale}tax = min(scale(income), 1\u{2007}100)\n"
  expect tax_in(text, 0, 11_294) == "0" and tax_in(text, 0, 12_294) == "110"
  expect tax_in(text, 0, 30_000) == "1 100"
}

test "a comment ends at a word processor's line break" {
  line_break = each("\r", "\u{b}", "\u{2028}")
  scale = "brackets scale\n10% above 0  # the lower rate{line_break}30% above 1 000\n"
  expect tax_in("household \"A\"\n{scale}tax = scale(income)\n", 0, 2_000) == "400"
}

// These are all the ways to end a line that Unicode lists.
const line_endings: List<Text> = [
  "\n",
  "\r\n",
  "\r",
  "\u{b}",
  "\u{c}",
  "\u{85}",
  "\u{2028}",
  "\u{2029}",
]

test "comments and line endings change neither a leaflet nor a mistake's line" (seed: u64) {
  plain = make_sample(seed).text
  comments = ["", " ", "#", " # + 1", "# \"20% above 5\", à revoir # tax = 0"]
  var rng = random.new(seed), commented = ""
  for line in plain.lines() {
    commented.add(line + comments[rng.below(comments.size)])
    commented.add(line_endings[rng.below(line_endings.size)])
  }

  expect leaflet.write(parse(commented)) == leaflet.write(parse(plain))
  expect mistake_in("{commented}?") == "{plain.lines().size + 1}:1: expected a name"
}

// These are the spaces that typesetters put in figures: plain, no-break, figure, thin and narrow.
const spaces: List<Char> = [' ', '\u{a0}', '\u{2007}', '\u{2009}', '\u{202f}']

test "the kind of space never changes a leaflet, wherever it is" (seed: u64) {
  plain = "title \"A made-up tax\"\n{make_sample(seed).text.replace("%", " %")}"
  var rng = random.new(seed), typeset = ""
  for character in plain.chars {
    typeset.push_char(if character == ' ' { spaces[rng.below(spaces.size)] } else { character })
  }

  expect leaflet.write(parse(typeset)) == leaflet.write(parse(plain))
}

fn mistake_after_household(lines: Str) -> Text? {
  mistake_in("household \"A\": shares = 1\n{lines}")
}

test mistake_after_household {
  "tax = 1"                               => none
  ""                                      => "2:1: the last rule has to be `tax = ...`"
  "tax = 1\nrebate = 2"                   => "3:11: the last rule has to be `tax = ...`"
  "tax = tax"                             => "2:7: `tax` isn't defined above this rule"
  "shares = 2"                            => "2:1: `shares` is already defined"
  "income = 2"                            => "2:1: `income` is a keyword, so it can't be a name"
  "tax = 1 2"                             => "2:9: expected a name"
  `title "a" title "b"`                   => "2:11: there's already a title"
  "round up to the euro round up to the cent" => "2:22: the tax is only rounded once"
  "round to the nearest ten"              => "2:6: expected `to the nearest`, `down to the` or `up to the`, and `euro` or `cent`"
  `household "A": shares = 2`             => "2:1: there's already a household of this name"
  `household "B"`                         => "2:1: every household needs the same facts as the first: shares"
  `household "B": shares = 1, shares = 2` => "2:1: every household needs the same facts as the first: shares"
  `tax = 1 household "B"`                 => "2:9: households go above the rules"
  "brackets b tax = 1"                    => "2:12: expected a number"
  "brackets b 11 above 5"                 => "2:12: a rate needs a % sign"
  "brackets b\n1% above 5\n2% above 5"    => "4:1: each threshold has to be higher than the one before"
  "tax = {"(".repeat(5_000)}"             => "2:1007: this is nested too deeply"
}

test "there has to be a household" {
  expect mistake_in("") == "1:1: there's no household"
  expect mistake_in("tax = 1") == "1:1: name a household above the first rule"
}
