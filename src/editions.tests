// Reads the public page of made-up rules beside their English leaflet, line by line. The leaflet is
// itself compared with the model, in printed.tests.
import random
import ./exact { exact }
import ./leaflet
import ./page
import ./precision { Precision }
import ./reading {
  between, cells_in, figures, note_in, number, split_by_household, written_figures,
}
import ./rulebook { parse }
import ./samples { make_sample }

// The page's lines that haven't been read yet. A `~` is a no-break space, and a `|` parts two
// cells.
type Reader { lines: List<Text>, precision: Precision }

// Starts at the first household.
fn Reader.new(source: Str, precision: Precision) -> Reader {
  var text = "", is_in_tag = false
  body = source.cut_text("<h2>").1 else panic("no household")
  for character in body.replace("><t", ">|<t").replace("\u{a0}", "~").chars {
    if character is '<' | '>' {
      is_in_tag = character == '<'
    } else if not is_in_tag {
      text.push_char(character)
    }
  }

  lines = text.lines().filter(line => not line.is_empty()).map(line => copy line.trim_prefix("|"))
  Reader { lines: lines.reversed(), precision }
}

fn Reader.next(edit self) -> Text { @lines.pop() else panic("the page ends too soon") }

fn in_french(figure: Str) -> Text {
  var french = ""
  for character in figure.chars {
    french.push_char(match character {
      ' ' => '~'
      '.' => ','
      else => character
    })
  }

  french
}

fn euros(figure: Str) -> Text { "{in_french(figure)}~€" }

// Translates an amount of money in a worked example. Formulas and notes never depend on the
// precision.
fn worked_amount(english: Str, precision: Precision) -> Text {
  if precision is :exact { return euros(english) }
  cents = number(english).times(exact(100)).plus(exact(1, 2)).floor()
  size = if cents < 0 { -cents } else { cents }
  decimals = if size % 100 == 0 { "" } else { ".{Int(size % 100).zero_pad(2)}" }
  whole = Int(size / 100).with_commas().replace(",", " ")
  euros("{if cents < 0 { "-" } else { "" }}{whole}{decimals}")
}

// Translates a band's formula, or the same with an income filled in.
fn formula(english: Str) -> Text {
  for sign in [" - ", " + "] {
    if english.cut_text(sign) is (a, some(b)) { return "{formula(a)}{sign}{formula(b)}" }
  }

  (income, some(rate)) = english.cut_text(" × ") else return euros(english)
  "{if income == "income" { "revenu" } else { euros(income) }} × {in_french(rate)}"
}

// Each `#` is a figure, and they're in the same order in both languages.
const sentences: List<(Text, Text)> = [
  (
    "From an income of # to #, the tax rises by #, from # to #.",
    "Quand le revenu passe de #~€ à #~€, l’impôt augmente de #~€~: il passe de #~€ à #~€.",
  ),
  (
    "From an income of # to #, the tax drops by #, from # to #.",
    "Quand le revenu passe de #~€ à #~€, l’impôt baisse de #~€~: il passe de #~€ à #~€.",
  ),
  (
    "From an income of # to #, what's left falls from # to #.",
    "Quand le revenu passe de #~€ à #~€, ce qui reste tombe de #~€ à #~€.",
  ),
  (
    "From an income of # to #, each extra euro is taxed at #%, and what's left falls from # to #.",
    "Quand le revenu passe de #~€ à #~€, chaque euro en plus est imposé à #~%, et ce qui reste tombe de #~€ à #~€.",
  ),
  (
    "From an income of # up, each extra euro is taxed at #%, and what's left keeps falling from #.",
    "À partir d’un revenu de #~€, chaque euro en plus est imposé à #~%, et ce qui reste ne cesse de baisser depuis #~€.",
  ),
  (
    "It takes an income of # to make up for that.",
    "Il faut un revenu de #~€ pour compenser cette perte.",
  ),
  ("No higher income makes up for that.", "Aucun revenu plus élevé ne compense cette perte."),
]

fn sentence(line: Str) -> Text {
  for (english, french) in sentences {
    found = written_figures(line, english) else continue
    words = french.split('#').list()
    var translated = copy words[0]
    for at, figure in found { translated.add(in_french(figure) + words[at + 1]) }
    return translated
  }

  panic("unknown sentence: {line}")
}

fn calculation(line: Str, income: Str, precision: Precision) -> Text {
  (working, some(tax)) = line.cut_text(", so the tax is ") else panic("unclear example: {line}")
  french = if working.cut_text(" = ") is (product, some(amount)) {
    shown = worked_amount(amount, precision)
    "{formula(product)} {if shown == euros(amount) { "=" } else { "≈" }} {shown}"
  } else {
    "le montant fixe de {formula(working.trim_prefix("{income} has the fixed amount "))}"
  }

  kind = if tax.starts_with("-") { "remboursement" } else { "impôt" }
  "Pour {euros(income)}, le barème donne {french}, soit un {kind} de {euros(tax.trim_prefix("-"))}."
}

fn Reader.check_table_and_notes(edit self, english: Str) {
  expect @next() == "Revenu de|à|Impôt"
  for line in between(english, "  Tax\n", "\n\n").lines() {
    cells = cells_in(line)
    last = if cells[1] == "and up" { "et plus" } else { euros(cells[1]) }
    expect @next() == "{euros(cells[0])}|{last}|{formula(cells[2])}"
  }

  jumps = note_in(english, "Sudden jumps in the tax")
  if not jumps.is_empty() { expect @next() == "Sauts de l’impôt" }
  for jump in jumps { expect @next() == sentence(jump) }

  losses = note_in(english, "Where earning more leaves less")
  if not losses.is_empty() { expect @next() == "Quand gagner plus laisse moins" }
  for loss in losses.chunks(2) { expect @next() == "{sentence(loss[0])} {sentence(loss[1])}" }
}

// The unit of each name that's shown, as its `show` has it. Its label is "Case" and the name.
type Units = Map<Text, Text>

fn Reader.check_example(edit self, english: Str, units: Units) {
  lines = english.trim().lines()
  rows = lines[1..lines.size - 2].map(line => cells_in(line.trim_prefix("  By the rules:")))
  for cells in rows {
    name = cells[0]
    if name == "income" or name == "tax" {
      default = if name == "income" { "Revenu" } else { "Impôt avant arrondi" }
      label = if units.has(name) { "Case {name}" } else { default }
      (lower, upper) = (worked_amount(cells[1], @precision), worked_amount(cells[2], @precision))
      expect @next() == "{label}|{lower}|{upper}"
    } else if units.get(name) is some(unit) {
      row = @next()
      [label, lower, upper] = row.split('|').list() else panic("unclear row: {row}")
      expect label == "Case {name}"
      check_cell(lower, cells[1], unit, @precision)
      check_cell(upper, cells[2], unit, @precision)
    }
  }

  for side, line in lines.last_items(2) {
    working = line.trim_prefix("  By the table:").trim()
    expect @next() == calculation(working, rows[0][1 + side], @precision)
  }
}

fn check_cell(french: Str, english: Str, unit: Str, precision: Precision) {
  plain = french.replace("~", "").replace(",", ".")
  match unit {
    "in euros" => expect french == worked_amount(english, precision)
    "in percent" => expect figures(plain, "#%") == [number(english).times(exact(100))]
    else => expect number(plain) == number(english)
  }
}

fn check_page(seed: u64, precision: Precision) {
  sample = make_sample(seed)
  var rng = random.new(seed), names = sample.households[0].rules.map(rule => rule.0)
  names.push("income")
  rng.shuffle(edit names)
  var rules = copy sample.text, units = Units()
  for name in names[..rng.below(names.size + 1)] {
    units[name] = ["", "in euros", "in percent"][
      rng.below(if name == "income" or name == "tax" { 2 } else { 3 })
    ]
    rules.add("show {name} {units[name]} as \"Case {name}\"\n")
  }

  (english, french) = (leaflet.write(parse(rules)), page.write(parse(rules), precision))
  expect english == leaflet.write(parse(sample.text))
  expect french.count("Un résultat négatif") == english.count("A result below zero")
  expect english.contains("refund") or not french.contains("remboursement")

  (_, sections) = split_by_household(english)
  var reader = Reader.new(french, precision)
  for at, household in sample.households {
    expect reader.next() == household.name
    reader.check_table_and_notes(sections[at].text)
  }

  if english.contains("Worked examples") { expect reader.next() == "Exemples de calcul" }
  for at, household in sample.households {
    examples = sections[at].text.split_text("\nWorked examples at ").list()
    if examples.size > 1 { expect reader.next() == household.name }
    for example in examples[1..] { reader.check_example(example, units) }
  }

  expect reader.lines == []
}

test "the page has all of the English leaflet's figures, and no others" (seed: u64) {
  check_page(seed, :exact)
}

test "in cents, the worked amounts are rounded, and all the other figures are the same" (
  seed: u64,
) {
  check_page(seed, :cents)
}
