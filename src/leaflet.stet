// Writes the leaflet, as plain text.
import big { Integer }
import unicode
import ./collapse { NoFormula }
import ./formula { Formula }
import ./fraction { Fraction, grouped }
import ./jumps { find_jumps }
import ./losses { find_losses }
import ./recovery { recovery_from }
import ./refunds { find_refund }
import ./rounding { Rounding }
import ./rulebook { Household, Rulebook }
import ./rules { Rule }
import ./span { Span }
import ./tax_table { TaxTable }
import ./worked_examples { Boundary, Example, at_boundaries }

// The rules can't be made into a table for this household.
pub data NoTable { household: Text, cause: NoFormula }

// A household's part of the leaflet.
data Section { text: Text, has_refund: Bool }

pub fn write(book: Rulebook) -> Text {
  rounding = book.rounding else Rounding {}
  var sections = List<Section>()
  for household in book.households {
    section = household_section(book, household, rounding) catch cause {
      fail NoTable { household: household.name, cause }
    }

    sections.push(section)
  }

  var top = instructions(rounding)
  if sections.any(section => section.has_refund) { top.add(note_on_refunds(rounding)) }
  var parts: List<Text> = [heading(book.title else "Tax ready reckoner", "="), top]
  for section in take sections { parts.push(take section.text) }
  parts.join("\n")
}

fn instructions(rounding: Rounding) -> Text {
  """
    Find the band for your income in whole euros, and work out its formula without rounding.
    Then round the result {rounding.direction.words} {rounding.coin.name}.{if rounding.direction is :nearest { " A half goes up." } else { "" }}

    """
}

// The example is halfway between two coins, and goes through the same rounding as the tax.
fn note_on_refunds(rounding: Rounding) -> Text {
  thousandths = match rounding.coin {
    :euro => -12_500
    :cent => -12_505
  }

  example = Fraction {
    numerator: Integer.from_int(thousandths),
    denominator: Integer.from_int(1_000),
  }

  "A result below zero is a refund, and is rounded like this: "
    + "{example.money()} becomes {money(rounding.coins(example), rounding)}.\n"
}

fn household_section(book: Rulebook, household: Household, rounding: Rounding) -> Section {
  rules = book.rules_for(household)
  table = TaxTable.new(rules, rounding)
  var parts: List<Text> = [
    heading(household.name, "-"),
    band_table(table),
    note_on_jumps(table),
    note_on_losses(table),
  ]
  for boundary in at_boundaries(table, rules) {
    parts.push(worked_examples(boundary, rules, rounding))
  }

  Section { text: parts.join("\n"), has_refund: find_refund(table) is not none }
}

fn heading(text: Str, underline: Str) -> Text {
  "{text}\n{underline.repeat(unicode.display_width(text))}\n"
}

fn band_table(table: TaxTable) -> Text {
  var rows: List<List<Text>> = [["Income from", "to", "Tax"]]
  for band in table.bands {
    last = if band.span.last is some(last) { grouped(last) } else { "and up" }
    rows.push([grouped(band.span.first), last, formula_text(band.formula, "income")])
  }

  unicode.format_table(rows, [:right, :right, :left])
}

// Writes the formula exactly, with `income` in the income's place.
fn formula_text(formula: Formula, income: Str) -> Text {
  (rate, deduction) = (formula.rate(), formula.deduction())
  addition = deduction.negated()
  if rate.is_zero() { return addition.money() }
  if rate.is_negative() and deduction.is_negative() {
    return "{addition.money()} - {income} × {rate.negated().text()}"
  }

  product = "{income} × {rate.text()}"
  if deduction.is_zero() { return product }
  if deduction.is_negative() {
    "{product} + {addition.money()}"
  } else {
    "{product} - {deduction.money()}"
  }
}

fn note_on_jumps(table: TaxTable) -> Text {
  lines = find_jumps(table).map(jump => {
    change = jump.after.sub(jump.before)
    "From an income of {grouped(jump.income)} to {grouped(jump.income.add_int(1))}, the tax "
      + "{if change.negative { "drops" } else { "rises" }} by {money(change.abs(), table.rounding)}, "
      + "from {money(jump.before, table.rounding)} to {money(jump.after, table.rounding)}."
  })

  note("Sudden jumps in the tax", lines)
}

fn note_on_losses(table: TaxTable) -> Text {
  lines =
    find_losses(table).map(span => "{loss_text(table, span)}\n  {recovery_text(table, span.first)}")
  note("Where earning more leaves less", lines)
}

fn loss_text(table: TaxTable, span: Span) -> Text {
  start = "From an income of {grouped(span.first)}"
  before = money(table.left(span.first), table.rounding)
  rate = table.band_for(span.first).formula.rate()
  cause = "each extra euro is taxed at {Fraction { ..rate, numerator: rate.numerator.mul_int(100) }.text()}%"
  last = span.last else return "{start} up, {cause}, and what's left keeps falling from {before}."

  end = last.add_int(1)
  fall = "what's left falls from {before} to {money(table.left(end), table.rounding)}"
  if span.is_one_income() {
    "{start} to {grouped(end)}, {fall}."
  } else {
    "{start} to {grouped(end)}, {cause}, and {fall}."
  }
}

fn recovery_text(table: TaxTable, income: Integer) -> Text {
  recovery = recovery_from(table, income) else return "No higher income makes up for that."
  "It takes an income of {grouped(recovery)} to make up for that."
}

fn note(title: Str, lines: [Text]) -> Text {
  if lines.is_empty() { "{title}: none\n" } else { "{title}\n{indented(lines.join("\n"))}" }
}

fn money(coins: Integer, rounding: Rounding) -> Text { rounding.in_euros(coins).money() }

fn worked_examples(boundary: Boundary, rules: [Rule], rounding: Rounding) -> Text {
  (below, above) = (boundary.below, boundary.above)
  var rows: List<List<Text>> = [
    ["By the rules:", "income", grouped(below.income), grouped(above.income)],
  ]
  for at, rule in rules {
    rows.push(["", rule.name, below.amounts[at].money(), above.amounts[at].money()])
  }

  "Worked examples at {grouped(below.income)} and {grouped(above.income)}\n"
    + indented(unicode.format_table(rows, []))
    + "  By the table:  {calculation(below, rounding)}\n"
    + "                 {calculation(above, rounding)}\n"
}

fn calculation(example: Example, rounding: Rounding) -> Text {
  income = grouped(example.income)
  exact = example.formula.at(example.income)
  working = if example.formula.is_fixed() {
    "{income} has the fixed amount {exact.money()}"
  } else {
    "{formula_text(example.formula, income)} = {exact.money()}"
  }

  "{working}, so the tax is {money(rounding.coins(exact), rounding)}"
}

fn indented(text: Str) -> Text { text.lines().map(line => "  {line}\n").join("") }
