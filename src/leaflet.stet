// Writes the leaflet, as plain text.
import unicode
import ./contents { Refund, gather }
import ./formula { Formula }
import ./fraction { grouped }
import ./jumps { Jump }
import ./losses { Loss }
import ./rounding { Rounding }
import ./rulebook { Rulebook }
import ./rules { Rule }
import ./section { Section }
import ./tax_table { TaxTable }
import ./worked_examples { Boundary, Example }

pub fn write(book: Rulebook) -> Text {
  contents = gather(book, section_text)
  var top = instructions(contents.rounding)
  if contents.refund is some(refund) { top.add(note_on_refunds(refund)) }
  var parts: List<Text> = [heading(book.title else "Tax ready reckoner", "="), top]
  parts.append(contents.households)
  parts.join("\n")
}

fn instructions(rounding: Rounding) -> Text {
  """
    Find the band for your income in whole euros, and work out its formula without rounding.
    Then round the result {rounding.direction.words} {rounding.coin.name}.{if rounding.direction is :nearest { " A half goes up." } else { "" }}

    """
}

fn note_on_refunds(refund: Refund) -> Text {
  "A result below zero is a refund, and is rounded like this: "
    + "{refund.amount.money()} becomes {refund.rounded.money()}.\n"
}

fn section_text(name: Str, section: Section) -> Text {
  var parts: List<Text> = [
    heading(name, "-"),
    band_table(section.table),
    note_on_jumps(section.jumps),
    note_on_losses(section.losses),
  ]
  for boundary in section.boundaries { parts.push(worked_examples(boundary, section.rules)) }

  parts.join("\n")
}

fn heading(text: Str, underline: Str) -> Text {
  "{text}\n{underline.repeat(unicode.display_width(text))}\n"
}

fn band_table(table: TaxTable) -> Text {
  var rows: List<List<Text>> = [["Income from", "to", "Tax"]]
  for band in table.bands {
    last = if band.span.last is some(last) { grouped(last) } else { "and up" }
    rows.push([grouped(band.span.first), last, formula_text(band.formula, "income")])
  }

  unicode.format_table(rows, [:right, :right, :left])
}

fn formula_text(formula: Formula, income: Str) -> Text {
  formula.text(income, rate => rate.text(), amount => amount.money())
}

fn note_on_jumps(jumps: [Jump]) -> Text {
  lines = jumps.map(jump => {
    "From an income of {grouped(jump.income)} to {grouped(jump.next_income())}, the tax "
      + "{if jump.is_drop() { "drops" } else { "rises" }} by {jump.size.money()}, "
      + "from {jump.before.money()} to {jump.after.money()}."
  })

  note("Sudden jumps in the tax", lines)
}

fn note_on_losses(losses: [Loss]) -> Text {
  lines = losses.map(loss => "{loss_text(loss)}\n  {recovery_text(loss)}")
  note("Where earning more leaves less", lines)
}

fn loss_text(loss: Loss) -> Text {
  start = "From an income of {grouped(loss.start.income)}"
  before = loss.start.left.money()
  cause = "each extra euro is taxed at {loss.rate.in_percent().text()}%"
  end = loss.end else return "{start} up, {cause}, and what's left keeps falling from {before}."

  fall = "what's left falls from {before} to {end.left.money()}"
  if loss.is_one_euro() {
    "{start} to {grouped(end.income)}, {fall}."
  } else {
    "{start} to {grouped(end.income)}, {cause}, and {fall}."
  }
}

fn recovery_text(loss: Loss) -> Text {
  recovery = loss.recovery else return "No higher income makes up for that."
  "It takes an income of {grouped(recovery)} to make up for that."
}

fn note(title: Str, lines: [Text]) -> Text {
  if lines.is_empty() { "{title}: none\n" } else { "{title}\n{indented(lines.join("\n"))}" }
}

fn worked_examples(boundary: Boundary, rules: [Rule]) -> Text {
  (below, above) = (boundary.below, boundary.above)
  var rows: List<List<Text>> = [
    ["By the rules:", "income", grouped(below.income), grouped(above.income)],
  ]
  for at, rule in rules {
    rows.push(["", rule.name, below.amounts[at].money(), above.amounts[at].money()])
  }

  "Worked examples at {grouped(below.income)} and {grouped(above.income)}\n"
    + indented(unicode.format_table(rows, []))
    + "  By the table:  {calculation(below)}\n"
    + "                 {calculation(above)}\n"
}

fn calculation(example: Example) -> Text {
  income = grouped(example.income)
  working = if example.formula.is_fixed() {
    "{income} has the fixed amount {example.unrounded.money()}"
  } else {
    "{formula_text(example.formula, income)} = {example.unrounded.money()}"
  }

  "{working}, so the tax is {example.tax.money()}"
}

fn indented(text: Str) -> Text { text.lines().map(line => "  {line}\n").join("") }
