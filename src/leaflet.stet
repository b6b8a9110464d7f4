// Writes the leaflet, as plain text.
import big { Integer }
import unicode
import ./contents { Refund, gather }
import ./formula { Formula }
import ./fraction { grouped }
import ./jumps { Jump }
import ./rounding { Rounding }
import ./rulebook { Rulebook }
import ./rules { Rule }
import ./section { Loss, Section }
import ./tax_table { TaxTable }
import ./worked_examples { Boundary, Example }

pub fn write(book: Rulebook) -> Text {
  contents = gather(book, section_text)
  var top = instructions(contents.rounding)
  if contents.refund is some(refund) { top.add(note_on_refunds(refund)) }
  var parts: List<Text> = [heading(book.title else "Tax ready reckoner", "="), top]
  parts.append(contents.households)
  parts.join("\n")
}

fn instructions(rounding: Rounding) -> Text {
  """
    Find the band for your income in whole euros, and work out its formula without rounding.
    Then round the result {rounding.direction.words} {rounding.coin.name}.{if rounding.direction is :nearest { " A half goes up." } else { "" }}

    """
}

fn note_on_refunds(refund: Refund) -> Text {
  "A result below zero is a refund, and is rounded like this: "
    + "{refund.amount.money()} becomes {refund.rounded.money()}.\n"
}

fn section_text(name: Str, section: Section) -> Text {
  rounding = section.table.rounding
  var parts: List<Text> = [
    heading(name, "-"),
    band_table(section.table),
    note_on_jumps(section.jumps, rounding),
    note_on_losses(section.losses, rounding),
  ]
  for boundary in section.boundaries {
    parts.push(worked_examples(boundary, section.rules, rounding))
  }

  parts.join("\n")
}

fn heading(text: Str, underline: Str) -> Text {
  "{text}\n{underline.repeat(unicode.display_width(text))}\n"
}

fn band_table(table: TaxTable) -> Text {
  var rows: List<List<Text>> = [["Income from", "to", "Tax"]]
  for band in table.bands {
    last = if band.span.last is some(last) { grouped(last) } else { "and up" }
    rows.push([grouped(band.span.first), last, formula_text(band.formula, "income")])
  }

  unicode.format_table(rows, [:right, :right, :left])
}

fn formula_text(formula: Formula, income: Str) -> Text {
  formula.text(income, rate => rate.text(), amount => amount.money())
}

fn note_on_jumps(jumps: [Jump], rounding: Rounding) -> Text {
  lines = jumps.map(jump => {
    change = jump.after.sub(jump.before)
    "From an income of {grouped(jump.income)} to {grouped(jump.income.add_int(1))}, the tax "
      + "{if change.negative { "drops" } else { "rises" }} by {money(change.abs(), rounding)}, "
      + "from {money(jump.before, rounding)} to {money(jump.after, rounding)}."
  })

  note("Sudden jumps in the tax", lines)
}

fn note_on_losses(losses: [Loss], rounding: Rounding) -> Text {
  lines = losses.map(loss => "{loss_text(loss, rounding)}\n  {recovery_text(loss)}")
  note("Where earning more leaves less", lines)
}

fn loss_text(loss: Loss, rounding: Rounding) -> Text {
  start = "From an income of {grouped(loss.start.income)}"
  before = money(loss.start.left, rounding)
  cause = "each extra euro is taxed at {loss.rate.in_percent().text()}%"
  end = loss.end else return "{start} up, {cause}, and what's left keeps falling from {before}."

  fall = "what's left falls from {before} to {money(end.left, rounding)}"
  if loss.is_one_euro() {
    "{start} to {grouped(end.income)}, {fall}."
  } else {
    "{start} to {grouped(end.income)}, {cause}, and {fall}."
  }
}

fn recovery_text(loss: Loss) -> Text {
  recovery = loss.recovery else return "No higher income makes up for that."
  "It takes an income of {grouped(recovery)} to make up for that."
}

fn note(title: Str, lines: [Text]) -> Text {
  if lines.is_empty() { "{title}: none\n" } else { "{title}\n{indented(lines.join("\n"))}" }
}

fn money(coins: Integer, rounding: Rounding) -> Text { rounding.in_euros(coins).money() }

fn worked_examples(boundary: Boundary, rules: [Rule], rounding: Rounding) -> Text {
  (below, above) = (boundary.below, boundary.above)
  var rows: List<List<Text>> = [
    ["By the rules:", "income", grouped(below.income), grouped(above.income)],
  ]
  for at, rule in rules {
    rows.push(["", rule.name, below.amounts[at].money(), above.amounts[at].money()])
  }

  "Worked examples at {grouped(below.income)} and {grouped(above.income)}\n"
    + indented(unicode.format_table(rows, []))
    + "  By the table:  {calculation(below, rounding)}\n"
    + "                 {calculation(above, rounding)}\n"
}

fn calculation(example: Example, rounding: Rounding) -> Text {
  income = grouped(example.income)
  exact = example.formula.at(example.income)
  working = if example.formula.is_fixed() {
    "{income} has the fixed amount {exact.money()}"
  } else {
    "{formula_text(example.formula, income)} = {exact.money()}"
  }

  "{working}, so the tax is {money(rounding.coins(exact), rounding)}"
}

fn indented(text: Str) -> Text { text.lines().map(line => "  {line}\n").join("") }
