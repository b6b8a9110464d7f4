// Writes the public edition of the leaflet, as one web page in French.
//
// It's built as Html, which escapes whatever is put in it, so the writer's words can't be markup.
import big { Integer }
import markup
import ./contents { Refund, gather }
import ./formula { Formula }
import ./fraction { Fraction }
import ./french { euros, no_break }
import ./jumps { Jump }
import ./labels { Labels, Unit }
import ./losses { Loss }
import ./precision { Precision }
import ./rounding { Rounding }
import ./rulebook { Rulebook }
import ./rules { Rule }
import ./section { Section }
import ./tax_table { TaxTable }
import ./worked_examples { Boundary, Example }

const style: Html = embed "style.html"

// A household has two places on the page, since all the worked examples go last.
data Parts { table: Html, examples: Html? }

// Only the worked examples need the precision. Incomes and the notes' amounts are whole cents
// already, and the formulas and the line on refunds have to be exact.
pub fn write(book: Rulebook, precision: Precision = :exact) -> Text {
  contents = gather(book, (name, section) => Parts {
    table: table_with_notes(name, section),
    examples: examples_for(name, section, book.labels, precision),
  })

  var top = List<Html>()
  if book.labels.shows.get("income") is some(show) {
    top.push("<p>Revenu à retenir{no_break}: {show.row.label}</p>\n")
  }

  top.push(instructions(contents.rounding))
  if contents.refund is some(refund) { top.push(note_on_refunds(refund)) }
  var tables = List<Html>(), examples = List<Html>()
  for parts in take contents.households {
    tables.push(parts.table)
    if parts.examples is some(found) { examples.push(found) }
  }

  if not examples.is_empty() { examples.insert(0, "<h2>Exemples de calcul</h2>\n") }
  page = document(book.title else "Barème de l’impôt", "{top}{tables}{examples}")

  // Html escapes apostrophes too, but they have to stay as they were typed. That's safe as long as
  // the writer's words are never put in an attribute.
  page.text().replace("&#39;", "'")
}

fn document(title: Str, body: Html) -> Html {
  """
    <!DOCTYPE html>
    <html lang="fr">
    <head>
    <meta charset="utf-8">
    <meta name="viewport" content="width=device-width, initial-scale=1">
    <title>{title}</title>
    {style}</head>
    <body>
    <h1>{title}</h1>
    {body}</body>
    </html>

    """
}

fn instructions(rounding: Rounding) -> Html {
  coin = match rounding.coin {
    :euro => "à l’euro"
    :cent => "au centime"
  }

  direction = match rounding.direction {
    :nearest => "le plus proche. À mi-chemin, arrondissez au-dessus"
    :down => "inférieur"
    :up => "supérieur"
  }

  """
    <p>Cherchez la tranche de votre revenu en euros entiers, et calculez sa formule sans arrondir.</p>
    <p>Arrondissez ensuite le résultat {coin} {direction}.</p>

    """
}

// The example is halfway between two coins, so it would teach the wrong rounding if it lost a
// digit.
fn note_on_refunds(refund: Refund) -> Html {
  change = "{french.money(refund.amount)} devient {french.money(refund.rounded)}"
  "<p>Un résultat négatif est un remboursement, et s’arrondit ainsi{no_break}: {change}.</p>\n"
}

fn table_with_notes(name: Str, section: Section) -> Html {
  jumps = note("Sauts de l’impôt", section.jumps.map(jump_text))
  losses = note(
    "Quand gagner plus laisse moins",
    section.losses.map(loss => "{loss_text(loss)} {recovery_text(loss)}"),
  )
  "<h2>{name}</h2>\n{band_table(section.table)}{jumps}{losses}"
}

fn band_table(table: TaxTable) -> Html {
  var rows = List<Html>()
  for band in table.bands {
    last = if band.span.last is some(last) { euros(last) } else { "et plus" }
    formula = formula_text(band.formula, "revenu")
    rows.push("<tr><td>{euros(band.span.first)}</td><td>{last}</td><td>{formula}</td></tr>\n")
  }

  """
    <table class="bands">
    <tr><th>Revenu de</th><th>à</th><th>Impôt</th></tr>
    {rows}</table>

    """
}

// A formula is never rounded, even if it's just an amount, since readers work out their tax from
// it.
fn formula_text(formula: Formula, income: Str) -> Text {
  formula.text(income, french.number, french.money)
}

fn jump_text(jump: Jump) -> Text {
  verb = if jump.is_drop() { "baisse" } else { "augmente" }
  "{when_income_goes(jump.income, jump.next_income())}, "
    + "l’impôt {verb} de {french.money(jump.size)}{no_break}: "
    + "il passe de {french.money(jump.before)} à {french.money(jump.after)}."
}

fn loss_text(loss: Loss) -> Text {
  before = french.money(loss.start.left)
  cause = "chaque euro en plus est imposé à {french.percentage(loss.rate)}"
  end = loss.end
    else return "À partir d’un revenu de {euros(loss.start.income)}, {cause}, "
      + "et ce qui reste ne cesse de baisser depuis {before}."

  start = when_income_goes(loss.start.income, end.income)
  fall = "ce qui reste tombe de {before} à {french.money(end.left)}"
  if loss.is_one_euro() { "{start}, {fall}." } else { "{start}, {cause}, et {fall}." }
}

fn recovery_text(loss: Loss) -> Text {
  recovery = loss.recovery else return "Aucun revenu plus élevé ne compense cette perte."
  "Il faut un revenu de {euros(recovery)} pour compenser cette perte."
}

fn when_income_goes(from: Integer, to: Integer) -> Text {
  "Quand le revenu passe de {euros(from)} à {euros(to)}"
}

// Returns none if the household's table has no boundary.
fn examples_for(name: Str, section: Section, labels: Labels, precision: Precision) -> Html? {
  if section.boundaries.is_empty() { return none }
  examples = section.boundaries.map(boundary => {
    worked_examples(boundary, section.rules, labels, precision)
  })

  "<h3>{name}</h3>\n{examples}"
}

fn worked_examples(
  boundary: Boundary,
  rules: [Rule],
  labels: Labels,
  precision: Precision,
) -> Html {
  (below, above) = (boundary.below, boundary.above)
  var rows = List<Html>()
  for at, rule in rules {
    row = labels.row_for(rule.name) else continue
    lower = figure(below.amounts[at], row.unit, precision)
    upper = figure(above.amounts[at], row.unit, precision)
    rows.push("<tr><th>{row.label}</th><td>{lower}</td><td>{upper}</td></tr>\n")
  }

  """
    <table class="example">
    <tr><th>{labels.label_of(:income)}</th><th>{euros(below.income)}</th><th>{euros(above.income)}</th></tr>
    {rows}</table>
    {bullets([calculation(below, precision), calculation(above, precision)])}
    """
}

fn figure(amount: Fraction, unit: Unit, precision: Precision) -> Text {
  match unit {
    :plain => french.number(amount)
    :euros => french.money(precision.shown(amount))
    :percent => french.percentage(amount)
  }
}

fn calculation(example: Example, precision: Precision) -> Text {
  income = euros(example.income)
  formula = formula_text(example.formula, income)
  working = if example.formula.is_fixed() {
    "le montant fixe de {formula}"
  } else {
    sign = if precision.changes(example.unrounded) { "≈" } else { "=" }
    "{formula} {sign} {french.money(precision.shown(example.unrounded))}"
  }

  kind = if example.tax.is_negative() { "remboursement" } else { "impôt" }
  "Pour {income}, le barème donne {working}, soit un {kind} de {french.money(example.tax.abs())}."
}

fn note(title: Str, lines: [Text]) -> Html {
  if lines.is_empty() { "" } else { "<h3>{title}</h3>\n{bullets(lines)}" }
}

fn bullets(lines: [Text]) -> Html {
  var items = List<Html>()
  for line in lines { items.push("<li>{line}</li>\n") }
  "<ul>\n{items}</ul>\n"
}
