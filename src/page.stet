// Writes the public edition of the leaflet, as one web page in French.
//
// It's built as Html, which escapes whatever is put in it, so the writer's words can't be markup.
import big { Integer }
import markup
import ./formula { Formula }
import ./french { euros, no_break }
import ./rounding { Rounding }
import ./rulebook { Rulebook }
import ./section { Section }
import ./tax_table { TaxTable }

const style: Html = embed "style.html"

pub fn write(book: Rulebook) -> Text {
  rounding = book.rounding else Rounding {}
  var tables = List<Html>(), has_refund = false
  for household in book.households {
    section = Section.new(book, household, rounding)
    tables.push("<h2>{household.name}</h2>\n{band_table(section.table)}")
    has_refund = has_refund or section.has_refund
  }

  var top = List<Html>()
  if book.labels.shows.get("income") is some(show) {
    top.push("<p>Revenu à retenir{no_break}: {show.row.label}</p>\n")
  }

  top.push(instructions(rounding))
  if has_refund { top.push(note_on_refunds(rounding)) }
  page = document(book.title else "Barème de l’impôt", "{top}{tables}")

  // Html escapes apostrophes too, but they have to stay as they were typed. That's safe as long as
  // the writer's words are never put in an attribute.
  page.text().replace("&#39;", "'")
}

fn document(title: Str, body: Html) -> Html {
  """
    <!DOCTYPE html>
    <html lang="fr">
    <head>
    <meta charset="utf-8">
    <meta name="viewport" content="width=device-width, initial-scale=1">
    <title>{title}</title>
    {style}</head>
    <body>
    <h1>{title}</h1>
    {body}</body>
    </html>

    """
}

fn instructions(rounding: Rounding) -> Html {
  coin = match rounding.coin {
    :euro => "à l’euro"
    :cent => "au centime"
  }

  direction = match rounding.direction {
    :nearest => "le plus proche. À mi-chemin, arrondissez au-dessus"
    :down => "inférieur"
    :up => "supérieur"
  }

  """
    <p>Cherchez la tranche de votre revenu en euros entiers, et calculez sa formule sans arrondir.</p>
    <p>Arrondissez ensuite le résultat {coin} {direction}.</p>

    """
}

fn note_on_refunds(rounding: Rounding) -> Html {
  example = rounding.halfway_refund()
  change = "{french.money(example)} devient {money(rounding.coins(example), rounding)}"
  "<p>Un résultat négatif est un remboursement, et s’arrondit ainsi{no_break}: {change}.</p>\n"
}

fn band_table(table: TaxTable) -> Html {
  var rows = List<Html>()
  for band in table.bands {
    last = if band.span.last is some(last) { euros(last) } else { "et plus" }
    formula = formula_text(band.formula, "revenu")
    rows.push("<tr><td>{euros(band.span.first)}</td><td>{last}</td><td>{formula}</td></tr>\n")
  }

  """
    <table class="bands">
    <tr><th>Revenu de</th><th>à</th><th>Impôt</th></tr>
    {rows}</table>

    """
}

fn formula_text(formula: Formula, income: Str) -> Text {
  formula.text(income, french.number, french.money)
}

fn money(coins: Integer, rounding: Rounding) -> Text { french.money(rounding.in_euros(coins)) }
