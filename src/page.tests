import ./rulebook { parse }

// Returns the page, with a `~` for each no-break space.
fn page_for(rules: Str) -> Text { write(parse(rules)).replace("\u{a0}", "~") }

// Returns what follows the first instruction, up to the first household.
fn instructions_for(rounding: Str, tax: Str) -> List<Text> {
  page = page_for("round {rounding} household \"A\" tax = {tax}")
  rest = page.cut_text("sans arrondir.</p>\n").1 else panic("no instructions")
  rest.cut_text("<h2>").0.lines().map(line => copy line.trim_prefix("<p>").trim_suffix("</p>"))
}

test "each rounding is told, and so is a refund's if there's one" {
  halves = "À mi-chemin, arrondissez au-dessus."
  for (rounding, words, example) in [
    ("to the nearest euro", "à l’euro le plus proche. {halves}", "-12,50~€ devient -12~€"),
    ("down to the euro", "à l’euro inférieur.", "-12,50~€ devient -13~€"),
    ("up to the euro", "à l’euro supérieur.", "-12,50~€ devient -12~€"),
    ("to the nearest cent", "au centime le plus proche. {halves}", "-12,505~€ devient -12,50~€"),
    ("down to the cent", "au centime inférieur.", "-12,505~€ devient -12,51~€"),
    ("up to the cent", "au centime supérieur.", "-12,505~€ devient -12,50~€"),
  ] {
    told = "Arrondissez ensuite le résultat {words}"
    expect instructions_for(rounding, "income") == [told]
    expect instructions_for(rounding, "income - 0.001")
      == [told, "Un résultat négatif est un remboursement, et s’arrondit ainsi~: {example}."]
  }
}

test "the income to look up is named only if it's shown" {
  expect page_for(`household "A" tax = 0`).contains("<h1>Barème de l’impôt</h1>\n<p>Cherchez ")
  expect page_for(`household "A" tax = 0 show income as "Revenu"`)
    .contains("</h1>\n<p>Revenu à retenir~: Revenu</p>\n<p>Cherchez ")
}

test "an apostrophe stays as it was typed" {
  expect page_for(`household "Parent d'un enfant : l’aîné &#39;" tax = 0`)
    .contains("<h2>Parent d'un enfant : l’aîné &amp;#39;</h2>")
}
