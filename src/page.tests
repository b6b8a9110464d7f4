import html
import ./helpers { file_for }
import ./reading { between }
import ./rulebook { parse }

// Returns the page, with a `~` for each no-break space.
fn page_for(file: Str, precision: Precision = :exact) -> Text {
  write(parse(file), precision).replace("\u{a0}", "~")
}

// Returns what follows the first instruction, up to the first household.
fn instructions_for(rounding: Str, tax: Str) -> List<Text> {
  page = page_for(file_for(tax, rounding))
  rest = page.cut_text("sans arrondir.</p>\n").1 else panic("no instructions")
  rest.cut_text("<h2>").0.lines().map(line => copy line.trim_prefix("<p>").trim_suffix("</p>"))
}

test "each rounding is told, and so is a refund's if there's one" {
  halves = "À mi-chemin, arrondissez au-dessus."
  for (rounding, words, example) in [
    ("to the nearest euro", "à l’euro le plus proche. {halves}", "-12,50~€ devient -12~€"),
    ("down to the euro", "à l’euro inférieur.", "-12,50~€ devient -13~€"),
    ("up to the euro", "à l’euro supérieur.", "-12,50~€ devient -12~€"),
    ("to the nearest cent", "au centime le plus proche. {halves}", "-12,505~€ devient -12,50~€"),
    ("down to the cent", "au centime inférieur.", "-12,505~€ devient -12,51~€"),
    ("up to the cent", "au centime supérieur.", "-12,505~€ devient -12,50~€"),
  ] {
    told = "Arrondissez ensuite le résultat {words}"
    expect instructions_for(rounding, "income") == [told]
    expect instructions_for(rounding, "income - 0.001")
      == [told, "Un résultat négatif est un remboursement, et s’arrondit ainsi~: {example}."]
  }
}

test "the income to look up is named only if it's shown" {
  expect page_for(file_for("0")).contains("<h1>Barème de l’impôt</h1>\n<p>Cherchez ")
  expect page_for(`household "A" tax = 0 show income as "Revenu"`)
    .contains("</h1>\n<p>Revenu à retenir~: Revenu</p>\n<p>Cherchez ")
}

test "an apostrophe stays as it was typed" {
  expect page_for(`household "Parent d'un enfant : l’aîné &#39;" tax = 0`)
    .contains("<h2>Parent d'un enfant : l’aîné &amp;#39;</h2>")
}

test "a note with nothing to report is left out" {
  expect not page_for(file_for("income")).contains("<h3>")
  with_a_drop = page_for(file_for("if income <= 7 then 1 500 else 2"))
  expect with_a_drop.contains("Sauts") and not with_a_drop.contains("laisse moins")
  steep = page_for(file_for("2 * income"))
  expect steep.contains("laisse moins") and not steep.contains("Sauts")
}

test "the notes have rises, drops, single losses, stretches and endless stretches" {
  tax = "(if income = 7 then 1 500 else 0) + 4 / 3 * min(10, max(0, income - 200)) + 2 * max(0, income - 1 000)"
  expect page_for(file_for(tax, "down to the cent")).contains("""
    </table>
    <h3>Sauts de l’impôt</h3>
    <ul>
    <li>Quand le revenu passe de 6~€ à 7~€, l’impôt augmente de 1~500~€~: il passe de 0~€ à 1~500~€.</li>
    <li>Quand le revenu passe de 7~€ à 8~€, l’impôt baisse de 1~500~€~: il passe de 1~500~€ à 0~€.</li>
    </ul>
    <h3>Quand gagner plus laisse moins</h3>
    <ul>
    <li>Quand le revenu passe de 6~€ à 7~€, ce qui reste tombe de 6~€ à -1~493~€. Il faut un revenu de 8~€ pour compenser cette perte.</li>
    <li>Quand le revenu passe de 200~€ à 201~€, ce qui reste tombe de 200~€ à 199,67~€. Il faut un revenu de 214~€ pour compenser cette perte.</li>
    <li>Quand le revenu passe de 201~€ à 210~€, chaque euro en plus est imposé à 400/3~%, et ce qui reste tombe de 199,67~€ à 196,67~€. Il faut un revenu de 213~€ pour compenser cette perte.</li>
    <li>Quand le revenu passe de 1~000~€ à 1~001~€, ce qui reste tombe de 986,67~€ à 985,67~€. Aucun revenu plus élevé ne compense cette perte.</li>
    <li>À partir d’un revenu de 1~001~€, chaque euro en plus est imposé à 200~%, et ce qui reste ne cesse de baisser depuis 985,67~€. Aucun revenu plus élevé ne compense cette perte.</li>
    </ul>
    """)
}

test "a household with no boundary has no examples" {
  households = `household "A": n = 0 household "B": n = 1 household "C": n = 0`
  page = page_for("{households} tax = n * max(0, income - 5)")
  expect page.lines().filter(line => line.starts_with("<h2>") or line.starts_with("<h3>"))
    == ["<h2>A</h2>", "<h2>B</h2>", "<h2>C</h2>", "<h2>Exemples de calcul</h2>", "<h3>B</h3>"]
  expect not page_for("{households} tax = n * income").contains("Exemples")
}

// Returns how the example for a fixed amount ends.
fn ending_for(rounding: Str, amount: Str) -> Text {
  page = page_for(file_for("if income <= 5 then {amount} else 100", rounding))
  (page.cut_text(", soit ").1 else panic("no example")).cut_text("</li>").0
}

test ending_for {
  "to the nearest euro", "-0.5"  => "un impôt de 0~€."
  "to the nearest euro", "-0.51" => "un remboursement de 1~€."
  "up to the euro", "-0.99"      => "un impôt de 0~€."
  "down to the cent", "-0.001"   => "un remboursement de 0,01~€."
  "down to the cent", "0"        => "un impôt de 0~€."
  "up to the cent", "-1 234.5"   => "un remboursement de 1~234,50~€."
}

// The words are in the title, a household's name and each kind of label.
fn page_with(words: Str) -> Text {
  write(parse("""
    title "{words}"
    household "{words}": n = 1
    tax = max(0, income - 5)
    show income as "1{words}"  show n as "2{words}"  show tax as "3{words}"
    """))
}

// An HTML tokenizer has to find the same tags as with harmless words, and these words as text.
fn check_words(words: Str) {
  (page, harmless) = (page_with(words), page_with("WORDS"))
  expected: List<html.Token> = html.tokens(harmless).map(token => {
    if token is :text(text) { html.Token.text(text.replace("WORDS", words)) } else { token }
  })

  expect html.tokens(page) == expected
  escaped = words.replace("&", "&amp;").replace("<", "&lt;").replace(">", "&gt;")
  expect page == harmless.replace("WORDS", escaped)
}

const tempting: List<Text> = [
  "<",
  ">",
  "&",
  "'",
  "</title>",
  "<script>",
  "<!--",
  "-->",
  "&lt;",
  "&#39;",
  "#39;",
  "amp;",
  "\\",
  "\{title}",
  "1 234.5",
  "5 % : €",
  "revenu",
]

test "the writer's words are never markup, and are never restyled" (picks: List<u8>) {
  check_words("a" + picks.map(pick => tempting[Int(pick) % tempting.size]).join(""))
}

test "every character of the Latin alphabets can be in the writer's words" {
  var words = ""
  for code in 0x21..0x250 {
    character = Char.of(u32(code)) else panic("it's a character")
    if character != '"' and character != '\u{a0}' and not character.is_unsafe_to_print() {
      words.push_char(character)
    }
  }

  check_words(words)
}

// With 2 677,50 €, an income of 18 138 € would owe 220 €, and not 221 €.
test "in cents, a formula keeps all its digits, in the table and in a calculation" {
  tax = "if income < 18 138 then 0 else 0.159775 * income - 2 677.49885"
  page = page_for(file_for(tax, "to the nearest euro"), :cents)
  expect page.contains("<td>revenu × 0,159775 - 2~677,49885~€</td>")
  expect page.contains(" 18~138~€ × 0,159775 - 2~677,49885~€ ≈ 220,50~€, soit un impôt de 221~€.")
}

test "in cents, a fixed amount is exact in the table, and no tax is rounded twice" {
  tax = "if income <= 5 then 0.499 else income + 0.499"
  page = page_for(file_for(tax, "to the nearest euro"), :cents)
  expect page.contains("<td>0,499~€</td>") and page.contains("<td>revenu × 1 + 0,499~€</td>")
  expect page.contains(" le montant fixe de 0,499~€, soit un impôt de 0~€.")
  expect page.contains(" 6~€ × 1 + 0,499~€ ≈ 6,50~€, soit un impôt de 6~€.")

  thirds = page_for(file_for("if income <= 5 then 2/3 else 0", "down to the cent"), :cents)
  expect thirds.contains(" le montant fixe de 2/3~€, soit un impôt de 0,66~€.")
  expect thirds.contains("<th>Impôt avant arrondi</th><td>0,67~€</td>")
}

type Top = Int where -1_000_000 <= it <= 1_000_000
type Bottom = Int where 1 <= it <= 3_000

// Both bands have a fixed amount, or both have a rate, or there's one of each.
test "an example quotes its band's cell in the table, word for word" (
  amounts: [(Top, Bottom); 2],
  has_rate: [Bool; 2],
  precision: Precision,
) {
  taxes = List.filled_by(2, at => {
    "{amounts[at].0} / {amounts[at].1}{if has_rate[at] { " + income / 7" } else { "" }}"
  })

  // The two bands are too far apart to meet at the boundary.
  file = file_for("if income <= 5 then {taxes[0]} else 3 000 000 + {taxes[1]}")
  lines = page_for(file, precision).lines().map(line => copy line)
  rows = lines.filter(line => line.starts_with("<tr><td>"))
  examples = lines.filter(line => line.starts_with("<li>Pour "))
  expect rows.size == 2 and examples.size == 2
  for at, income in ["5~€", "6~€"] {
    cell = rows[at].split_text("<td>").list()[3].trim_suffix("</td></tr>")
    said = between(examples[at], "le barème donne ", ", soit ")
    if has_rate[at] {
      expect said.replace("≈", "=").cut_text(" = ").0 == cell.replace("revenu", income)
    } else {
      expect said == "le montant fixe de {cell}"
    }
  }
}

test "in cents, the line on refunds still rounds a half cent" {
  for (direction, rounded) in [
    ("to the nearest", "-12,50"),
    ("down to the", "-12,51"),
    ("up to the", "-12,50"),
  ] {
    expect page_for(file_for("-1", "{direction} cent"), :cents)
      .contains(": -12,505~€ devient {rounded}~€.")
  }
}
