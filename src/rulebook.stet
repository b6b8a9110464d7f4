// Reads a whole rules file.
import scan { Scanner }
import ./expressions { Names, read_expression }
import ./labels { FixedRow, Labels, Row, Show, Unit }
import ./rounding { Coin, Direction, Rounding }
import ./rules { Bracket, Rule }
import ./tokens { eat_word, expect_word, is_at_number, peek_word, read_number, read_quoted }

pub data Rulebook {
  title: Text? = none,
  rounding: Rounding = Rounding {},
  households: List<Household> = [],
  rules: List<Rule> = [],
  labels: Labels = Labels {},
}

// A fact, such as `shares = 2.5`, is a rule that only this household has. Every household has the
// same facts in the same order, and they come before the common rules.
pub data Household { name: Text, facts: List<Rule> }

pub fn Rulebook.rules_for(self, household: Household) -> List<Rule> { household.facts + @rules }

const keywords: List<Text> = [
  "title", "round", "household", "brackets", "above", "income", "min", "max", "if", "then", "else",
  "and", "or",
]

// Each bracket takes a level of the stack when its scale is applied.
const max_brackets = 50_000

// The result has at least one household, and its last rule is the tax.
pub fn parse(text: Str) -> Rulebook {
  plain = with_plain_spacing(text.trim_prefix("\u{feff}"))
  var reader = Reader {
    input: scan.new(plain, scan.Comments { line: "#" }),
    lines: scan.LineIndex.new(plain),
  }

  while reader.input.skip_to_token() is not none {
    reader.read_statement() catch TooDeep {} {
      fail reader.input.error("this is nested too deeply")
    }
  }

  if reader.book.households.is_empty() { fail reader.input.error("there's no household") }
  if reader.book.rules.last()?.name != "tax" {
    fail reader.input.error("the last rule has to be `tax = ...`")
  }

  // This has to wait for the end, since a later `show` can free the label of `income` or `tax`.
  if reader.book.labels.find_clash() is some(show) {
    fail reader.input.error_at(show.offset, "another row has the label \"{show.row.label}\"")
  }

  reader.book
}

// The scanner only knows ASCII spaces, and only ends a comment at a line feed.
fn with_plain_spacing(text: Str) -> Text {
  var plain = ""
  for character in text.replace("\r\n", "\n").chars {
    plain.push_char(match character {
      // French documents put no-break, figure and thin spaces in numbers, and before % and `:`.
      '\u{a0}' | '\u{202f}' | '\u{2007}' | '\u{2009}' => ' '
      '\r' | '\u{b}' | '\u{c}' | '\u{85}' | '\u{2028}' | '\u{2029}' => '\n'
      else => character
    })
  }

  plain
}

type Reader {
  input: Scanner,
  lines: scan.LineIndex,
  book: Rulebook = Rulebook {},
  names: Names = Map(),
  has_read_rounding: Bool = false,
}

fn Reader.read_statement(edit self) {
  start = @input.offset()
  if eat_word(edit @input, "title") {
    if @book.title is not none { fail @input.error_at(start, "there's already a title") }
    @book.title = read_quoted(edit @input)
  } else if eat_word(edit @input, "round") {
    if @has_read_rounding { fail @input.error_at(start, "the tax is only rounded once") }
    @book.rounding = read_rounding(edit @input)
    @has_read_rounding = true
  } else if eat_word(edit @input, "household") {
    @read_household(start)
  } else if eat_word(edit @input, "brackets") {
    name = @read_new_name()
    @names[name] = :brackets(read_brackets(edit @input))
  } else if is_at_show(@input) {
    @read_show(start)
  } else {
    @read_rule()
  }
}

// `show` isn't a keyword, so `show = ...` is a rule.
fn is_at_show(input: Scanner) -> Bool {
  var ahead = copy input
  eat_word(edit ahead, "show") and not ahead.eat_token("=")
}

// Reads a line such as `show rebate in euros as "Réduction"`.
fn Reader.read_show(edit self, start: Size) {
  expect_word(edit @input, "show")
  name = peek_word(edit @input)
  if name.is_empty() { fail @input.error("expected a name") }
  if name != "income" and @names.get(name) is not some(:rule(_)) {
    fail @input.error_at(start, "`{name}` isn't `income`, or a fact or a rule above this `show`")
  }

  if @book.labels.shows.has(name) { fail @input.error_at(start, "`{name}` is already shown") }
  expect_word(edit @input, name)
  unit = read_unit(edit @input)
  if unit is :percent and FixedRow.from_name(name) is not none {
    fail @input.error_at(start, "`{name}` is always money, so it can't be in percent")
  }

  expect_word(edit @input, "as")
  label = read_quoted(edit @input)
  @book.labels.shows[name] = Show { row: Row { label, unit }, offset: start }
}

fn read_unit(edit input: Scanner) -> Unit {
  if not eat_word(edit input, "in") { return :plain }
  if eat_word(edit input, "euros") { return :euros }
  if eat_word(edit input, "percent") { return :percent }
  fail input.error("expected `euros` or `percent`")
}

fn read_rounding(edit input: Scanner) -> Rounding {
  for direction in Direction.all {
    for coin in Coin.all {
      var attempt = copy input
      if "{direction.words} {coin.name}".words().all(word => eat_word(edit attempt, word)) {
        input = attempt
        return Rounding { direction, coin }
      }
    }
  }

  fail input.error("expected `to the nearest`, `down to the` or `up to the`, and `euro` or `cent`")
}

fn Reader.read_household(edit self, start: Size) {
  if not @book.rules.is_empty() { fail @input.error_at(start, "households go above the rules") }
  name = read_quoted(edit @input)
  if @book.households.any(other => other.name == name) {
    fail @input.error_at(start, "there's already a household of this name")
  }

  var facts = List<Rule>()
  while @input.eat_token(if facts.is_empty() { ":" } else { "," }) {
    facts.push(@read_fact(facts.size))
  }

  if @book.households.first() is some(first) {
    expected = first.facts.map(fact => fact.name)
    if facts.map(fact => fact.name).sorted() != expected.sorted() {
      fail @input.error_at(
        start,
        "every household needs the same facts as the first: {if expected.is_empty() { "none" } else { expected.join(", ") }}",
      )
    }

    facts.sort_by(fact => expected.find(fact.name) else panic("the names are the same"))
  }

  @book.households.push(Household { name, facts })
}

// The first household's facts define their names.
fn Reader.read_fact(edit self, position: Size) -> Rule {
  is_first = @book.households.is_empty()
  name = if is_first { @read_new_name() } else { @read_name() }
  if is_first { @names[name] = :rule(position) }
  line = @lines.line_at(@input.offset())
  @input.expect_token("=")
  Rule { name, line, expression: :number(read_number(edit @input)) }
}

// Reads rows such as `11% above 11 294`.
fn read_brackets(edit input: Scanner) -> List<Bracket> {
  var brackets = List<Bracket>()
  while is_at_number(edit input) or brackets.is_empty() {
    start = input.offset()
    if brackets.size == max_brackets {
      fail input.error("there are too many brackets, so split them into several scales")
    }

    rate = read_number(edit input)
    if not input.text_since(start).ends_with("%") {
      fail input.error_at(start, "a rate needs a % sign")
    }

    expect_word(edit input, "above")
    threshold = read_number(edit input)
    if brackets.last() is some(previous) and not previous.threshold.is_below(threshold) {
      fail input.error_at(start, "each threshold has to be higher than the one before")
    }

    brackets.push(Bracket { threshold, rate })
  }

  brackets
}

fn Reader.read_rule(edit self) {
  start = @input.offset()
  name = @read_new_name()
  @input.expect_token("=")
  fact_count = @book.households.first()?.facts.size
    else fail @input.error_at(start, "name a household above the first rule")
  expression = read_expression(edit @input, @names)
  @names[name] = :rule(fact_count + @book.rules.size)
  @book.rules.push(Rule { name, line: @lines.line_at(start), expression })
}

fn Reader.read_new_name(edit self) -> Text {
  name = peek_word(edit @input)
  if @names.has(name) { fail @input.error("`{name}` is already defined") }
  @read_name()
}

fn Reader.read_name(edit self) -> Text {
  name = peek_word(edit @input)
  if name.is_empty() { fail @input.error("expected a name") }
  if keywords.has(name) {
    fail @input.error("`{name}` is a keyword, so it can't be a name")
  }

  expect_word(edit @input, name)
  name
}
