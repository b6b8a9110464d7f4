// The words, numbers and quoted names that a rules file is made of.
import big { Integer }
import scan { Scanner }
import system
import unicode
import ./fraction { Fraction }

const digits = ascii_set("0123456789")

// Returns the next word without consuming it. It's empty if something else comes next.
pub fn peek_word(edit input: Scanner) -> Text {
  if input.skip_to_token() is some(byte) and byte.is_digit() { return "" }
  unicode.split_prefix_where(input.rest, c => unicode.is_letter(c) or c.is_digit() or c == '_').0
}

pub fn eat_word(edit input: Scanner, word: Str) -> Bool {
  peek_word(edit input) == word and input.eat(word)
}

pub fn expect_word(edit input: Scanner, word: Str) {
  if not eat_word(edit input, word) { fail input.error("expected `{word}`") }
}

pub fn is_at_number(edit input: Scanner) -> Bool {
  input.skip_to_token() is some(byte) and byte.is_digit()
}

// Reads a number such as `11 294`, `2.5` or `45.25%`.
pub fn read_number(edit input: Scanner) -> Fraction {
  if not is_at_number(edit input) { fail input.error("expected a number") }
  start = input.offset()
  number = read_decimal(edit input)
  refuse_fraction_of_percent(input, start)
  if not input.eat_token("%") { return number }
  Fraction { ..number, denominator: number.denominator.mul_int(100) }
}

// Reads a number up to its last digit.
fn read_decimal(edit input: Scanner) -> Fraction {
  refuse_points_between_thousands(input)
  var written = copy input.eat_while(digits), places: Size = 0
  if written.size <= 3 {
    while starts_with_thousands(input.rest, " ") and input.eat(" ") {
      written.add(input.eat_while(digits))
    }
  }

  if input.eat(".") {
    decimals = input.eat_while(digits)
    if decimals.is_empty() { fail input.error("expected a digit after the decimal point") }
    written.add(decimals)
    places = decimals.size
  }

  // Otherwise `max(0,5 * x)` would be accepted, and not mean what a French writer meant by it.
  if input.rest.bytes is [',', next, ..] and next.is_digit() {
    fail input.error(
      "write numbers as in 1 234.5, and put a space after a comma between two numbers"
    )
  }

  Fraction {
    numerator: Integer.parse_decimal(written, system.no_limit) else panic("they're all digits"),
    denominator: Integer.from_int(10).pow(places),
  }
}

// Nothing can tell whether `28.797` is thousands or a decimal. A percentage is always a decimal.
fn refuse_points_between_thousands(input: Scanner) {
  var ahead = copy input
  lead = copy ahead.eat_while(digits)
  if lead.size > 3 or lead.starts_with("0") { return }

  var groups = List<Text>()
  while starts_with_thousands(ahead.rest, ".") and ahead.eat(".") {
    groups.push(ahead.eat_while(digits))
  }

  if groups.is_empty() or groups.size == 1 and ahead.eat_token("%") { return }
  fail input.error(
    "a point can't go between thousands, so write `{lead} {groups.join(" ")}`, "
      + "or `{lead}.{groups[0]}0` if it's a decimal"
  )
}

// The leaflet writes a rate of one third as `100/3%`, but in a rule that would divide 100 by 3%.
// The number before the slash has just been read, from `start`.
fn refuse_fraction_of_percent(input: Scanner, start: Size) {
  if not (input.rest.bytes is ['/', next, ..] and next.is_digit()) { return }

  var ahead = copy input
  _ = ahead.eat("/")
  _ = read_decimal(edit ahead)
  (top, bottom) = (input.text_since(start), copy ahead.text_since(input.offset() + 1))
  if not ahead.eat_token("%") { return }
  fail input.error_at(
    start,
    "this can be read in two ways, so in a rule, write `({top}% / {bottom})` for a fraction of a "
      + "percent, or `{top} / {bottom}%` to divide by a percentage",
  )
}

fn starts_with_thousands(rest: Str, separator: Str) -> Bool {
  rest.strip_prefix(separator) is some(after) and after.bytes.skip(0, digits) == 3
}

// Reads a title, a household's name or a label, which is in double quotes.
pub fn read_quoted(edit input: Scanner) -> Text {
  if not input.eat_token("\"") { fail input.error("expected a name in double quotes") }
  text = copy input.eat_chars_while(
    c => c != '"' and c != '\n' and c != '\t' and not c.is_unsafe_to_print()
  )
  if not input.rest.starts_with("\"") { fail input.error("expected a closing double quote") }
  if text.is_blank() { fail input.error("a name can't be blank") }
  _ = input.eat("\"")
  text.trim()
}
