// Reads what follows a rule's `=`.
import big { Integer }
import scan { Scanner }
import ./fraction { Fraction }
import ./rules { Bracket, Condition, Expression, Operator, Relation }
import ./tokens { eat_word, expect_word, is_at_number, peek_word, read_number }

// What each name that has been defined so far stands for.
pub type Names = Map<Text, Meaning>
pub type Meaning = rule(Size) | brackets(List<Bracket>)

pub fn read_expression(edit input: Scanner, names: Names) -> Expression {
  var sum = read_product(edit input, names)
  loop {
    operator: Operator = if input.eat_token("+") {
      :plus
    } else if input.eat_token("-") {
      :minus
    } else {
      return sum
    }

    sum = :operation(operator, sum, read_product(edit input, names))
  }
}

fn read_product(edit input: Scanner, names: Names) -> Expression {
  var product = read_operand(edit input, names)
  loop {
    operator: Operator = if input.eat_token("*") or input.eat_token("×") {
      :times
    } else if input.eat_token("/") {
      :over
    } else {
      return product
    }

    product = :operation(operator, product, read_operand(edit input, names))
  }
}

fn read_operand(edit input: Scanner, names: Names) -> Expression {
  max_depth 1_000

  if is_at_number(edit input) { return :number(read_number(edit input)) }
  if input.eat_token("-") {
    return :operation(
      :minus,
      :number(Fraction.whole(Integer.from_int(0))),
      read_operand(edit input, names),
    )
  }

  if input.rest.starts_with("(") { return read_in_parentheses(edit input, names) }
  if eat_word(edit input, "income") { return :income }
  if eat_word(edit input, "min") { return read_extreme(edit input, names, :min) }
  if eat_word(edit input, "max") { return read_extreme(edit input, names, :max) }
  if eat_word(edit input, "if") { return read_choice(edit input, names) }

  name = peek_word(edit input)
  if name.is_empty() { fail input.error("expected an amount") }
  meaning = names.get(name) else fail input.error("`{name}` isn't defined above this rule")
  expect_word(edit input, name)
  match meaning {
    :rule(position) => :rule(position)
    :brackets(brackets) => :brackets(brackets, read_in_parentheses(edit input, names))
  }
}

fn read_in_parentheses(edit input: Scanner, names: Names) -> Expression {
  input.expect_token("(")
  inner = read_expression(edit input, names)
  input.expect_token(")")
  inner
}

// Reads the two or more amounts that follow `min` or `max`.
fn read_extreme(edit input: Scanner, names: Names, operator: Operator) -> Expression {
  input.expect_token("(")
  var extreme = read_expression(edit input, names)
  input.expect_token(",")
  loop {
    extreme = :operation(operator, extreme, read_expression(edit input, names))
    if not input.eat_token(",") { break }
  }

  input.expect_token(")")
  extreme
}

fn read_choice(edit input: Scanner, names: Names) -> Expression {
  var condition = read_conjunction(edit input, names)
  while eat_word(edit input, "or") {
    condition = :either(condition, read_conjunction(edit input, names))
  }

  expect_word(edit input, "then")
  then = read_expression(edit input, names)
  expect_word(edit input, "else")
  :choice(condition, then, read_expression(edit input, names))
}

fn read_conjunction(edit input: Scanner, names: Names) -> Condition {
  var condition = read_comparison(edit input, names)
  while eat_word(edit input, "and") {
    condition = :both(condition, read_comparison(edit input, names))
  }

  condition
}

fn read_comparison(edit input: Scanner, names: Names) -> Condition {
  left = read_expression(edit input, names)
  relation = read_relation(edit input)
  :comparison(relation, left, read_expression(edit input, names))
}

fn read_relation(edit input: Scanner) -> Relation {
  if input.eat_token("<=") { return :at_most }
  if input.eat_token(">=") { return :at_least }
  if input.eat_token("<") { return :below }
  if input.eat_token(">") { return :above }
  if input.eat_token("=") { return :equal }
  fail input.error("expected <, <=, =, >= or >")
}
