import ./helpers { fraction, obstacle_in }

// Returns the last rule's formula from this income on, and where that ends.
fn collapsed(expressions: List<Expression>, first: Int) -> (Text, Int?) {
  rules = expressions.map(expression => Rule { name: "tax", line: 1, expression })
  var span = Span { first: Integer.from_int(first) }
  formula = collapse(rules, edit span)[rules.size - 1]
  ("{formula.rate().text()} x - {formula.deduction().text()}", span.last?.to_int())
}

test "brackets are stretched by the household's shares" {
  scale: List<Bracket> = [
    Bracket { threshold: fraction(100), rate: fraction(1, 10) },
    Bracket { threshold: fraction(200), rate: fraction(3, 10) },
  ]
  rules: List<Expression> = [
    :number(fraction(5, 2)),
    :operation(:times, :rule(0), :brackets(scale, :operation(:over, :income, :rule(0)))),
  ]
  expect collapsed(rules, 0) == ("0 x - 0", 250)
  expect collapsed(rules, 251) == ("0.1 x - 25", 500)
  expect collapsed(rules, 501) == ("0.3 x - 125", none)
}

test "only the branch that's taken has to have a formula" {
  square = Expression.operation(:times, :income, :income)
  rules: List<Expression> = [
    :choice(:comparison(:below, :income, :number(fraction(50))), :income, square),
  ]
  expect collapsed(rules, 0) == ("1 x - 0", 49)
  expect collapsed(rules, 50) fails NoFormula { obstacle: :varying_product, .. }
}

test "a divisor has to be fixed, and not zero" {
  expect collapsed([:operation(:over, :income, :income)], 1) fails NoFormula {
    obstacle: :varying_divisor,
    ..,
  }

  expect collapsed([:operation(:over, :income, :number(fraction(0)))], 1) fails NoFormula {
    obstacle: :zero_divisor,
    ..,
  }
}

test obstacle_in {
  "tax = income * income"                              => "A at 0: tax, varying_product"
  "tax = income * max(income - 2 000, 0)"              => "A at 2000: tax, varying_product"
  "tax = if income <= 1 then income * income else 0"   => "A at 0: tax, varying_product"
  "tax = if n = 0 then 1 / (income + 1) else 0"        => "B at 0: tax, varying_divisor"
  "tax = income * max(1, income - 1 000 000 000 000)"  => "A at 1000000000002: tax, varying_product"
  "tax = if income = 7 then 1 / (income - 7) else 0"   => "A at 7: tax, zero_divisor"
  "tax = if income * income > 4 then 1 else 0"         => "A at 0: tax, varying_product"
  "unused = income * income  tax = 0"                  => "A at 0: unused, varying_product"
  "each = income / n  tax = if n > 0 then each else 0" => "B at 0: each, zero_divisor"
  "tax = if n > 0 then income / n else 0"              => none
  "tax = if n > 0 and income / n > 5 then 1 else 0"    => none
  "tax = if n = 0 or income / n > 5 then 1 else 0"     => none
  "tax = if income = 7 then income * income else 0"    => none
}
