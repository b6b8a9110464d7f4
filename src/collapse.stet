// Collapses each rule into one formula, for a span of incomes.
//
// The rules are worked through as a clerk would for the span's first income, but with a formula in
// place of each amount. Every comparison on the way cuts the span short where its answer would
// change, so the formulas hold for all of the span that's left.
import big { Integer }
import ./formula { Formula }
import ./ratio { Ratio, equal_operands, equals_is_transitive }
import ./rules { Bracket, Condition, Expression, Operator, Relation, Rule, amounts, bracket_tax }
import ./span { Span }
import ./switches { Ties }

pub table Obstacle | message: Str {
  varying_product  | "multiplies two amounts that both vary with the income, so it has no table"
  varying_divisor  | "divides by an amount that varies with the income, so it has no table"
  too_long         | "is too long, so split it into several rules"
  zero_divisor     | "divides by zero"
}

// Each operation in a chain such as `a + b + c` takes a level of the stack.
const max_chain = 4_096

// The rule on this line can't be collapsed at this income.
pub data NoFormula { rule: Text, line: Int, income: Integer, obstacle: Obstacle }

// True if each formula gives its rule's amount, at every income in the span.
pub spec fn follow_rules(formulas: [Formula], rules: [Rule], span: Span) -> Bool {
  formulas.size == rules.size and every income: Integer {
    x = income.value()
    if span.has(x) {
      every i in 0..rules.size { formulas[i].value_at(x).equals(amounts(rules, x)[i]) }
    }
  }
}

// Returns a formula for each rule, and shortens the span to where they all hold.
pub fn collapse(rules: [Rule], edit span: Span) -> List<Formula> {
  claim if succeeds {
    span.is_start_of(old span) and follow_rules(result, rules, span)
  }

  switches.with_second_try(edit span, (ties, edit tried) => collapse_with(ties, rules, edit tried))
}

fn collapse_with(ties: Ties, rules: [Rule], edit span: Span) -> List<Formula> {
  claim if succeeds {
    span.is_start_of(old span) and follow_rules(result, rules, span)
  }

  var formulas = List<Formula>()
  for at, rule in rules {
    // The span only ever shrinks, so the formulas that are already made go on holding.
    invariant span.is_start_of(old span) and follow_rules(formulas, rules[..at], span)

    context = Context { rules: rules[..at], formulas, ties }
    formula = context.formula_for(rule.expression, edit span) catch failure {
      obstacle = match failure {
        Obstacle(found) => found
        TooDeep(_) => :too_long
      }

      fail NoFormula { rule: rule.name, line: rule.line, income: span.first, obstacle }
    }

    formulas.push(formula)
  }

  formulas
}

// What a rule is collapsed with: the rules above it, their formulas, and how this try treats ties.
type Context { rules: [Rule], formulas: [Formula], ties: Ties }

spec fn Context.value_of(self, expression: Expression, income: Int) -> Ratio {
  expression.value(amounts(@rules, income), income)
}

fn Context.formula_for(self, expression: Expression, edit span: Span) -> Formula {
  max_depth max_chain

  proved require follow_rules(@formulas, @rules, span)
  claim if succeeds { span.is_start_of(old span) }
  claim if succeeds {
    every income: Integer {
      x = income.value()
      if span.has(x) { result.value_at(x).equals(@value_of(expression, x)) }
    }
  }

  match expression {
    :number(number) => Formula.fixed(number)
    :income => Formula.income()
    :rule(position) => @formulas[position]
    :operation(operator, left, right) => {
      left_formula = @formula_for(left, edit span)
      right_formula = @formula_for(right, edit span)
      formula = apply(operator, left_formula, right_formula, @ties, edit span)
      prove every income: Integer {
        x = income.value()
        if span.has(x) { formula.value_at(x).equals(@value_of(expression, x)) }
      } by {
        x = income.value()
        (a, b) = (left_formula.value_at(x), right_formula.value_at(x))
        applied_to_equals(operator, a, b, @value_of(left, x), @value_of(right, x))
      }

      formula
    }
    :brackets(brackets, amount) => {
      amount_formula = @formula_for(amount, edit span)
      formula = apply_brackets(brackets, amount_formula, edit span)
      prove every income: Integer {
        x = income.value()
        if span.has(x) { formula.value_at(x).equals(@value_of(expression, x)) }
      } by {
        x = income.value()
        a = amount_formula.value_at(x)
        bracket_tax_of_equals(brackets, a, @value_of(amount, x))
      }

      formula
    }
    :choice(condition, then, otherwise) => if @decide(condition, edit span) {
      @formula_for(then, edit span)
    } else {
      @formula_for(otherwise, edit span)
    }
  }
}

fn Context.decide(self, condition: Condition, edit span: Span) -> Bool {
  max_depth max_chain

  proved require follow_rules(@formulas, @rules, span)
  claim if succeeds { span.is_start_of(old span) }
  claim if succeeds {
    every income: Integer {
      x = income.value()
      if span.has(x) { result == condition.holds(amounts(@rules, x), x) }
    }
  }

  match condition {
    :comparison(relation, left, right) => {
      left_formula = @formula_for(left, edit span)
      right_formula = @formula_for(right, edit span)
      holds = compare(relation, left_formula, right_formula, edit span)
      prove every income: Integer {
        x = income.value()
        if span.has(x) {
          holds == relation.holds(@value_of(left, x), @value_of(right, x))
        }
      }

      holds
    }
    :both(first, second) => @decide(first, edit span) and @decide(second, edit span)
    :either(first, second) => @decide(first, edit span) or @decide(second, edit span)
  }
}

fn compare(relation: Relation, left: Formula, right: Formula, edit span: Span) -> Bool {
  claim span.is_start_of(old span)
  claim every income: Integer {
    x = income.value()
    if span.has(x) {
      result == relation.holds(left.value_at(x), right.value_at(x))
    }
  }

  match relation {
    :below => left.stays_below(right, edit span)
    :at_most => not right.stays_below(left, edit span)
    :equal => not left.stays_below(right, edit span) and not right.stays_below(left, edit span)
    :at_least => not left.stays_below(right, edit span)
    :above => right.stays_below(left, edit span)
  }
}

fn apply(
  operator: Operator,
  left: Formula,
  right: Formula,
  ties: Ties,
  edit span: Span,
) -> Formula {
  claim span.is_start_of(old span)
  claim if succeeds {
    every income: Integer {
      x = income.value()
      if span.has(x) {
        result.value_at(x).equals(operator.applied(left.value_at(x), right.value_at(x)))
      }
    }
  }

  match operator {
    :plus => left.plus(right)
    :minus => left.minus(right)
    :times => switches.product(left, right, span) else fail Obstacle.varying_product
    :over => {
      divisor = switches.pinned(right, span)
      left.over(divisor)
        else fail if divisor.is_fixed() { Obstacle.zero_divisor } else { Obstacle.varying_divisor }
    }
    :min | :max => {
      ties.separate(left, right, edit span)
      is_left_lower = left.stays_below(right, edit span)
      if is_left_lower == (operator is :min) { left } else { right }
    }
  }
}

fn apply_brackets(brackets: [Bracket], amount: Formula, edit span: Span) -> Formula {
  claim span.is_start_of(old span)
  claim every income: Integer {
    x = income.value()
    if span.has(x) {
      result.value_at(x).equals(bracket_tax(brackets, amount.value_at(x)))
    }
  }

  top = brackets.last() else return Formula.whole(0)
  lower = brackets[..brackets.size - 1]
  threshold = Formula.fixed(top.threshold)
  if not threshold.stays_below(amount, edit span) {
    return apply_brackets(lower, amount, edit span)
  }

  excess = amount.minus(threshold)
  top_tax = excess.times(Formula.fixed(top.rate)) else panic("a rate is fixed")
  lower_tax = apply_brackets(lower, threshold, edit span)
  tax = lower_tax.plus(top_tax)
  prove every income: Integer {
    x = income.value()
    if span.has(x) {
      tax.value_at(x).equals(bracket_tax(brackets, amount.value_at(x)))
    }
  } by {
    x = income.value()
    rate = top.rate.value()
    exact_excess = amount.value_at(x).minus(top.threshold.value())
    exact_lower = bracket_tax(lower, top.threshold.value())
    applied_to_equals(:times, excess.value_at(x), rate, exact_excess, rate)
    equals_is_transitive(
      top_tax.value_at(x),
      excess.value_at(x).times(rate),
      exact_excess.times(rate),
    )
    applied_to_equals(
      :plus,
      lower_tax.value_at(x),
      top_tax.value_at(x),
      exact_lower,
      exact_excess.times(rate),
    )
    equals_is_transitive(
      tax.value_at(x),
      lower_tax.value_at(x).plus(top_tax.value_at(x)),
      exact_lower.plus(exact_excess.times(rate)),
    )
  }

  tax
}

proof fn applied_to_equals(operator: Operator, a: Ratio, b: Ratio, same_a: Ratio, same_b: Ratio) {
  claim if a.equals(same_a) and b.equals(same_b) and operator.applied(a, b).bottom > 0 {
    operator.applied(a, b).equals(operator.applied(same_a, same_b))
  }

  if a.equals(same_a) and b.equals(same_b) { equal_operands(a, b, same_a, same_b) }
}

proof fn bracket_tax_of_equals(brackets: [Bracket], a: Ratio, same_a: Ratio) {
  claim if a.equals(same_a) {
    bracket_tax(brackets, a).equals(bracket_tax(brackets, same_a))
  }

  if a.equals(same_a) and brackets.last() is some(top) {
    lower = brackets[..brackets.size - 1]
    (threshold, rate) = (top.threshold.value(), top.rate.value())
    bracket_tax_of_equals(lower, a, same_a)
    bracket_tax_of_equals(lower, threshold, threshold)
    equal_operands(threshold, a, threshold, same_a)
    equal_operands(a.minus(threshold), rate, same_a.minus(threshold), rate)
    lower_tax = bracket_tax(lower, threshold)
    equal_operands(
      lower_tax,
      a.minus(threshold).times(rate),
      lower_tax,
      same_a.minus(threshold).times(rate),
    )
  }
}
