// The rules as their writer gave them, and what they mean for one income.
//
// The spec functions here are the yardstick that every table is proved against, so keep them plain,
// and don't share them with the code that builds tables.
import ./fraction { Fraction }
import ./ratio { Ratio, whole }

// Each rule in a list names one amount, and can use the rules above it. The last one is the tax.
pub data Rule { name: Text, line: Int, expression: Expression }

pub type Expression =
  | number(Fraction)
  | income
  | rule(Size)  // the position of a rule above this one
  | operation(Operator, Expression, Expression)
  | brackets(List<Bracket>, Expression)
  | choice(Condition, Expression, Expression)

pub type Operator = plus | minus | times | over | min | max

// The rate applies to the part of an amount from this threshold up to the next, which is higher.
pub data Bracket { threshold: Fraction, rate: Fraction }

pub type Condition =
  | comparison(Relation, Expression, Expression)
  | both(Condition, Condition)
  | either(Condition, Condition)

pub type Relation = below | at_most | equal | at_least | above

// The tax on this income, before it's rounded.
pub spec fn exact_tax(rules: [Rule], income: Int) -> Ratio {
  amounts(rules, income).last() else undefined()
}

// The amount that each rule gives for this income.
pub spec fn amounts(rules: [Rule], income: Int) -> [Ratio] {
  claim result.size == rules.size

  last = rules.last() else return []
  above = amounts(rules[..rules.size - 1], income)
  above + [last.expression.value(above, income)]
}

pub spec fn Expression.value(self, above: [Ratio], income: Int) -> Ratio {
  match self {
    :number(number) => number.value()
    :income => whole(income)
    :rule(position) => above.get(position) else undefined()
    :operation(operator, left, right) =>
      operator.applied(left.value(above, income), right.value(above, income))
    :brackets(brackets, amount) => bracket_tax(brackets, amount.value(above, income))
    :choice(condition, then, otherwise) => if condition.holds(above, income) {
      then.value(above, income)
    } else {
      otherwise.value(above, income)
    }
  }
}

pub spec fn Operator.applied(self, left: Ratio, right: Ratio) -> Ratio {
  match self {
    :plus => left.plus(right)
    :minus => left.minus(right)
    :times => left.times(right)
    :over => left.over(right)
    :min => if left.is_below(right) { left } else { right }
    :max => if left.is_below(right) { right } else { left }
  }
}

// The top rate applies to what's above the top threshold, and the other brackets to the rest.
pub spec fn bracket_tax(brackets: [Bracket], amount: Ratio) -> Ratio {
  top = brackets.last() else return whole(0)
  lower = brackets[..brackets.size - 1]
  threshold = top.threshold.value()
  if not threshold.is_below(amount) { return bracket_tax(lower, amount) }
  bracket_tax(lower, threshold).plus(amount.minus(threshold).times(top.rate.value()))
}

pub spec fn Condition.holds(self, above: [Ratio], income: Int) -> Bool {
  match self {
    :comparison(relation, left, right) =>
      relation.holds(left.value(above, income), right.value(above, income))
    :both(first, second) => first.holds(above, income) and second.holds(above, income)
    :either(first, second) => first.holds(above, income) or second.holds(above, income)
  }
}

pub spec fn Relation.holds(self, left: Ratio, right: Ratio) -> Bool {
  match self {
    :below => left.is_below(right)
    :at_most => not right.is_below(left)
    :equal => not left.is_below(right) and not right.is_below(left)
    :at_least => not left.is_below(right)
    :above => right.is_below(left)
  }
}

spec fn undefined() -> Ratio { Ratio { top: 0, bottom: 0 } }
