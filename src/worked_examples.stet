// An example on each side of every boundary, worked out by the rules and by the table.
import big { Integer }
import ./bands { Band }
import ./collapse { collapse }
import ./formula { Formula }
import ./fraction { Fraction }
import ./rounding { Rounding }
import ./rules { Rule, amounts, exact_tax }
import ./span { Span }
import ./tax_table { TaxTable }

pub data Example {
  income: Integer,
  amounts: List<Fraction>,  // what each rule gives
  formula: Formula,         // the table's
  unrounded: Fraction,      // what the formula comes to
  tax: Fraction,            // the same, once it's rounded
}

// The last income of one band, and the first of the next.
pub data Boundary { below: Example, above: Example }

pub fn at_boundaries(table: TaxTable, rules: [Rule]) -> List<Boundary> {
  proved require rules.size > 0 and table.is_exact(rules)
  claim if succeeds { result.size == table.bands.size - 1 }
  claim if succeeds {
    every i, boundary in result { boundary.is_between(table.bands[i], table.bands[i + 1]) }
  }

  claim if succeeds {
    every boundary in result {
      boundary.below.is_right(rules) and boundary.above.is_right(rules)
    }
  }

  claim if succeeds {
    every boundary in result {
      boundary.below.follows_formula(table.rounding)
        and boundary.above.follows_formula(table.rounding)
    }
  }

  var boundaries = List<Boundary>()
  for at in 1..table.bands.size {
    (lower, upper) = (table.bands[at - 1], table.bands[at])
    below = example(rules, upper.span.first.sub_int(1), lower.formula, table.rounding)
    above = example(rules, upper.span.first, upper.formula, table.rounding)
    boundaries.push(Boundary { below, above })
  }

  boundaries
}

spec fn Boundary.is_between(self, lower: Band, upper: Band) -> Bool {
  @below.income.value() + 1 == upper.span.first.value()
    and @below.formula == lower.formula
    and @above.income == upper.span.first
    and @above.formula == upper.formula
}

// True if the example has each rule's amount, and its formula comes to the rules' tax.
spec fn Example.is_right(self, rules: [Rule]) -> Bool {
  x = @income.value()
  @has_amounts_of(rules) and @formula.value_at(x).equals(exact_tax(rules, x))
}

spec fn Example.has_amounts_of(self, rules: [Rule]) -> Bool {
  @amounts.size == rules.size
    and every i, amount in @amounts { amount.value().equals(amounts(rules, @income.value())[i]) }
}

spec fn Example.follows_formula(self, rounding: Rounding) -> Bool {
  exact = @formula.value_at(@income.value())
  @unrounded.value() == exact and @tax.value() == rounding.worth(rounding.rounded(exact))
}

fn example(rules: [Rule], income: Integer, formula: Formula, rounding: Rounding) -> Example {
  claim if succeeds { result.income == income and result.formula == formula }
  claim if succeeds {
    result.has_amounts_of(rules) and result.follows_formula(rounding)
  }

  var span = Span { first: income }
  unrounded = formula.at(income)
  Example {
    income,
    amounts: collapse(rules, edit span).map(each_rule => each_rule.at(income)),
    formula,
    unrounded,
    tax: rounding.apply(unrounded),
  }
}
