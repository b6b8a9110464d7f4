import ./helpers { fraction }
import ./rules { Condition, Expression }

fn number(whole: Int) -> Expression { :number(fraction(whole)) }

fn bands_of(expression: Expression) -> List<Text> {
  tabulate([Rule { name: "tax", line: 1, expression }]).map(band => {
    "from {band.span.first}: {band.formula.rate().text()} x - {band.formula.deduction().text()}"
  })
}

fn income_less(amount: Int) -> Expression { :operation(:minus, :income, number(amount)) }

test "an income where two formulas meet goes in the lower band" {
  expected: List<Text> = ["from 0: 0 x - 0", "from 101: 1 x - 100"]
  expect bands_of(:operation(:max, number(0), income_less(100))) == expected
  expect bands_of(:operation(:max, income_less(100), number(0))) == expected
}

test "a tie at the first income doesn't get a band of its own" {
  expect bands_of(:operation(:max, number(0), :income)) == ["from 0: 1 x - 0"]
}

test "a threshold that changes nothing is merged away" {
  doubled = Expression.operation(:times, :income, number(2))
  added = Expression.operation(:plus, :income, :income)
  expect bands_of(:choice(:comparison(:below, :income, number(50)), doubled, added))
    == ["from 0: 2 x - 0"]
}

test "a band can be one income wide" {
  is_seven = Condition.comparison(:equal, :income, number(7))
  expect bands_of(:choice(is_seven, number(5), number(0)))
    == ["from 0: 0 x - 0", "from 7: 0 x - -5", "from 8: 0 x - 0"]
}

test "amounts for single incomes are merged into the formula that follows them, if it fits" {
  var tax = Expression.operation(:times, :income, number(2))
  for income in [7, 8, 9] {
    tax = :choice(:comparison(:equal, :income, number(income)), number(2 * income), tax)
  }

  expect bands_of(:choice(:comparison(:below, :income, number(7)), number(0), tax))
    == ["from 0: 0 x - 0", "from 7: 2 x - 0"]
}
