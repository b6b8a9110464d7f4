// (slope × income + offset) / denominator
fn formula(slope: Int, offset: Int, denominator: Int) -> Formula {
  Formula {
    slope: Integer.from_int(slope),
    offset: Integer.from_int(offset),
    denominator: Integer.from_int(denominator),
  }
}

test "results are in lowest terms" {
  expect formula(1, 2, 6).plus(formula(1, 2, 3)) == formula(1, 2, 2)
  expect formula(1, 2, 6).minus(formula(2, 4, 12)) == formula(0, 0, 1)
  expect formula(0, 5, 2).times(formula(2, -4, 5)) == formula(1, -2, 1)
  expect formula(1, 3, 1).over(formula(0, -3, 2)) == formula(-2, -6, 3)
}

test "a curve or a division by zero has no formula" {
  expect Formula.income().times(Formula.income()) is none
  expect Formula.whole(1).over(Formula.income()) is none
  expect Formula.income().over(Formula.whole(0)) is none
}

// Compares slope × income with a fixed amount, and returns the answer and its last income.
fn compare_from(first: Int, slope: Int, amount: Int) -> (Bool, Int?) {
  var span = Span { first: Integer.from_int(first) }
  is_below = formula(slope, 0, 1).stays_below(Formula.whole(amount), edit span)
  (is_below, span.last?.to_int())
}

test compare_from {
  0, 3, 30    => (true, 9)
  0, 3, 31    => (true, 10)
  10, 3, 30   => (false, none)
  0, -3, -30  => (false, 10)
  0, -3, -29  => (false, 9)
  11, -3, -30 => (true, none)
  0, 0, 0     => (false, none)
}

// Searches from an income of 5 for one at which slope × income is on that side of a fixed amount.
fn first_from_five(last: Int?, slope: Int, side: Side, amount: Int) -> Int? {
  span = Span { first: Integer.from_int(5), last: last.map(income => Integer.from_int(income)) }
  formula(slope, 0, 1).first_on(side, Formula.whole(amount), span)?.to_int()
}

test first_from_five {
  none, 3, :below, 30       => 5
  none, 3, :at_or_above, 30 => 10
  10, 3, :at_or_above, 30   => 10
  9, 3, :at_or_above, 30    => none
  none, -3, :below, -30     => 11
  10, -3, :below, -30       => none
  none, 0, :below, 0        => none
}
