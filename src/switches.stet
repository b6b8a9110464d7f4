// Lets a switch multiply or divide an amount that varies with the income.
//
// A *switch*, such as `min(1, income)`, is 0 or 1 at every whole income, so it makes no curve. But
// it can seem to. At a *tie*, where the two amounts in a `min` or a `max` are equal, either one's
// formula is right, and the tie joins the incomes on one side of it. So `min(1, income)` has the
// formula `income` from 0 to 1, and seems to vary.
//
// The cure is that no amount varies over a single income. If the rules fail where ties could be to
// blame, `with_second_try` starts again. This time, `Ties.separate` gives each tie a span of its
// own, and there `pinned` turns the switch's formula into a fixed amount.
import big { Integer }
import ./formula { Formula }
import ./span { Span }

// Whether a tie stays with its neighbors, or is given a span of its own.
pub type Ties = joined | apart

// Setting ties apart can move a table's boundaries, so it's only done for rules that fail without.
pub fn with_second_try<E>(
  edit span: Span,
  collapse: fn(Ties, edit Span) -> List<Formula> fails E,
) -> List<Formula> {
  var tried = copy span
  formulas = collapse(:joined, edit tried) catch failure {
    if not could_be_due_to_ties(tried) { fail failure }
    return collapse(:apart, edit span)
  }

  span = tried
  formulas
}

// Only a span's two ends can be ties. If that leaves more than one income between them, an amount
// that seems to vary there really does.
fn could_be_due_to_ties(span: Span) -> Bool { span.has_at_most(3) }

// If ties are set apart, this ends the span just before the two amounts are equal, or at its first
// income if they're equal there and nowhere else.
pub fn Ties.separate(self, left: Formula, right: Formula, edit span: Span) {
  claim span.is_start_of(old span)

  if self is :joined { return }
  if not left.stays_below(right, edit span) { _ = right.stays_below(left, edit span) }
}

// Returns none if it's a curve.
//
// One fixed side is enough for a product, so only one is pinned, and only if both vary. The left
// would give the same amount as the right, but by another formula. A table prints that formula and
// merges bands by it, so changing sides would change some tables.
pub fn product(left: Formula, right: Formula, span: Span) -> Formula? {
  left.times(right) else left.times(pinned(right, span))
}

// If the span is a single income, returns the amount there as a fixed one.
pub fn pinned(amount: Formula, span: Span) -> Formula {
  claim every income: Integer {
    if span.has(income.value()) {
      result.value_at(income.value()) == amount.value_at(income.value())
    }
  }

  if span.is_one_income() { Formula.fixed(amount.at(span.first)) } else { amount }
}
