import big { Integer }

// The whole incomes from `first` to `last`, including both. With no `last`, they go on forever.
pub data Span { first: Integer, last: Integer? = none }

// For a claim that's used at an income which the code never works out, such as the next one up.
pub spec data AnyIncome { euros: Int }

pub spec fn Span.has(self, income: Int) -> Bool {
  @first.value() <= income and not (@last is some(last) and last.value() < income)
}

// True if this is `longer` with any amount of its end cut off, short of all of it.
pub spec fn Span.is_start_of(self, longer: Span) -> Bool {
  @first.value() == longer.first.value()
    and (if longer.has(@first.value()) { @has(@first.value()) })
    and (if longer.last is some(end) { @last is some(last) and last.value() <= end.value() })
}

pub fn Span.is_one_income(self) -> Bool {
  claim result == (@last is some(last) and last.value() == @first.value())

  @last is some(last) and last.compare(@first) == 0
}

pub fn Span.has_at_most(self, incomes: Size) -> Bool {
  claim result == not @has(@first.value() + incomes)

  @last is some(last) and last.compare(@first.add_int(incomes)) < 0
}

pub fn Span.end_by(edit self, take last: Integer) {
  claim @first == old @first
  claim if @last is some(end) {
    end.value()
      == if old @last is some(was) { min(was.value(), last.value()) } else { last.value() }
  } else {
    false
  }

  if @last is some(end) and end.compare(last) <= 0 { return }
  @last = last
}
