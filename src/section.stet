// What there is to say about one household.
import big { Integer }
import ./collapse { NoFormula }
import ./fraction { Fraction }
import ./jumps { Jump, find_jumps }
import ./losses { find_losses }
import ./recovery { recovery_from }
import ./refunds { find_refund }
import ./rounding { Rounding }
import ./rulebook { Household, Rulebook }
import ./rules { Rule }
import ./span { Span }
import ./tax_table { TaxTable }
import ./worked_examples { Boundary, at_boundaries }

// The rules can't be made into a table for this household.
pub data NoTable { household: Text, cause: NoFormula }

pub data Section {
  rules: List<Rule>,
  table: TaxTable,
  jumps: List<Jump>,
  losses: List<Loss>,
  boundaries: List<Boundary>,
  has_refund: Bool,
}

// What's left falls on the way from `start` to `end`, or forever. `rate` is that of the band where
// it starts, and `recovery` is the income that makes up for it.
pub data Loss { start: Point, end: Point?, rate: Fraction, recovery: Integer? }

// An income, and the euros that are left of it after tax.
pub data Point { income: Integer, left: Fraction }

pub fn Section.new(book: Rulebook, household: Household) -> Section {
  work_out(book.rules_for(household), book.rounding) catch cause {
    fail NoTable { household: household.name, cause }
  }
}

fn work_out(take rules: List<Rule>, rounding: Rounding) -> Section {
  claim if succeeds {
    result.rules == old rules and result.table.rounding == rounding
  }

  claim if succeeds { result.table.is_exact(result.rules) }
  claim if succeeds { result.jumps == find_jumps(result.table) }
  claim if succeeds {
    result.boundaries == at_boundaries(result.table, result.rules)
  }

  claim if succeeds { result.has_refund == (find_refund(result.table) is not none) }
  claim if succeeds {
    spans = find_losses(result.table)
    result.losses.size == spans.size
      and every i, loss in result.losses { loss.is_over(result.table, spans[i]) }
  }

  claim if succeeds {
    every loss in result.losses {
      loss.recovery == recovery_from(result.table, loss.start.income)
    }
  }

  table = TaxTable.new(rules, rounding)
  jumps = find_jumps(table)
  losses = find_losses(table).map(span => loss_over(table, span))
  boundaries = at_boundaries(table, rules)
  has_refund = find_refund(table) is not none
  Section { rules, table, jumps, losses, boundaries, has_refund }
}

// True if the loss goes from the span's first income to the one after its last, with the table's
// figures.
spec fn Loss.is_over(self, table: TaxTable, span: Span) -> Bool {
  first = span.first.value()
  @start.is_at(table, first)
    and @rate == table.formula_at(first).rate()
    and if span.last is some(last) {
      @end is some(end) and end.is_at(table, last.value() + 1)
    } else {
      @end is none
    }
}

spec fn Point.is_at(self, table: TaxTable, income: Int) -> Bool {
  @income.value() == income and @left.value() == table.rounding.worth(table.left_at(income))
}

fn loss_over(table: TaxTable, span: Span) -> Loss {
  Loss {
    start: point_at(table, span.first),
    end: span.last.map(last => point_at(table, last.add_int(1))),
    rate: table.band_for(span.first).formula.rate(),
    recovery: recovery_from(table, span.first),
  }
}

fn point_at(table: TaxTable, income: Integer) -> Point {
  Point { income, left: table.rounding.in_euros(table.left(income)) }
}

// True if it's over a single extra euro, and not a stretch.
pub fn Loss.is_one_euro(self) -> Bool { @end?.income == @start.income.add_int(1) }
