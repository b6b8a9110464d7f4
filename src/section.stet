// What there is to say about one household.
import ./collapse { NoFormula }
import ./jumps { Jump, find_jumps }
import ./losses { Loss, find_losses }
import ./refunds { find_refund }
import ./rounding { Rounding }
import ./rulebook { Household, Rulebook }
import ./rules { Rule }
import ./tax_table { TaxTable }
import ./worked_examples { Boundary, at_boundaries }

// The rules can't be made into a table for this household.
pub data NoTable { household: Text, cause: NoFormula }

pub data Section {
  rules: List<Rule>,
  table: TaxTable,
  jumps: List<Jump>,
  losses: List<Loss>,
  boundaries: List<Boundary>,
  has_refund: Bool,
}

pub fn Section.new(book: Rulebook, household: Household) -> Section {
  work_out(book.rules_for(household), book.rounding) catch cause {
    fail NoTable { household: household.name, cause }
  }
}

fn work_out(take rules: List<Rule>, rounding: Rounding) -> Section {
  claim if succeeds {
    result.rules == old rules and result.table.rounding == rounding
  }

  claim if succeeds { result.table.is_exact(result.rules) }
  claim if succeeds { result.jumps == find_jumps(result.table) }
  claim if succeeds { result.losses == find_losses(result.table) }
  claim if succeeds {
    result.boundaries == at_boundaries(result.table, result.rules)
  }

  claim if succeeds { result.has_refund == (find_refund(result.table) is not none) }

  table = TaxTable.new(rules, rounding)
  jumps = find_jumps(table)
  losses = find_losses(table)
  boundaries = at_boundaries(table, rules)
  has_refund = find_refund(table) is not none
  Section { rules, table, jumps, losses, boundaries, has_refund }
}
