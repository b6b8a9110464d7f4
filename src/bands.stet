// Builds a household's table: the bands of income, and the formula for the tax in each.
import big { Integer }
import ./collapse { collapse }
import ./formula { Formula }
import ./rules { Rule, exact_tax }
import ./span { Span }

pub data Band { span: Span, formula: Formula }

// True if the bands start at zero, and follow one another with no gap or overlap.
pub spec fn are_consecutive(bands: [Band]) -> Bool {
  bands.size > 0
    and bands[0].span.first.value() == 0
    and (every band in bands { band.span.has(band.span.first.value()) })
    and every i in 1..bands.size { bands[i].follows(bands[i - 1]) }
}

pub spec fn Band.follows(self, previous: Band) -> Bool {
  previous.span.last is some(last) and last.value() + 1 == @span.first.value()
}

// True if the band's formula gives exactly the tax that the rules do, for every income in it.
pub spec fn Band.is_exact(self, rules: [Rule]) -> Bool {
  every income: Integer {
    x = income.value()
    if @span.has(x) { @formula.value_at(x).equals(exact_tax(rules, x)) }
  }
}

// True if the previous band's formula would be wrong for this one's first income.
pub spec fn Band.departs_from(self, previous: Band) -> Bool {
  first = @span.first.value()
  not previous.formula.value_at(first).equals(@formula.value_at(first))
}

// True if this band has just one income, for which the next band's formula would do as well.
pub spec fn Band.is_covered_by(self, next: Band) -> Bool {
  first = @span.first.value()
  not @span.has(first + 1) and @formula.value_at(first).equals(next.formula.value_at(first))
}

pub fn tabulate(rules: [Rule]) -> List<Band> {
  require rules.size > 0
  claim if succeeds {
    are_consecutive(result) and result[result.size - 1].span.last is none
  }

  claim if succeeds {
    every band in result { band.is_exact(rules) }
  }

  claim if succeeds {
    every i in 1..result.size { result[i].departs_from(result[i - 1]) }
  }

  claim if succeeds {
    every i in 1..result.size { not result[i - 1].is_covered_by(result[i]) }
  }

  var bands: List<Band> = [band_from(rules, Integer.from_int(0))]
  while bands[bands.size - 1].span.last is some(last) {
    invariant are_consecutive(bands)
    invariant every band in bands { band.is_exact(rules) }

    // A band is only pushed once neither its formula nor the top band's would do for the other.
    invariant every i in 1..bands.size { bands[i].departs_from(bands[i - 1]) }
    invariant every i in 1..bands.size { not bands[i - 1].is_covered_by(bands[i]) }

    var next = band_from(rules, last.add_int(1))
    while bands.last() is some(top) and top.gives_way_to(next.formula) {
      invariant if bands.is_empty() {
        next.span.first.value() == 0
      } else {
        are_consecutive(bands) and next.follows(bands[bands.size - 1])
      }

      invariant next.span.has(next.span.first.value()) and next.is_exact(rules)
      invariant every band in bands { band.is_exact(rules) }

      next.span.first = top.span.first
      _ = bands.pop()
    }

    // An income at which both formulas meet goes in the lower band, as in "up to 11 294".
    if bands.last() is some(top) and top.formula.agrees_at(next.formula, next.span.first) {
      bands[bands.size - 1].span.last = next.span.first
    } else {
      bands.push(next)
    }
  }

  bands
}

fn band_from(rules: [Rule], take first: Integer) -> Band {
  require rules.size > 0
  claim if succeeds { result.span.first.value() == (old first).value() }
  claim if succeeds {
    result.span.has(result.span.first.value()) and result.is_exact(rules)
  }

  var span = Span { first }
  formulas = collapse(rules, edit span)
  Band { span, formula: formulas[rules.size - 1] }
}

// True if another formula gives this band's amounts, at every income in it.
fn Band.gives_way_to(self, other: Formula) -> Bool {
  @formula.is_same_as(other) or @span.is_one_income() and @formula.agrees_at(other, @span.first)
}

// Nobody's income falls between the bands, or beyond them, or in two of them.
pub proof fn income_is_in_one_band(bands: [Band], income: Int) {
  require are_consecutive(bands), income >= 0
  claim bands.count(band => band.span.has(income))
    == if bands[bands.size - 1].span.last is some(last) and last.value() < income { 0 } else { 1 }

  if bands.size > 1 { income_is_in_one_band(bands[..bands.size - 1], income) }
}

pub proof fn bands_are_in_order(bands: [Band], lower: Int, upper: Int) {
  require are_consecutive(bands), 0 <= lower < upper < bands.size
  claim bands[lower].span.last is some(last) and last.value() < bands[upper].span.first.value()
  decreases upper

  if lower < upper - 1 { bands_are_in_order(bands, lower, upper - 1) }
}
