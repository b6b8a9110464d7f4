// What a leaflet says, in any edition. Every figure is worked out here or in a household's section,
// in euros, so an edition only chooses what to show, and how to word it.
import big { Integer }
import ./fraction { Fraction }
import ./rounding { Rounding }
import ./rulebook { Rulebook }
import ./section { Section }

// `households` has what an edition wrote for each one. There's a `refund` only if some household's
// tax is below zero at some income.
pub data Contents<T> { rounding: Rounding, refund: Refund?, households: List<T> }

// The example that shows how a refund is rounded.
pub data Refund { amount: Fraction, rounded: Fraction }

// Works out each household's section, and has `write` put it into words. Only the words are kept,
// since every section has its own copy of the rules.
pub fn gather<T: Owned>(book: Rulebook, write: fn(Str, Section) -> T) -> Contents<T> {
  var households = List<T>(), refund: Refund? = none
  for household in book.households {
    section = Section.new(book, household)
    households.push(write(household.name, section))
    if section.has_refund and refund is none { refund = halfway_refund(book.rounding) }
  }

  Contents { rounding: book.rounding, refund, households }
}

// It's halfway between two coins, which is where a reader could go wrong.
fn halfway_refund(rounding: Rounding) -> Refund {
  thousandths = match rounding.coin {
    :euro => -12_500
    :cent => -12_505
  }

  amount = Fraction {
    numerator: Integer.from_int(thousandths),
    denominator: Integer.from_int(1_000),
  }

  Refund { amount, rounded: rounding.apply(amount) }
}
