// How closely the public page shows an amount of money. It has no part in working out the tax.
import ./fraction { Fraction }
import ./ratio { Ratio, whole }
import ./rounding { Rounding }

pub type Precision = exact | cents

pub fn Precision.shown(self, amount: Fraction) -> Fraction {
  claim if self is :exact { result == amount }
  claim if self is :cents { is_whole_cents(result.value()) }

  // It's never more than half a cent out, and half a cent goes to the greater amount.
  spec added = result.value().minus(amount.value())
  claim Ratio { top: -1, bottom: 200 }.is_below(added)
  claim not Ratio { top: 1, bottom: 200 }.is_below(added)

  if self is :exact { return amount }
  Rounding { direction: :nearest, coin: :cent }.apply(amount)
}

// True if the amount that's shown isn't the true one.
pub fn Precision.changes(self, amount: Fraction) -> Bool {
  claim result == not @shown(amount).value().equals(amount.value())
  claim result == (self is :cents and not is_whole_cents(amount.value()))

  shown = @shown(amount)
  shown.is_below(amount) or amount.is_below(shown)
}

spec fn is_whole_cents(amount: Ratio) -> Bool {
  cents = amount.times(whole(100))
  cents.equals(whole(cents.floor()))
}
