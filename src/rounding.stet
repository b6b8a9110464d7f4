// The one rounding that's applied, to the final tax. A *coin* is the euro or cent that it rounds
// to.
import big { Integer }
import ./formula { Formula }
import ./fraction { Fraction, floor_quotient }
import ./ratio { Ratio, equals_have_one_floor, whole }
import ./span { AnyIncome }

pub data Rounding { direction: Direction = :nearest, coin: Coin = :euro }

// Up means toward more tax, even for a refund, and a half goes up.
pub table Direction | words: Str {
  nearest           | "to the nearest"
  down              | "down to the"
  up                | "up to the"
}

pub table Coin | per_euro: Int {
  euro         | 1
  cent         | 100
}

// The amount as a whole number of coins.
pub spec fn Rounding.rounded(self, amount: Ratio) -> Int {
  coins = amount.times(whole(@coin.per_euro))
  match @direction {
    :nearest => coins.plus(Ratio { top: 1, bottom: 2 }).floor()
    :down => coins.floor()
    :up => -whole(0).minus(coins).floor()
  }
}

// Rounds an amount in euros to a whole number of coins.
pub fn Rounding.coins(self, amount: Fraction) -> Integer {
  claim result.value() == @rounded(amount.value())

  // Rounding never moves the tax by as much as one coin, and never the wrong way, even for a
  // refund.
  spec one_coin = amount.denominator.value()
  spec added = result.value() * one_coin - amount.numerator.value() * @coin.per_euro
  claim match @direction {
    :nearest => -one_coin < 2 * added <= one_coin
    :down => -one_coin < added <= 0
    :up => 0 <= added < one_coin
  }

  doubled = amount.numerator.mul_int(2 * @coin.per_euro)
  floor_quotient(doubled.add(@bias(amount.denominator)), amount.denominator.mul_int(2))
}

// How many coins of an income are left after this tax is rounded and paid.
pub spec fn Rounding.left(self, income: Int, tax: Ratio) -> Int {
  income * @coin.per_euro - @rounded(tax)
}

pub fn Rounding.coins_left(self, income: Integer, tax: Formula) -> Integer {
  claim result.value() == @left(income.value(), tax.value_at(income.value()))

  income.mul_int(@coin.per_euro).sub(@coins(tax.at(income)))
}

// Returns a formula that, rounded down, gives the coins that are left after this tax.
pub fn Rounding.left_after(self, tax: Formula) -> Formula {
  claim every income: AnyIncome {
    result.floor_at(income.euros) == @left(income.euros, tax.value_at(income.euros))
  }

  // Taking off n / d rounded down is the same as adding (d - 1 - n) / d rounded down.
  denominator = tax.denominator.mul_int(2)
  scale = 2 * @coin.per_euro
  Formula {
    slope: tax.denominator.sub(tax.slope).mul_int(scale),
    offset: denominator.sub_int(1).sub(tax.offset.mul_int(scale).add(@bias(tax.denominator))),
    denominator,
  }
}

// What to add to a numerator over twice this denominator, so that rounding down gives this
// rounding.
fn Rounding.bias(self, denominator: Integer) -> Integer {
  match @direction {
    :nearest => denominator
    :down => Integer.from_int(0)
    :up => denominator.mul_int(2).sub_int(1)
  }
}

// What a number of coins comes to in euros.
pub spec fn Rounding.worth(self, coins: Int) -> Ratio {
  Ratio { top: coins, bottom: @coin.per_euro }
}

pub fn Rounding.in_euros(self, take coins: Integer) -> Fraction {
  claim result.value() == @worth((old coins).value())

  Fraction { numerator: coins, denominator: Integer.from_int(@coin.per_euro) }
}

// Rounds an amount, and gives it in euros again.
pub fn Rounding.apply(self, amount: Fraction) -> Fraction {
  claim result.value() == @worth(@rounded(amount.value()))

  @in_euros(@coins(amount))
}

pub proof fn equal_amounts_round_alike(rounding: Rounding, a: Ratio, b: Ratio) {
  claim if a.equals(b) { rounding.rounded(a) == rounding.rounded(b) }

  scale = whole(rounding.coin.per_euro)
  half = Ratio { top: 1, bottom: 2 }
  equals_have_one_floor(a.times(scale).plus(half), b.times(scale).plus(half))
  equals_have_one_floor(a.times(scale), b.times(scale))
  equals_have_one_floor(whole(0).minus(a.times(scale)), whole(0).minus(b.times(scale)))
}

// One more euro changes a formula's rounded tax by its rate, give or take less than a coin.
pub proof fn step_is_near_rate(rounding: Rounding, tax: Formula, income: Int) {
  spec step = rounding.rounded(tax.value_at(income + 1)) - rounding.rounded(tax.value_at(income))
  claim (step - 1) * tax.denominator.value()
    < tax.slope.value() * rounding.coin.per_euro
    < (step + 1) * tax.denominator.value()
}
