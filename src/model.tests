// Makes up rules files, and works out their tax for one income at a time, as a clerk would. It
// shares no code with the program.
import random { Rng }

// The model covers the incomes below this.
pub const income_count = 120

// A fraction in lowest terms.
pub data Exact { top: i128, bottom: i128 }

pub fn exact(top: i128, bottom: i128 = 1) -> Exact {
  var factor = bottom, rest = if top < 0 { -top } else { top }
  while rest != 0 { (factor, rest) = (rest, factor % rest) }
  Exact { top: top / factor, bottom: bottom / factor }
}

pub fn Exact.plus(self, other: Exact) -> Exact {
  exact(@top * other.bottom + other.top * @bottom, @bottom * other.bottom)
}

pub fn Exact.minus(self, other: Exact) -> Exact { @plus(other.times(exact(-1))) }

pub fn Exact.times(self, other: Exact) -> Exact { exact(@top * other.top, @bottom * other.bottom) }

pub fn Exact.is_below(self, other: Exact) -> Bool { @minus(other).top < 0 }

pub fn Exact.floor(self) -> i128 {
  @top / @bottom - if @top % @bottom < 0 { 1 } else { 0 }
}

pub fn Exact.ceiling(self) -> i128 {
  @floor() + if @bottom == 1 { 0 } else { 1 }
}

fn least(a: Exact, b: Exact) -> Exact {
  if a.is_below(b) { a } else { b }
}

fn greatest(a: Exact, b: Exact) -> Exact {
  if a.is_below(b) { b } else { a }
}

// An expression, and its value at each income.
data Amount { text: Text, values: List<Exact> }

fn amount(text: Str, value_at: fn(Int) -> Exact) -> Amount {
  Amount { text, values: List.filled_by(income_count, income => value_at(income)) }
}

// `before_rounding` and `owed` have the tax on each income, and `coin` is what it's rounded to.
pub data Sample { text: Text, before_rounding: List<Exact>, owed: List<Exact>, coin: Exact }

pub fn make_sample(seed: u64) -> Sample {
  var rng = random.new(seed)
  half_shares = 2 + rng.below(6)
  var writer = Writer {
    rng,
    text: "household \"A\": shares = {half_shares / 2}.{half_shares % 2 * 5}\nbrackets scale\n",
    shares: exact(half_shares, 2),
    names: [amount("income", income => exact(income))],
  }

  writer.add_brackets()
  for name in ["first", "second", "tax"] { writer.add_rule(name) }

  direction = writer.rng.below(3)
  (coin_name, per_euro) = if writer.rng.below(2) == 0 { ("euro", 1) } else { ("cent", 100) }
  before_rounding = writer.names[3].values
  owed = before_rounding.map(tax => {
    coins = tax.times(exact(per_euro))
    exact([coins.plus(exact(1, 2)).floor(), coins.floor(), coins.ceiling()][direction], per_euro)
  })

  text =
    "{writer.text}round {["to the nearest", "down to the", "up to the"][direction]} {coin_name}\n"
  Sample { text, before_rounding, owed, coin: exact(1, per_euro) }
}

type Writer {
  rng: Rng,
  text: Text,
  shares: Exact,
  names: List<Amount>,
  brackets: List<(Exact, Exact)> = [],  // thresholds and rates
}

fn Writer.add_brackets(edit self) {
  var threshold = @rng.below(10)
  for _ in 0..3 {
    percent = 10 * @rng.below(14)
    @text.add("{percent}% above {threshold}\n")
    @brackets.push((exact(threshold), exact(percent, 100)))
    threshold += 1 + @rng.below(25)
  }
}

fn Writer.bracket_tax(self, base: Exact) -> Exact {
  var tax = exact(0)
  for at, (threshold, rate) in @brackets {
    ceiling = if @brackets.get(at + 1) is some(next) { least(base, next.0) } else { base }
    tax = tax.plus(greatest(exact(0), ceiling.minus(threshold)).times(rate))
  }

  tax
}

fn Writer.add_rule(edit self, name: Str) {
  rule = @expression(3)
  @text.add("{name} = {rule.text}\n")
  @names.push(Amount { text: name, values: rule.values })
}

fn Writer.expression(edit self, depth: Int) -> Amount {
  if depth == 0 {
    if @rng.below(3) > 0 { return @names[@rng.below(@names.size)] }
    halves = @rng.below(160)
    return amount("{halves / 2}.{halves % 2 * 5}", _ => exact(halves, 2))
  }

  a = @expression(depth - 1)
  b = @expression(@rng.below(depth))
  (shares, percent) = (@shares, 25 * @rng.below(7))
  match @rng.below(9) {
    0 => amount("({a.text} + {b.text})", x => a.values[x].plus(b.values[x]))
    1 => amount("({a.text} - {b.text})", x => a.values[x].minus(b.values[x]))
    2 => amount("{percent}% * {a.text}", x => a.values[x].times(exact(percent, 100)))
    3 => amount("{a.text} / shares", x => a.values[x].times(exact(shares.bottom, shares.top)))
    4 => amount("min({a.text}, {b.text})", x => least(a.values[x], b.values[x]))
    5 => amount("max({a.text}, {b.text})", x => greatest(a.values[x], b.values[x]))
    6 => amount("scale({a.text})", x => @bracket_tax(a.values[x]))
    else => @choice(a, b)
  }
}

fn Writer.choice(edit self, then: Amount, otherwise: Amount) -> Amount {
  left = @expression(@rng.below(2))
  right = @expression(0)
  comparison = ["<", "<=", "=", ">=", ">"][@rng.below(5)]
  amount("(if {left.text} {comparison} {right.text} then {then.text} else {otherwise.text})", x => {
    (a, b) = (left.values[x], right.values[x])
    holds = comparison.has(if a == b { '=' } else if a.is_below(b) { '<' } else { '>' })
    if holds { then.values[x] } else { otherwise.values[x] }
  })
}
