// Makes up rules files, each with its model.
import random { Rng }
import ./exact { Exact, exact }
import ./model { Alternatives, Comparison, Household, Term }

// The amounts of money in the rules are up to about a hundred times `unit`.
pub data Sample { text: Text, households: List<Household>, unit: Int }

pub fn make_sample(seed: u64) -> Sample {
  var rng = random.new(seed)

  // With small amounts, ties and bands of one income are common.
  unit = [1, 1, 997, 1_000_000_007][rng.below(4)]

  // The income is listed three times, so that most taxes depend on it.
  var maker = Maker { rng, unit, names: ["income", "income", "income", "allowance"] }
  names: List<Text> = ["Single", "Couple", "Mère et enfant"]
  var facts = List<Rules>()
  for name in names[..1 + maker.rng.below(names.size)] { facts.push(maker.add_household(name)) }

  brackets = maker.add_brackets()
  var common = Rules()
  for name in ["first", "second", "tax"] { common.push((name, maker.add_rule(name))) }

  direction = maker.one_of(["to the nearest", "down to the", "up to the"])
  coin_name = maker.one_of(["euro", "cent"])
  maker.text.add("round {direction} {coin_name}\n")
  coin = if coin_name == "euro" { exact(1) } else { exact(1, 100) }

  // A leaflet lists everyone's facts in the first household's order.
  order = facts[0].map(fact => fact.0)
  households = List.filled_by(facts.size, at => {
    rules = facts[at].sorted_by(fact => order.find(fact.0) else panic("no such fact")) + common
    Household { name: names[at], rules, brackets, direction, coin }
  })

  Sample { text: maker.text, households, unit }
}

type Rules = List<(Text, Term)>

fn whole(count: Int) -> Term { :literal("{count}", exact(count)) }

fn halves(count: Int) -> Term { :literal("{count / 2}.{count % 2 * 5}", exact(count, 2)) }

fn percent(count: Int) -> Term { :literal("{count}%", exact(count, 100)) }

// `text` is the file so far, and `names` are the amounts of money that it has defined.
type Maker { rng: Rng, unit: Int, names: List<Text>, text: Text = "" }

fn Maker.one_of(edit self, words: List<Text>) -> Text { words[@rng.below(words.size)] }

// Each household gives its facts in an order of its own.
fn Maker.add_household(edit self, name: Str) -> Rules {
  var facts: Rules = [
    ("shares", halves(2 + @rng.below(6))),
    ("children", whole(@rng.below(3))),
    ("allowance", halves(@rng.below(160) * @unit)),
  ]
  @rng.shuffle(edit facts)
  listed = facts.map(((fact, value)) => "{fact} = {written(value)}").join(", ")
  @text.add("household \"{name}\": {listed}\n")
  facts
}

fn Maker.add_brackets(edit self) -> List<(Exact, Exact)> {
  @text.add("brackets scale\n")
  var brackets = List<(Exact, Exact)>(), threshold = @rng.below(10) * @unit
  for _ in 0..3 {
    rate = 10 * @rng.below(14)
    @text.add("{rate}% above {threshold.with_commas().replace(",", " ")}\n")
    brackets.push((exact(threshold), exact(rate, 100)))
    threshold += (1 + @rng.below(25)) * @unit
  }

  brackets
}

fn Maker.add_rule(edit self, name: Str) -> Term {
  var term = @term(3)
  if @rng.below(2) == 0 { term = :plus(term, @steps()) }
  @text.add("{name} = {written(term)}\n")
  @names.push(name)
  term
}

fn Maker.term(edit self, depth: Int) -> Term {
  if depth == 0 {
    if @rng.below(3) > 0 { return :name(@one_of(@names)) }
    return halves(@rng.below(160) * @unit)
  }

  a = @term(depth - 1)
  b = @term(@rng.below(depth))
  match @rng.below(13) {
    0 => :plus(a, b)
    1 => :minus(a, b)
    2 => :times(percent(25 * @rng.below(7)), a)
    3 => :over(a, :name("shares"))
    4 => :smallest(@two_or_three(a, b))
    5 => :largest(@two_or_three(a, b))
    6 => :scale(a)
    7 => :times(a, :name(@one_of(["shares", "children"])))
    8 => if @rng.below(2) == 0 {
      :negated(a)
    } else {
      :over(a, :minus(:name("children"), whole(4)))
    }
    9 => if @rng.below(2) == 0 { :times(@switch(), a) } else { :times(a, @switch()) }
    else => :choice(@alternatives(), a, b)
  }
}

// This goes between 0 and 1 in one euro. A product with it can have a steep formula for one income.
fn Maker.switch(edit self) -> Term { @ramp(1) }

// This rises or drops in one, two or three equal steps, of a euro of income each. That makes a
// steep band of a few incomes.
fn Maker.steps(edit self) -> Term {
  :times(halves(1 + @rng.below(8) * @unit), @ramp(1 + @rng.below(3)))
}

// This goes between 0 and `height`, up or down, by 1 for each euro. Its parts are in any order.
fn Maker.ramp(edit self, height: Int) -> Term {
  (income, limit) = (Term.name("income"), whole(@rng.below(80) * @unit))
  excess: Term = if @rng.below(2) == 0 { :minus(income, limit) } else { :minus(limit, income) }
  if @rng.below(2) == 0 {
    :smallest(@in_any_order(whole(height), :largest(@in_any_order(whole(0), excess))))
  } else {
    :largest(@in_any_order(whole(0), :smallest(@in_any_order(whole(height), excess))))
  }
}

fn Maker.in_any_order(edit self, a: Term, b: Term) -> List<Term> {
  if @rng.below(2) == 0 { [a, b] } else { [b, a] }
}

fn Maker.two_or_three(edit self, a: Term, b: Term) -> List<Term> {
  if @rng.below(3) > 0 { [a, b] } else { [a, b, @term(0)] }
}

fn Maker.alternatives(edit self) -> Alternatives {
  counts = [1, 1, 1, 2, 2, 3]
  List.filled_by(counts[@rng.below(counts.size)], _ => {
    List.filled_by(counts[@rng.below(counts.size)], _ => @comparison())
  })
}

fn Maker.comparison(edit self) -> Comparison {
  sign = @one_of(["<", "<=", "=", ">=", ">"])
  if @rng.below(5) == 0 {
    return Comparison { left: :name("children"), sign, right: whole(1) }
  }

  Comparison { left: @term(@rng.below(2)), sign, right: @term(0) }
}

// Writes only the parentheses that are needed, so that the program's precedence is tested too.
fn written(term: Term) -> Text {
  match term {
    :literal(text, _) | :name(text) => text
    :negated(a) => "-{operand(a, :single)}"
    :plus(a, b) => "{operand(a, :sum)} + {operand(b, :product)}"
    :minus(a, b) => "{operand(a, :sum)} - {operand(b, :product)}"
    :times(a, b) => "{operand(a, :product)} * {operand(b, :single)}"
    :over(a, b) => "{operand(a, :product)} / {operand(b, :single)}"
    :smallest(terms) => "min({terms.map(each_term => written(each_term)).join(", ")})"
    :largest(terms) => "max({terms.map(each_term => written(each_term)).join(", ")})"
    :scale(base) => "scale({written(base)})"
    :choice(alternatives, then, otherwise) =>
      "if {condition(alternatives)} then {written(then)} else {written(otherwise)}"
  }
}

fn condition(alternatives: Alternatives) -> Text {
  groups = alternatives.map(group => {
    group.map(it => "{operand(it.left, :sum)} {it.sign} {operand(it.right, :sum)}").join(" and ")
  })

  groups.join(" or ")
}

// How tightly a term holds together, from the loosest up.
type Binding = choice | sum | product | single

fn operand(term: Term, needed: Binding) -> Text {
  binding: Binding = match term {
    :choice(_, _, _) => :choice
    :plus(_, _) | :minus(_, _) => :sum
    :times(_, _) | :over(_, _) => :product
    else => :single
  }

  if Int(binding) < Int(needed) { "({written(term)})" } else { written(term) }
}
