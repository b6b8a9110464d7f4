// Makes up rules files, each with its model.
import random { Rng }
import ./exact { Exact, exact }
import ./model { Comparison, Household, Term }

// The amounts of money in the rules are up to about a hundred times `unit`.
pub data Sample { text: Text, household: Household, unit: Int }

pub fn make_sample(seed: u64) -> Sample {
  var rng = random.new(seed)

  // With small amounts, ties and bands of one income are common.
  unit = [1, 1, 997, 1_000_000_007][rng.below(4)]
  var maker = Maker { rng, unit, names: ["income"] }
  shares = halves(2 + maker.rng.below(6))
  maker.text.add("household \"A\": shares = {written(shares)}\n")
  brackets = maker.add_brackets()
  var rules: List<(Text, Term)> = [("shares", shares)]
  for name in ["first", "second", "tax"] { rules.push((name, maker.add_rule(name))) }

  direction = maker.one_of(["to the nearest", "down to the", "up to the"])
  coin_name = maker.one_of(["euro", "cent"])
  maker.text.add("round {direction} {coin_name}\n")
  coin = if coin_name == "euro" { exact(1) } else { exact(1, 100) }
  Sample { text: maker.text, household: Household { rules, brackets, direction, coin }, unit }
}

fn halves(count: Int) -> Term { :literal("{count / 2}.{count % 2 * 5}", exact(count, 2)) }

fn percent(count: Int) -> Term { :literal("{count}%", exact(count, 100)) }

// `text` is the file so far, and `names` are the amounts of money that it has defined.
type Maker { rng: Rng, unit: Int, names: List<Text>, text: Text = "" }

fn Maker.one_of(edit self, words: List<Text>) -> Text { words[@rng.below(words.size)] }

fn Maker.add_brackets(edit self) -> List<(Exact, Exact)> {
  @text.add("brackets scale\n")
  var brackets = List<(Exact, Exact)>(), threshold = @rng.below(10) * @unit
  for _ in 0..3 {
    rate = 10 * @rng.below(14)
    @text.add("{rate}% above {threshold.with_commas().replace(",", " ")}\n")
    brackets.push((exact(threshold), exact(rate, 100)))
    threshold += (1 + @rng.below(25)) * @unit
  }

  brackets
}

fn Maker.add_rule(edit self, name: Str) -> Term {
  term = @term(3)
  @text.add("{name} = {written(term)}\n")
  @names.push(name)
  term
}

fn Maker.term(edit self, depth: Int) -> Term {
  if depth == 0 {
    if @rng.below(3) > 0 { return :name(@one_of(@names)) }
    return halves(@rng.below(160) * @unit)
  }

  a = @term(depth - 1)
  b = @term(@rng.below(depth))
  match @rng.below(9) {
    0 => :plus(a, b)
    1 => :minus(a, b)
    2 => :times(percent(25 * @rng.below(7)), a)
    3 => :over(a, :name("shares"))
    4 => :smallest(a, b)
    5 => :largest(a, b)
    6 => :scale(a)
    else => :choice(@comparison(), a, b)
  }
}

fn Maker.comparison(edit self) -> Comparison {
  left = @term(@rng.below(2))
  Comparison { left, sign: @one_of(["<", "<=", "=", ">=", ">"]), right: @term(0) }
}

fn written(term: Term) -> Text {
  match term {
    :literal(text, _) | :name(text) => text
    :plus(a, b) => "({written(a)} + {written(b)})"
    :minus(a, b) => "({written(a)} - {written(b)})"
    :times(a, b) => "{written(a)} * {written(b)}"
    :over(a, b) => "{written(a)} / {written(b)}"
    :smallest(a, b) => "min({written(a)}, {written(b)})"
    :largest(a, b) => "max({written(a)}, {written(b)})"
    :scale(base) => "scale({written(base)})"
    :choice(Comparison { left, sign, right }, then, otherwise) =>
      "(if {written(left)} {sign} {written(right)} then {written(then)} else {written(otherwise)})"
  }
}
