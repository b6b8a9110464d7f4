// Works out a household's tax for one income at a time, as a clerk would. It shares no code with
// the program.
import ./exact { Exact, exact, greatest, least }

pub type Term =
  | literal(Text, Exact)  // as it's written, and its value
  | name(Text)
  | negated(Term)
  | plus(Term, Term)
  | minus(Term, Term)
  | times(Term, Term)
  | over(Term, Term)
  | smallest(List<Term>)
  | largest(List<Term>)
  | scale(Term)
  | choice(Alternatives, Term, Term)

// A condition holds if every comparison does, in any one of these lists.
pub type Alternatives = List<List<Comparison>>

pub data Comparison { left: Term, sign: Text, right: Term }

// The rules start with the household's facts, and end with the tax.
pub data Household {
  name: Text,
  rules: List<(Text, Term)>,
  brackets: List<(Exact, Exact)>,  // thresholds and rates
  direction: Text,
  coin: Exact,
}

// The income and then each rule's amount, by name.
pub fn Household.amounts(self, income: i128) -> Map<Text, Exact> {
  var amounts = Map<Text, Exact>()
  amounts["income"] = exact(income)
  for (name, term) in @rules { amounts[name] = @value(term, amounts) }
  amounts
}

pub fn Household.before_rounding(self, income: i128) -> Exact { @amounts(income)["tax"] }

pub fn Household.owed(self, income: i128) -> Exact {
  coins = @before_rounding(income).over(@coin)
  rounded = match @direction[..] {
    "to the nearest" => coins.plus(exact(1, 2)).floor()
    "down to the" => coins.floor()
    "up to the" => coins.ceiling()
    else => panic("no such direction")
  }

  exact(rounded).times(@coin)
}

pub fn Household.left(self, income: i128) -> Exact { exact(income).minus(@owed(income)) }

pub fn Household.is_loss(self, income: i128) -> Bool { @left(income + 1).is_below(@left(income)) }

// The rate at which one more euro is taxed, before rounding.
pub fn Household.percent_after(self, income: i128) -> Exact {
  @before_rounding(income + 1).minus(@before_rounding(income)).times(exact(100))
}

fn Household.value(self, term: Term, amounts: Map<Text, Exact>) -> Exact {
  match term {
    :literal(_, value) => value
    :name(name) => amounts[name]
    :negated(a) => exact(0).minus(@value(a, amounts))
    :plus(a, b) => @value(a, amounts).plus(@value(b, amounts))
    :minus(a, b) => @value(a, amounts).minus(@value(b, amounts))
    :times(a, b) => @value(a, amounts).times(@value(b, amounts))
    :over(a, b) => @value(a, amounts).over(@value(b, amounts))
    :smallest(terms) => @in_order(terms, amounts)[0]
    :largest(terms) => @in_order(terms, amounts)[terms.size - 1]
    :scale(base) => @bracket_tax(@value(base, amounts))
    :choice(alternatives, then, otherwise) => {
      is_met = alternatives.any(group => group.all(comparison => @holds(comparison, amounts)))
      @value(if is_met { then } else { otherwise }, amounts)
    }
  }
}

fn Household.in_order(self, terms: [Term], amounts: Map<Text, Exact>) -> List<Exact> {
  var values = terms.map(term => @value(term, amounts))
  values.sort_with((a, b) => a.is_below(b))
  values
}

fn Household.holds(self, comparison: Comparison, amounts: Map<Text, Exact>) -> Bool {
  (a, b) = (@value(comparison.left, amounts), @value(comparison.right, amounts))
  comparison.sign.has(if a == b { '=' } else if a.is_below(b) { '<' } else { '>' })
}

fn Household.bracket_tax(self, base: Exact) -> Exact {
  var tax = exact(0)
  for at, (threshold, rate) in @brackets {
    ceiling = if @brackets.get(at + 1) is some(next) { least(base, next.0) } else { base }
    tax = tax.plus(greatest(exact(0), ceiling.minus(threshold)).times(rate))
  }

  tax
}
