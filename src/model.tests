// Works out a household's tax for one income at a time, as a clerk would. It shares no code with
// the program.
import ./exact { Exact, exact, greatest, least }

pub type Term =
  | literal(Text, Exact)  // as it's written, and its value
  | name(Text)
  | plus(Term, Term)
  | minus(Term, Term)
  | times(Term, Term)
  | over(Term, Term)
  | smallest(Term, Term)
  | largest(Term, Term)
  | scale(Term)
  | choice(Comparison, Term, Term)

pub data Comparison { left: Term, sign: Text, right: Term }

// The rules start with the household's facts, and end with the tax.
pub data Household {
  name: Text,
  rules: List<(Text, Term)>,
  brackets: List<(Exact, Exact)>,  // thresholds and rates
  direction: Text,
  coin: Exact,
}

// The income and then each rule's amount, by name.
pub fn Household.amounts(self, income: i128) -> Map<Text, Exact> {
  var amounts = Map<Text, Exact>()
  amounts["income"] = exact(income)
  for (name, term) in @rules { amounts[name] = @value(term, amounts) }
  amounts
}

pub fn Household.before_rounding(self, income: i128) -> Exact { @amounts(income)["tax"] }

pub fn Household.owed(self, income: i128) -> Exact {
  coins = @before_rounding(income).over(@coin)
  rounded = match @direction[..] {
    "to the nearest" => coins.plus(exact(1, 2)).floor()
    "down to the" => coins.floor()
    "up to the" => coins.ceiling()
    else => panic("no such direction")
  }

  exact(rounded).times(@coin)
}

pub fn Household.left(self, income: i128) -> Exact { exact(income).minus(@owed(income)) }

pub fn Household.is_loss(self, income: i128) -> Bool { @left(income + 1).is_below(@left(income)) }

fn Household.value(self, term: Term, amounts: Map<Text, Exact>) -> Exact {
  match term {
    :literal(_, value) => value
    :name(name) => amounts[name]
    :plus(a, b) => @value(a, amounts).plus(@value(b, amounts))
    :minus(a, b) => @value(a, amounts).minus(@value(b, amounts))
    :times(a, b) => @value(a, amounts).times(@value(b, amounts))
    :over(a, b) => @value(a, amounts).over(@value(b, amounts))
    :smallest(a, b) => least(@value(a, amounts), @value(b, amounts))
    :largest(a, b) => greatest(@value(a, amounts), @value(b, amounts))
    :scale(base) => @bracket_tax(@value(base, amounts))
    :choice(comparison, then, otherwise) =>
      @value(if @holds(comparison, amounts) { then } else { otherwise }, amounts)
  }
}

fn Household.holds(self, comparison: Comparison, amounts: Map<Text, Exact>) -> Bool {
  (a, b) = (@value(comparison.left, amounts), @value(comparison.right, amounts))
  comparison.sign.has(if a == b { '=' } else if a.is_below(b) { '<' } else { '>' })
}

fn Household.bracket_tax(self, base: Exact) -> Exact {
  var tax = exact(0)
  for at, (threshold, rate) in @brackets {
    ceiling = if @brackets.get(at + 1) is some(next) { least(base, next.0) } else { base }
    tax = tax.plus(greatest(exact(0), ceiling.minus(threshold)).times(rate))
  }

  tax
}
