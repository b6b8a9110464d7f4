// Reads the printed leaflets of made-up rules, as the public would, and compares them with the
// model.
import ./exact { Exact, exact, greatest, least }
import ./leaflet
import ./model { Household }
import ./reading { between, cells_in, figures, note_in, number, split_by_household }
import ./rulebook
import ./samples { make_sample }

fn whole(text: Str) -> i128 {
  income = number(text)
  if income.bottom != 1 { panic("bad income {text}") }
  income.top
}

fn work_out(formula: Str, income: i128) -> Exact {
  if formula.cut_text(" - ") is (a, some(b)) {
    return work_out(a, income).minus(work_out(b, income))
  }

  if formula.cut_text(" + ") is (a, some(b)) {
    return work_out(a, income).plus(work_out(b, income))
  }

  if formula.strip_prefix("income × ") is some(rate) {
    exact(income).times(number(rate))
  } else {
    number(formula)
  }
}

data Row { first: i128, last: i128?, formula: Text }

fn Row.rate(self) -> Exact { work_out(@formula, 1).minus(work_out(@formula, 0)) }

// The rate that a jump has to go beyond. For a row of one or two incomes, it's from -100% to 100%.
fn Row.usual_rate(self) -> Exact {
  is_short = @last == @first or @last == @first + 1
  if is_short { least(exact(1), greatest(exact(-1), @rate())) } else { @rate() }
}

fn rows_in(printed: Str) -> List<Row> {
  between(printed, "  Tax\n", "\n\n").lines().map(line => {
    cells = cells_in(line)
    Row {
      first: whole(cells[0]),
      last: if cells[1] == "and up" { none } else { whole(cells[1]) },
      formula: cells[2],
    }
  })
}

// Rounds an amount as the top of the leaflet says to.
fn round_as_told(printed: Str, amount: Exact) -> Exact {
  cents = amount.times(exact(100))
  match between(printed, "\nThen round the result ", "\n")[..] {
    "to the nearest euro. A half goes up." => exact(amount.plus(exact(1, 2)).floor())
    "to the nearest cent. A half goes up." => exact(cents.plus(exact(1, 2)).floor(), 100)
    "down to the euro." => exact(amount.floor())
    "down to the cent." => exact(cents.floor(), 100)
    "up to the euro." => exact(amount.ceiling())
    "up to the cent." => exact(cents.ceiling(), 100)
    else => panic("unclear rounding in {printed}")
  }
}

// A household's model, what was printed for it, and the incomes at which to compare them.
data Case { model: Household, printed: Text, rows: List<Row>, incomes: List<i128> }

// Runs the check on each household of a made-up rules file. Its case has the top of the leaflet and
// its own section.
fn for_each_household(seed: u64, check: fn(Case)) {
  sample = make_sample(seed)
  (top, sections) = split_by_household(leaflet.write(rulebook.parse(sample.text)))
  expect sections.map(section => section.name) == sample.households.map(household => household.name)
  for at, model in sample.households {
    printed = top + sections[at].text
    rows = rows_in(printed)
    check(Case { model, printed, rows, incomes: incomes_to_try(rows, sample.unit) })
  }
}

// These are the lowest incomes, others spread over the rules' amounts and far beyond them, and
// those in the middle of each band and around its ends.
fn incomes_to_try(rows: [Row], unit: Int) -> List<i128> {
  var incomes: List<i128> = [1_000, 1_000_003, 1_000_000_000_001, 100_000_000_000_000_000_007]
  for step in 0..120 { incomes.extend([i128(step), i128(step * unit)]) }
  for row in rows {
    for nearby in -3..3 { incomes.push(max(0, row.first + nearby)) }
    if row.last is some(last) { incomes.push((row.first + last) / 2) }
  }

  incomes.sort()
  incomes.dedup()
  incomes
}

test "the printed table gives the model's tax at every income" (seed: u64) {
  for_each_household(seed, case => {
    Case { model, printed, rows, incomes } = case
    expect rows[0].first == 0 and rows[rows.size - 1].last is none
    for at in 1..rows.size {
      expect rows[at - 1].last == rows[at].first - 1
      expect rows[at - 1].formula != rows[at].formula
    }

    for income in incomes {
      found = rows.filter(row => row.first <= income <= (row.last else income))
      expect found.size == 1
      worked_out = work_out(found[0].formula, income)
      expect worked_out == model.before_rounding(income)
      expect round_as_told(printed, worked_out) == model.owed(income)
    }
  })
}

// A formula is at its lowest at one end of its band, and the incomes that are tried have every end.
// If the last band's falls, it's below zero by the highest of them.
test "refunds are explained exactly when the model has a tax below zero" (seed: u64) {
  var cases = List<Case>()
  for_each_household(seed, case => cases.push(case))
  has_refund =
    cases.any(case => case.incomes.any(income => case.model.before_rounding(income).top < 0))
  sentence = "A result below zero is a refund, and is rounded like this: # becomes #."
  for case in cases {
    expect case.printed.count("refund") == if has_refund { 1 } else { 0 }
    if not has_refund { continue }

    // The example is a tie, which is where a reader could go wrong.
    line = between(case.printed, "\nThen round the result ", "\n\n").lines()[1]
    some([amount, rounded]) = figures(line, sentence) else panic("unclear refund: {line}")
    expect amount.top < 0 and amount.over(case.model.coin).bottom == 2
    expect rounded == round_as_told(case.printed, amount)
  }
}

test "each boundary's examples have the model's amounts, and the table's formulas" (seed: u64) {
  for_each_household(seed, case => {
    Case { model, printed, rows, .. } = case
    examples = printed.split_text("\nWorked examples at ").list()
    expect examples.size == rows.size
    for at in 1..rows.size {
      (below, above) = (rows[at].first - 1, rows[at].first)
      lines = examples[at].trim().lines()
      expect lines.size == model.rules.size + 4
      expect figures(lines[0], "# and #") == [exact(below), exact(above)]

      (lower_amounts, upper_amounts) = (model.amounts(below), model.amounts(above))
      for position, name in lower_amounts.keys() {
        cells = cells_in(lines[1 + position].trim_prefix("  By the rules:"))
        expect cells.size == 3 and cells[0] == name
        expect number(cells[1]) == lower_amounts[name] and number(cells[2]) == upper_amounts[name]
      }

      by_table = lines.last_items(2).map(line => copy line.trim_prefix("  By the table:").trim())
      check_calculation(by_table[0], rows[at - 1], below, model)
      check_calculation(by_table[1], rows[at], above, model)
    }
  })
}

// The calculation has to be the row's formula, word for word, with the income filled in.
fn check_calculation(line: Str, row: Row, income: i128, model: Household) {
  working = if row.formula.contains("income") {
    "{row.formula.replace("income", "#")} ="
  } else {
    "# has the fixed amount"
  }

  expect figures(line, "{working} #, so the tax is #")
    == [exact(income), model.before_rounding(income), model.owed(income)]
}

test "a change in tax is noted exactly when it's steeper than the rates on both sides" (seed: u64) {
  for_each_household(seed, case => {
    Case { model, printed, rows, incomes } = case
    var lines = note_in(printed, "Sudden jumps in the tax")
    for income in incomes {
      (before, after) = (model.owed(income), model.owed(income + 1))
      change = after.minus(before)
      sides = rows.filter(row => row.first - 1 <= income <= (row.last else income))
      is_rise =
        change.top > 0 and sides.all(row => not change.is_below(row.usual_rate().plus(model.coin)))
      is_drop =
        change.top < 0 and sides.all(row => not row.usual_rate().minus(model.coin).is_below(change))
      if not is_rise and not is_drop { continue }

      (verb, size) = if is_rise { ("rises", change) } else { ("drops", before.minus(after)) }
      expect not lines.is_empty()
      expect figures(lines.remove(0), "From an income of # to #, the tax {verb} by #, from # to #.")
        == [exact(income), exact(income + 1), size, before, after]
    }

    expect lines == []
  })
}

// What's left falls on the way from the income `first` to `end`, or forever.
data Loss { first: i128, end: i128? }

// Reads the sentence about a loss, and compares each of its figures with the model.
fn checked_loss(line: Str, model: Household) -> Loss {
  start = "From an income of #"
  cause = "each extra euro is taxed at #%"
  if figures(line, "{start} to #, what's left falls from # to #.") is some([first, end, had, has]) {
    expect end == first.plus(exact(1))
    expect had == model.left(first.top) and has == model.left(end.top)
    return Loss { first: first.top, end: end.top }
  }

  if figures(line, "{start} to #, {cause}, and what's left falls from # to #.")
      is some([first, end, percent, had, has]) {
    expect percent == model.percent_after(first.top) and percent == model.percent_after(end.top - 1)
    expect had == model.left(first.top) and has == model.left(end.top)
    return Loss { first: first.top, end: end.top }
  }

  some([first, percent, had]) = figures(
    line,
    "{start} up, {cause}, and what's left keeps falling from #.",
  ) else panic("unclear loss: {line}")
  expect percent == model.percent_after(first.top) and had == model.left(first.top)
  Loss { first: first.top, end: none }
}

fn recovery_in(line: Str) -> i128? {
  if line == "No higher income makes up for that." { return none }
  some([income]) = figures(line, "It takes an income of # to make up for that.")
    else panic("unclear recovery: {line}")
  income.top
}

test "the note on earning more has the model's losses, and no others" (seed: u64) {
  for_each_household(seed, case => {
    Case { model, printed, rows, incomes } = case
    left = Map.of(incomes, income => (income, (model.left(income), model.left(income + 1))))
    var noted = Set<i128>()
    for entry in note_in(printed, "Where earning more leaves less").chunks(2) {
      Loss { first, end } = checked_loss(entry[0], model)
      expect model.is_loss(first)
      if end is some(income) { expect model.is_loss(income - 1) }

      // A loss across a boundary has its own line.
      expect end == first + 1 or not rows.any(row => first < row.first <= (end else row.first))

      had = model.left(first)
      recovery = recovery_in(entry[1])
      if recovery is some(income) {
        expect income > first and model.left(income - 1).is_below(had)
        expect not model.left(income).is_below(had)
      }

      for income, (here, next) in left {
        if first <= income < (end else income + 1) {
          expect not here.is_below(next) and not noted.has(income)
          _ = noted.add(income)
        }

        if first < income < (recovery else income + 1) { expect here.is_below(had) }
      }
    }

    for income, (here, next) in left { expect noted.has(income) or not next.is_below(here) }
  })
}
