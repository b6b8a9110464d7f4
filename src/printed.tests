// Reads the printed leaflets of made-up rules, as the public would, and compares them with the
// model.
import ./exact { Exact, exact }
import ./leaflet
import ./model { Household }
import ./rulebook
import ./samples { make_sample }

fn number(text: Str) -> Exact {
  plain = text.replace(" ", "")
  (decimal, divisor) = plain.cut('/')
  var top: i128 = 0, bottom: i128 = (divisor else "1").to_int() else panic("bad number {text}")
  for digit in decimal.trim_prefix("-").replace(".", "").bytes {
    top = top * 10 + (digit.to_digit(10) else panic("bad number {text}"))
  }

  for _ in 0..(decimal.cut('.').1 else "").size { bottom *= 10 }
  exact(if decimal.starts_with("-") { -top } else { top }, bottom)
}

fn whole(text: Str) -> i128 {
  income = number(text)
  if income.bottom != 1 { panic("bad income {text}") }
  income.top
}

// Returns what follows `start`, up to `end` or else all of it.
fn between(text: Str, start: Str, end: Str) -> Text {
  (text.cut_text(start).1 else panic("no `{start}` in {text}")).cut_text(end).0
}

fn work_out(formula: Str, income: i128) -> Exact {
  if formula.cut_text(" - ") is (a, some(b)) {
    return work_out(a, income).minus(work_out(b, income))
  }

  if formula.cut_text(" + ") is (a, some(b)) {
    return work_out(a, income).plus(work_out(b, income))
  }

  if formula.strip_prefix("income × ") is some(rate) {
    exact(income).times(number(rate))
  } else {
    number(formula)
  }
}

data Row { first: i128, last: i128?, formula: Text }

fn Row.rate(self) -> Exact { work_out(@formula, 1).minus(work_out(@formula, 0)) }

fn rows_in(printed: Str) -> List<Row> {
  between(printed, "  Tax\n", "\n\n").lines().map(line => {
    cells = line.split_text("  ").filter(cell => not cell.is_blank()).map(cell => copy cell.trim())
    Row {
      first: whole(cells[0]),
      last: if cells[1] == "and up" { none } else { whole(cells[1]) },
      formula: cells[2],
    }
  })
}

// Rounds an amount as the top of the leaflet says to.
fn round_as_told(printed: Str, amount: Exact) -> Exact {
  cents = amount.times(exact(100))
  match between(printed, "\nThen round the result ", "\n")[..] {
    "to the nearest euro. A half goes up." => exact(amount.plus(exact(1, 2)).floor())
    "to the nearest cent. A half goes up." => exact(cents.plus(exact(1, 2)).floor(), 100)
    "down to the euro." => exact(amount.floor())
    "down to the cent." => exact(cents.floor(), 100)
    "up to the euro." => exact(amount.ceiling())
    "up to the cent." => exact(cents.ceiling(), 100)
    else => panic("unclear rounding in {printed}")
  }
}

// A household's model, what was printed for it, and the incomes at which to compare them.
data Case { model: Household, printed: Text, rows: List<Row>, incomes: List<i128> }

// Runs the check on each household of a made-up rules file. Its case has the top of the leaflet and
// its own section.
fn for_each_household(seed: u64, check: fn(Case)) {
  sample = make_sample(seed)
  paragraphs = leaflet.write(rulebook.parse(sample.text)).split_text("\n\n").list()
  headings = paragraphs.filter(paragraph => is_heading(paragraph))
  expect headings.map(heading => copy heading.lines()[0])
    == sample.households.map(household => household.name)

  parts = paragraphs.split_where(paragraph => is_heading(paragraph))
  for at, model in sample.households {
    printed = "{parts[0].join("\n\n")}\n\n{parts[at + 1].join("\n\n")}\n\n"
    rows = rows_in(printed)
    check(Case { model, printed, rows, incomes: incomes_to_try(rows, sample.unit) })
  }
}

fn is_heading(paragraph: Str) -> Bool { paragraph.ends_with("--") }

// These are the lowest incomes, others spread over the rules' amounts and far beyond them, and
// those in the middle of each band and around its ends.
fn incomes_to_try(rows: [Row], unit: Int) -> List<i128> {
  var incomes: List<i128> = [1_000, 1_000_003, 1_000_000_000_001, 100_000_000_000_000_000_007]
  for step in 0..120 { incomes.extend([i128(step), i128(step * unit)]) }
  for row in rows {
    for nearby in -3..3 { incomes.push(max(0, row.first + nearby)) }
    if row.last is some(last) { incomes.push((row.first + last) / 2) }
  }

  incomes.sort()
  incomes.dedup()
  incomes
}

test "the printed table gives the model's tax at every income" (seed: u64) {
  for_each_household(seed, case => {
    Case { model, printed, rows, incomes } = case
    expect rows[0].first == 0 and rows[rows.size - 1].last is none
    for at in 1..rows.size {
      expect rows[at - 1].last == rows[at].first - 1
      expect rows[at - 1].formula != rows[at].formula
    }

    for income in incomes {
      found = rows.filter(row => row.first <= income <= (row.last else income))
      expect found.size == 1
      worked_out = work_out(found[0].formula, income)
      expect worked_out == model.before_rounding(income)
      expect round_as_told(printed, worked_out) == model.owed(income)
    }
  })
}

test "each boundary's examples have the model's tax" (seed: u64) {
  for_each_household(seed, case => {
    Case { model, printed, rows, .. } = case
    examples = printed.split_text("\nWorked examples at ").list()
    expect examples.size == rows.size
    for at in 1..rows.size {
      sides = [rows[at].first - 1, rows[at].first]
      expect whole(examples[at].cut_text(" and ").0) == sides[0]
      by_rules =
        between(examples[at], "  tax  ", "\n").split_text("  ").filter(cell => not cell.is_blank())
      expect by_rules.map(cell => number(cell))
        == sides.map(income => model.before_rounding(income))
      by_table = examples[at].lines().filter_map(line => line.cut_text(", so the tax is ").1)
      expect by_table.map(tax => number(tax)) == sides.map(income => model.owed(income))
    }
  })
}

test "a change in tax is noted exactly when it's steeper than the rates on both sides" (seed: u64) {
  for_each_household(seed, case => {
    Case { model, printed, rows, incomes } = case
    note = between(printed, "Sudden jumps in the tax", "\n\n").replace(" ", "")
    for income in incomes {
      change = model.owed(income + 1).minus(model.owed(income))
      sides = rows.filter(row => row.first - 1 <= income <= (row.last else income))
      is_rise =
        change.top > 0 and sides.all(row => not change.is_below(row.rate().plus(model.coin)))
      is_drop =
        change.top < 0 and sides.all(row => not row.rate().minus(model.coin).is_below(change))
      start = "From an income of {income} to {income + 1}, the tax".replace(" ", "")
      expect note.contains("{start}rises") == is_rise and note.contains("{start}drops") == is_drop
    }
  })
}

test "the note on earning more has the model's losses, and no others" (seed: u64) {
  for_each_household(seed, case => {
    Case { model, printed, incomes, .. } = case
    note = between(printed, "Where earning more leaves less", "\n\n")
    left = Map.of(incomes, income => (income, (model.left(income), model.left(income + 1))))
    var noted = Set<i128>()
    for entry in note.split_text("From an income of ").list()[1..] {
      (start, end) = entry.cut(',').0.trim_suffix(" up").cut_text(" to ")
      first = whole(start)
      had = model.left(first)
      expect model.is_loss(first)
      expect number(between(entry, " from ", ".\n").cut_text(" to ").0) == had

      past = end.map(text => whole(text))
      if past is some(income) { expect model.is_loss(income - 1) }

      recovery: i128? = if entry.contains("No higher") {
        none
      } else {
        whole(between(entry, "takes an income of ", " to "))
      }

      if recovery is some(income) {
        expect income > first and model.left(income - 1).is_below(had)
        expect not model.left(income).is_below(had)
      }

      for income, (here, next) in left {
        if first <= income < (past else income + 1) {
          expect not here.is_below(next)
          _ = noted.add(income)
        }

        if first < income < (recovery else income + 1) { expect here.is_below(had) }
      }
    }

    for income, (here, next) in left { expect noted.has(income) or not next.is_below(here) }
  })
}
