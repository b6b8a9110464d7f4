// Reads the printed leaflets of made-up rules, as the public would, and compares them with the
// model.
import ./leaflet
import ./model { Exact, Sample, exact, income_count, make_sample }
import ./rulebook

fn number(text: Str) -> Exact {
  plain = text.replace(" ", "")
  (decimal, divisor) = plain.cut('/')
  var top: i128 = 0, bottom: i128 = (divisor else "1").to_int() else panic("bad number {text}")
  for digit in decimal.trim_prefix("-").replace(".", "").bytes {
    top = top * 10 + (digit.to_digit(10) else panic("bad number {text}"))
  }

  for _ in 0..(decimal.cut('.').1 else "").size { bottom *= 10 }
  exact(if decimal.starts_with("-") { -top } else { top }, bottom)
}

fn whole(text: Str) -> Int {
  text.replace(" ", "").to_int() else panic("bad income {text}")
}

// Returns what follows `start`, up to `end` or else all of it.
fn between(text: Str, start: Str, end: Str) -> Text {
  (text.cut_text(start).1 else panic("no `{start}` in {text}")).cut_text(end).0
}

fn work_out(formula: Str, income: Int) -> Exact {
  if formula.cut_text(" - ") is (a, some(b)) {
    return work_out(a, income).minus(work_out(b, income))
  }

  if formula.cut_text(" + ") is (a, some(b)) {
    return work_out(a, income).plus(work_out(b, income))
  }

  if formula.strip_prefix("income × ") is some(rate) {
    exact(income).times(number(rate))
  } else {
    number(formula)
  }
}

data Row { first: Int, last: Int?, formula: Text }

fn Row.rate(self) -> Exact { work_out(@formula, 1).minus(work_out(@formula, 0)) }

fn rows_in(printed: Str) -> List<Row> {
  between(printed, "  Tax\n", "\n\n").lines().map(line => {
    cells = line.split_text("  ").filter(cell => not cell.is_blank()).map(cell => copy cell.trim())
    Row {
      first: whole(cells[0]),
      last: if cells[1] == "and up" { none } else { whole(cells[1]) },
      formula: cells[2],
    }
  })
}

// Rounds an amount as the top of the leaflet says to.
fn round_as_told(printed: Str, amount: Exact) -> Exact {
  cents = amount.times(exact(100))
  match between(printed, "\nThen round the result ", "\n")[..] {
    "to the nearest euro. A half goes up." => exact(amount.plus(exact(1, 2)).floor())
    "to the nearest cent. A half goes up." => exact(cents.plus(exact(1, 2)).floor(), 100)
    "down to the euro." => exact(amount.floor())
    "down to the cent." => exact(cents.floor(), 100)
    "up to the euro." => exact(amount.ceiling())
    "up to the cent." => exact(cents.ceiling(), 100)
    else => panic("unclear rounding in {printed}")
  }
}

fn leaflet_of(sample: Sample) -> Text { leaflet.write(rulebook.parse(sample.text)) }

fn Sample.left(self, income: Int) -> Exact { exact(income).minus(@owed[income]) }

fn Sample.is_loss(self, income: Int) -> Bool { @left(income + 1).is_below(@left(income)) }

test "the printed table gives the model's tax at every income" (seed: u64) {
  sample = make_sample(seed)
  printed = leaflet_of(sample)
  rows = rows_in(printed)
  expect rows[0].first == 0 and rows[rows.size - 1].last is none
  for at in 1..rows.size {
    expect rows[at - 1].last == rows[at].first - 1
    expect rows[at - 1].formula != rows[at].formula
  }

  for income in 0..income_count {
    found = rows.filter(row => row.first <= income <= (row.last else income))
    expect found.size == 1
    worked_out = work_out(found[0].formula, income)
    expect worked_out == sample.before_rounding[income]
    expect round_as_told(printed, worked_out) == sample.owed[income]
  }
}

test "each boundary's examples have the model's tax" (seed: u64) {
  sample = make_sample(seed)
  printed = leaflet_of(sample)
  rows = rows_in(printed)
  examples = printed.split_text("\nWorked examples at ").list()
  expect examples.size == rows.size
  for at in 1..rows.size {
    next = rows[at].first
    expect whole(examples[at].cut_text(" and ").0) == next - 1
    if next >= income_count { continue }
    by_rules =
      between(examples[at], "  tax  ", "\n").split_text("  ").filter(cell => not cell.is_blank())
    expect by_rules.map(cell => number(cell)) == sample.before_rounding[next - 1..next + 1]
    by_table = examples[at].lines().filter_map(line => line.cut_text(", so the tax is ").1)
    expect by_table.map(tax => number(tax)) == sample.owed[next - 1..next + 1]
  }
}

test "a change in tax is noted exactly when it's steeper than the rates on both sides" (seed: u64) {
  sample = make_sample(seed)
  printed = leaflet_of(sample)
  rows = rows_in(printed)
  note = between(printed, "Sudden jumps in the tax", "\n\n")
  for income in 0..income_count - 1 {
    change = sample.owed[income + 1].minus(sample.owed[income])
    sides = rows.filter(row => row.first - 1 <= income <= (row.last else income))
    is_rise = change.top > 0 and sides.all(row => not change.is_below(row.rate().plus(sample.coin)))
    is_drop =
      change.top < 0 and sides.all(row => not row.rate().minus(sample.coin).is_below(change))
    start = "From an income of {income} to {income + 1}, the tax"
    expect note.contains("{start} rises") == is_rise and note.contains("{start} drops") == is_drop
  }
}

test "the note on earning more has the model's losses, and no others" (seed: u64) {
  sample = make_sample(seed)
  note = between(leaflet_of(sample), "Where earning more leaves less", "\n\n")
  var is_noted = List.filled(income_count - 1, false)
  for entry in note.split_text("From an income of ").list()[1..] {
    (start, end) = entry.cut(',').0.trim_suffix(" up").cut_text(" to ")
    first = whole(start)
    if first >= is_noted.size { continue }
    expect sample.is_loss(first)
    expect number(between(entry, " from ", ".\n").cut_text(" to ").0) == sample.left(first)

    past = end.map(text => whole(text)) else Int.max_value()
    if past < income_count { expect sample.is_loss(past - 1) }
    for income in first..min(past, is_noted.size) {
      expect not sample.left(income).is_below(sample.left(income + 1))
      is_noted[income] = true
    }

    recovery = if entry.contains("No higher") {
      Int.max_value()
    } else {
      whole(between(entry, "takes an income of ", " to "))
    }

    for income in first + 1..income_count {
      if income <= recovery {
        expect sample.left(income).is_below(sample.left(first)) == (income < recovery)
      }
    }
  }

  for income, noted in is_noted { expect noted or not sample.is_loss(income) }
}
