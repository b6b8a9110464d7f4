import ./fraction { grouped }
import ./helpers { obstacle_in, table_for }

// Returns each band's first income, and its formula.
fn bands_of(tax: Str) -> List<Text> {
  table_for(tax).bands.map(band => {
    formula = band.formula.text("income", rate => rate.text(), amount => amount.money())
    "{grouped(band.span.first)}: {formula}"
  })
}

test "a switch made of min and max isn't mistaken for a curve" {
  switch = "min(1, max(0, income - 100))"
  expect bands_of("{switch} * income / (1 + {switch})") == ["0: 0", "101: income × 0.5"]
}

fn bands_with(switch: Str) -> List<Text> { bands_of("income * 10% * {switch}") }

test bands_with {
  "min(1, max(0, income - 20 000))" => ["0: 0", "20 001: income × 0.1"]
  "min(1, max(income - 20 000, 0))" => ["0: 0", "20 001: income × 0.1"]
  "max(min(1, income - 20 000), 0)" => ["0: 0", "20 001: income × 0.1"]
  "min(1, max(20 000 - income, 0))" => ["0: income × 0.1", "20 000: 0"]
  "min(1, income)"                  => ["0: income × 0.1"]
}

test "over a single income, it's the right side of a product that's pinned" {
  expect bands_of("if income = 7 then income * (income + 1) else 0")
    == ["0: 0", "7: income × 8", "8: 0"]
}

test "only a tie is set apart" {
  expect obstacle_in("tax = income * min(2, max(0, income))") is none
  expect obstacle_in("tax = income * min(2, income)") == "A at 0: tax, varying_product"
}

// These are all the ways to write an amount that goes between 0 and `height` with `excess`.
fn ramps(excess: Str, height: Int) -> List<Text> {
  var written = List<Text>()
  for floored in ["max(0, {excess})", "max({excess}, 0)"] {
    written.extend(["min({height}, {floored})", "min({floored}, {height})"])
    for over in ["max(0, {excess} - {height})", "max({excess} - {height}, 0)"] {
      written.push("{floored} - {over}")
    }
  }

  for capped in ["min({height}, {excess})", "min({excess}, {height})"] {
    written.extend(["max(0, {capped})", "max({capped}, 0)"])
  }

  written
}

const uses: List<Text> = [
  "ramp * income",
  "income * ramp",
  "ramp * 10% * (income + 500)",
  "(10% + 5% * ramp) * income",
  "(2 * income - ramp) * (1 - ramp)",
  "ramp * ramp",
  "income / (1 + ramp)",
]

// A ramp of height 2 has just one income between its ends, and no amount varies over one income.
test "in any order, a switch is accepted, and a longer ramp that makes a curve is refused" {
  excess = each("income", "income - 1", "income - 20 000", "5 - income", "20 000 - income")
  height = each(1..=4)
  for ramp in ramps(excess, height) {
    for use in uses {
      obstacle = obstacle_in("ramp = {ramp}  tax = {use}")
      expect if height <= 2 {
        obstacle is none
      } else {
        obstacle is some(found) and found.contains(": tax, varying_")
      }
    }
  }
}
