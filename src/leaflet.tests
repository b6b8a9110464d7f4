import ./helpers { book_for, table_for }
import ./rulebook { parse }

fn formula_for(tax: Str) -> Text { formula_text(table_for(tax).bands[0].formula, "income") }

test formula_for {
  "0"                       => "0"
  "-12.5"                   => "-12.50"
  "income"                  => "income × 1"
  "11% * (income - 11 294)" => "income × 0.11 - 1 242.34"
  "(income + 100) / 3"      => "income × 1/3 + 100/3"
  "(5 000 - income) / 10"   => "500 - income × 0.1"
  "-income / 10 - 5"        => "income × -0.1 - 5"
}

fn rounding_told(rounding: Str?) -> Text { write(book_for("income", rounding)).lines()[4] }

test rounding_told {
  none                  => "Then round the result to the nearest euro. A half goes up."
  "to the nearest euro" => "Then round the result to the nearest euro. A half goes up."
  "to the nearest cent" => "Then round the result to the nearest cent. A half goes up."
  "down to the euro"    => "Then round the result down to the euro."
  "down to the cent"    => "Then round the result down to the cent."
  "up to the euro"      => "Then round the result up to the euro."
  "up to the cent"      => "Then round the result up to the cent."
}

test "a refund is explained once, straight after the rounding" {
  households = "household \"Single\": relief = 0  household \"Parent\": relief = 0.01%"
  expect write(parse("round to the nearest cent {households} tax = 500 - relief * income")) == """
    Tax ready reckoner
    ==================

    Find the band for your income in whole euros, and work out its formula without rounding.
    Then round the result to the nearest cent. A half goes up.
    A result below zero is a refund, and is rounded like this: -12.505 becomes -12.50.

    Single
    ------

    Income from      to  Tax
              0  and up  500

    Sudden jumps in the tax: none

    Where earning more leaves less: none

    Parent
    ------

    Income from      to  Tax
              0  and up  500 - income × 0.0001

    Sudden jumps in the tax: none

    Where earning more leaves less: none

    """
}

// Returns the figures in the line on refunds, if there is one.
fn refund_told(rounding: Str, tax: Str) -> Text? {
  line = write(book_for(tax, rounding)).lines()[5]
  try line.strip_prefix("A result below zero is a refund, and is rounded like this: ")
}

test refund_told {
  "to the nearest euro", "10% * income - 100"                   => "-12.50 becomes -12."
  "up to the euro", "10% * income - 100"                        => "-12.50 becomes -12."
  "down to the euro", "10% * income - 100"                      => "-12.50 becomes -13."
  "to the nearest cent", "10% * income - 100"                   => "-12.505 becomes -12.50."
  "up to the cent", "10% * income - 100"                        => "-12.505 becomes -12.50."
  "down to the cent", "10% * income - 100"                      => "-12.505 becomes -12.51."
  "up to the euro", "10% * income - 0.05"                       => "-12.50 becomes -12."  // It rounds to 0.
  "down to the euro", "if income = 7 then -1 else 1"            => "-12.50 becomes -13."
  "down to the euro", "if income <= 11 then 10 - income else 1" => "-12.50 becomes -13."
  "down to the euro", "1 - income / 1 000 000 000 000 000 000 000 000" => "-12.50 becomes -13."
  "down to the euro", "0"                                       => none
  "down to the euro", "if income <= 10 then 10 - income else 1" => none
  "down to the euro", "max(0, income - 100)"                    => none

  // This is only below zero between two whole incomes.
  "to the nearest euro", "10% * max(income - 10.5, 10.5 - income) - 0.05" => none
}

test "a boundary is worked through on both sides" {
  book = parse(
    "household \"A\": shares = 3  each_share = income / shares  tax = max(0, each_share - 100)"
  )
  expect write(book).contains("""
    Worked examples at 300 and 301
      By the rules:  income      300  301
                     shares      3    3
                     each_share  100  301/3
                     tax         0    1/3
      By the table:  300 has the fixed amount 0, so the tax is 0
                     301 × 1/3 - 100 = 1/3, so the tax is 0
    """)
}

test "the note on jumps gives their direction and size" {
  expect write(book_for("income / 2")).contains("\nSudden jumps in the tax: none\n")
  expect write(book_for("if income = 7 then 1 500 else 2")).contains("""
    Sudden jumps in the tax
      From an income of 6 to 7, the tax rises by 1 498, from 2 to 1 500.
      From an income of 7 to 8, the tax drops by 1 498, from 1 500 to 2.
    """)
}

test "the note on losses has single points, stretches and endless stretches" {
  expect write(book_for("income")).contains("\nWhere earning more leaves less: none\n")
  tax = "(if income > 100 then 30 else 0) + 150% * (min(max(income, 200), 300) - 200) + 2 * max(0, income - 1 000)"
  expect write(book_for(tax)).contains("""
    Where earning more leaves less
      From an income of 100 to 101, what's left falls from 100 to 71.
        It takes an income of 130 to make up for that.
      From an income of 200 to 201, what's left falls from 170 to 169.
        It takes an income of 350 to make up for that.
      From an income of 202 to 299, each extra euro is taxed at 150%, and what's left falls from 169 to 120.
        It takes an income of 349 to make up for that.
      From an income of 1 000 to 1 001, what's left falls from 820 to 819.
        No higher income makes up for that.
      From an income of 1 001 up, each extra euro is taxed at 200%, and what's left keeps falling from 819.
        No higher income makes up for that.
    """)
}

test "a tax in cents has its jumps and losses in euros" {
  tax = "(if income > 100 then 12.3450 else 0) + 150.5% * min(10, max(0, income - 200))"
  expect write(book_for(tax, "down to the cent")).contains("""
    Sudden jumps in the tax
      From an income of 100 to 101, the tax rises by 12.34, from 0 to 12.34.

    Where earning more leaves less
      From an income of 100 to 101, what's left falls from 100 to 88.66.
        It takes an income of 113 to make up for that.
      From an income of 200 to 201, what's left falls from 187.66 to 187.15.
        It takes an income of 216 to make up for that.
      From an income of 201 to 210, each extra euro is taxed at 150.5%, and what's left falls from 187.15 to 182.61.
        It takes an income of 215 to make up for that.
    """)
}
