import ./helpers { fraction }
import ./rules { Bracket }

// At 11, two brackets each take 0.40, which would round to nothing by itself.
fn tax_on(income: Int) -> Int? {
  brackets: List<Bracket> = [
    Bracket { threshold: fraction(0), rate: fraction(4, 100) },
    Bracket { threshold: fraction(10), rate: fraction(4, 10) },
    Bracket { threshold: fraction(20), rate: fraction(1, 2) },
  ]
  rules = [Rule { name: "tax", line: 1, expression: :brackets(brackets, :income) }]
  TaxTable.new(rules, Rounding {}).tax(Integer.from_int(income)).to_int()
}

test tax_on {
  0                 => 0
  10                => 0
  11                => 1
  20                => 4
  21                => 5
  1_000_000_000_020 => 500_000_000_004
}
