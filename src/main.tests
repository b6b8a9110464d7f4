// These tests run the real main on a simulated machine.
import server/scenarios { CommandResult, run_command, start_command, write_file }

const income_tax: [u8] = embed "../examples/income-tax.rules"
const income_tax_leaflet: [u8] = embed "../examples/income-tax.txt"

fn with_tool(scene: fn()) {
  scenarios.run(main, autostart: false, files: [("tax.rules", income_tax.utf8_lossy())], scene)
}

test "the example's leaflet, from a file or standard input" with scenarios {
  with_tool(() => {
    expected = CommandResult { stdout: income_tax_leaflet.utf8_lossy() }
    expect run_command("tax.rules") == expected
    expect run_command("-", input: income_tax.utf8_lossy()) == expected
  })
}

const readme: [u8] = embed "../README.md"
const small_tax: [u8] = embed "../examples/small.rules"

fn is_block_in_readme(text: Str) -> Bool {
  block = text.lines().map(line => if line.is_empty() { "\n" } else { "    {line}\n" }).join("")
  readme.contains(":\n\n{block}\n")
}

test "README.md's first rules file and its leaflet are exactly as shown" with scenarios {
  expect is_block_in_readme(small_tax.utf8_lossy())
  with_tool(() => {
    outcome = run_command("-", input: small_tax.utf8_lossy())
    expect outcome.exit_code == 0 and is_block_in_readme(outcome.stdout)
  })
}

// Each case is a rules file, whose first line says what it checks, and the output that it has to
// give. That's a leaflet in NAME.txt, or a page in NAME.html, which is in cents if NAME starts so.
const cases = embed "../test/cases/"

fn case_file(name: Str) -> Text? { cases.first_where(file => file.0 == name)?.1.utf8_lossy() }

// Returns each command that has to print this file of a case.
fn commands_for(output: Str) -> List<Text> {
  if output.ends_with(".txt") { return ["-"] }
  if output.starts_with("cents-") {
    ["--public --cents -", "--cents --public -"]
  } else {
    ["--public -"]
  }
}

test "each rules file in test/cases prints exactly the leaflet or page beside it" with scenarios {
  name = each(cases.filter_map(file => file.0.strip_suffix(".rules").map(name => copy name)))
  rules = case_file("{name}.rules") else panic("it was just listed")
  output = if case_file("{name}.txt") is none { "{name}.html" } else { "{name}.txt" }
  expected = case_file(output) else panic("{name} has no leaflet or page")
  with_tool(() => {
    for command in commands_for(output) {
      expect run_command(command, input: rules) == CommandResult { stdout: expected }
    }
  })
}

fn refusal(message: Str) -> CommandResult {
  CommandResult { exit_code: 1, stderr: "reckoner: {message}\n" }
}

test "a mistake in the rules is located" with scenarios {
  with_tool(() => {
    expect run_command("-", input: "household \"A\"\ntax = incom")
      == refusal("line 2, column 7: `incom` isn't defined above this rule")
    expect run_command("-", input: "household \"A\"\ntax = max(0,5 * income)\n") == refusal(
      "line 2, column 12: write numbers as in 1 234.5, and put a space after a comma between two numbers"
    )
    write_file("latin.rules", concat(["d", [u8(0xe9)], "cote = 1"]))
    expect run_command("latin.rules") == refusal("the rules have to be saved as UTF-8")
  })
}

test "a point between thousands is refused, with both ways out" with scenarios {
  scale = "brackets scale\n  11% above 11.294\n  30% above 28.797\n"
  million = "household \"Single\": cap = 1.000.000\ntax = min(cap, 10% * income)\n"
  with_tool(() => {
    expect run_command("-", input: "household \"Single\"\n{scale}tax = scale(income)\n") == refusal(
      "line 3, column 13: a point can't go between thousands, so write `11 294`, or `11.2940` if it's a decimal"
    )
    expect run_command("-", input: million) == refusal(
      "line 1, column 27: a point can't go between thousands, so write `1 000 000`, or `1.0000` if it's a decimal"
    )
  })
}

test "a fraction of a percent is refused, with both ways out" with scenarios {
  with_tool(() => {
    expect run_command("-", input: "household \"A\"\ntax = income * 100/3 %\n") == refusal(
      "line 2, column 16: this can be read in two ways, so in a rule, write `(100% / 3)` for a fraction of a percent, or `100 / 3%` to divide by a percentage"
    )
  })
}

test "nothing is printed unless every household has a table" with scenarios {
  households = "household \"A\": n = 1\nhousehold \"B\": n = 0\n"
  with_tool(() => {
    expect run_command("-", input: "{households}tax = income / n")
      == refusal("line 3: for \"B\" at an income of 0, `tax` divides by zero")
    expect run_command("-", input: "{households}tax = income * max(0, income - 2 000)") == refusal(
      "line 3: for \"A\" at an income of 2 001, `tax` multiplies two amounts that both vary with the income, so it has no table"
    )
  })
}

test "--cents only goes with --public, and the help says so" with scenarios {
  with_tool(() => {
    expect run_command("--cents tax.rules") == CommandResult {
      exit_code: 2,
      stderr: "reckoner: --cents only goes with --public (see --help)\n",
    }

    expect run_command("--help").stdout.contains("--cents   with --public, ")
  })
}

test "a curve is refused in the same way with --cents" with scenarios {
  rules = "household \"Seul\": shares = 1\ntax = income * income / 1 000\n"
  with_tool(() => {
    for command in ["--public -", "--public --cents -"] {
      expect run_command(command, input: rules) == refusal(
        "line 2: for \"Seul\" at an income of 0, `tax` multiplies two amounts that both vary with the income, so it has no table"
      )
    }
  })
}

test "no page is printed unless every household has a table" with scenarios {
  households = "household \"A\": curved = 0\nhousehold \"B\": curved = 1\n"
  rules = "{households}show curved as \"Courbe\"\ntax = curved * income * income\n"
  with_tool(() => {
    expect run_command("--public -", input: rules) == refusal(
      "line 4: for \"B\" at an income of 0, `tax` multiplies two amounts that both vary with the income, so it has no table"
    )
  })
}

test "a division isn't protected by a test in a later rule" with scenarios {
  rules = """
    household "Parent": children = 2
    household "Alone": children = 0
    each = income / children
    tax = if children > 0 then 10% * each else 0
    """
  with_tool(() => {
    expect run_command("--public -", input: rules)
      == refusal("line 3: for \"Alone\" at an income of 0, `each` divides by zero")
  })
}

test "a wrong `show` is refused at its line" with scenarios {
  scale = "household \"A\"\nbrackets scale 10% above 0\nshow scale in euros as \"Barème\"\ntax = scale(income)\n"
  clash = "household \"A\"\ngross = 10% * income\ntax = gross\nshow gross in euros as \"Revenu\"\n"
  with_tool(() => {
    for command in ["-", "--public -", "--public --cents -"] {
      expect run_command(command, input: scale) == refusal(
        "line 3, column 1: `scale` isn't `income`, or a fact or a rule above this `show`"
      )
      expect run_command(command, input: clash)
        == refusal("line 4, column 1: another row has the label \"Revenu\"")
    }
  })
}

test "a missing file or operand exits with 2" with scenarios {
  with_tool(() => {
    missing = CommandResult { exit_code: 2, stderr: "reckoner: \"x\": no such file or folder\n" }
    expect run_command("x") == missing and run_command("--public x") == missing
    expect run_command("").exit_code == 2
    expect run_command("--help").stdout.contains("usage")
  })
}

test "a reader that goes away ends the tool with 141" with scenarios {
  with_tool(() => {
    process = start_command("tax.rules")
    process.close_output()
    expect process.wait_for_exit(1m) == 141
  })
}
