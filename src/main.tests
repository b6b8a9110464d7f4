// These tests run the real main on a simulated machine.
import server/scenarios { CommandResult, run_command, start_command, write_file }

const income_tax: [u8] = embed "../examples/income-tax.rules"
const income_tax_leaflet: [u8] = embed "../examples/income-tax.txt"

fn with_tool(scene: fn()) {
  scenarios.run(main, autostart: false, files: [("tax.rules", income_tax.utf8_lossy())], scene)
}

test "the example's leaflet, from a file or standard input" with scenarios {
  with_tool(() => {
    expected = CommandResult { stdout: income_tax_leaflet.utf8_lossy() }
    expect run_command("tax.rules") == expected
    expect run_command("-", input: income_tax.utf8_lossy()) == expected
  })
}

fn refusal(message: Str) -> CommandResult {
  CommandResult { exit_code: 1, stderr: "reckoner: {message}\n" }
}

test "a mistake in the rules is located" with scenarios {
  with_tool(() => {
    expect run_command("-", input: "household \"A\"\ntax = incom")
      == refusal("line 2, column 7: `incom` isn't defined above this rule")
    write_file("latin.rules", concat(["d", [u8(0xe9)], "cote = 1"]))
    expect run_command("latin.rules") == refusal("the rules have to be saved as UTF-8")
  })
}

test "nothing is printed unless every household has a table" with scenarios {
  households = "household \"A\": n = 1\nhousehold \"B\": n = 0\n"
  with_tool(() => {
    expect run_command("-", input: "{households}tax = income / n")
      == refusal("line 3: for \"B\" at an income of 0, `tax` divides by zero")
    expect run_command("-", input: "{households}tax = income * max(0, income - 2 000)") == refusal(
      "line 3: for \"A\" at an income of 2 001, `tax` multiplies two amounts that both vary with the income, so it has no table"
    )
  })
}

test "a missing file or operand exits with 2" with scenarios {
  with_tool(() => {
    expect run_command("x")
      == CommandResult { exit_code: 2, stderr: "reckoner: \"x\": no such file or folder\n" }
    expect run_command("").exit_code == 2
    expect run_command("--help").stdout.contains("usage")
  })
}

test "a reader that goes away ends the tool with 141" with scenarios {
  with_tool(() => {
    process = start_command("tax.rules")
    process.close_output()
    expect process.wait_for_exit(1m) == 141
  })
}
