// reckoner [--public [--cents]] RULES
//
// Reads a rules file, and prints its leaflet. The whole leaflet is made before any of it is
// printed.
import cli
import io
import system
import ./fraction { grouped }
import ./leaflet
import ./page
import ./precision { Precision }
import ./rulebook
import ./section { NoTable }

// Collapses layered tax rules into a table of income bands for each household, and prints a
// leaflet.
data Options {
  rules: cli.FileOrDash,  // the rules file, or - for standard input
  public: Bool,           // print a web page in French instead
  cents: Bool,            // with --public, write the worked examples' amounts to the nearest cent
} where public or not cents, "--cents only goes with --public"

Options is cli.Cli { rules as "RULES" }

const bad_rules: u8 = 1
const unreadable: u8 = 2
const output_lost: u8 = 3

fn report(exit_code: u8, message: Str) -> u8 {
  io.report(exit_code, "reckoner: {system.unquoted_line(message)}")
}

fn describe(failure: NoTable) -> Text {
  cause = failure.cause
  "line {cause.line}: for \"{failure.household}\" at an income of {grouped(cause.income)}, "
    + "`{cause.rule}` {cause.obstacle.message}"
}

fn main() -> u8 {
  options = cli.read<Options>("reckoner") catch e { return cli.report(e) }
  bytes = io.reader_or_stdin(options.rules.path()).read_all() catch e {
    return report(unreadable, "{e}")
  }

  text = bytes.utf8() else return report(bad_rules, "the rules have to be saved as UTF-8")
  book = rulebook.parse(text) catch e {
    return report(bad_rules, "line {e.line}, column {e.column}: {e.message}")
  }

  precision: Precision = if options.cents { :cents } else { :exact }
  written = (if options.public {
    page.write(book, precision)
  } else {
    leaflet.write(book)
  }) catch e {
    return report(bad_rules, describe(e))
  }

  io.with_stdout(print => print(written)) catch e {
    return report(output_lost, "the leaflet is incomplete: {e}")
  }

  0
}
