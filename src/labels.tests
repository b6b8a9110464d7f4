import ./helpers { book_for, mistake_in }
import ./leaflet
import ./rulebook { parse }

const rules =
  "household \"A\": shares = 2\nbrackets scale 10% above 0\ngross = scale(income)\ntax = gross\n"

// The lines follow those rules, so the first is line 5.
fn row_shown(lines: Str, name: Str) -> Text? {
  row = try parse("{rules}{lines}").labels.row_for(name)
  "{row.label}: {row.unit}"
}

test row_shown {
  "", "income"                                   => "Revenu: euros"
  "", "tax"                                      => "Impôt avant arrondi: euros"
  "", "shares"                                   => none
  `show shares as "Parts"`, "gross"              => none
  `show shares as "Parts"`, "shares"             => "Parts: plain"
  `show gross in euros as "Brut"`, "gross"       => "Brut: euros"
  `show gross in percent as "Brut"`, "gross"     => "Brut: percent"
  `show income as "Salaire"`, "income"           => "Salaire: euros"
  `show tax in euros as "Solde"`, "tax"          => "Solde: euros"
  "show tax as \" Case\u{a0}2.042 # 1 \"", "tax" => "Case 2.042 # 1: euros"
}

fn mistake_after_rules(lines: Str) -> Text? { mistake_in("{rules}{lines}") }

test mistake_after_rules {
  `show net as "X"`                            => "5:1: `net` isn't `income`, or a fact or a rule above this `show`"
  `show min as "X"`                            => "5:1: `min` isn't `income`, or a fact or a rule above this `show`"
  `show scale as "X"`                          => "5:1: `scale` isn't `income`, or a fact or a rule above this `show`"
  "show\nnet\nas \"X\""                        => "5:1: `net` isn't `income`, or a fact or a rule above this `show`"
  "show gross as \"X\"\nshow gross as \"Y\""   => "6:1: `gross` is already shown"
  "show income as \"X\"\nshow income as \"X\"" => "6:1: `income` is already shown"
  `show income in percent as "X"`              => "5:1: `income` is always money, so it can't be in percent"
  "show tax\nin percent as \"X\""              => "5:1: `tax` is always money, so it can't be in percent"
  `show "X"`                                   => "5:6: expected a name"
  `show gross "X"`                             => "5:12: expected `as`"
  `show gross in cents as "X"`                 => "5:15: expected `euros` or `percent`"
  `show gross as " "`                          => "5:17: a name can't be blank"
}

test "a `show` can't come before what it names" {
  expect mistake_in("household \"A\"\nshow tax as \"X\"\ntax = 1")
    == "2:1: `tax` isn't `income`, or a fact or a rule above this `show`"
  expect mistake_in(
    `show income as "X" household "A": n = 1 show n as "N" household "B": n = 2 tax = n`
  ) is none
}

// Each `show` is on its own line. Returns the line that's refused, counted from the first of them.
fn clash_in(shows: [Text]) -> Int? {
  mistake = try mistake_in(rules + shows.map(show => "show {show}\n").join(""))
  (line, some(rest)) = mistake.cut(':') else panic("it has a line")
  expect rest.starts_with("1: another row has the label ")
  (line.to_int() else panic("it's a number")) - 4
}

test clash_in {
  [`gross as "Revenu"`]                                  => 1
  [`gross as "revenu"`]                                  => none
  [`income as "Revenu"`]                                 => none
  [`income as "Impôt avant arrondi"`]                    => 1
  [`gross as "Revenu"`, `income as "Salaire"`]           => none
  [`gross as "Revenu"`, `income as "Revenu"`]            => 2
  [`income as "Impôt avant arrondi"`, `tax as "Revenu"`] => none
  [`gross as "X"`, `tax as "Y"`, `shares as "X"`]        => 3
  [`tax as "X"`, `gross as "X"`, `income as "X"`]        => 2
  [`gross as "A B"`, "shares as \" A\u{202f}B\""]        => 2
  [`gross as "X"`, "shares\nin euros\nas \"X\""]         => 2
}

test "the words of a `show` are still names" {
  name = each("show", "as", "in", "euros", "percent")
  expected = leaflet.write(book_for("5"))
  for definition in [": {name} = 5", " {name} = 5", " {name}  # a rule\n= 5"] {
    book = parse("household \"A\"{definition} tax = {name} show {name} in euros as \"X\"")
    expect leaflet.write(book) == expected
    expect book.labels.row_for(name) == Row { label: "X", unit: :euros }
  }

  expect leaflet.write(parse("household \"A\" brackets {name} 5% above 0 tax = {name}(100)"))
    == expected
}
