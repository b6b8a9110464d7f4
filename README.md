# Tax Ready Reckoner

A tax is written as layers of brackets, household shares, caps and rebates, but the public needs
something simpler. This command reads those rules and prints a leaflet. For each type of household,
the leaflet has a table of income bands, each with one multiplication and one subtraction, which gives
exactly the same tax as the rules. It also notes where the tax jumps and where earning more leaves
less, and it works through an example on each side of every boundary.

## A first leaflet
This rules file is [examples/small.rules](examples/small.rules):

    title "A small tax"
    household "Single"

    brackets scale
      10% above 10 000

    # Less than 61 isn't collected.
    gross = scale(income)
    tax = if gross < 61 then 0 else gross

From the top of the project, build the program and run it on that file:

    stet build
    tmp/main examples/small.rules

It prints this leaflet:

    A small tax
    ===========

    Find the band for your income in whole euros, and work out its formula without rounding.
    Then round the result to the nearest euro. A half goes up.

    Single
    ------

    Income from      to  Tax
              0  10 609  0
         10 610  and up  income × 0.1 - 1 000

    Sudden jumps in the tax
      From an income of 10 609 to 10 610, the tax rises by 61, from 0 to 61.

    Where earning more leaves less
      From an income of 10 609 to 10 610, what's left falls from 10 609 to 10 549.
        It takes an income of 10 677 to make up for that.

    Worked examples at 10 609 and 10 610
      By the rules:  income  10 609  10 610
                     gross   60.90   61
                     tax     0       61
      By the table:  10 609 has the fixed amount 0, so the tax is 0
                     10 610 × 0.1 - 1 000 = 61, so the tax is 61

[examples/income-tax.rules](examples/income-tax.rules) is a fuller example, with three households.
These commands write [its leaflet](examples/income-tax.txt), which is in English, and
[its public edition](examples/income-tax.html), which is a web page in French:

    tmp/main examples/income-tax.rules > leaflet.txt
    tmp/main --public examples/income-tax.rules > leaflet.html

## Writing rules
This file has household shares, a cap and a rebate:

    title "A family tax"
    round to the nearest euro

    household "Single": shares = 1
    household "Couple with a child": shares = 2.5

    brackets scale
      10% above 10 000
      30% above 25 000

    gross = shares * scale(income / shares)           # household shares
    capped = min(gross, 25% * income)                 # a cap
    rebate = if income <= 20 000 then 200 else 0      # a rebate
    tax = max(0, capped - rebate)

- The file is UTF-8. Line breaks are free, and `#` starts a comment, which ends with its line. Any
  line ending will do, including a word processor's. A no-break space (U+00A0 or U+202F), a thin
  space (U+2009) or a figure space (U+2007) is read as a plain one.
- **`title`** and **`round`** are optional. Round `to the nearest`, `down to the` or `up to the`
  `euro` or `cent`. The default is to the nearest euro. Only the final tax is rounded, and all the
  arithmetic before that is in exact fractions.
- **Households** go above the rules. Each gives a number for the same facts, separated by commas.
  You choose the facts and their names.
- **Brackets** apply each rate to the part of an amount between its threshold and the next. Nothing
  is due below the first. Start a new line for a rate of 100% or more, since `500 100%` is one number.
- **A rule** names an amount. It can use `income`, the facts, and the brackets and rules above it.
  The income is a whole number of euros, from 0 up, and there's no highest one. The last rule is
  `tax`, and a negative tax is a refund.
- **Amounts** use `+ - * /`, parentheses, `min(a, b, ...)`, `max(a, b, ...)` and
  `if ... then ... else ...`. The `else` takes all that follows it, so put the `if` in parentheses
  to add to its result.
- **Conditions** compare amounts by `< <= = >= >`, and are joined by `and` and `or`. `and` binds
  tighter. For any other grouping, nest the `if`s.
- **Numbers** are written `11294`, `11 294`, `2.5` or `45.25%`. A decimal comma is refused.
- **Beware: a percentage is just a number.** `20%` is 0.2, so `gross - 20%` takes off 0.20 €, with no
  error. To take off a fifth, write `gross * (1 - 20%)`.
- **A point can't go between thousands.** A number is refused if it's one to three digits, the first
  not 0, then a point, then exactly three digits, with no `%` after it. So `28.797` and `1.000.000`
  are refused. Write `28 797` for thousands, or `28.7970` for a decimal. `0.125`, `5.125%`,
  `1234.567` and `1 234.567` are decimals.
- **A fraction can't have `%` after it.** The leaflet prints a rate of one third as `100/3%`, but in a
  rule that could also be 100 divided by 3%. So a number with no `%`, then `/` with no space on either
  side, then a percentage, is refused. Write `100% / 3` for the third, in parentheses if you divide
  by it, or `100 / 3%` for the division. `905 / 45.25%`, `100%/3`, `10%/3%`, `income/3%` and `1/4` are
  all divisions. Only a rule can divide: a fact or a bracket takes just a number.

A rule that multiplies two amounts that both vary with the income, or divides by such an amount,
makes a curve. It's never approximated, but is refused, with its line, the household and the income.
A switch made of `min` and `max` that goes between 0 and 1 in one euro, such as
`min(1, max(income - 20 000, 0))` or `min(1, income)`, makes no curve. It can multiply any amount, in
whichever order it's written.

## Jumps and refunds in the leaflet
A sudden jump is a rise or a drop in the rounded tax, from one income to the next, that's steeper
than the band of either income explains. A band of one or two incomes explains one euro at most, so
a band of two that takes the tax from 6 000 to 3 000 to 0 gives two jumps. **A band of three incomes
or more is a slope, however steep.** One that takes the tax from 6 000 to 4 000, 2 000 and 0 gives no
jump, and is only seen in the table. The same rise is reported as a loss.

If any household's tax is below zero before rounding at any whole income, even if it rounds to 0, one
more line follows the line on how to round. Its figures depend only on the rounding. With the
default, which is to the nearest euro, it reads:

    A result below zero is a refund, and is rounded like this: -12.50 becomes -12.

With `round down to the euro`, -12.50 becomes -13 instead.

## The public edition
`--public` prints one self-contained web page in French instead, ready to post or print, such as
[this one](examples/income-tax.html). It has the same bands, jumps, losses and boundaries as the
English leaflet.

- **Order.** First come the title (by default "Barème de l’impôt") and the instructions, with the
  line on refunds exactly when the English leaflet has it. Then comes each household's table, with
  those of its notes that have something to report. All worked examples go last, by household, under
  "Exemples de calcul". A household with no boundary is left out there, and so is that heading if
  none has one.
- **Rounding** is "à l’euro" or "au centime", and then "inférieur", "supérieur", or "le plus proche"
  with a sentence on halves.
- **Figures** have the English leaflet's digits, unless `--cents` rounds them. They have a decimal
  comma, and money has `€`, as in `1 242,34 €` or `100/3 €`. A no-break space (U+00A0) goes between
  thousands, and before `€`, `%` and a colon.
- **Refunds.** An example whose rounded tax is below zero ends "soit un remboursement de 13 €". Any
  other ends "soit un impôt de", even if its tax was below zero before rounding. Tables and notes
  keep their minus signs.
- **Your words** (the title, names and labels) are printed as they were read, and are never
  translated or restyled, so write them in French. Only `&`, `<` and `>` are escaped, as `&amp;`,
  `&lt;` and `&gt;`.

### Amounts to the cent
With `--cents`, before or after `--public`, the worked examples have their amounts of money to the
nearest cent. So `581,9904625 €` reads `581,99 €`, and `100/3 €` reads `33,33 €`. Without `--public`,
it's a wrong command line, with exit code 2.

- Half a cent goes to the greater amount, whatever the `round` line says: 0.125 reads `0,13 €`, and
  -0.125 reads `-0,12 €`. 999.996 reads `1 000 €`, and -0.004 reads `0 €`.
- In a calculation, `=` becomes `≈` if the amount after it was changed. The tax that follows is still
  rounded from the true amount: `17 140 € × 0,159775 - 2 677,49885 € ≈ 61,04 €, soit un impôt de 61 €`.
- **Formulas keep all their digits,** in the tables and in the calculations, and so does a table's
  fixed amount: `le montant fixe de 100,496 €, soit un impôt de 100 €`. Readers work out their tax from
  them, and rounded ones would give some the wrong tax.
- The line on refunds keeps its `-12,505 €` when the tax is rounded to the cent, since it shows what
  becomes of half a cent.
- Rates, percentages, plain numbers and your words are untouched. So a row is rounded only if it's
  `tax`, or is shown `in euros`. Incomes and the notes' amounts are whole cents already.

### Choosing the rows of the examples
Each `show` line in the rules puts an amount in the page's worked examples, under a label. The
comments here say how an amount of 2.5 would read:

    show income as "Revenu net imposable"
    show shares as "Nombre de parts"            # 2,5
    show rebate in euros as "Réduction"         # 2,50 €
    show rate in percent as "Taux appliqué"     # 250 %

- A `show` names `income`, or a fact or a rule above it. It may come after `tax`. Its label is read
  as a household's name is.
- Facts and rules with no `show` are left out. Rows keep the English examples' order, whatever the
  order of the `show` lines.
- `income` is always the first row, "Revenu", and `tax` the last, "Impôt avant arrondi". Both are
  always money, and a `show` relabels them. For `income`, it also adds the line "Revenu à retenir"
  under the title, so that readers know which income to look up.
- These are refused with exit code 1 and the line of the `show`, with or without `--public`: any
  other name, including a scale's; a name shown twice; `in percent` on `income` or `tax`; and a label
  that another row has once all the `show` lines are read. Where two lines clash, the later is given.
- What's shown never changes the English leaflet. `show`, `as`, `in`, `euros` and `percent` can still
  be the names of facts, scales and rules.

## Errors, exit codes and speed
Give `-` for the file to read standard input. Errors are always in English, and rules that are
refused print no leaflet or page.

The exit code is 1 for rules that are malformed or have no table, 2 for a wrong command line or an
unreadable file, and 3 if the output can't be written. If the program that the output is piped to
stops reading, this one ends quietly with 141.

The time that it takes grows with the square of the number of brackets. It's about a second for
1 000, and 12 seconds for 4 000.

## What's proved
`stet prove` checks these for any rules that have been read and accepted, and for whole incomes of any
size. They're about what the program works out. Reading the rules and printing the results are only
tested.
- **The table.** Its tax is exactly the tax that the rules give, rounded once at the end. Every
  income from zero up is in exactly one band. Each band starts at an income where the formula of the
  band before would be wrong, so neighbors never have the same rate and deduction. A band has just
  one income only if the next band's formula would be wrong for it.
- **Rounding** moves the tax by less than the euro or cent that it rounds to, in the direction that
  was asked for. To the nearest, it moves it by at most half, and a half goes up.
- **Losses.** Every income at which one more euro leaves less is found, by itself or inside a
  stretch. There's no false alarm: by the original rules, each single loss is real, and so are the
  first and last of a stretch. Inside a stretch, what's left never rises, and each extra euro is
  taxed at the same rate before rounding, which is over 100%.
- **The income that makes up for a loss** is the first higher one that leaves at least as much as
  where the loss starts. If none is found, there's none.
- **Sudden jumps.** One is found exactly where one more euro makes the rounded tax rise or drop by
  more than the band of either income can explain, allowing for rounding. A band of one or two
  incomes explains one euro at most. The tax before and after the jump is the rules' tax, and the
  jump's size is their difference.
  - Every rise or drop of more than a euro is found, unless one of its two incomes is in a band of
    three or more whose rate explains it.
  - If all of a table's rates are from 0% to 100%, every drop is found, and every rise of more than a
    euro.
  - Whatever the rates and the bands, a rise or a drop of more than a euro is found if it beats the
    steps just before and after it by at least two euros (two cents, if the tax is rounded to the
    cent).
- **Refunds.** One is found for a household exactly when the rules' tax, before rounding, is below
  zero at some whole income. If none is found, the rounded tax is never below zero either.
- **Worked examples.** There's one for the last income below each boundary, and one for the first
  above it. Each has the amount that every rule gives, and its band's formula, which comes to the
  rules' tax. Its final tax is that amount, rounded.
- **Rounding for `--cents`** gives a whole number of cents that's at most half a cent from the true
  amount, and a half goes up. An amount counts as changed, which calls for `≈`, exactly when it
  wasn't whole cents already. Without `--cents`, that step changes nothing. Which figures on the page
  are rounded is only tested.
- **Labels.** If the search for a clash finds none, no two rows of the page's examples have exactly
  the same label. Refusing a file that has a clash, and accepting one that hasn't, are only tested.

The proofs start from the rules as they were read, whose meaning is defined in src/rules.stet, with
rounding in src/rounding.stet. They stop at the figures that src/section.stet gathers for a
household, from which both the English leaflet and the public page are written.
They rely on the claims of Stet's `big` library, and say nothing of a run that's refused, panics or
doesn't finish.

## What's only tested
`stet test --scripts` tries these on chosen and made-up rules, but nothing proves them.
- The rules file is read as described above, and each household gets its own facts. Points between
  thousands, fractions of a percent, wrong `show` lines and curves are refused.
- The leaflet says how to round, and whether a jump is a rise or a drop. Each of its figures is in its
  place, and unrounded.
- The page has the wording and the rows described above. It has every band, jump, loss and boundary of
  the English leaflet, with exactly the same values, and an example quotes its band's formula or
  fixed amount exactly.
- With `--cents`, the worked examples' amounts are rounded, `≈` is in its place, and the formulas and
  other figures stay the same.
- Your words are printed unchanged, and never act as markup. The page is built with Stet's `Html`
  type, which escapes all that's put in it, and then only its apostrophes are put back.
- The line on refunds has the right figures. It's printed once if a refund was found for any
  household, and otherwise not at all.
- Jumps are listed in order of income, no jump or loss is listed twice, and a loss across a boundary
  has its own line.
- Valid rules are accepted, including a switch in any order. A refusal prints no leaflet, and the
  program finishes.

The tests make up rules files (src/samples.tests) with up to three households, every operator and
comparison, and all six roundings. They read the printed leaflets back as the public would
(src/printed.tests), and compare every figure with a separate model (src/model.tests). That's done
at the lowest incomes, around every boundary, inside every band, and at incomes up to 10^20. Each
file has to give the same leaflet with comments, any line endings and any of the spaces above. With
made-up `show` lines, its page is then read beside its leaflet, line by line, with and without
`--cents` (src/editions.tests).

## What's checked as it runs
Cancelling a fraction has to leave no remainder, and a rule can only use the rules above it. If a
bug broke either, the program would stop with no leaflet.
