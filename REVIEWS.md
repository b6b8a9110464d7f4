# Reviews
Each review describes the program at its commit. Bugs 1, 2 and 3 have since been fixed.

## 2027-01-09, at 68d9a68
Two bugs, both with a switch made of `min` and `max`. No wrong tax, missed loss or panic was seen.

### Bugs
**1. A jump from an income of 0 to 1 goes unreported.** This is a fee for anyone who has an income:

    household "A"
    tax = 10% * income + 500 * min(1, income)

- Right answer: "From an income of 0 to 1, the tax rises by 500, from 0 to 500." The tax goes 0, 500,
  500, 500, and SPEC.md asks for a note on sudden jumps. The same tax, written
  `10% * income + (if income = 0 then 0 else 500)`, gets that line.
- What it did: it printed "Sudden jumps in the tax: none", and a band from 0 to 1 with
  `income × 500.1`. The page has no "Sauts de l’impôt". The loss is reported. With `- 500`, a credit,
  neither note mentions the step.
- NOTES.md does call a steep band of two incomes a slope, but its example takes two steep steps.
  This is a single step, and two leaflets for one tax contradict each other.

**2. Swapping the two amounts in a `max` gets a valid rule refused.**

    household "A"
    tax = income * 10% * min(1, max(income - 20 000, 0))

- Right answer: a table with 0 up to 20 000, and `income × 0.1` from 20 001. That's what
  `max(0, income - 20 000)` gives, and the order in a `max` means nothing. The switch is 0 or 1 at
  every whole income, so there's no curve, and the tests expect such a switch to be accepted.
- What it did: exit code 1, with "at an income of 20 000, `tax` multiplies two amounts that both vary
  with the income, so it has no table". `max(min(1, income - 20 000), 0)` is refused too. The other
  six ways to order that switch are accepted.

### For the owner to decide
- **With `--cents`, an example can look wrongly rounded.** A fixed tax of 0.499 reads "le montant fixe
  de 0,50 €, soit un impôt de 0 €", with no `≈`, though the page says that a half goes up. Rounding
  down to the cent, 2/3 reads "le montant fixe de 0,67 €, soit un impôt de 0,66 €". NOTES.md allows it.
- **`--cents` leaves long amounts in formulas,** such as `2 677,49885 €`, on 12 lines of the example's
  page. That keeps the tax exact, and is NOTES.md's open question.
- **A tax that drops 5 000, 2 500, 0 over two euros is in neither note,** and the same rise is only a
  loss. NOTES.md allows it, but a reader is told "Sudden jumps in the tax: none".
- **`gross - 20%` takes off 0.20 €,** and not a fifth of `gross`, with no warning. README.md counts
  `20%` as a number, but a writer could well mean it as a calculator does.
- **Two labels can look the same and not clash,** if they differ by a doubled space, which a browser
  hides, or by how an accent is encoded.

### What was tried
- 2 000 made-up files with two households and all six roundings, against a separate model in exact
  fractions. That checked the English leaflet's bands, losses, recoveries, jump amounts and refund
  line, and the page's tables and examples, with and without `--cents`. All agreed.
- By hand: ties in `min` and `max`, bands of one and two incomes, odd numbers and spaces, comments
  that look like rates, markup and `#` in names, rules named `show`, `in` and `as`, an empty file,
  UTF-16, the same file twice, a leaflet piped back in, wrong options, and a full or closed output.
- Sizes: each side of the limits on nesting, chains and brackets, 2 million operations, 100 000 rules,
  2 000 households and a number of 5 000 digits. A table of 4 000 brackets took 10 s, as README.md
  says. The scale of 50 000 was only applied to a fixed amount.

## 2027-01-09, second review, at a6de389
One bug, which is akin to bug 1 above, but can be met at any income. No wrong tax or panic was seen.
The code hasn't changed since the first review, so its two bugs are still open.

### Bugs
**3. Swapping the two amounts in a `min` hides two jumps, one of which is written with `if`.**

    household "A"
    fee = if income >= 20 000 then 300 else 0
    tax = 10% * income + fee + 500 * min(1, max(0, income - 20 000))

- Right answer: two jumps. The tax rises by 300 from 19 999 to 20 000, and by 500 from 20 000 to
  20 001. SPEC.md asks for a note on sudden jumps, and the order in a `min` means nothing. With
  `min(max(0, income - 20 000), 1)`, both are reported. Without `fee`, the 500 is.
- What it did: it printed "Sudden jumps in the tax: none", and a band from 20 000 to 20 001 with
  `income × 500.1 - 9 999 700`. The page has no "Sauts de l’impôt". Both losses are reported. With
  `- fee - 500 * ...`, the tax drops by 800 over two euros, and both notes say "none".
- NOTES.md's lines on jumps allow it to the letter, as they do bug 1. But README.md warns only of a
  step inside a band, and says to write it with `if`. The 300 is at a boundary, and is written so.

### For the owner to decide
- **`1/3 %` means one thing on the page and another in the rules.** The page writes a third of a
  percent that way, but `income * 1/3 %` is read as 1 divided by 3%, which is 10 000 times as much.
  There's no error, though the leaflet then reports a loss. `33 1/3%` is refused.
- **An average rate can't be shown.** `rate = if income = 0 then 0 else gross / income` gets the whole
  file refused, even if only a `show` uses it and the tax has an exact table. NOTES.md allows it.
- **`1500.000` and `1 000.000` are read as 1 500 and 1 000,** with no warning. README.md counts them
  as decimals, but a writer who meant millions gets what NOTES.md's rule 8 is there to prevent.
- **A no-break space in a title, a name or a label is a plain one on the page,** so "10 000 €" in a
  heading is free to break across two lines. README.md allows it.
- **Two refusals don't say what's wrong.** `décote`, with its accent encoded as a separate mark, gets
  "expected `=`". `if (income > 100) then` gets "expected `)`".
- **A scale of 10 000 brackets took 68 s.** That's the growth that README.md gives, and would come to
  about half an hour for the 50 000 that are allowed. That size wasn't run.

### What was tried
- 6 000 made-up taxes, each written in two ways, with amounts swapped, comparisons turned round, and
  `if` for `min` and `max`. They had few parentheses, and each household's facts in another order.
  Every row and final tax of the English worked examples matched a separate model in exact fractions.
  17 pairs of leaflets differed, 6 of them in their jumps. The four of those that were read differ
  only from 0 to 1, as in bug 1.
- 20 000 damaged copies of the example, including one cut short at each character. Each gave a leaflet
  or a one-line error, and the same exit code and error with `--public --cents`.
- Every assigned character in a household's name, and all the visible ones in a title and a label.
  Every control character and kind of space in a number, in a scale and in a comment.
- Files reached through links, a slow pipe and `/dev/stdin`, odd file names, a closed input, and an
  output that hits a size limit. All the cases in examples.jsonl and ticket.jsonl pass.
- Sizes: the limits on nesting, chains and brackets all in one rule, 35 000 households, 500 facts,
  1 000 cliffs, and a rate compounded 240 times. Each took under 4 s.
- The page still hasn't been looked at in a browser, since there was none to use.
