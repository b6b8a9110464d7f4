# Notes

## Open questions about the spec
None.

## Rules that must always hold
1. For any whole income, the table gives me exactly the tax that the original rules give.
2. My tax is rounded once, at the end. No figure that I multiply by or subtract has been rounded.
3. My income is in exactly one band, however small or large it is.
4. Two bands that touch never have the same formula.
5. If earning one more euro leaves me with less, the leaflet says so, and it raises no false alarm.
6. Every boundary has a worked example on each side of it.
7. Rules that can't be made into an exact table give an error, and no leaflet.
8. An amount that I wrote with points between its thousands never ends up in a leaflet as a decimal.
9. If any income in the leaflet gives a result below zero, the leaflet says that it's a refund and
   how it's rounded. Otherwise it doesn't speak of refunds.
10. The public page has every band, jump, loss and boundary of the English leaflet, and each figure
    has exactly the same value, except for the amounts that `--cents` rounds.
11. Nothing that I write in a title, a name or a label ever acts as markup.
12. An amount on the page is never more than half a cent from the true one.
13. Without `--cents`, no amount is rounded for show, on the page or in the English leaflet.
14. If one more euro moves my tax by more than a euro, it's listed as a jump, unless one of those two
    incomes is in a band of three or more whose rate explains it.
15. A percentage that I copy from the leaflet into a rule keeps its value, or is refused.
16. What an example says that the table gives is exactly what the table gives.
17. A switch made of `min` and `max`, which goes between 0 and 1 in one euro, can multiply an amount
    in whichever order I write it.

## Other rules that a user would notice
- The leaflet is in English, and its numbers are written `11 294.50`. The public page is in French,
  and has `11 294,50 €`. Errors are always in English.
- With `--cents`, the tax that ends an example is still rounded from the true amount. So a formula
  that comes to 0.499 reads "≈ 0,50 €, soit un impôt de 0 €".
- On the page, only `&`, `<` and `>` are escaped. An apostrophe in my words stays as I typed it.
- Two labels clash only if they're the same text once read, as two households' names do. So
  "Revenu" and "revenu" don't clash.
- If labels clash in several places, the error is for the first `show` whose label is on an earlier
  `show`, or on an `income` or `tax` row that's never relabeled.
- A `show` that runs over several lines is refused at the line that has the word `show`.
- A curve, such as a rebate whose rate itself slides with income, is refused and never approximated.
- No amount varies over a single income, and an income at which a `min` or a `max` ties counts by
  itself. So `income * min(2, income)` is accepted, and `income * min(3, income)` is a curve.
- An income is a whole number of euros, from 0 up. There's no highest one.
- A figure whose decimals never end is printed as a fraction, such as `income × 1/3 - 100/3`.
- A formula with a negative deduction or rate is printed as `income × 0.1 + 50` or
  `500 - income × 0.1`, and one with no rate is just an amount.
- An income at which two neighboring formulas agree goes in the lower band, unless that would leave
  a band of just that income.
- Rounding up is toward more tax and rounding down is toward less, even for a refund.
- To the nearest, a half goes toward more tax, even for a refund. So 0.50 owed becomes 1, and 0.50
  refunded becomes 0.
- Jumps and losses are judged on the rounded tax, since that's what is paid.
- A band's rate explains a rise or a drop that goes the same way, and is no steeper than one euro at
  that rate could be once it's rounded. So a smaller step beside a steep slope isn't a jump.
- Earning one more euro and being left with the same isn't a loss.
- Losses inside a band whose rate is over 100% are reported as one stretch, from the first to the
  last. Rounding can leave some euros in it level. A loss across a boundary has its own line.
- Every rule is worked out for every household and income, even if the tax doesn't use it there. So
  a test such as `if children > 0` has to be in the same rule as the division that it protects.
- A rule that nests 1 000 levels deep, or chains about 4 000 operations, is refused, since it could
  overflow the stack. Splitting it into several rules lifts that limit.
- A scale of more than 50 000 brackets is refused for the same reason. Several scales can be added.
