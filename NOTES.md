# Notes

## Rules that must always hold
1. For any whole income, the table gives me exactly the tax that the original rules give, rounded
   once, at the end. No figure that I multiply by or subtract has been rounded.
2. My income is in exactly one band, however small or large it is.
3. Two bands that touch never have the same formula.
4. Rules that can't be made into an exact table give an error, and no leaflet.
5. A switch made of `min` and `max`, which goes between 0 and 1 in one euro, can multiply an amount
   in whichever order I write it.
6. If earning one more euro leaves me with less, the leaflet says so, and it raises no false alarm.
7. If one more euro moves my tax by more than a euro, it's listed as a jump, unless one of those two
   incomes is in a band of three or more whose rate explains it.
8. If any income in the leaflet gives a result below zero, the leaflet says that it's a refund and
   how it's rounded. Otherwise it doesn't speak of refunds.
9. Every boundary has a worked example on each side of it, which quotes the table exactly.
10. The public page has every band, jump, loss and boundary of the English leaflet, with exactly the
    same figures. Only `--cents` ever rounds an amount for show, and never by more than half a cent.
11. Nothing that I write in a title, a name or a label ever acts as markup.
12. An amount that I wrote with points between its thousands never ends up in a leaflet as a decimal.
13. A percentage that I copy from the leaflet into a rule keeps its value, or is refused.

## Other rules that a user would notice
### Tables
- An income at which two neighboring formulas agree goes in the lower band, unless that would leave
  a band of just that income.
- A figure whose decimals never end is printed as a fraction, such as `income × 1/3 - 100/3`.
- A formula with a negative deduction or rate is printed as `income × 0.1 + 50` or
  `500 - income × 0.1`, and one with no rate is just an amount.
- Even for a refund, up means toward more tax, and down toward less. So to the nearest euro, 0.50
  owed becomes 1, and 0.50 refunded becomes 0.

### Jumps and losses
- A band's rate explains a rise or a drop that goes the same way, and is no steeper than one euro at
  that rate could be once it's rounded. So a smaller step beside a steep slope isn't a jump.
- A loss is judged on the rounded tax, since that's what is paid. Being left with the same isn't one.
- Losses inside a band whose rate is over 100% are reported as one stretch, from the first to the
  last. Rounding can leave some euros in it level.

### Refusals
- Every rule is worked out for every household and income, even if the tax doesn't use it there. So
  a test such as `if children > 0` has to be in the same rule as the division that it protects.
- No amount varies over a single income, and an income at which a `min` or a `max` ties counts by
  itself. So `income * min(2, max(0, income))` is accepted, since its ties at 0 and 2 leave just one
  income between them. `income * min(2, income)` has no tie at 0, and is refused as a curve.
- Two labels clash only if they're the same text once read, as two households' names do. So
  "Revenu" and "revenu" don't clash.
- If labels clash in several places, the error is for the first `show` whose label is on an earlier
  `show`, or on an `income` or `tax` row that's never relabeled.
- A `show` that runs over several lines is refused at the line that has the word `show`.
- A rule that nests 1 000 levels deep or chains about 4 000 operations is refused, and so is a scale
  of more than 50 000 brackets, since they could overflow the stack. Splitting them into several
  rules or scales lifts those limits.
