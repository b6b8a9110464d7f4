# Notes

## Open questions about the spec
- **Which language is the leaflet in?** The office is French and the spec is English, so it's in
  English. Numbers are written `11 294.50`, which neither kind of reader can misread.
- **What about a rule that no single multiplication can express,** such as a rebate whose rate
  itself slides with income? It's refused, and never approximated.
- **Is a refund of exactly half a euro rounded toward the household or the treasury?** A half always
  goes toward more tax, so 0.50 owed becomes 1, and 0.50 refunded becomes 0.

## Rules that must always hold
1. For any whole income, the table gives me exactly the tax that the original rules give.
2. My tax is rounded once, at the end. No figure that I multiply by or subtract has been rounded.
3. My income is in exactly one band, however small or large it is.
4. Two bands that touch never have the same formula.
5. If earning one more euro leaves me with less, the leaflet says so, and it raises no false alarm.
6. Every boundary has a worked example on each side of it.
7. Rules that can't be made into an exact table give an error, and no leaflet.
