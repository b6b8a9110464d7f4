title "A small tax"
household "Single"

brackets scale
  10% above 10 000

# Less than 61 isn't collected.
gross = scale(income)
tax = if gross < 61 then 0 else gross
