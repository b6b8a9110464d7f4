# The page lists a drop in a band of two incomes as a jump.
household "A"
tax = 10% * income - 500 * min(1, income)
