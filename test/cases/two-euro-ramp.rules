# A ramp with a tie at each end, and one income between them, makes no curve.
household "A"
tax = income * min(2, max(0, income))
