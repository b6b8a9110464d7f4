# In cents, the notes on jumps and losses are the same as without.
round to the nearest cent
household "Seul": shares = 1
tax = if income <= 1 000 then 0 else income / 3 - 300
