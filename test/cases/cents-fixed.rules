# In cents, an example still quotes the table's fixed amount exactly.
household "A"
tax = if income > 10 then 100.4960 else 0
