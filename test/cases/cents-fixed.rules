household "A"
tax = if income > 10 then 100.4960 else 0
