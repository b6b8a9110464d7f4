# Divisions that look like a fraction of a percent are accepted.
household "A"
limit = 905 / 45.25%
tax = if income > limit then income * 100%/3 else income * 1/4
