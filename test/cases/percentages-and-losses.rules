# The page has rows in percent, and single losses, stretches and an endless stretch.
round to the nearest cent
household "Foyer": base = 10%
show base in percent as "Taux de base"
rate = if income <= 1 000 then base else 150.5%
show rate in percent as "Taux appliqué"
tax = base * min(income, 1 000) + rate * min(10, max(0, income - 1 000)) + 2 * max(0, income - 2 000)
