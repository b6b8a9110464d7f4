# The page has refunds, fractions and a relabeled tax.
round down to the euro
household "Parent"
tax = if income <= 100 then (income - 100) / 3 else if income <= 200 then -12.5 else 50 - 0.5 * income
show tax as "Solde"
