# Jumps at two incomes in a row are both listed.
household "A"
fee = if income >= 20 000 then 300 else 0
tax = 10% * income + fee + 500 * min(1, max(0, income - 20 000))
