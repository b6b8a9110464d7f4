# A switch multiplies an amount that varies.
household "A"
basic = income * 10% * min(1, max(income - 20 000, 0))
extra = max(min(1, income - 50 000), 0) * income * 5%
tax = basic + extra
