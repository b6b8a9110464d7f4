household "A"
tax = 10% * income + 500 * min(1, income)
