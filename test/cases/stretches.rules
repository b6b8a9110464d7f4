# A loss inside a band of over 100% is a stretch, which may be endless.
household "A"
tax = 150% * min(10, max(0, income - 100)) + 200% * max(0, income - 500)
