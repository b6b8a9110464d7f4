# A steep band of two incomes has jumps. One of three incomes hasn't, and nor has a gentle one.
household "Two steps": due = 6 000, steps = 2
household "Three steps": due = 6 000, steps = 3
household "Gentle": due = 2, steps = 2
tax = max(0, min(due, due - due / steps * (income - 99)))
