# Saved by a word processor.
household "Parent": children = 2, fee = 30
household "Alone": fee = 20, children = 0
each = if children > 0 and income > 1 000 then income / children else 0
tax = if children = 0 or income <= 1 000 then fee else 10% × each
