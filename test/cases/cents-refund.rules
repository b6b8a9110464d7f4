# In cents, an example can end in a refund.
household "Seul": credit = 50
tax = 12.345% * max(0, income - 200) - credit
show credit in euros as "Crédit d’impôt"
