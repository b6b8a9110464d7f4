# The page has just the rows that are shown, in the order of the rules.
title "Impôt sur les revenus de 2023"
household "Célibataire": adults = 1, shares = 1
household "Couple, un enfant": adults = 2, shares = 2.5
brackets scale
  11% above 11 294
gross = shares * scale(income / shares)
rebate = if income <= 15 000 * adults then min(gross, 500) else 0
tax = gross - rebate
show rebate in euros as "Réduction"
show gross in euros as "Impôt brut"
show shares as "Nombre de parts"
show income as "Revenu net imposable"
