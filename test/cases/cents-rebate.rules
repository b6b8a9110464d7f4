# In cents, the rows and a formula's result are rounded, and the formula isn't.
title "Impôt avec décote"
household "Célibataire": shares = 1
brackets scale
  11% above 10 000
gross = shares * scale(income / shares)
rebate = max(0, 800 - 45.25% * gross)
tax = max(0, gross - rebate)
show gross in euros as "Impôt brut"
show rebate in euros as "Décote"
