# A simplified French income tax, with the figures for 2023 income. It's an illustration only.
title "Impôt sur les revenus de 2023"
round to the nearest euro

household "Personne seule":           adults = 1, shares = 1
household "Couple":                   adults = 2, shares = 2
household "Couple avec deux enfants": adults = 2, shares = 3

brackets scale
  11% above  11 294
  30% above  28 797
  41% above  82 341
  45% above 177 106

# The household's income is split into shares, and each share is taxed by itself.
with_shares = shares * scale(income / shares)

# Each half share beyond the adults' own saves at most 1 759.
adults_only = adults * scale(income / adults)
capped = max(with_shares, adults_only - 1 759 * 2 * (shares - adults))

# A rebate for small amounts of tax, which tapers away.
décote = max(0, (if adults = 1 then 873 else 1 444) - 45.25% * capped)
rebated = max(0, capped - décote)

# Less than 61 isn't collected.
tax = if rebated < 61 then 0 else rebated

# The rows of the worked examples on the public page.
show income as "Revenu net imposable"
show shares as "Nombre de parts"
show with_shares in euros as "Impôt selon le quotient familial"
show capped in euros as "Impôt après plafonnement"
show décote in euros as "Décote"
show rebated in euros as "Impôt après décote"
