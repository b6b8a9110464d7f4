# In cents, a third of a euro is rounded, and a third in a plain number or a rate isn't.
round down to the euro
household "Couple, 2 enfants": shares = 3
brackets scale
  12.5% above 1 000
each = income / shares
part = 1 / shares
rate = 1 / 8 / shares
tax = shares * scale(each)
show each in euros as "Revenu par part"
show part as "Fraction du revenu"
show rate in percent as "Taux par part"
