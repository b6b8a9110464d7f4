# What's shown doesn't change the English leaflet, and a rule can be named `show`.
household "Single": shares = 2
show shares as "Nombre de parts"
show = 10% * max(0, income - 1 000 * shares)
show show in euros as "Base"
tax = show
show income as "Salaire"
