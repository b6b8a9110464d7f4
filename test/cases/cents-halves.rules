# In cents, half a cent goes up, and the writer's words and plain numbers aren't rounded.
title "Forfait de 0,125 €"
round down to the cent
household "Foyer à 1,2345 €": fee = 0.125
back = -fee
near = 2.4990
large = 999.9960
tiny = -0.004
plain = fee
tax = 10% * max(0, income - 100)
show fee in euros as "Forfait de 0,125 €"
show back in euros as "Reprise"
show near in euros as "Frais"
show large in euros as "Plafond"
show tiny in euros as "Écart"
show plain as "Coefficient"
