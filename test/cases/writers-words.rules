# The writer's words are escaped on the page, and never restyled.
title "Formulaire 2.042 <b> & annexes"
round up to the cent
household "Revenu < 1.500 & > 0": fee = 1 234.5
household "Exonéré &amp; autres": fee = 0
show income as "Case <1AJ>"
tax = fee + 0.125 * income
