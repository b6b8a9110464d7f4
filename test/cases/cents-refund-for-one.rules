# The line on refunds is printed though only the first household has one.
round down to the cent
household "Aidé": credit = 10, rate = 0
household "Imposé": credit = 0, rate = 1
tax = rate * (if income > 100 then income / 3 else 0) - credit
show credit in euros as "Crédit"
