# A point that can't be between thousands is read as a decimal, or as text.
title "Form 2.042"  # not 28.797
household "Single": factor = 1.1250
tax = 0.125 * factor * income + 5.125% * income + 5.125 % * income + 1 234.567 + 1234.567
