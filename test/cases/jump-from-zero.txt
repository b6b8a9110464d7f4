Tax ready reckoner
==================

Find the band for your income in whole euros, and work out its formula without rounding.
Then round the result to the nearest euro. A half goes up.

A
-

Income from      to  Tax
          0       1  income × 500.1
          2  and up  income × 0.1 + 500

Sudden jumps in the tax
  From an income of 0 to 1, the tax rises by 500, from 0 to 500.

Where earning more leaves less
  From an income of 0 to 1, what's left falls from 0 to -499.
    It takes an income of 556 to make up for that.

Worked examples at 1 and 2
  By the rules:  income  1       2
                 tax     500.10  500.20
  By the table:  1 × 500.1 = 500.10, so the tax is 500
                 2 × 0.1 + 500 = 500.20, so the tax is 500
