Tax ready reckoner
==================

Find the band for your income in whole euros, and work out its formula without rounding.
Then round the result to the nearest euro. A half goes up.

A
-

Income from      to  Tax
          0   2 000  income × 0.25
      2 001  and up  income × 1/3

Sudden jumps in the tax
  From an income of 2 000 to 2 001, the tax rises by 167, from 500 to 667.

Where earning more leaves less
  From an income of 2 000 to 2 001, what's left falls from 1 500 to 1 334.
    It takes an income of 2 250 to make up for that.

Worked examples at 2 000 and 2 001
  By the rules:  income  2 000  2 001
                 limit   2 000  2 000
                 tax     500    667
  By the table:  2 000 × 0.25 = 500, so the tax is 500
                 2 001 × 1/3 = 667, so the tax is 667
