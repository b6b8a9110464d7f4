Tax ready reckoner
==================

Find the band for your income in whole euros, and work out its formula without rounding.
Then round the result to the nearest euro. A half goes up.

A
-

Income from      to  Tax
          0       1  income × 1
          2  and up  income × 2

Sudden jumps in the tax
  From an income of 1 to 2, the tax rises by 3, from 1 to 4.

Where earning more leaves less
  From an income of 1 to 2, what's left falls from 0 to -2.
    No higher income makes up for that.
  From an income of 2 up, each extra euro is taxed at 200%, and what's left keeps falling from -2.
    No higher income makes up for that.

Worked examples at 1 and 2
  By the rules:  income  1  2
                 tax     1  4
  By the table:  1 × 1 = 1, so the tax is 1
                 2 × 2 = 4, so the tax is 4
