Tax ready reckoner
==================

Find the band for your income in whole euros, and work out its formula without rounding.
Then round the result to the nearest euro. A half goes up.

Parent
------

Income from      to  Tax
          0   1 000  30
      1 001  and up  income × 0.05

Sudden jumps in the tax
  From an income of 1 000 to 1 001, the tax rises by 20, from 30 to 50.

Where earning more leaves less
  From an income of 1 000 to 1 001, what's left falls from 970 to 951.
    It takes an income of 1 021 to make up for that.

Worked examples at 1 000 and 1 001
  By the rules:  income    1 000  1 001
                 children  2      2
                 fee       30     30
                 each      0      500.50
                 tax       30     50.05
  By the table:  1 000 has the fixed amount 30, so the tax is 30
                 1 001 × 0.05 = 50.05, so the tax is 50

Alone
-----

Income from      to  Tax
          0  and up  20

Sudden jumps in the tax: none

Where earning more leaves less: none
