Tax ready reckoner
==================

Find the band for your income in whole euros, and work out its formula without rounding.
Then round the result to the nearest euro. A half goes up.

A
-

Income from      to  Tax
          0  19 999  income × 0.1
     20 000  20 001  income × 500.1 - 9 999 700
     20 002  and up  income × 0.1 + 800

Sudden jumps in the tax
  From an income of 19 999 to 20 000, the tax rises by 300, from 2 000 to 2 300.
  From an income of 20 000 to 20 001, the tax rises by 500, from 2 300 to 2 800.

Where earning more leaves less
  From an income of 19 999 to 20 000, what's left falls from 17 999 to 17 700.
    It takes an income of 20 888 to make up for that.
  From an income of 20 000 to 20 001, what's left falls from 17 700 to 17 201.
    It takes an income of 20 556 to make up for that.

Worked examples at 19 999 and 20 000
  By the rules:  income  19 999    20 000
                 fee     0         300
                 tax     1 999.90  2 300
  By the table:  19 999 × 0.1 = 1 999.90, so the tax is 2 000
                 20 000 × 500.1 - 9 999 700 = 2 300, so the tax is 2 300

Worked examples at 20 001 and 20 002
  By the rules:  income  20 001    20 002
                 fee     300       300
                 tax     2 800.10  2 800.20
  By the table:  20 001 × 500.1 - 9 999 700 = 2 800.10, so the tax is 2 800
                 20 002 × 0.1 + 800 = 2 800.20, so the tax is 2 800
