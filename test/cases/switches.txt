Tax ready reckoner
==================

Find the band for your income in whole euros, and work out its formula without rounding.
Then round the result to the nearest euro. A half goes up.

A
-

Income from      to  Tax
          0  20 000  0
     20 001  50 000  income × 0.1
     50 001  and up  income × 0.15

Sudden jumps in the tax
  From an income of 20 000 to 20 001, the tax rises by 2 000, from 0 to 2 000.
  From an income of 50 000 to 50 001, the tax rises by 2 500, from 5 000 to 7 500.

Where earning more leaves less
  From an income of 20 000 to 20 001, what's left falls from 20 000 to 18 001.
    It takes an income of 22 222 to make up for that.
  From an income of 50 000 to 50 001, what's left falls from 45 000 to 42 501.
    It takes an income of 52 941 to make up for that.

Worked examples at 20 000 and 20 001
  By the rules:  income  20 000  20 001
                 basic   0       2 000.10
                 extra   0       0
                 tax     0       2 000.10
  By the table:  20 000 has the fixed amount 0, so the tax is 0
                 20 001 × 0.1 = 2 000.10, so the tax is 2 000

Worked examples at 50 000 and 50 001
  By the rules:  income  50 000  50 001
                 basic   5 000   5 000.10
                 extra   0       2 500.05
                 tax     5 000   7 500.15
  By the table:  50 000 × 0.1 = 5 000, so the tax is 5 000
                 50 001 × 0.15 = 7 500.15, so the tax is 7 500
