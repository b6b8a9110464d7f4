Tax ready reckoner
==================

Find the band for your income in whole euros, and work out its formula without rounding.
Then round the result to the nearest euro. A half goes up.

A
-

Income from      to  Tax
          0     100  0
        101     110  income × 1.5 - 150
        111     500  15
        501  and up  income × 2 - 985

Sudden jumps in the tax: none

Where earning more leaves less
  From an income of 100 to 101, what's left falls from 100 to 99.
    It takes an income of 115 to make up for that.
  From an income of 102 to 109, each extra euro is taxed at 150%, and what's left falls from 99 to 95.
    It takes an income of 114 to make up for that.
  From an income of 500 to 501, what's left falls from 485 to 484.
    No higher income makes up for that.
  From an income of 501 up, each extra euro is taxed at 200%, and what's left keeps falling from 484.
    No higher income makes up for that.

Worked examples at 100 and 101
  By the rules:  income  100  101
                 tax     0    1.50
  By the table:  100 has the fixed amount 0, so the tax is 0
                 101 × 1.5 - 150 = 1.50, so the tax is 2

Worked examples at 110 and 111
  By the rules:  income  110  111
                 tax     15   15
  By the table:  110 × 1.5 - 150 = 15, so the tax is 15
                 111 has the fixed amount 15, so the tax is 15

Worked examples at 500 and 501
  By the rules:  income  500  501
                 tax     15   17
  By the table:  500 has the fixed amount 15, so the tax is 15
                 501 × 2 - 985 = 17, so the tax is 17
