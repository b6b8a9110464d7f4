Tax ready reckoner
==================

Find the band for your income in whole euros, and work out its formula without rounding.
Then round the result to the nearest euro. A half goes up.

Single
------

Income from      to  Tax
          0   2 000  0
      2 001  and up  income × 0.1 - 200

Sudden jumps in the tax: none

Where earning more leaves less: none

Worked examples at 2 000 and 2 001
  By the rules:  income  2 000  2 001
                 shares  2      2
                 show    0      0.10
                 tax     0      0.10
  By the table:  2 000 has the fixed amount 0, so the tax is 0
                 2 001 × 0.1 - 200 = 0.10, so the tax is 0
