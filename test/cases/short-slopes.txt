Tax ready reckoner
==================

Find the band for your income in whole euros, and work out its formula without rounding.
Then round the result to the nearest euro. A half goes up.

Two steps
---------

Income from      to  Tax
          0      99  6 000
        100     101  303 000 - income × 3 000
        102  and up  0

Sudden jumps in the tax
  From an income of 99 to 100, the tax drops by 3 000, from 6 000 to 3 000.
  From an income of 100 to 101, the tax drops by 3 000, from 3 000 to 0.

Where earning more leaves less: none

Worked examples at 99 and 100
  By the rules:  income  99     100
                 due     6 000  6 000
                 steps   2      2
                 tax     6 000  3 000
  By the table:  99 has the fixed amount 6 000, so the tax is 6 000
                 303 000 - 100 × 3 000 = 3 000, so the tax is 3 000

Worked examples at 101 and 102
  By the rules:  income  101    102
                 due     6 000  6 000
                 steps   2      2
                 tax     0      0
  By the table:  303 000 - 101 × 3 000 = 0, so the tax is 0
                 102 has the fixed amount 0, so the tax is 0

Three steps
-----------

Income from      to  Tax
          0      99  6 000
        100     102  204 000 - income × 2 000
        103  and up  0

Sudden jumps in the tax: none

Where earning more leaves less: none

Worked examples at 99 and 100
  By the rules:  income  99     100
                 due     6 000  6 000
                 steps   3      3
                 tax     6 000  4 000
  By the table:  99 has the fixed amount 6 000, so the tax is 6 000
                 204 000 - 100 × 2 000 = 4 000, so the tax is 4 000

Worked examples at 102 and 103
  By the rules:  income  102    103
                 due     6 000  6 000
                 steps   3      3
                 tax     0      0
  By the table:  204 000 - 102 × 2 000 = 0, so the tax is 0
                 103 has the fixed amount 0, so the tax is 0

Gentle
------

Income from      to  Tax
          0      99  2
        100     101  101 - income × 1
        102  and up  0

Sudden jumps in the tax: none

Where earning more leaves less: none

Worked examples at 99 and 100
  By the rules:  income  99  100
                 due     2   2
                 steps   2   2
                 tax     2   1
  By the table:  99 has the fixed amount 2, so the tax is 2
                 101 - 100 × 1 = 1, so the tax is 1

Worked examples at 101 and 102
  By the rules:  income  101  102
                 due     2    2
                 steps   2    2
                 tax     0    0
  By the table:  101 - 101 × 1 = 0, so the tax is 0
                 102 has the fixed amount 0, so the tax is 0
