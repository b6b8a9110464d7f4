Form 2.042
==========

Find the band for your income in whole euros, and work out its formula without rounding.
Then round the result to the nearest euro. A half goes up.

Single
------

Income from      to  Tax
          0  and up  income × 0.243125 + 2 469.134

Sudden jumps in the tax: none

Where earning more leaves less: none
