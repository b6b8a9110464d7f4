Income tax on 2023 income
=========================

Find the band for your income in whole euros, and work out its formula without rounding.
Then round the result to the nearest euro. A half goes up.

Single person
-------------

Income from       to  Tax
          0   17 139  0
     17 140   28 797  income × 0.159775 - 2 677.49885
     28 798   28 810  income × 0.43575 - 10 624.750925
     28 811   82 341  income × 0.3 - 6 713.77
     82 342  177 106  income × 0.41 - 15 771.28
    177 107   and up  income × 0.45 - 22 855.52

Couple
------

Income from       to  Tax
          0   32 007  0
     32 008   51 598  income × 0.159775 - 5 052.9977
     51 599   57 594  income × 0.11 - 2 484.68
     57 595  164 682  income × 0.3 - 13 427.54
    164 683  354 212  income × 0.41 - 31 542.56
    354 213   and up  income × 0.45 - 45 711.04

Couple with two children
------------------------

Income from       to  Tax
          0   43 301  0
     43 302   62 892  income × 0.159775 - 6 857.49655
     62 893   69 571  income × 0.11 - 3 727.02
     69 572  164 682  income × 0.3 - 16 945.54
    164 683  354 212  income × 0.41 - 35 060.56
    354 213   and up  income × 0.45 - 49 229.04
