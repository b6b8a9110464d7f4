Impôt sur les revenus de 2023
=============================

Find the band for your income in whole euros, and work out its formula without rounding.
Then round the result to the nearest euro. A half goes up.

Personne seule
--------------

Income from       to  Tax
          0   17 139  0
     17 140   28 797  income × 0.159775 - 2 677.49885
     28 798   28 810  income × 0.43575 - 10 624.750925
     28 811   82 341  income × 0.3 - 6 713.77
     82 342  177 106  income × 0.41 - 15 771.28
    177 107   and up  income × 0.45 - 22 855.52

Sudden jumps in the tax
  From an income of 17 139 to 17 140, the tax rises by 61, from 0 to 61.

Where earning more leaves less
  From an income of 17 139 to 17 140, what's left falls from 17 139 to 17 079.
    It takes an income of 17 211 to make up for that.

Worked examples at 17 139 and 17 140
  By the rules:  income       17 139      17 140
                 adults       1           1
                 shares       1           1
                 with_shares  642.95      643.06
                 adults_only  642.95      643.06
                 capped       642.95      643.06
                 décote       582.065125  582.01535
                 rebated      60.884875   61.04465
                 tax          0           61.04465
  By the table:  17 139 has the fixed amount 0, so the tax is 0
                 17 140 × 0.159775 - 2 677.49885 = 61.04465, so the tax is 61

Worked examples at 28 797 and 28 798
  By the rules:  income       28 797        28 798
                 adults       1             1
                 shares       1             1
                 with_shares  1 925.33      1 925.63
                 adults_only  1 925.33      1 925.63
                 capped       1 925.33      1 925.63
                 décote       1.788175      1.652425
                 rebated      1 923.541825  1 923.977575
                 tax          1 923.541825  1 923.977575
  By the table:  28 797 × 0.159775 - 2 677.49885 = 1 923.541825, so the tax is 1 924
                 28 798 × 0.43575 - 10 624.750925 = 1 923.977575, so the tax is 1 924

Worked examples at 28 810 and 28 811
  By the rules:  income       28 810        28 811
                 adults       1             1
                 shares       1             1
                 with_shares  1 929.23      1 929.53
                 adults_only  1 929.23      1 929.53
                 capped       1 929.23      1 929.53
                 décote       0.023425      0
                 rebated      1 929.206575  1 929.53
                 tax          1 929.206575  1 929.53
  By the table:  28 810 × 0.43575 - 10 624.750925 = 1 929.206575, so the tax is 1 929
                 28 811 × 0.3 - 6 713.77 = 1 929.53, so the tax is 1 930

Worked examples at 82 341 and 82 342
  By the rules:  income       82 341     82 342
                 adults       1          1
                 shares       1          1
                 with_shares  17 988.53  17 988.94
                 adults_only  17 988.53  17 988.94
                 capped       17 988.53  17 988.94
                 décote       0          0
                 rebated      17 988.53  17 988.94
                 tax          17 988.53  17 988.94
  By the table:  82 341 × 0.3 - 6 713.77 = 17 988.53, so the tax is 17 989
                 82 342 × 0.41 - 15 771.28 = 17 988.94, so the tax is 17 989

Worked examples at 177 106 and 177 107
  By the rules:  income       177 106    177 107
                 adults       1          1
                 shares       1          1
                 with_shares  56 842.18  56 842.63
                 adults_only  56 842.18  56 842.63
                 capped       56 842.18  56 842.63
                 décote       0          0
                 rebated      56 842.18  56 842.63
                 tax          56 842.18  56 842.63
  By the table:  177 106 × 0.41 - 15 771.28 = 56 842.18, so the tax is 56 842
                 177 107 × 0.45 - 22 855.52 = 56 842.63, so the tax is 56 843

Couple
------

Income from       to  Tax
          0   32 007  0
     32 008   51 598  income × 0.159775 - 5 052.9977
     51 599   57 594  income × 0.11 - 2 484.68
     57 595  164 682  income × 0.3 - 13 427.54
    164 683  354 212  income × 0.41 - 31 542.56
    354 213   and up  income × 0.45 - 45 711.04

Sudden jumps in the tax
  From an income of 32 007 to 32 008, the tax rises by 61, from 0 to 61.

Where earning more leaves less
  From an income of 32 007 to 32 008, what's left falls from 32 007 to 31 947.
    It takes an income of 32 079 to make up for that.

Worked examples at 32 007 and 32 008
  By the rules:  income       32 007      32 008
                 adults       2           2
                 shares       2           2
                 with_shares  1 036.09    1 036.20
                 adults_only  1 036.09    1 036.20
                 capped       1 036.09    1 036.20
                 décote       975.169275  975.1195
                 rebated      60.920725   61.0805
                 tax          0           61.0805
  By the table:  32 007 has the fixed amount 0, so the tax is 0
                 32 008 × 0.159775 - 5 052.9977 = 61.0805, so the tax is 61

Worked examples at 51 598 and 51 599
  By the rules:  income       51 598       51 599
                 adults       2            2
                 shares       2            2
                 with_shares  3 191.10     3 191.21
                 adults_only  3 191.10     3 191.21
                 capped       3 191.10     3 191.21
                 décote       0.02725      0
                 rebated      3 191.07275  3 191.21
                 tax          3 191.07275  3 191.21
  By the table:  51 598 × 0.159775 - 5 052.9977 = 3 191.07275, so the tax is 3 191
                 51 599 × 0.11 - 2 484.68 = 3 191.21, so the tax is 3 191

Worked examples at 57 594 and 57 595
  By the rules:  income       57 594    57 595
                 adults       2         2
                 shares       2         2
                 with_shares  3 850.66  3 850.96
                 adults_only  3 850.66  3 850.96
                 capped       3 850.66  3 850.96
                 décote       0         0
                 rebated      3 850.66  3 850.96
                 tax          3 850.66  3 850.96
  By the table:  57 594 × 0.11 - 2 484.68 = 3 850.66, so the tax is 3 851
                 57 595 × 0.3 - 13 427.54 = 3 850.96, so the tax is 3 851

Worked examples at 164 682 and 164 683
  By the rules:  income       164 682    164 683
                 adults       2          2
                 shares       2          2
                 with_shares  35 977.06  35 977.47
                 adults_only  35 977.06  35 977.47
                 capped       35 977.06  35 977.47
                 décote       0          0
                 rebated      35 977.06  35 977.47
                 tax          35 977.06  35 977.47
  By the table:  164 682 × 0.3 - 13 427.54 = 35 977.06, so the tax is 35 977
                 164 683 × 0.41 - 31 542.56 = 35 977.47, so the tax is 35 977

Worked examples at 354 212 and 354 213
  By the rules:  income       354 212     354 213
                 adults       2           2
                 shares       2           2
                 with_shares  113 684.36  113 684.81
                 adults_only  113 684.36  113 684.81
                 capped       113 684.36  113 684.81
                 décote       0           0
                 rebated      113 684.36  113 684.81
                 tax          113 684.36  113 684.81
  By the table:  354 212 × 0.41 - 31 542.56 = 113 684.36, so the tax is 113 684
                 354 213 × 0.45 - 45 711.04 = 113 684.81, so the tax is 113 685

Couple avec deux enfants
------------------------

Income from       to  Tax
          0   43 301  0
     43 302   62 892  income × 0.159775 - 6 857.49655
     62 893   69 571  income × 0.11 - 3 727.02
     69 572  164 682  income × 0.3 - 16 945.54
    164 683  354 212  income × 0.41 - 35 060.56
    354 213   and up  income × 0.45 - 49 229.04

Sudden jumps in the tax
  From an income of 43 301 to 43 302, the tax rises by 61, from 0 to 61.

Where earning more leaves less
  From an income of 43 301 to 43 302, what's left falls from 43 301 to 43 241.
    It takes an income of 43 373 to make up for that.

Worked examples at 43 301 and 43 302
  By the rules:  income       43 301      43 302
                 adults       2           2
                 shares       3           3
                 with_shares  1 036.09    1 036.20
                 adults_only  2 278.43    2 278.54
                 capped       1 036.09    1 036.20
                 décote       975.169275  975.1195
                 rebated      60.920725   61.0805
                 tax          0           61.0805
  By the table:  43 301 has the fixed amount 0, so the tax is 0
                 43 302 × 0.159775 - 6 857.49655 = 61.0805, so the tax is 61

Worked examples at 62 892 and 62 893
  By the rules:  income       62 892       62 893
                 adults       2            2
                 shares       3            3
                 with_shares  3 191.10     3 191.21
                 adults_only  5 440.06     5 440.36
                 capped       3 191.10     3 191.21
                 décote       0.02725      0
                 rebated      3 191.07275  3 191.21
                 tax          3 191.07275  3 191.21
  By the table:  62 892 × 0.159775 - 6 857.49655 = 3 191.07275, so the tax is 3 191
                 62 893 × 0.11 - 3 727.02 = 3 191.21, so the tax is 3 191

Worked examples at 69 571 and 69 572
  By the rules:  income       69 571    69 572
                 adults       2         2
                 shares       3         3
                 with_shares  3 925.79  3 925.90
                 adults_only  7 443.76  7 444.06
                 capped       3 925.79  3 926.06
                 décote       0         0
                 rebated      3 925.79  3 926.06
                 tax          3 925.79  3 926.06
  By the table:  69 571 × 0.11 - 3 727.02 = 3 925.79, so the tax is 3 926
                 69 572 × 0.3 - 16 945.54 = 3 926.06, so the tax is 3 926

Worked examples at 164 682 and 164 683
  By the rules:  income       164 682    164 683
                 adults       2          2
                 shares       3          3
                 with_shares  29 263.29  29 263.59
                 adults_only  35 977.06  35 977.47
                 capped       32 459.06  32 459.47
                 décote       0          0
                 rebated      32 459.06  32 459.47
                 tax          32 459.06  32 459.47
  By the table:  164 682 × 0.3 - 16 945.54 = 32 459.06, so the tax is 32 459
                 164 683 × 0.41 - 35 060.56 = 32 459.47, so the tax is 32 459

Worked examples at 354 212 and 354 213
  By the rules:  income       354 212     354 213
                 adults       2           2
                 shares       3           3
                 with_shares  97 913.08   97 913.49
                 adults_only  113 684.36  113 684.81
                 capped       110 166.36  110 166.81
                 décote       0           0
                 rebated      110 166.36  110 166.81
                 tax          110 166.36  110 166.81
  By the table:  354 212 × 0.41 - 35 060.56 = 110 166.36, so the tax is 110 166
                 354 213 × 0.45 - 49 229.04 = 110 166.81, so the tax is 110 167
