Days at the end of 2028-10-15
level   for     entitlement  Elin drew  Jonas drew  remaining  expired
income  Elin             90         90           0          0        0
income  Jonas            90          0          90          0        0
income  either          210         83      52 1/2     74 1/2        0
flat    Elin              0          0           0          0        0
flat    Jonas             0          0           0          0        0
flat    either           90         12           0         78        0
Taken together: 15 of 60

Planned days that won't be paid: none

Gaps in care before preschool on 2028-10-16
week of      days  uncovered
2028-10-09  2 1/2  mon, tue, wed 1/2

Days that expire unless more are drawn
draw before  age       level   for Elin  for Jonas  for either
2031-06-07   4 years   flat           0          0      56 1/2
2039-06-07   12 years  income         0          0      74 1/2
2039-06-07   12 years  flat           0          0      21 1/2

Employers to notify
by          parent  employer         notice    away from   to
2027-03-07  Jonas   Region Skåne     3 months  2027-06-07  2027-06-25
2027-04-07  Elin    Klang Hörsel AB  2 months  2027-06-07  2028-01-28
2027-10-31  Jonas   Region Skåne     3 months  2028-01-31  2028-07-27
2028-05-30  Jonas   Region Skåne     3 months  2028-08-30  2028-10-13
2028-06-28  Elin    Klang Hörsel AB  2 months  2028-08-28  2028-10-04
Elin gets the usual notice: the scheme lists "Region Skåne", but not "Klang Hörsel AB".

Monthly income, in kronor before tax
month    Elin: days   benefit    salary  Jonas: days   benefit    salary     total
2027-06          18  18828.18   7454.55           15  13202.70  10350.00  49835.43
2027-07          22  23012.22      0.00            0      0.00  34500.00  57512.22
2027-08          22  23012.22      0.00            0      0.00  34500.00  57512.22
2027-09          22  23012.22      0.00            0      0.00  34500.00  57512.22
2027-10          21  21966.21      0.00            0      0.00  34500.00  56466.21
2027-11          22  23012.22      0.00            0      0.00  34500.00  57512.22
2027-12          23  24058.23      0.00            0      0.00  34500.00  58558.23
2028-01          20  20920.20   1952.38            1    880.18  32684.21  56436.97
2028-02           0      0.00  41000.00           19  16723.42      0.00  57723.42
2028-03           0      0.00  41000.00       20 1/2  18043.69      0.00  59043.69
2028-04           0      0.00  41000.00           18  15843.24      0.00  56843.24
2028-05           0      0.00  41000.00           21  18483.78      0.00  59483.78
2028-06           0      0.00  41000.00       19 1/2  17163.51      0.00  58163.51
2028-07           0      0.00  41000.00           18  15843.24   1815.79  58659.03
2028-08       2 1/2    883.01  36543.48        1 1/2   1320.27  32035.71  70782.47
2028-09          10   3532.02  21476.19            6   5281.08  18157.89  48447.18
2028-10       2 1/2    883.01  36340.91            3   2640.54  27600.00  67464.46
