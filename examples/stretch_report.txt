Days at the end of 2028-10-15
level   for     entitlement  Elin drew  Jonas drew  remaining  expired
income  Elin             90         90           0          0        0
income  Jonas            90          0      62 1/2     27 1/2        0
income  either          210         30           0        180        0
flat    Elin              0          0           0          0        0
flat    Jonas             0          0           0          0        0
flat    either           90          0           0         90        0
Taken together: 13 1/2 of 60

Planned days that won't be paid: none

Gaps in care before preschool on 2028-10-16
week of      days  uncovered
2028-10-09  2 1/2  mon, tue, wed 1/2

Days that expire unless more are drawn
draw before  age       level   for Elin  for Jonas  for either
2031-06-07   4 years   income         0          0     111 1/2
2031-06-07   4 years   flat           0          0          90
2039-06-07   12 years  income         0     27 1/2      68 1/2

Employers to notify
by          parent  employer         notice    away from   to
2027-03-07  Jonas   Region Skåne     3 months  2027-06-07  2027-06-25
2027-04-07  Elin    Klang Hörsel AB  2 months  2027-06-07  2028-01-28
2027-10-31  Jonas   Region Skåne     3 months  2028-01-31  2028-07-27
2028-05-30  Jonas   Region Skåne     3 months  2028-08-30  2028-10-13
2028-06-28  Elin    Klang Hörsel AB  2 months  2028-08-28  2028-10-04
Elin gets the usual notice: the scheme lists "Region Skåne", but not "Klang Hörsel AB".

Monthly income, in kronor before tax
month    Elin: days   benefit    salary  Jonas: days   benefit    salary     total
2027-06          18  18828.18   7454.55       13 1/2  11882.43  10350.00  48515.16
2027-07      13 3/8  13990.38      0.00            0      0.00  34500.00  48490.38
2027-08      13 3/8  13990.38      0.00            0      0.00  34500.00  48490.38
2027-09      13 3/8  13990.38      0.00            0      0.00  34500.00  48490.38
2027-10      13 3/8  13990.38      0.00            0      0.00  34500.00  48490.38
2027-11      13 3/8  13990.38      0.00            0      0.00  34500.00  48490.38
2027-12      13 3/8  13990.38      0.00            0      0.00  34500.00  48490.38
2028-01      13 1/4  13859.63   1952.38            0      0.00  32684.21  48496.22
2028-02           0      0.00  41000.00        8 1/2   7481.53      0.00  48481.53
2028-03           0      0.00  41000.00        8 1/2   7481.53      0.00  48481.53
2028-04           0      0.00  41000.00        8 1/2   7481.53      0.00  48481.53
2028-05           0      0.00  41000.00        8 1/2   7481.53      0.00  48481.53
2028-06           0      0.00  41000.00        8 1/2   7481.53      0.00  48481.53
2028-07           0      0.00  41000.00        6 1/2   5721.17   1815.79  48536.96
2028-08           0      0.00  36543.48            0      0.00  32035.71  68579.19
2028-09       8 1/2   8891.09  21476.19            0      0.00  18157.89  48525.17
2028-10           0      0.00  36340.91            0      0.00  27600.00  63940.91

Days added by stretching
month    parent  level     days  dates
2027-06  Elin    income      18  7-11, 14-18, 21-25, 28-30
2027-06  Jonas   income  13 1/2  7-11, 14-18, 21-23, 24 (1/2)
2027-07  Elin    income  13 3/8  1-2, 5-9, 12-16, 19, 20 (3/8)
2027-08  Elin    income  13 3/8  2-6, 9-13, 16-18, 19 (3/8)
2027-09  Elin    income  13 3/8  1-3, 6-10, 13-17, 20 (3/8)
2027-10  Elin    income  13 3/8  1, 4-8, 11-15, 18-19, 20 (3/8)
2027-11  Elin    income  13 3/8  1-5, 8-12, 15-17, 18 (3/8)
2027-12  Elin    income  13 3/8  1-3, 6-10, 13-17, 20 (3/8)
2028-01  Elin    income  13 1/4  3-7, 10-14, 17-19, 20 (1/4)
2028-02  Jonas   income   8 1/2  1-4, 7-10, 11 (1/2)
2028-03  Jonas   income   8 1/2  1-3, 6-10, 13 (1/2)
2028-04  Jonas   income   8 1/2  3-7, 10-12, 13 (1/2)
2028-05  Jonas   income   8 1/2  1-5, 8-10, 11 (1/2)
2028-06  Jonas   income   8 1/2  1-2, 5-9, 12, 13 (1/2)
2028-07  Jonas   income   6 1/2  3-7, 10, 11 (1/2)
2028-09  Elin    income   8 1/2  4-5, 6 (1/2), 11-12, 13 (1/2), 18-19, 20 (1/2), 25
Lowest month: 2028-02, at 48481.53
Months under 48447.18: none
