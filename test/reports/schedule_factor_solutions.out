8 m³ can be fed to meet demand in 12 of 12 months.
Month        °C  Dung  Feed  Least  Most  State    Gas/day  Demand/day  Met
January    20.0   200   168    158   205  working     3.30        3.19  yes  fragile
February   23.0   200   139    129   277  working     3.21        3.00  yes  fragile
March      27.0   200   120    110   408  working     2.99        2.74  yes  fragile
April      31.0   200   106     96   593  working     2.75        2.49  yes
May        34.0   200    97     87   780  working     2.56        2.30  yes
June       33.0   200   100     90   712  working     2.63        2.36  yes
July       30.0   200   109     99   541  working     2.80        2.55  yes
August     29.0   200   112    102   493  working     2.86        2.61  yes
September  29.0   200   112    102   493  working     2.86        2.61  yes
October    28.0   200   116    106   449  working     2.93        2.68  yes
November   25.0   200   128    118   337  working     3.09        2.87  yes  fragile
December   21.0   200   154    144   227  working     3.28        3.13  yes  fragile

The steady solutions for 8 m³, with concentrations in grams of COD per litre:
Month      Undigested  Acid formers   Acids  Methane formers  Gas/day  Stability
January        11.208         1.950   1.082            1.084     3.00  stable
January        11.208         1.950   7.397            0.829     2.29  unstable
January        11.208         1.950  27.913            0.000     0.00  stable
January        40.000         0.000   1.082            0.037     0.10  unstable
January        40.000         0.000   2.000            0.000     0.00  unstable
February        6.685         2.115   0.461            1.224     2.91  stable
February        6.685         2.115  17.346            0.568     1.35  unstable
February        6.685         2.115  31.984            0.000     0.00  stable
February       40.000         0.000   0.461            0.060     0.14  unstable
February       40.000         0.000   2.000            0.000     0.00  unstable
March           4.103         2.154   0.238            1.278     2.72  stable
March           4.103         2.154  33.676            0.024     0.05  unstable
March           4.103         2.154  34.308            0.000     0.00  stable
March          40.000         0.000   0.238            0.066     0.14  unstable
March          40.000         0.000   2.000            0.000     0.00  unstable
April           2.697         2.126   0.138            1.286     2.50  stable
April           2.697         2.126  35.573            0.000     0.00  unstable
April          40.000         0.000   0.138            0.068     0.13  unstable
April          40.000         0.000   2.000            0.000     0.00  unstable
May             2.014         2.082   0.096            1.278     2.33  stable
May             2.014         2.082  36.187            0.000     0.00  unstable
May            40.000         0.000   0.096            0.067     0.12  unstable
May            40.000         0.000   2.000            0.000     0.00  unstable
June            2.218         2.099   0.108            1.282     2.39  stable
June            2.218         2.099  36.004            0.000     0.00  unstable
June           40.000         0.000   0.108            0.068     0.13  unstable
June           40.000         0.000   2.000            0.000     0.00  unstable
July            2.979         2.135   0.157            1.286     2.55  stable
July            2.979         2.135  35.319            0.000     0.00  unstable
July           40.000         0.000   0.157            0.067     0.13  unstable
July           40.000         0.000   2.000            0.000     0.00  unstable
August          3.295         2.141   0.179            1.284     2.60  stable
August          3.295         2.141  35.035            0.000     0.00  unstable
August         40.000         0.000   0.179            0.067     0.14  unstable
August         40.000         0.000   2.000            0.000     0.00  unstable
September       3.295         2.141   0.179            1.284     2.60  stable
September       3.295         2.141  35.035            0.000     0.00  unstable
September      40.000         0.000   0.179            0.067     0.14  unstable
September      40.000         0.000   2.000            0.000     0.00  unstable
October         3.673         2.150   0.206            1.282     2.66  stable
October         3.673         2.150  34.694            0.000     0.00  unstable
October        40.000         0.000   0.206            0.067     0.14  unstable
October        40.000         0.000   2.000            0.000     0.00  unstable
November        5.154         2.144   0.322            1.259     2.81  stable
November        5.154         2.144  24.879            0.323     0.72  unstable
November        5.154         2.144  33.361            0.000     0.00  stable
November       40.000         0.000   0.322            0.064     0.14  unstable
November       40.000         0.000   2.000            0.000     0.00  unstable
December        9.081         2.035   0.737            1.155     2.98  stable
December        9.081         2.035  10.858            0.753     1.94  unstable
December        9.081         2.035  29.827            0.000     0.00  stable
December       40.000         0.000   0.737            0.050     0.13  unstable
December       40.000         0.000   2.000            0.000     0.00  unstable

Gas is methane, in m³ at 0 °C and one atmosphere. Only a stable solution's gas is counted.
Each month's gas is corrected by a factor of 1.1.
Dung and feeds are in kg a day. Any whole feed from Least to Most will do, so Feed may be 10 kg off.
State and gas are for Feed where the month is met, and otherwise for all of its dung.
A fragile month works, but could stay sour after a shock, or a start with too little seed.
Each month is taken as settled. While a tank cools or its feed rises, it can give less gas than shown.

Recommended: 8 m³, the smallest listed size that can be fed to meet demand in every month.
It is fragile in January, February, March, November, December.
