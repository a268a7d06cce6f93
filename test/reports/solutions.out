6 m³ holds its slurry for 7.5 to 15.0 days, and meets demand in 10 of 12 months.
Month        °C  State       Gas/month  Gas/day  Demand/day  Met  Sours above
January    20.0  washed out        0.0     0.00        3.19  NO         154.1
February   23.0  working          86.9     3.10        3.00  yes        208.4  fragile
March      27.0  working         121.0     3.90        2.74  yes        306.5  fragile
April      31.0  working         128.8     4.29        2.49  yes        445.0  fragile
May        34.0  working         138.8     4.48        2.30  yes        585.2  fragile
June       33.0  working         132.7     4.42        2.36  yes        534.4  fragile
July       30.0  working         130.7     4.21        2.55  yes        405.8  fragile
August     29.0  working         127.9     4.13        2.61  yes        369.8  fragile
September  29.0  working         123.8     4.13        2.61  yes        369.8  fragile
October    28.0  working         124.7     4.02        2.68  yes        336.8  fragile
November   25.0  working         107.8     3.59        2.87  yes        253.2  fragile
December   21.0  sour              0.0     0.00        3.13  NO         170.6

The steady solutions for 6 m³, with concentrations in grams of COD per litre:
Month      Undigested  Acid formers   Acids  Methane formers  Gas/day  Stability
January        40.000         0.000   2.000            0.000     0.00  stable
February       14.295         1.977   1.809            1.014     3.10  stable
February       14.295         1.977   4.422            0.901     2.75  unstable
February       14.295         1.977  25.134            0.000     0.00  stable
February       40.000         0.000   1.809            0.008     0.03  unstable
February       40.000         0.000   2.000            0.000     0.00  unstable
March           8.896         2.393   0.653            1.276     3.90  stable
March           8.896         2.393  12.259            0.771     2.36  unstable
March           8.896         2.393  29.994            0.000     0.00  stable
March          40.000         0.000   0.653            0.059     0.18  unstable
March          40.000         0.000   2.000            0.000     0.00  unstable
April           5.950         2.619   0.364            1.404     4.29  stable
April           5.950         2.619  21.977            0.464     1.42  unstable
April           5.950         2.619  32.645            0.000     0.00  stable
April          40.000         0.000   0.364            0.071     0.22  unstable
April          40.000         0.000   2.000            0.000     0.00  unstable
May             4.527         2.729   0.253            1.464     4.48  stable
May             4.527         2.729  31.630            0.100     0.31  unstable
May             4.527         2.729  33.926            0.000     0.00  stable
May            40.000         0.000   0.253            0.076     0.23  unstable
May            40.000         0.000   2.000            0.000     0.00  unstable
June            4.948         2.696   0.284            1.446     4.42  stable
June            4.948         2.696  28.140            0.235     0.72  unstable
June            4.948         2.696  33.546            0.000     0.00  stable
June           40.000         0.000   0.284            0.075     0.23  unstable
June           40.000         0.000   2.000            0.000     0.00  unstable
July            6.548         2.573   0.415            1.378     4.21  stable
July            6.548         2.573  19.255            0.559     1.71  unstable
July            6.548         2.573  32.107            0.000     0.00  stable
July           40.000         0.000   0.415            0.069     0.21  unstable
July           40.000         0.000   2.000            0.000     0.00  unstable
August          7.227         2.521   0.478            1.349     4.13  stable
August          7.227         2.521  16.743            0.641     1.96  unstable
August          7.227         2.521  31.495            0.000     0.00  stable
August         40.000         0.000   0.478            0.066     0.20  unstable
August         40.000         0.000   2.000            0.000     0.00  unstable
September       7.227         2.521   0.478            1.349     4.13  stable
September       7.227         2.521  16.743            0.641     1.96  unstable
September       7.227         2.521  31.495            0.000     0.00  stable
September      40.000         0.000   0.478            0.066     0.20  unstable
September      40.000         0.000   2.000            0.000     0.00  unstable
October         8.003         2.461   0.555            1.315     4.02  stable
October         8.003         2.461  14.418            0.712     2.18  unstable
October         8.003         2.461  30.797            0.000     0.00  stable
October        40.000         0.000   0.555            0.063     0.19  unstable
October        40.000         0.000   2.000            0.000     0.00  unstable
November       11.142         2.220   0.961            1.174     3.59  stable
November       11.142         2.220   8.323            0.854     2.61  unstable
November       11.142         2.220  27.972            0.000     0.00  stable
November       40.000         0.000   0.961            0.045     0.14  unstable
November       40.000         0.000   2.000            0.000     0.00  unstable
December       18.989         1.616  20.910            0.000     0.00  stable
December       40.000         0.000   2.000            0.000     0.00  unstable

Gas is methane, in m³ at 0 °C and one atmosphere. Only a stable solution's gas is counted.
"Sours above" is the most dung, in kg a day at the same dilution, on which the tank can work.
A fragile month works, but could stay sour after a shock, or a start with too little seed.
Each month is taken as settled. While a tank cools or its feed rises, it can give less gas than shown.

No tank is recommended, since none of the listed sizes meets demand in every month.
The largest, 6 m³, doesn't in January, December.
