10 m³ can be fed to meet demand in 12 of 12 months.
Month        °C  Dung  Feed  Least  Most  State    Gas/day  Demand/day  Met
January    20.0   200   132    122   256  working     3.42        3.19  yes  fragile
February   23.0   200   118    108   347  working     3.27        3.00  yes  fragile
March      27.0   200   104     94   510  working     3.02        2.74  yes
April      31.0   200    95     85   741  working     2.79        2.49  yes
May        34.0   200    89     79   975  working     2.62        2.30  yes
June       33.0   200    91     81   890  working     2.68        2.36  yes
July       30.0   200    97     87   676  working     2.85        2.55  yes
August     29.0   200    99     89   616  working     2.91        2.61  yes
September  29.0   200    99     89   616  working     2.91        2.61  yes
October    28.0   200   102     92   561  working     2.99        2.68  yes
November   25.0   200   111    101   422  working     3.16        2.87  yes
December   21.0   200   126    116   284  working     3.36        3.13  yes  fragile
Gas is limited to what the feed holds in April, May, June, July, August, September.

The steady solutions for 10 m³, with concentrations in grams of COD per litre:
Month      Undigested  Acid formers   Acids  Methane formers  Gas/day  Stability
January         7.060         1.874   0.503            1.129     2.73  stable
January         7.060         1.874  15.895            0.571     1.38  unstable
January         7.060         1.874  31.646            0.000     0.00  stable
January        40.000         0.000   0.503            0.054     0.13  unstable
January        40.000         0.000   2.000            0.000     0.00  unstable
February        4.880         1.901   0.299            1.170     2.61  stable
February        4.880         1.901  26.736            0.241     0.54  unstable
February        4.880         1.901  33.608            0.000     0.00  stable
February       40.000         0.000   0.299            0.060     0.13  unstable
February       40.000         0.000   2.000            0.000     0.00  unstable
March           3.187         1.877   0.171            1.180     2.42  stable
March           3.187         1.877  35.131            0.000     0.00  unstable
March          40.000         0.000   0.171            0.062     0.13  unstable
March          40.000         0.000   2.000            0.000     0.00  unstable
April           2.198         1.842   0.106            1.177     2.27  stable
April           2.198         1.842  36.022            0.000     0.00  unstable
April          40.000         0.000   0.106            0.062     0.12  unstable
April          40.000         0.000   2.000            0.000     0.00  unstable
May             1.687         1.804   0.076            1.166     2.15  stable
May             1.687         1.804  36.481            0.000     0.00  unstable
May            40.000         0.000   0.076            0.062     0.11  unstable
May            40.000         0.000   2.000            0.000     0.00  unstable
June            1.841         1.818   0.085            1.170     2.19  stable
June            1.841         1.818  36.343            0.000     0.00  unstable
June           40.000         0.000   0.085            0.062     0.12  unstable
June           40.000         0.000   2.000            0.000     0.00  unstable
July            2.404         1.851   0.119            1.178     2.30  stable
July            2.404         1.851  35.836            0.000     0.00  unstable
July           40.000         0.000   0.119            0.062     0.12  unstable
July           40.000         0.000   2.000            0.000     0.00  unstable
August          2.633         1.859   0.134            1.179     2.34  stable
August          2.633         1.859  35.630            0.000     0.00  unstable
August         40.000         0.000   0.134            0.062     0.12  unstable
August         40.000         0.000   2.000            0.000     0.00  unstable
September       2.633         1.859   0.134            1.179     2.34  stable
September       2.633         1.859  35.630            0.000     0.00  unstable
September      40.000         0.000   0.134            0.062     0.12  unstable
September      40.000         0.000   2.000            0.000     0.00  unstable
October         2.904         1.873   0.151            1.182     2.39  stable
October         2.904         1.873  35.387            0.000     0.00  unstable
October        40.000         0.000   0.151            0.062     0.13  unstable
October        40.000         0.000   2.000            0.000     0.00  unstable
November        3.928         1.898   0.224            1.180     2.53  stable
November        3.928         1.898  34.465            0.000     0.00  unstable
November       40.000         0.000   0.224            0.061     0.13  unstable
November       40.000         0.000   2.000            0.000     0.00  unstable
December        6.168         1.886   0.414            1.147     2.68  stable
December        6.168         1.886  19.341            0.469     1.10  unstable
December        6.168         1.886  32.449            0.000     0.00  stable
December       40.000         0.000   0.414            0.057     0.13  unstable
December       40.000         0.000   2.000            0.000     0.00  unstable

Gas is methane, in m³ at 0 °C and one atmosphere. Only a stable solution's gas is counted.
Each month's gas is corrected by a factor of 1.25.
Dung and feeds are in kg a day. Any whole feed from Least to Most will do, so Feed may be 10 kg off.
State and gas are for Feed where the month is met, and otherwise for all of its dung.
A fragile month works, but could stay sour after a shock, or a start with too little seed.
Each month is taken as settled. While a tank cools or its feed rises, it can give less gas than shown.

Recommended: 10 m³, the smallest listed size that can be fed to meet demand in every month.
It is fragile in January, February, December.
