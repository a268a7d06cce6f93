8 m³ can be fed to meet demand in 11 of 12 months.
Month        °C  Dung  Feed  Least  Most  State       Gas/day  Demand/day  Met
January    20.0   400     -      -     -  washed out     0.00        3.19  NO
February   23.0   400   155    145   277  working        3.17        3.00  yes  fragile
March      27.0   400   132    122   408  working        2.96        2.74  yes  fragile
April      31.0   400   116    106   593  working        2.72        2.49  yes
May        34.0   400   106     96   780  working        2.54        2.30  yes
June       33.0   400   109     99   712  working        2.59        2.36  yes
July       30.0   400   120    110   541  working        2.79        2.55  yes
August     29.0   400   123    113   493  working        2.83        2.61  yes
September  29.0   400   123    113   493  working        2.83        2.61  yes
October    28.0   400   127    117   449  working        2.89        2.68  yes
November   25.0   400   142    132   337  working        3.08        2.87  yes  fragile
December   21.0   400   177    167   227  working        3.24        3.13  yes  fragile

10 m³ can be fed to meet demand in 12 of 12 months.
Month        °C  Dung  Feed  Least  Most  State    Gas/day  Demand/day  Met
January    20.0   400   172    162   256  working     3.34        3.19  yes  fragile
February   23.0   400   148    138   347  working     3.19        3.00  yes  fragile
March      27.0   400   129    119   510  working     2.96        2.74  yes
April      31.0   400   115    105   741  working     2.73        2.49  yes
May        34.0   400   105     95   975  working     2.53        2.30  yes
June       33.0   400   109     99   890  working     2.61        2.36  yes
July       30.0   400   118    108   676  working     2.78        2.55  yes
August     29.0   400   122    112   616  working     2.85        2.61  yes
September  29.0   400   122    112   616  working     2.85        2.61  yes
October    28.0   400   126    116   561  working     2.92        2.68  yes
November   25.0   400   138    128   422  working     3.08        2.87  yes  fragile
December   21.0   400   162    152   284  working     3.29        3.13  yes  fragile

14 m³ can be fed to meet demand in 12 of 12 months.
Month        °C  Dung  Feed  Least  Most  State    Gas/day  Demand/day  Met
January    20.0   400   159    149   359  working     3.38        3.19  yes  fragile
February   23.0   400   143    133   486  working     3.21        3.00  yes  fragile
March      27.0   400   127    117   715  working     2.97        2.74  yes
April      31.0   400   114    104  1038  working     2.74        2.49  yes
May        34.0   400   105     95  1365  working     2.55        2.30  yes
June       33.0   400   108     98  1247  working     2.61        2.36  yes
July       30.0   400   117    107   947  working     2.79        2.55  yes
August     29.0   400   120    110   863  working     2.85        2.61  yes
September  29.0   400   120    110   863  working     2.85        2.61  yes
October    28.0   400   124    114   786  working     2.92        2.68  yes
November   25.0   400   135    125   590  working     3.10        2.87  yes
December   21.0   400   153    143   398  working     3.32        3.13  yes  fragile

Gas is methane, in m³ at 0 °C and one atmosphere. Only a stable solution's gas is counted.
Dung and feeds are in kg a day. Any whole feed from Least to Most will do, so Feed may be 10 kg off.
State and gas are for Feed where the month is met, and otherwise for all of its dung.
A fragile month works, but could stay sour after a shock, or a start with too little seed.
Each month is taken as settled. While a tank cools or its feed rises, it can give less gas than shown.

Recommended: 10 m³, the smallest listed size that can be fed to meet demand in every month.
It is fragile in January, February, November, December.
