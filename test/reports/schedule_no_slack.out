10 m³ can be fed to meet demand in 12 of 12 months.
Month        °C   Dung  Feed  Least  Most  State    Gas/day  Demand/day  Met
January    20.0    162   162    162   256  working     3.20        3.19  yes  fragile
February   23.0    200   138    138   347  working     3.00        3.00  yes  fragile
March      27.0    200   119    119   510  working     2.74        2.74  yes
April      31.0    200   105    105   741  working     2.50        2.49  yes
May        34.0      1     1      1   975  working     0.02        0.01  yes
June       33.0  200.5    99     99   890  working     2.38        2.36  yes
July       30.0    200   108    108   676  working     2.55        2.55  yes
August     29.0    200   112    112   616  working     2.63        2.61  yes
September  29.0    200   112    112   616  working     2.63        2.61  yes
October    28.0    200   116    116   561  working     2.70        2.68  yes
November   25.0    200   128    128   422  working     2.88        2.87  yes  fragile
December   21.0    200   152    152   284  working     3.13        3.13  yes  fragile

Gas is methane, in m³ at 0 °C and one atmosphere. Only a stable solution's gas is counted.
Dung and feeds are in kg a day. Any whole feed from Least to Most will do, so Feed may be 0 kg off.
State and gas are for Feed where the month is met, and otherwise for all of its dung.
A fragile month works, but could stay sour after a shock, or a start with too little seed.
Each month is taken as settled. While a tank cools or its feed rises, it can give less gas than shown.

Recommended: 10 m³, the smallest listed size that can be fed to meet demand in every month.
It is fragile in January, February, November, December.
Its feed rises by more than a quarter in June. A sudden rise can sour it, so build up slowly.
