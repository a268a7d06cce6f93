10 m³ can be fed to meet demand in 10 of 12 months.
Month        °C   Dung  Feed  Least  Most  State    Gas/day  Demand/day  Met
January    20.0    200     -      -     -  working     3.66        3.19  NO   fragile
February   23.0    200   186    138   347  working     3.84        3.00  yes  fragile
March      27.0    200   167    119   510  working     3.74        2.74  yes  fragile
April      31.0    200   153    105   741  working     3.58        2.49  yes
May        34.0    200   143     95   975  working     3.41        2.30  yes
June       33.0    200   147     99   890  working     3.49        2.36  yes
July       30.0  120.5   156    108   676  working     2.84        2.55  NO
August     29.0    200   160    112   616  working     3.67        2.61  yes
September  29.0    200   160    112   616  working     3.67        2.61  yes
October    28.0    200   164    116   561  working     3.72        2.68  yes
November   25.0    200   176    128   422  working     3.82        2.87  yes  fragile
December   21.0    200   200    152   284  working     3.82        3.13  yes  fragile

Gas is methane, in m³ at 0 °C and one atmosphere. Only a stable solution's gas is counted.
Dung and feeds are in kg a day. Any whole feed from Least to Most will do, so Feed may be 48 kg off.
State and gas are for Feed where the month is met, and otherwise for all of its dung.
A fragile month works, but could stay sour after a shock, or a start with too little seed.
Each month is taken as settled. While a tank cools or its feed rises, it can give less gas than shown.

No tank is recommended, since none of the listed sizes can be fed to meet demand in every month.
The largest, 10 m³, has no feed that will do in January.
The largest, 10 m³, needs 156 kg of dung a day in July, and has 120.5 kg.
