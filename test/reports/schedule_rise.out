14 m³ can be fed to meet demand in 12 of 12 months.
Month        °C  Dung  Feed  Least  Most  State    Gas/day  Demand/day  Met
January    20.0   200   160    150   171  working     3.38        3.19  yes  fragile
February   23.0   200   143    133   242  working     3.21        3.00  yes  fragile
March      27.0   200   127    117   370  working     2.97        2.74  yes  fragile
April      31.0   200    62     52   552  working     1.51        1.24  yes  fragile
May        34.0   200    57     47   735  working     1.40        1.15  yes  fragile
June       33.0   200    59     49   669  working     1.44        1.18  yes  fragile
July       30.0   200    63     53   500  working     1.52        1.28  yes  fragile
August     29.0   200    65     55   453  working     1.57        1.31  yes  fragile
September  29.0   200    65     55   453  working     1.57        1.31  yes  fragile
October    28.0   200    66     56   410  working     1.58        1.34  yes  fragile
November   25.0   200    71     61   301  working     1.68        1.44  yes  fragile
December   21.0   200   154    144   192  working     3.33        3.13  yes  fragile

Gas is methane, in m³ at 0 °C and one atmosphere. Only a stable solution's gas is counted.
Dung and feeds are in kg a day. Any whole feed from Least to Most will do, so Feed may be 10 kg off.
State and gas are for Feed where the month is met, and otherwise for all of its dung.
A fragile month works, but could stay sour after a shock, or a start with too little seed.
Each month is taken as settled. While a tank cools or its feed rises, it can give less gas than shown.

Recommended: 14 m³, the smallest listed size that can be fed to meet demand in every month.
It is fragile in January, February, March, April, May, June, July, August, September, October, November, December.
Its feed rises by more than a quarter in December. A sudden rise can sour it, so build up slowly.
A degree colder or warmer would stop it in January.
