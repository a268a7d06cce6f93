14 m³ can be fed to meet demand in 10 of 12 months.
Month        °C  Dung  Feed  Least  Most  State       Gas/day  Demand/day  Met
January    20.0   200    33     28   359  working        0.77        0.64  yes
February   23.0   200    24     19   486  working        0.57        0.45  yes
March      27.0   200    13      8   715  working        0.32        0.19  yes
April      31.0   200     6      1  1038  working        0.15        0.00  yes
May        46.0   200     -      -     -  sour           0.00        0.00  NO
June       50.0   200     -      -     -  washed out     0.00        0.00  NO
July       30.0   200     6      1   947  working        0.15        0.00  yes
August     29.0   200     8      3   863  working        0.20        0.06  yes
September  29.0   200     8      3   863  working        0.20        0.06  yes
October    28.0   200    11      6   786  working        0.27        0.13  yes
November   25.0   200    19     14   590  working        0.46        0.32  yes
December   21.0   200    30     25   398  working        0.71        0.57  yes

Gas is methane, in m³ at 0 °C and one atmosphere. Only a stable solution's gas is counted.
Dung and feeds are in kg a day. Any whole feed from Least to Most will do, so Feed may be 5 kg off.
State and gas are for Feed where the month is met, and otherwise for all of its dung.
A fragile month works, but could stay sour after a shock, or a start with too little seed.
Each month is taken as settled. While a tank cools or its feed rises, it can give less gas than shown.

No tank is recommended, since none of the listed sizes can be fed to meet demand in every month.
The largest, 14 m³, has no feed that will do in May.
The largest, 14 m³, has no feed that will do in June.
