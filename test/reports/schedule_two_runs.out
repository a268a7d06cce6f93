10 m³ can be fed to meet demand in 9 of 12 months.
Month        °C  Dung  Feed  Least  Most  State    Gas/day  Demand/day  Met
January    35.0  1200   248    218   393  working     5.64        5.21  yes
February   35.0  1200   268    238   380  working     5.86        5.51  yes
March      35.0  1200   279    249   373  working     5.96        5.66  yes
April      35.0  1200   292    262   363  working     6.04        5.80  yes
May        35.0  1200   300    270   358  working     6.08        5.88  yes
June       35.0  1200   309    279   351  working     6.10        5.95  yes
July       35.0  1200   314    284   347  working     6.11        5.99  yes
August     35.0  1200   975    945  1866  working     6.21        6.03  yes
September  35.0  1200  1089   1059  1866  working     6.88        6.70  yes
October    35.0  1200  1357   1327  1866  working     7.50        8.18  NO
November   35.0  1200  1706   1676  1831  working     7.50        9.67  NO
December   35.0  1200     -      -     -  working     7.50       10.42  NO

Gas is methane, in m³ at 0 °C and one atmosphere. Only a stable solution's gas is counted.
Dung and feeds are in kg a day. Any whole feed from Least to Most will do, so Feed may be 30 kg off.
State and gas are for Feed where the month is met, and otherwise for all of its dung.
A fragile month works, but could stay sour after a shock, or a start with too little seed.
Each month is taken as settled. While a tank cools or its feed rises, it can give less gas than shown.

No tank is recommended, since none of the listed sizes can be fed to meet demand in every month.
The largest, 10 m³, needs 1357 kg of dung a day in October, and has 1200 kg.
The largest, 10 m³, needs 1706 kg of dung a day in November, and has 1200 kg.
The largest, 10 m³, has no feed that will do in December.
