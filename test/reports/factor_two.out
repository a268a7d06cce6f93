2 m³ holds its slurry for 5.3 days, and meets demand in 1 of 12 months.
Month        °C  State       Gas/month  Gas/day  Demand/day  Met  Sours above
January    20.0  washed out        0.0     0.00        3.19  NO          51.3
February   23.0  washed out        0.0     0.00        3.00  NO          69.4
March      27.0  washed out        0.0     0.00        2.74  NO         102.1
April      31.0  sour              0.0     0.00        2.49  NO         148.3
May        34.0  working         146.9     4.74        2.30  yes        195.0  fragile
June       33.0  sour              0.0     0.00        2.36  NO         178.1
July       30.0  washed out        0.0     0.00        2.55  NO         135.2
August     29.0  washed out        0.0     0.00        2.61  NO         123.2
September  29.0  washed out        0.0     0.00        2.61  NO         123.2
October    28.0  washed out        0.0     0.00        2.68  NO         112.2
November   25.0  washed out        0.0     0.00        2.87  NO          84.4
December   21.0  washed out        0.0     0.00        3.13  NO          56.8

Gas is methane, in m³ at 0 °C and one atmosphere. Only a stable solution's gas is counted.
Each month's gas is corrected by a factor of 2.
"Sours above" is the most dung, in kg a day at the same dilution, on which the tank can work.
A fragile month works, but could stay sour after a shock, or a start with too little seed.
Each month is taken as settled. While a tank cools or its feed rises, it can give less gas than shown.

No tank is recommended, since none of the listed sizes meets demand in every month.
The largest, 2 m³, doesn't in January, February, March, April, June, July, August, September, October, November, December.
