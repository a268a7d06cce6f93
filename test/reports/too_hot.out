14 m³ holds its slurry for 35.0 days, and meets demand in 10 of 12 months.
Month        °C  State       Gas/month  Gas/day  Demand/day  Met  Sours above
January    20.0  working         126.3     4.08        0.64  yes        359.5  fragile
February   23.0  working         121.2     4.33        0.45  yes        486.3  fragile
March      27.0  working         141.1     4.55        0.19  yes        715.3
April      31.0  working         140.8     4.69        0.00  yes       1038.5
May        46.0  sour              0.0     0.00        0.00  NO   never works
June       50.0  washed out        0.0     0.00        0.00  NO   never works
July       30.0  working         144.6     4.66        0.00  yes        947.0
August     29.0  working         143.5     4.63        0.06  yes        863.0
September  29.0  working         138.9     4.63        0.06  yes        863.0
October    28.0  working         142.4     4.59        0.13  yes        786.0
November   25.0  working         133.6     4.45        0.32  yes        590.9  fragile
December   21.0  working         129.3     4.17        0.57  yes        398.2  fragile

Gas is methane, in m³ at 0 °C and one atmosphere. Only a stable solution's gas is counted.
"Sours above" is the most dung, in kg a day at the same dilution, on which the tank can work.
A fragile month works, but could stay sour after a shock, or a start with too little seed.
Each month is taken as settled. While a tank cools or its feed rises, it can give less gas than shown.

No tank is recommended, since none of the listed sizes meets demand in every month.
The largest, 14 m³, doesn't in May, June.
