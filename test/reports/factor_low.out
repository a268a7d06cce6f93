10 m³ holds its slurry for 25.0 days, and meets demand in 11 of 12 months.
Month        °C  State    Gas/month  Gas/day  Demand/day  Met  Sours above
January    20.0  working       96.4     3.11        3.19  NO         256.8  fragile
February   23.0  working       96.7     3.45        3.00  yes        347.3  fragile
March      27.0  working      115.6     3.73        2.74  yes        510.9  fragile
April      31.0  working      117.0     3.90        2.49  yes        741.8
May        34.0  working      123.6     3.99        2.30  yes        975.4
June       33.0  working      118.8     3.96        2.36  yes        890.7
July       30.0  working      119.8     3.86        2.55  yes        676.4
August     29.0  working      118.5     3.82        2.61  yes        616.4  fragile
September  29.0  working      114.7     3.82        2.61  yes        616.4  fragile
October    28.0  working      117.2     3.78        2.68  yes        561.4  fragile
November   25.0  working      108.3     3.61        2.87  yes        422.1  fragile
December   21.0  working      100.6     3.24        3.13  yes        284.4  fragile

14 m³ holds its slurry for 35.0 days, and meets demand in 12 of 12 months.
Month        °C  State    Gas/month  Gas/day  Demand/day  Met  Sours above
January    20.0  working      107.4     3.46        3.19  yes        359.5  fragile
February   23.0  working      103.0     3.68        3.00  yes        486.3  fragile
March      27.0  working      119.9     3.87        2.74  yes        715.3
April      31.0  working      119.7     3.99        2.49  yes       1038.5
May        34.0  working      125.7     4.06        2.30  yes       1365.6
June       33.0  working      121.1     4.04        2.36  yes       1247.0
July       30.0  working      122.9     3.96        2.55  yes        947.0
August     29.0  working      122.0     3.94        2.61  yes        863.0
September  29.0  working      118.1     3.94        2.61  yes        863.0
October    28.0  working      121.0     3.90        2.68  yes        786.0
November   25.0  working      113.5     3.78        2.87  yes        590.9  fragile
December   21.0  working      109.9     3.55        3.13  yes        398.2  fragile

Gas is methane, in m³ at 0 °C and one atmosphere. Only a stable solution's gas is counted.
Each month's gas is corrected by a factor of 0.85.
"Sours above" is the most dung, in kg a day at the same dilution, on which the tank can work.
A fragile month works, but could stay sour after a shock, or a start with too little seed.
Each month is taken as settled. While a tank cools or its feed rises, it can give less gas than shown.

Recommended: 14 m³, the smallest listed size that meets demand in every month.
More than 359.5 kg of dung a day would stop it in January. The plan feeds it 200 kg.
It is fragile in January, February, November, December.
