6 m³ holds its slurry for 15.0 days, and meets demand in 10 of 12 months.
Month        °C  State    Gas/month  Gas/day  Demand/day  Met  Sours above
January    20.0  sour           0.0     0.00        3.19  NO         154.1
February   23.0  working       86.9     3.10        3.00  yes        208.4  fragile
March      27.0  working      121.0     3.90        2.74  yes        306.5  fragile
April      31.0  working      128.8     4.29        2.49  yes        445.0  fragile
May        34.0  working      138.8     4.48        2.30  yes        585.2  fragile
June       33.0  working      132.7     4.42        2.36  yes        534.4  fragile
July       30.0  working      130.7     4.21        2.55  yes        405.8  fragile
August     29.0  working      127.9     4.13        2.61  yes        369.8  fragile
September  29.0  working      123.8     4.13        2.61  yes        369.8  fragile
October    28.0  working      124.7     4.02        2.68  yes        336.8  fragile
November   25.0  working      107.8     3.59        2.87  yes        253.2  fragile
December   21.0  sour           0.0     0.00        3.13  NO         170.6

10 m³ holds its slurry for 25.0 days, and meets demand in 12 of 12 months.
Month        °C  State    Gas/month  Gas/day  Demand/day  Met  Sours above
January    20.0  working      113.4     3.66        3.19  yes        256.8  fragile
February   23.0  working      113.8     4.06        3.00  yes        347.3  fragile
March      27.0  working      136.0     4.39        2.74  yes        510.9  fragile
April      31.0  working      137.6     4.59        2.49  yes        741.8
May        34.0  working      145.4     4.69        2.30  yes        975.4
June       33.0  working      139.8     4.66        2.36  yes        890.7
July       30.0  working      140.9     4.55        2.55  yes        676.4
August     29.0  working      139.5     4.50        2.61  yes        616.4  fragile
September  29.0  working      135.0     4.50        2.61  yes        616.4  fragile
October    28.0  working      137.8     4.45        2.68  yes        561.4  fragile
November   25.0  working      127.4     4.25        2.87  yes        422.1  fragile
December   21.0  working      118.3     3.82        3.13  yes        284.4  fragile

Gas is methane, in m³ at 0 °C and one atmosphere. Only a stable solution's gas is counted.
"Sours above" is the most dung, in kg a day at the same dilution, on which the tank can work.
A fragile month works, but could stay sour after a shock, or a start with too little seed.
Each month is taken as settled. While a tank cools or its feed rises, it can give less gas than shown.

Recommended: 10 m³, the smallest listed size that meets demand in every month.
More than 256.8 kg of dung a day would stop it in January. The plan feeds it 200 kg.
It is fragile in January, February, March, August, September, October, November, December.
