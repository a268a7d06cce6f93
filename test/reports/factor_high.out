8 m³ holds its slurry for 20.0 days, and meets demand in 12 of 12 months.
Month        °C  State    Gas/month  Gas/day  Demand/day  Met  Sours above
January    20.0  working      106.2     3.43        3.19  yes        205.4  fragile
February   23.0  working      116.4     4.16        3.00  yes        277.9  fragile
March      27.0  working      144.1     4.65        2.74  yes        408.7  fragile
April      31.0  working      148.0     4.93        2.49  yes        593.4  fragile
May        34.0  working      157.4     5.08        2.30  yes        780.3
June       33.0  working      151.0     5.03        2.36  yes        712.6
July       30.0  working      151.1     4.87        2.55  yes        541.1  fragile
August     29.0  working      149.1     4.81        2.61  yes        493.1  fragile
September  29.0  working      144.2     4.81        2.61  yes        493.1  fragile
October    28.0  working      146.7     4.73        2.68  yes        449.1  fragile
November   25.0  working      133.2     4.44        2.87  yes        337.7  fragile
December   21.0  working      116.1     3.75        3.13  yes        227.5  fragile

10 m³ holds its slurry for 25.0 days, and meets demand in 12 of 12 months.
Month        °C  State    Gas/month  Gas/day  Demand/day  Met  Sours above
January    20.0  working      124.7     4.02        3.19  yes        256.8  fragile
February   23.0  working      125.2     4.47        3.00  yes        347.3  fragile
March      27.0  working      149.6     4.83        2.74  yes        510.9  fragile
April      31.0  working      151.4     5.05        2.49  yes        741.8
May        34.0  working      160.0     5.16        2.30  yes        975.4
June       33.0  working      153.8     5.13        2.36  yes        890.7
July       30.0  working      155.0     5.00        2.55  yes        676.4
August     29.0  working      153.4     4.95        2.61  yes        616.4  fragile
September  29.0  working      148.5     4.95        2.61  yes        616.4  fragile
October    28.0  working      151.6     4.89        2.68  yes        561.4  fragile
November   25.0  working      140.1     4.67        2.87  yes        422.1  fragile
December   21.0  working      130.2     4.20        3.13  yes        284.4  fragile

Gas is methane, in m³ at 0 °C and one atmosphere. Only a stable solution's gas is counted.
Each month's gas is corrected by a factor of 1.1.
"Sours above" is the most dung, in kg a day at the same dilution, on which the tank can work.
A fragile month works, but could stay sour after a shock, or a start with too little seed.
Each month is taken as settled. While a tank cools or its feed rises, it can give less gas than shown.

Recommended: 8 m³, the smallest listed size that meets demand in every month.
More than 205.4 kg of dung a day would stop it in January. The plan feeds it 200 kg.
It is fragile in January, February, March, April, July, August, September, October, November, December.
A degree colder or warmer would stop it in January.
