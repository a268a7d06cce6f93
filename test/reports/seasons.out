10 m³ holds its slurry for 20.0 to 33.3 days, and meets demand in 12 of 12 months.
Month        °C  State    Gas/month  Gas/day  Demand/day  Met  Sours above
January    20.0  working      106.5     3.44        2.98  yes        256.8  fragile
February   23.0  working      132.3     4.72        3.00  yes        347.3  fragile
March      27.0  working      147.5     4.76        2.74  yes        510.9  fragile
April      31.0  working      124.9     4.16        2.16  yes        741.8
May        34.0  working      110.7     3.57        1.84  yes        975.4
June       33.0  working      106.6     3.55        1.89  yes        890.7
July       30.0  working      114.8     3.70        2.21  yes        676.4
August     29.0  working      120.4     3.88        2.44  yes        616.4
September  29.0  working      128.9     4.30        2.61  yes        616.4  fragile
October    28.0  working      149.7     4.83        2.86  yes        561.4  fragile
November   25.0  working      146.9     4.90        3.25  yes        422.1  fragile
December   21.0  working      130.1     4.20        3.54  yes        284.4  fragile

Gas is methane, in m³ at 0 °C and one atmosphere. Only a stable solution's gas is counted.
"Sours above" is the most dung, in kg a day at the same dilution, on which the tank can work.
A fragile month works, but could stay sour after a shock, or a start with too little seed.
Each month is taken as settled. While a tank cools or its feed rises, it can give less gas than shown.

Recommended: 10 m³, the smallest listed size that meets demand in every month.
More than 284.4 kg of dung a day would stop it in December. The plan feeds it 240 kg.
It is fragile in January, February, March, September, October, November, December.
Its feed rises by more than a quarter in February. A sudden rise can sour it, so build up slowly.
