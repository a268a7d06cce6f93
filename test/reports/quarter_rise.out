10 m³ holds its slurry for 31.9 to 49.8 days, and meets demand in 12 of 12 months.
Month        °C  State    Gas/month  Gas/day  Demand/day  Met  Sours above
January    20.0  working       67.2     2.17        1.59  yes        256.8  fragile
February   23.0  working       77.3     2.76        1.50  yes        347.3  fragile
March      27.0  working      109.7     3.54        1.37  yes        510.9  fragile
April      31.0  working       85.2     2.84        1.24  yes        741.8
May        34.0  working       89.3     2.88        1.15  yes        975.4
June       33.0  working       86.1     2.87        1.18  yes        890.7
July       30.0  working       87.6     2.82        1.28  yes        676.4
August     29.0  working       87.0     2.81        1.31  yes        616.4
September  29.0  working       84.2     2.81        1.31  yes        616.4
October    28.0  working       86.4     2.79        1.34  yes        561.4
November   25.0  working       81.5     2.72        1.44  yes        422.1  fragile
December   21.0  working       79.8     2.57        1.56  yes        284.4  fragile

Gas is methane, in m³ at 0 °C and one atmosphere. Only a stable solution's gas is counted.
"Sours above" is the most dung, in kg a day at the same dilution, on which the tank can work.
A fragile month works, but could stay sour after a shock, or a start with too little seed.
Each month is taken as settled. While a tank cools or its feed rises, it can give less gas than shown.

Recommended: 10 m³, the smallest listed size that meets demand in every month.
More than 284.4 kg of dung a day would stop it in December. The plan feeds it 120 kg.
It is fragile in January, February, March, November, December.
Its feed rises by more than a quarter in March. A sudden rise can sour it, so build up slowly.
