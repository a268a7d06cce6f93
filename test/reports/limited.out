10 m³ holds its slurry for 25.0 days, and meets demand in 10 of 12 months.
Month        °C  State    Gas/month  Gas/day  Demand/day  Met  Sours above
January    20.0  working      170.1     5.49        5.95  NO         256.8  fragile
February   23.0  working      164.6     5.88        5.60  yes        347.3  fragile
March      27.0  working      182.3     5.88        5.12  yes        510.9  fragile
April      31.0  working      176.4     5.88        4.64  yes        741.8
May        34.0  working      182.3     5.88        4.29  yes        975.4
June       33.0  working      176.4     5.88        4.40  yes        890.7
July       30.0  working      182.3     5.88        4.76  yes        676.4
August     29.0  working      182.3     5.88        4.88  yes        616.4  fragile
September  29.0  working      176.4     5.88        4.88  yes        616.4  fragile
October    28.0  working      182.3     5.88        5.00  yes        561.4  fragile
November   25.0  working      176.4     5.88        5.36  yes        422.1  fragile
December   21.0  working      177.5     5.73        5.83  NO         284.4  fragile
Gas is limited to what the feed holds in February, March, April, May, June, July, August, September, October, November.

14 m³ holds its slurry for 35.0 days, and meets demand in 11 of 12 months.
Month        °C  State    Gas/month  Gas/day  Demand/day  Met  Sours above
January    20.0  working      182.3     5.88        5.95  NO         359.5  fragile
February   23.0  working      164.6     5.88        5.60  yes        486.3  fragile
March      27.0  working      182.3     5.88        5.12  yes        715.3
April      31.0  working      176.4     5.88        4.64  yes       1038.5
May        34.0  working      182.3     5.88        4.29  yes       1365.6
June       33.0  working      176.4     5.88        4.40  yes       1247.0
July       30.0  working      182.3     5.88        4.76  yes        947.0
August     29.0  working      182.3     5.88        4.88  yes        863.0
September  29.0  working      176.4     5.88        4.88  yes        863.0
October    28.0  working      182.3     5.88        5.00  yes        786.0
November   25.0  working      176.4     5.88        5.36  yes        590.9  fragile
December   21.0  working      182.3     5.88        5.83  yes        398.2  fragile
Gas is limited to what the feed holds in January, February, March, April, May, June, July, August, September, October, November, December.

Gas is methane, in m³ at 0 °C and one atmosphere. Only a stable solution's gas is counted.
Each month's gas is corrected by a factor of 1.5.
"Sours above" is the most dung, in kg a day at the same dilution, on which the tank can work.
A fragile month works, but could stay sour after a shock, or a start with too little seed.
Each month is taken as settled. While a tank cools or its feed rises, it can give less gas than shown.

No tank is recommended, since none of the listed sizes meets demand in every month.
The largest, 14 m³, doesn't in January.
