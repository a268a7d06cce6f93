2 m³ holds its slurry for 5.0 days, and meets demand in 0 of 12 months.
Month        °C  State       Gas/month  Gas/day  Demand/day  Met  Sours above
January    20.0  washed out        0.0     0.00        3.19  NO          51.3
February   23.0  washed out        0.0     0.00        3.00  NO          69.4
March      27.0  washed out        0.0     0.00        2.74  NO         102.1
April      31.0  sour              0.0     0.00        2.49  NO         148.3
May        34.0  sour              0.0     0.00        2.30  NO         195.0
June       33.0  sour              0.0     0.00        2.36  NO         178.1
July       30.0  washed out        0.0     0.00        2.55  NO         135.2
August     29.0  washed out        0.0     0.00        2.61  NO         123.2
September  29.0  washed out        0.0     0.00        2.61  NO         123.2
October    28.0  washed out        0.0     0.00        2.68  NO         112.2
November   25.0  washed out        0.0     0.00        2.87  NO          84.4
December   21.0  washed out        0.0     0.00        3.13  NO          56.8

6 m³ holds its slurry for 15.0 days, and meets demand in 10 of 12 months.
Month        °C  State    Gas/month  Gas/day  Demand/day  Met  Sours above
January    20.0  sour           0.0     0.00        3.19  NO         154.1
February   23.0  working       86.9     3.10        3.00  yes        208.4  fragile
March      27.0  working      121.0     3.90        2.74  yes        306.5  fragile
April      31.0  working      128.8     4.29        2.49  yes        445.0  fragile
May        34.0  working      138.8     4.48        2.30  yes        585.2  fragile
June       33.0  working      132.7     4.42        2.36  yes        534.4  fragile
July       30.0  working      130.7     4.21        2.55  yes        405.8  fragile
August     29.0  working      127.9     4.13        2.61  yes        369.8  fragile
September  29.0  working      123.8     4.13        2.61  yes        369.8  fragile
October    28.0  working      124.7     4.02        2.68  yes        336.8  fragile
November   25.0  working      107.8     3.59        2.87  yes        253.2  fragile
December   21.0  sour           0.0     0.00        3.13  NO         170.6

8 m³ holds its slurry for 20.0 days, and meets demand in 11 of 12 months.
Month        °C  State    Gas/month  Gas/day  Demand/day  Met  Sours above
January    20.0  working       96.5     3.11        3.19  NO         205.4  fragile
February   23.0  working      105.8     3.78        3.00  yes        277.9  fragile
March      27.0  working      131.0     4.23        2.74  yes        408.7  fragile
April      31.0  working      134.6     4.49        2.49  yes        593.4  fragile
May        34.0  working      143.1     4.62        2.30  yes        780.3
June       33.0  working      137.3     4.58        2.36  yes        712.6
July       30.0  working      137.4     4.43        2.55  yes        541.1  fragile
August     29.0  working      135.5     4.37        2.61  yes        493.1  fragile
September  29.0  working      131.1     4.37        2.61  yes        493.1  fragile
October    28.0  working      133.4     4.30        2.68  yes        449.1  fragile
November   25.0  working      121.1     4.04        2.87  yes        337.7  fragile
December   21.0  working      105.5     3.40        3.13  yes        227.5  fragile

10 m³ holds its slurry for 25.0 days, and meets demand in 12 of 12 months.
Month        °C  State    Gas/month  Gas/day  Demand/day  Met  Sours above
January    20.0  working      113.4     3.66        3.19  yes        256.8  fragile
February   23.0  working      113.8     4.06        3.00  yes        347.3  fragile
March      27.0  working      136.0     4.39        2.74  yes        510.9  fragile
April      31.0  working      137.6     4.59        2.49  yes        741.8
May        34.0  working      145.4     4.69        2.30  yes        975.4
June       33.0  working      139.8     4.66        2.36  yes        890.7
July       30.0  working      140.9     4.55        2.55  yes        676.4
August     29.0  working      139.5     4.50        2.61  yes        616.4  fragile
September  29.0  working      135.0     4.50        2.61  yes        616.4  fragile
October    28.0  working      137.8     4.45        2.68  yes        561.4  fragile
November   25.0  working      127.4     4.25        2.87  yes        422.1  fragile
December   21.0  working      118.3     3.82        3.13  yes        284.4  fragile

14 m³ holds its slurry for 35.0 days, and meets demand in 12 of 12 months.
Month        °C  State    Gas/month  Gas/day  Demand/day  Met  Sours above
January    20.0  working      126.3     4.08        3.19  yes        359.5  fragile
February   23.0  working      121.2     4.33        3.00  yes        486.3  fragile
March      27.0  working      141.1     4.55        2.74  yes        715.3
April      31.0  working      140.8     4.69        2.49  yes       1038.5
May        34.0  working      147.9     4.77        2.30  yes       1365.6
June       33.0  working      142.4     4.75        2.36  yes       1247.0
July       30.0  working      144.6     4.66        2.55  yes        947.0
August     29.0  working      143.5     4.63        2.61  yes        863.0
September  29.0  working      138.9     4.63        2.61  yes        863.0
October    28.0  working      142.4     4.59        2.68  yes        786.0
November   25.0  working      133.6     4.45        2.87  yes        590.9  fragile
December   21.0  working      129.3     4.17        3.13  yes        398.2  fragile

Gas is methane, in m³ at 0 °C and one atmosphere. Only a stable solution's gas is counted.
"Sours above" is the most dung, in kg a day at the same dilution, on which the tank can work.
A fragile month works, but could stay sour after a shock, or a start with too little seed.
Each month is taken as settled. While a tank cools or its feed rises, it can give less gas than shown.

Recommended: 10 m³, the smallest listed size that meets demand in every month.
More than 256.8 kg of dung a day would stop it in January. The plan feeds it 200 kg.
It is fragile in January, February, March, August, September, October, November, December.
