2 m³ holds its slurry for 5.0 days, and meets demand in 0 of 12 months.
Month        °C  State       Gas/month  Gas/day  Demand/day  Met
January    20.0  washed out        0.0     0.00        3.19  NO
February   23.0  washed out        0.0     0.00        3.00  NO
March      27.0  washed out        0.0     0.00        2.74  NO
April      31.0  sour              0.0     0.00        2.49  NO
May        34.0  sour              0.0     0.00        2.30  NO
June       33.0  sour              0.0     0.00        2.36  NO
July       30.0  washed out        0.0     0.00        2.55  NO
August     29.0  washed out        0.0     0.00        2.61  NO
September  29.0  washed out        0.0     0.00        2.61  NO
October    28.0  washed out        0.0     0.00        2.68  NO
November   25.0  washed out        0.0     0.00        2.87  NO
December   21.0  washed out        0.0     0.00        3.13  NO

6 m³ holds its slurry for 15.0 days, and meets demand in 10 of 12 months.
Month        °C  State    Gas/month  Gas/day  Demand/day  Met
January    20.0  sour           0.0     0.00        3.19  NO
February   23.0  working       86.9     3.10        3.00  yes  fragile
March      27.0  working      121.0     3.90        2.74  yes  fragile
April      31.0  working      128.8     4.29        2.49  yes  fragile
May        34.0  working      138.8     4.48        2.30  yes  fragile
June       33.0  working      132.7     4.42        2.36  yes  fragile
July       30.0  working      130.7     4.21        2.55  yes  fragile
August     29.0  working      127.9     4.13        2.61  yes  fragile
September  29.0  working      123.8     4.13        2.61  yes  fragile
October    28.0  working      124.7     4.02        2.68  yes  fragile
November   25.0  working      107.8     3.59        2.87  yes  fragile
December   21.0  sour           0.0     0.00        3.13  NO

8 m³ holds its slurry for 20.0 days, and meets demand in 11 of 12 months.
Month        °C  State    Gas/month  Gas/day  Demand/day  Met
January    20.0  working       96.5     3.11        3.19  NO   fragile
February   23.0  working      105.8     3.78        3.00  yes  fragile
March      27.0  working      131.0     4.23        2.74  yes  fragile
April      31.0  working      134.6     4.49        2.49  yes  fragile
May        34.0  working      143.1     4.62        2.30  yes
June       33.0  working      137.3     4.58        2.36  yes
July       30.0  working      137.4     4.43        2.55  yes  fragile
August     29.0  working      135.5     4.37        2.61  yes  fragile
September  29.0  working      131.1     4.37        2.61  yes  fragile
October    28.0  working      133.4     4.30        2.68  yes  fragile
November   25.0  working      121.1     4.04        2.87  yes  fragile
December   21.0  working      105.5     3.40        3.13  yes  fragile

10 m³ holds its slurry for 25.0 days, and meets demand in 12 of 12 months.
Month        °C  State    Gas/month  Gas/day  Demand/day  Met
January    20.0  working      113.4     3.66        3.19  yes  fragile
February   23.0  working      113.8     4.06        3.00  yes  fragile
March      27.0  working      136.0     4.39        2.74  yes  fragile
April      31.0  working      137.6     4.59        2.49  yes
May        34.0  working      145.4     4.69        2.30  yes
June       33.0  working      139.8     4.66        2.36  yes
July       30.0  working      140.9     4.55        2.55  yes
August     29.0  working      139.5     4.50        2.61  yes  fragile
September  29.0  working      135.0     4.50        2.61  yes  fragile
October    28.0  working      137.8     4.45        2.68  yes  fragile
November   25.0  working      127.4     4.25        2.87  yes  fragile
December   21.0  working      118.3     3.82        3.13  yes  fragile

14 m³ holds its slurry for 35.0 days, and meets demand in 12 of 12 months.
Month        °C  State    Gas/month  Gas/day  Demand/day  Met
January    20.0  working      126.3     4.08        3.19  yes  fragile
February   23.0  working      121.2     4.33        3.00  yes  fragile
March      27.0  working      141.1     4.55        2.74  yes
April      31.0  working      140.8     4.69        2.49  yes
May        34.0  working      147.9     4.77        2.30  yes
June       33.0  working      142.4     4.75        2.36  yes
July       30.0  working      144.6     4.66        2.55  yes
August     29.0  working      143.5     4.63        2.61  yes
September  29.0  working      138.9     4.63        2.61  yes
October    28.0  working      142.4     4.59        2.68  yes
November   25.0  working      133.6     4.45        2.87  yes  fragile
December   21.0  working      129.3     4.17        3.13  yes  fragile

Gas is methane, in m³ at 0 °C and one atmosphere. Only a stable solution's gas is counted.
A fragile month works, but could stay sour after a shock, or a start with too little seed.

Recommended: 10 m³, the smallest listed size that meets demand in every month.
It is fragile in January, February, March, August, September, October, November, December.
