10 m³ holds its slurry for 23.8 to 26.3 days, and meets demand in 10 of 12 months.
Month        °C  State     Gas/month  Gas/day  Demand/day  Met  Sours above
January    35.0  working       113.5     3.66        0.74  yes        199.9  fragile
February   35.0  working       102.5     3.66        0.74  yes        199.9  fragile
March      35.0  working       113.5     3.66        0.74  yes        199.9  fragile
April      35.0  working       109.8     3.66        0.74  yes        199.9  fragile
May        35.0  working       113.5     3.66        0.74  yes        199.9  fragile
June       35.0  unsolved        0.0     0.00        0.74  NO         199.9
July       35.0  sour            0.0     0.00        0.74  NO         199.9
August     35.0  working       113.5     3.66        0.74  yes        199.9  fragile
September  35.0  working       109.8     3.66        0.74  yes        199.9  fragile
October    35.0  working       113.5     3.66        0.74  yes        199.9  fragile
November   35.0  working       109.8     3.66        0.74  yes        199.9  fragile
December   35.0  working       113.5     3.66        0.74  yes        199.9  fragile

Gas is methane, in m³ at 0 °C and one atmosphere. Only a stable solution's gas is counted.
"Sours above" is the most dung, in kg a day at the same dilution, on which the tank can work.
A fragile month works, but could stay sour after a shock, or a start with too little seed.
Each month is taken as settled. While a tank cools or its feed rises, it can give less gas than shown.

No tank is recommended, since none of the listed sizes meets demand in every month.
The largest, 10 m³, doesn't in June, July.
