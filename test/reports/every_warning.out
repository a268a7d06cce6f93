8 m³ holds its slurry for 14.8 to 20.0 days, and meets demand in 12 of 12 months.
Month        °C  State    Gas/month  Gas/day  Demand/day  Met          Sours above
January    20.0  working      134.9     4.35        3.19  yes   646.3 (washes out)
February   23.0  working      140.7     5.02        3.00  yes   848.8 (washes out)
March      27.0  working      172.0     5.55        2.74  yes  1214.6 (washes out)
April      31.0  working      175.9     5.86        2.49  yes  1731.0 (washes out)
May        43.5  working      151.7     4.89        1.69  yes                343.2  fragile
June       33.0  working      176.4     5.88        2.36  yes  2064.1 (washes out)
July       30.0  working      179.7     5.80        2.55  yes  1584.8 (washes out)
August     29.0  working      177.4     5.72        2.61  yes  1450.6 (washes out)
September  29.0  working      171.7     5.72        2.61  yes  1450.6 (washes out)
October    28.0  working      174.9     5.64        2.68  yes  1327.5 (washes out)
November   25.0  working      159.7     5.32        2.87  yes  1016.0 (washes out)
December   21.0  working      146.5     4.73        3.13  yes   708.1 (washes out)
Gas is limited to what the feed holds in June.

Gas is methane, in m³ at 0 °C and one atmosphere. Only a stable solution's gas is counted.
Each month's gas is corrected by a factor of 1.3.
"Sours above" is the most dung, in kg a day at the same dilution, on which the tank can work.
A fragile month works, but could stay sour after a shock, or a start with too little seed.
Each month is taken as settled. While a tank cools or its feed rises, it can give less gas than shown.

Recommended: 8 m³, the smallest listed size that meets demand in every month.
More than 343.2 kg of dung a day would stop it in May. The plan feeds it 200 kg.
On 333 kg it would still work in December, but miss demand.
It is fragile in May.
Its feed rises by more than a quarter in December. A sudden rise can sour it, so build up slowly.
A degree colder or warmer would stop it in May.
