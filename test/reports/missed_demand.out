8 m³ holds its slurry for 20.0 days, and meets demand in 12 of 12 months.
Month        °C  State    Gas/month  Gas/day  Demand/day  Met          Sours above
January    20.0  working      103.8     3.35        3.19  yes   646.3 (washes out)
February   23.0  working      108.2     3.86        3.00  yes   848.8 (washes out)
March      27.0  working      132.3     4.27        2.74  yes  1214.6 (washes out)
April      31.0  working      135.3     4.51        2.49  yes  1731.0 (washes out)
May        34.0  working      143.6     4.63        2.30  yes  2253.5 (washes out)
June       33.0  working      137.9     4.60        2.36  yes  2064.1 (washes out)
July       30.0  working      138.2     4.46        2.55  yes  1584.8 (washes out)
August     29.0  working      136.5     4.40        2.61  yes  1450.6 (washes out)
September  29.0  working      132.1     4.40        2.61  yes  1450.6 (washes out)
October    28.0  working      134.5     4.34        2.68  yes  1327.5 (washes out)
November   25.0  working      122.8     4.09        2.87  yes  1016.0 (washes out)
December   21.0  working      110.1     3.55        3.13  yes   708.1 (washes out)

Gas is methane, in m³ at 0 °C and one atmosphere. Only a stable solution's gas is counted.
"Sours above" is the most dung, in kg a day at the same dilution, on which the tank can work.
A fragile month works, but could stay sour after a shock, or a start with too little seed.
Each month is taken as settled. While a tank cools or its feed rises, it can give less gas than shown.

Recommended: 8 m³, the smallest listed size that meets demand in every month.
More than 646.3 kg of dung a day would stop it in January. The plan feeds it 200 kg.
On 262 kg it would still work in January, but miss demand.
