10 m³ can be fed to meet demand in 10 of 12 months.
Month        °C  Dung  Feed  Least  Most  State    Gas/day  Demand/day  Met
January    20.0   200   221    211   256  working     3.11        3.19  NO   fragile
February   23.0   250   177    167   347  working     3.14        3.00  yes  fragile
March      27.0   220   152    142   510  working     2.92        2.74  yes  fragile
April      31.0   180   134    124   741  working     2.68        2.49  yes
May        34.0   150   123    113   975  working     2.51        2.30  yes
June       33.0   150   126    116   890  working     2.56        2.36  yes
July       30.0   130   138    128   676  working     2.59        2.55  NO
August     29.0   170   143    133   616  working     2.81        2.61  yes
September  29.0   190   143    133   616  working     2.81        2.61  yes
October    28.0   220   147    137   561  working     2.86        2.68  yes
November   25.0   240   163    153   422  working     3.04        2.87  yes  fragile
December   21.0   240   199    189   284  working     3.23        3.13  yes  fragile

Gas is methane, in m³ at 0 °C and one atmosphere. Only a stable solution's gas is counted.
Each month's gas is corrected by a factor of 0.85.
Dung and feeds are in kg a day. Any whole feed from Least to Most will do, so Feed may be 10 kg off.
State and gas are for Feed where the month is met, and otherwise for all of its dung.
A fragile month works, but could stay sour after a shock, or a start with too little seed.
Each month is taken as settled. While a tank cools or its feed rises, it can give less gas than shown.

No tank is recommended, since none of the listed sizes can be fed to meet demand in every month.
The largest, 10 m³, needs 221 kg of dung a day in January, and has 200 kg.
The largest, 10 m³, needs 138 kg of dung a day in July, and has 130 kg.
