# Notes

## Open questions about the spec
None.

## Rules that must always hold
Rules 1 to 4, 6 and 9 to 12 hold of a schedule too, where a tank is adequate if it's met in every
month.

1. Each of the twelve months is labeled exactly once as working, sour, washed out or unsolved.
2. Gas from an unstable solution never counts toward demand.
3. A tank is recommended only if it meets demand in every month.
4. The recommended tank is the smallest adequate one, and if any is adequate, one is recommended.
5. The tank works just below the feed rate that is said to sour it, and just above it is sour, or
   washed out where the report says so.
6. No month is promised more methane than its own dung holds, whatever the gas factor.
7. In a schedule, the tank works and meets demand on every whole feed from Least to Most, and Feed
   is at least SLACK from both.
8. No smaller Feed would do, and a month is left without one only if there's none.
9. A month's printed gas is the same gas that's compared with its demand, apart from rounding.
10. On a given feed, the gas factor never changes a month's label, whether it's fragile, or its
    souring feed.
11. A plan with no gas factor, or a factor of 1, gets the model's own gas, and no line about it.
12. The lines on limited gas, a rising feed and a degree's change each name every month that meets
    their rule, and no other. No warning changes a recommendation or an exit code.
13. On the feed in "On … kg", that month is working and misses demand, and no smaller whole feed
    above its dung is like that.

## Other rules
- A month's one temperature is that of both the slurry and the cold water. The tank is unheated, so
  none of its gas goes to warming it.
- The model has no pH, alkalinity or ammonia.
- A month with two stable solutions, one working and one not, is labeled working and called fragile.
  Its gas counts, and it doesn't bar a tank.
- Each month is solved as its own steady state, so one may be labeled working after a sour one.
- Only the listed sizes are tried.
- Figures that no digester could have are accepted. Such a plan may print "unsolved" or "Infinity",
  or "never works" where exact arithmetic would allow a vanishingly small feed.
- A month meets demand only if it's working, even if its water is already hot enough. Gas that
  exactly equals demand meets it, and the comparison is made before rounding for print.
- In a schedule, corrected gas is limited by the feed that's being tried, and not by all of the
  month's dung. Dung that isn't fed makes no gas, and Feed doesn't depend on how much there is.
- A `gas_factor` of `null` is a bad plan, and isn't taken as left out.
- Gas isn't stored from one month to the next. February has 28 days.
- A kilogram of dung takes up a litre, and a tank's size is the volume of its slurry.
- Heating takes 4.186 kJ a litre for each degree, and methane gives 35.8 MJ a cubic metre.
- Temperature changes growth alone, and not decay or the other constants.
- Temperatures are from 0 to 100 °C. Other figures have no upper limit, apart from shares and the
  gas factor.
- A tank is sour whenever acid formers live without methane formers, even if heat or too little acid
  is what killed those. It is working if methane formers live on the dung's own acids alone.
- A tank within about a billionth of a tipping point is unsolved. So is its souring feed, if the
  methane formers' best growth just matches their decay.
- The souring feed keeps the plan's dilution, and is rounded down to 0.1 kg, so a tank that tips at
  exactly 200 kg is given 199.9. It's the feed at which a working tank fails. A tank that's already
  sour may need much less before it recovers. Since it's rounded, a plan may work on a little more
  than is printed.
- A limit is marked "(washes out)" if the acid formers are gone too by 0.1% above it.
- Tanks are reported from smallest to largest, and a repeated size is reported once.
- "More than … would stop it" compares the months' souring feeds before they're rounded for print.
  Two months with different dung are tied if their multiples agree to twelve digits.
- A feed on which the month is unsolved isn't good. So a tipping point that falls on a whole number
  of kg ends a run of good feeds, even if the tank works on both sides of it.
- An unsolved month is neither working nor stopped. So "On … kg" passes over a feed on which it's
  unsolved, and a month that's only unsolved a degree colder or warmer isn't named for that.
- A rise of exactly a quarter in the plan's own decimals, such as 100.32 to 125.4 kg, isn't named,
  though binary rounding can make it look like a trace more.
- A plan with a comment that's never closed is told of that first, even if it has an earlier mistake.
