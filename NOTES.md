# Notes

## Open questions about the spec
None.

## Rules that must always hold
These hold of a schedule too, where a tank is adequate if it's met in every month.

1. Each of the twelve months is labeled exactly once as working, sour, washed out or unsolved.
2. Gas from an unstable solution never counts toward demand.
3. A tank is recommended only if it meets demand in every month. If any listed size is adequate, the
   smallest such is recommended.
4. A month's printed gas is the gas that's compared with its demand, apart from rounding. It's never
   more methane than the month's feed holds, whatever the gas factor.
5. On a given feed, the gas factor never changes a month's label, whether it's fragile, or its
   souring feed.
6. The tank works just below the feed that is said to sour it, and just above it is sour, or washed
   out where the report says so.
7. In a schedule, the tank works and meets demand on every whole feed from Least to Most, and Feed
   is at least SLACK from both. No smaller Feed would do, and a month is left without one only if
   there's none.
8. The lines on limited gas, a rising feed and a degree's change each name every month that meets
   their rule, and no other. No warning changes a recommendation or an exit code.
9. On the feed in "On … kg", that month is working and misses demand, and no smaller whole feed
   above its dung is like that.

## Other rules
- Temperatures are from 0 to 100 °C. Other figures have no upper limit, apart from shares and the
  gas factor, so ones that no digester could have are accepted. Such a plan may print "unsolved" or
  "Infinity", or "never works" where exact arithmetic would allow a vanishingly small feed.
- A `gas_factor` of `null` is a bad plan, and isn't taken as left out.
- A plan with a comment that's never closed is told of that first, even if it has an earlier mistake.
- The model has no pH, alkalinity or ammonia. A kilogram of dung takes up a litre, and a tank's size
  is the volume of its slurry.
- A month's one temperature is that of both the slurry and the cold water. It changes growth alone,
  and not decay or the other constants. The tank is unheated, so none of its gas goes to warming it.
- Heating takes 4.186 kJ a litre for each degree, and methane gives 35.8 MJ a cubic metre.
- Nothing carries over between months: gas isn't stored, and a working month may follow a sour one.
  February has 28 days.
- A tank is sour even if heat or too little acid is what killed its methane formers. It is working
  if they live on the dung's own acids alone.
- A fragile month's gas counts, and it doesn't bar a tank.
- A month that isn't working misses demand, even if its water is already hot enough. Gas that
  exactly equals demand meets it, and the comparison is made before rounding for print.
- A tank within about a billionth of a tipping point is unsolved, which is neither working nor
  stopped. So such a feed ends a run of good feeds, even if the tank works on both sides of it, and
  "On … kg" passes over it. A month that's only unsolved a degree colder or warmer isn't named.
- The souring feed keeps the plan's dilution, and is the feed at which a working tank fails. A tank
  that's already sour may need much less before it recovers. It's rounded down to 0.1 kg, so a tank
  that tips at exactly 200 kg is given 199.9, and may work on a little more than is printed. It's
  marked "(washes out)" if the acid formers are gone too by 0.1% above it, and is unsolved if the
  methane formers' best growth just matches their decay.
- "More than … kg" and "On … kg" compare the months' feeds before rounding, and name the earliest of
  a tie. Two months with different dung are tied if their multiples agree to twelve digits.
- A rise of exactly a quarter in the plan's own decimals, such as 100.32 to 125.4 kg, isn't named,
  though binary rounding can make it look like a trace more.
