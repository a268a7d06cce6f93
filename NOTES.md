# Notes

## Open questions about the spec
- **What is the demand?** The spec doesn't list it among the adviser's figures. The plan gives the
  litres of wash water a day, how hot it must be and the burner's efficiency.
- **Which temperature is the month's?** One figure is used for both the slurry and the cold water.
  The tank is unheated, so none of its gas goes to warming it.
- **Which two-stage model?** The spec names none. This is the usual one for a stirred tank: Monod
  growth for the acid formers, and Haldane growth, which too much acid slows, for the methane
  formers. It has no pH, alkalinity or ammonia.
- **What if a month has two stable solutions, one working and one sour?** It is labeled working and
  its gas counts, since the spec only rules out unstable solutions. The report calls it fragile.
  Should a fragile month bar a tank from being recommended? The example's 10 m³ is fragile in eight
  months, and stays sour for years if it's started in January with too little seed. With such a bar,
  none of the example's sizes would be recommended.
- **Does one month affect the next?** No: each is solved as its own steady state. So a month after a
  sour one may be labeled working, though a real tank would need reseeding first. Gas also
  lags the weather: followed day by day, the example's 10 m³ gives about 2% less in January than is
  reported. Should a tank have to beat demand by a margin?
- **Is the smallest adequate size one of the adviser's sizes?** It is taken to be. Sizes between
  them aren't tried.
- **Should the report also give the feed at which gas falls short?** It gives only the souring feed.
  An overfed tank can miss demand on less than that, while it still works.
- **Should figures that no digester could have be refused?** They're accepted, since the spec gives no
  ranges. Such a plan may print "unsolved" or "Infinity", or "never works" where exact arithmetic
  would allow a vanishingly small feed.

## Rules that must always hold
1. Each of the twelve months is labeled exactly once as working, sour, washed out or unsolved.
2. Gas from an unstable solution never counts toward demand.
3. A tank is recommended only if it meets demand in every month.
4. The recommended tank is the smallest adequate one, and if any is adequate, one is recommended.
5. The tank works just below the feed rate that is said to sour it, and just above it is sour, or
   washed out where the report says so.
6. No month is promised more methane than its dung holds.

## Other rules
- A month meets demand only if it's working, even if its water is already hot enough. Gas that
  exactly equals demand meets it, and the comparison is made before rounding for print.
- Gas isn't stored from one month to the next. February has 28 days.
- A kilogram of dung takes up a litre, and a tank's size is the volume of its slurry.
- Heating takes 4.186 kJ a litre for each degree, and methane gives 35.8 MJ a cubic metre.
- Temperature changes growth alone, and not decay or the other constants.
- Temperatures are from 0 to 100 °C. Other figures have no upper limit, apart from shares.
- A tank is sour whenever acid formers live without methane formers, even if heat or too little acid
  is what killed those. It is working if methane formers live on the dung's own acids alone.
- A tank within about a billionth of a tipping point is unsolved. So is its souring feed, if the
  methane formers' best growth just matches their decay.
- The souring feed keeps the plan's dilution, and is rounded down to 0.1 kg, so a tank that tips at
  exactly 200 kg is given 199.9. It's the feed at which a working tank fails. A tank that's already
  sour may need much less before it recovers. Since it's rounded, a plan may work on a little more
  than is printed.
- A limit is marked "(washes out)" if the acid formers are gone too by 0.1% above it.
- Tanks are reported from smallest to largest, and a repeated size is reported once.
