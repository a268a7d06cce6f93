# Reviews

## 2027-01-08, at 0566a03

**No bug found.**

### What was tried
- 6,000 random plans with seasons and gas factors, 600 of them with `--schedule` too, against a
  separate 50-digit model written from README.md. Their figures were round, to force ties. Labels,
  gas, demand, souring feeds, schedules and recommendations differed only at exact tipping points,
  and there as README.md and NOTES.md say. The sixteen given cases match.
- The edges of `gas_factor`, SLACK and the monthly lists; misspelled, misplaced and repeated keys; odd
  comments and encodings; a plan given twice, nested, or cut short at every byte; links, pipes, the
  report piped back in, and a full or closed output. Each was read rightly, or refused.
- 3,000 plans with absurd figures. None panicked, though some print "NaN".
- 10,000 sizes took 2 s with `--solutions`, and 9 s with `--schedule`.

### Known gaps, for the owner to decide
README.md or NOTES.md names each of these, but each could hurt a user. The inputs are changes to
examples/village.json.

1. **Gas stops at what the feed holds, and the report doesn't say so.** With `gas_factor` 1.5 and
   `litres_per_day` 560, the ticket's rule gives 14 m³ about 6.1 m³ a day in January (4.08 × 1.5),
   which meets the demand of 5.95. The program prints 5.88 and recommends no tank, under the line
   "Each month's gas is corrected by a factor of 1.5." This is the open question in NOTES.md. Should
   the limit stay, and if so, should the report mention it?
2. **A recommended tank needs no margin against souring.** With `gas_factor` 1.1, it recommends 8 m³,
   as the ticket asks. That sours above 205.4 kg and is fed 200, which the report does say. It doesn't
   say that a January half a degree colder is sour, with no gas. At 1.2 and 205.45 kg, it recommends
   8 m³ and adds "More than 205.4 kg of dung a day would stop it in January. The plan feeds it
   205.45 kg." Should there be a least margin?
3. **Each month is its own steady state, but the microbes lag.** With 250 kg of dung from January to
   March and 160 kg otherwise, it recommends 10 m³ and calls December met. README.md's equations, run
   through the year with each month's figures in turn, average 3.06 m³ a day in December, against a
   demand of 3.13. Should the report warn of a month that's only just met?
4. **A schedule judges "fragile" on Feed alone.** With `--schedule 20`, 10 m³ gets 139 kg in March,
   which "may be 20 kg off" and isn't marked. On 149 kg it's fragile. Should the mark cover the slack?
5. **A month at a tipping point bars a tank, even if it works on both sides.** Take 35 °C all year,
   sizes 10 and 14, `acids_g_per_kg` 40, and acid formers with `max_growth_per_day` 0.1 and
   `half_saturation_g_per_l` 10. On 299 or 301 kg it recommends 10 m³. On 300 kg that tank is unsolved
   all year, and it recommends 14 m³. Should such a month count as working?
6. **Impossible figures get an ordinary answer.** With `degradable_g_per_kg` 80000 (milligrams for
   grams), it recommends 8 m³, which is too small for the real dung. Should it refuse, or warn?

### Smaller things
- A repeated key is refused, but the error doesn't say which.
- An unclosed `/*` is refused with "JSON, which doesn't allow comments", though a plan may have them.
- A month with no washing can't be given, since `litres_per_day` must be above 0.

## 2027-01-08, second review, at a8b3c84

**No bug found.** This one looked where the review above didn't.

### What was tried
- 2,000 random plans with uneven figures and a wide range of rate constants, in both reports:
  - For one tank of each, the 153,000 rows of `--solutions` matched a separate model, which finds
    its roots by halving and tests the whole 4 by 4 Jacobian.
  - The advice was given back as the plan's dung. The tank worked on each printed souring feed, and
    not on 0.1 kg more. Feed, Least and Most met demand, and the feeds just outside them didn't.
  - Reversing the year only reversed the rows. A higher factor, a better burner or weaker inhibition
    never led to a larger tank.
  - The usual report's headings and both reports' closing lines, apart from a schedule's list of
    fragile months, agreed with their tables. On 200 of the plans, the "(washes out)" marks agreed
    with the model.
- A pager or an input that stalls for two minutes, non-blocking pipes, a plan typed at a terminal,
  signals while it reads, works and writes, a file-size limit, one core against four, and other
  locales. It printed the whole report, or ended with neither 0 nor 1.
- Numbers with 400 digits or huge exponents, escaped keys, Gujarati file names, other line endings,
  other spellings of the options, and whether the error names the right figure and month.
- 100,000 sizes took 9 s, or 16 s and 265 MB as a schedule.

### More known gaps, for the owner to decide
As above, README.md or NOTES.md names each, and the inputs are changes to examples/village.json.

7. **Following a schedule can sour the tank.** This is gap 3, but worse, since a schedule uses the
   least feed and may raise it sharply. The figures here are from README.md's equations, run through
   time on each month's Feed from `--schedule 10`.
   - The example, unchanged, gives 2.97 m³ a day in December. The report says 3.29, and the demand
     is 3.13.
   - Take `acid_inhibition_g_per_l` 1, and `litres_per_day` 300 from December to March and 150
     otherwise. It recommends 14 m³, with 71 kg in November and 154 kg in December. That step sours
     the tank, which gives 0.31 m³ a day in February and none by November. The only warning is
     "fragile", which every month has.

   Should a schedule limit how fast the feed rises, or say that it must be raised slowly?
8. **The overfeeding warning can be far above the feed at which the gas fails.** A tank is working
   while methane formers live on the dung's own acids alone. With their `max_growth_per_day` at 1,
   it recommends 8 m³, marks no month fragile, and says "More than 646.3 kg of dung a day would stop
   it in January. The plan feeds it 200 kg." But January misses demand from 262 kg, and on 350 kg it's
   "working" with 0.36 m³ a day, against a demand of 3.19. Should the warning also give the most
   dung that still meets demand, as a schedule's Most does?
9. **A factor taken straight from a biogas meter is accepted, and is about 1.7 times too high.** A
   digester that gives 0.85 of the model's methane shows about 1.42 on its meter. With 1.42 the
   program recommends 8 m³, where 0.85 needs 14. README.md warns of this, but the example's comment,
   which is what an adviser copies, says just "0.85 times the gas". Should it say "methane"?
10. **The report doesn't say how far to cut the feed once a tank is sour.** The example's 10 m³
    "sours above" 256.8 kg in January. Once sour, it stays so on the plan's 200 kg, and recovers only
    on 58 kg or less, which doesn't meet demand. Should a fragile month give that feed?

### Smaller things
- An error counts months from 0, so a bad June is `feed.dung_kg_per_day[5]`.
- `"gas_factor": NaN` is refused with the advice "send null or a string", which are refused too.
- If `--schedule` is given twice, the last one is used without a word.
