# Reviews

## 2027-01-08, at 0566a03

**No bug found.**

### What was tried
- 6,000 random plans with seasons and gas factors, 600 of them with `--schedule` too, against a
  separate 50-digit model written from README.md. Their figures were round, to force ties. Labels,
  gas, demand, souring feeds, schedules and recommendations differed only at exact tipping points,
  and there as README.md and NOTES.md say. The sixteen given cases match.
- The edges of `gas_factor`, SLACK and the monthly lists; misspelled, misplaced and repeated keys; odd
  comments and encodings; a plan given twice, nested, or cut short at every byte; links, pipes, the
  report piped back in, and a full or closed output. Each was read rightly, or refused.
- 3,000 plans with absurd figures. None panicked, though some print "NaN".
- 10,000 sizes took 2 s with `--solutions`, and 9 s with `--schedule`.

### Known gaps, for the owner to decide
README.md or NOTES.md names each of these, but each could hurt a user. The inputs are changes to
examples/village.json.

1. **Gas stops at what the feed holds, and the report doesn't say so.** With `gas_factor` 1.5 and
   `litres_per_day` 560, the ticket's rule gives 14 m³ about 6.1 m³ a day in January (4.08 × 1.5),
   which meets the demand of 5.95. The program prints 5.88 and recommends no tank, under the line
   "Each month's gas is corrected by a factor of 1.5." This is the open question in NOTES.md. Should
   the limit stay, and if so, should the report mention it?
2. **A recommended tank needs no margin against souring.** With `gas_factor` 1.1, it recommends 8 m³,
   as the ticket asks. That sours above 205.4 kg and is fed 200, which the report does say. It doesn't
   say that a January half a degree colder is sour, with no gas. At 1.2 and 205.45 kg, it recommends
   8 m³ and adds "More than 205.4 kg of dung a day would stop it in January. The plan feeds it
   205.45 kg." Should there be a least margin?
3. **Each month is its own steady state, but the microbes lag.** With 250 kg of dung from January to
   March and 160 kg otherwise, it recommends 10 m³ and calls December met. README.md's equations, run
   through the year with each month's figures in turn, average 3.06 m³ a day in December, against a
   demand of 3.13. Should the report warn of a month that's only just met?
4. **A schedule judges "fragile" on Feed alone.** With `--schedule 20`, 10 m³ gets 139 kg in March,
   which "may be 20 kg off" and isn't marked. On 149 kg it's fragile. Should the mark cover the slack?
5. **A month at a tipping point bars a tank, even if it works on both sides.** Take 35 °C all year,
   sizes 10 and 14, `acids_g_per_kg` 40, and acid formers with `max_growth_per_day` 0.1 and
   `half_saturation_g_per_l` 10. On 299 or 301 kg it recommends 10 m³. On 300 kg that tank is unsolved
   all year, and it recommends 14 m³. Should such a month count as working?
6. **Impossible figures get an ordinary answer.** With `degradable_g_per_kg` 80000 (milligrams for
   grams), it recommends 8 m³, which is too small for the real dung. Should it refuse, or warn?

### Smaller things
- A repeated key is refused, but the error doesn't say which.
- An unclosed `/*` is refused with "JSON, which doesn't allow comments", though a plan may have them.
- A month with no washing can't be given, since `litres_per_day` must be above 0.
