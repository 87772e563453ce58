# Notes

## Open questions
- **Should the first bottling have to be given, or be checked against today's date?** It's taken from
  the newest vintage, and the headline doesn't name it. Typing 2062 for 2026 in the example ages all
  the other wine by 36 years, and promises 310 cases in place of 266. If the newest wine is from 2023,
  it judges bottlings from 2024, which are past. Requiring `--start` would stop both.
- **Should two rows with the same name be refused?** Each row is its own tier, so a row that's pasted
  twice, or a row for each barrel, lengthens the solera with no warning. Repeating the example's last
  row promises 365 cases in place of 266. Refusing would also rule out two tiers called "Criadera".
- **What are the "yearly transfers" that the manager enters?** Tiers that are topped up leave no
  choice: each one receives what it gave plus what evaporated, so the draw sets every transfer. She
  therefore enters the most that each tier may receive in a year (`max_transfer`), and can enter a
  yearly draw of her own (`--cases`). Transfers that leave a tier part empty aren't modelled.
- **Is one round of transfers a year enough?** Some cellars bottle several times a year. This
  assumes once.
- **What about the years between the forecast and the long run?** The age can dip there and then
  recover. So a draw is judged over 100 years even if fewer are printed. That can recommend fewer
  cases than the printed years and the settled age alone would allow. A dip can still come later:
  three 9,000 L tiers of 2026, 1926 and 1900 with no evaporation are offered 33 cases at `--age 90`,
  and fall to 89.97 between 2158 and 2175. Judging every year would give 32.
- **Should `--years` have a limit?** It has none. With 14 tiers, 100 years take 0.1 s, but 1,000 take
  over a minute and a gigabyte, so mistaking it for the last year (`--years 2040`) looks like a hang.
- **What should be recommended if the most cases work, but some smaller number doesn't?** That can
  happen when an early tier holds very old wine and loses much of it to evaporation. The most is
  still recommended, but as "exactly N" or "M to N", and never as "up to N".

## Rules that must always hold
1. The vintage fractions in every tier always sum to exactly one.
2. No transfer takes more than a tier holds, and every tier ends the year exactly full.
3. A recommended draw meets my age target in every forecast year and in the long run.
4. I couldn't promise more whole cases than it recommends.
5. The wine is never younger than the age that I'm shown.
6. Every count that it offers is safe, so "up to N cases" means that any smaller number is safe too.

## Other rules
- The target is for the bottled wine, from the very first bottling, and a tie meets it. If the wine
  is too young at first, nothing is promised.
- An offer runs down from the most cases to just above the first count that fails, whose reason is
  given too. Counts below that one may work, and `--cases` tells.
- If nothing can be promised, the forecast is for bottling nothing and only making up evaporation.
- A draw that the tiers can't supply gets its reason, and no forecast.
- If several things rule a count out, one is named: a shortage (in the oldest tier that has one),
  else the long run, else the first year that's too young.
- `--start` takes the tiers to be full and as listed in that year. It adds no transfers before it.
- In the mix, a dash means none of a vintage, and 0.00 means a trace.
- A tier holds at most a billion litres. Volumes, percentages and the target have at most two
  decimals, and a case's litres six. More are refused, never rounded, unless they're zeros: 9.000 is
  nine litres, and not nine thousand. A year has four digits.
- The CSV has commas between cells and a point in numbers. Its columns may be in any order or case.
  Other columns and empty rows are ignored, and a vintage that's named twice has both its shares.
- Each of the five columns has to be there exactly once, and a row that isn't empty has to have a cell
  for each heading. A row that has only a note in another column isn't empty, so it's refused.
- A vintage that's listed with 0% is ignored, so it can't move the first bottling or rule out a
  `--start`.
