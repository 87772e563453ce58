# Notes

## Open questions
None.

## Rules that must always hold
1. The vintage fractions in every tier always sum to exactly one.
2. No transfer takes more than a tier holds, and every tier ends the year exactly full.
3. A recommended draw meets my age target in every forecast year and in the long run.
4. I couldn't promise more whole cases than it recommends.
5. The wine is never younger than the age that I'm shown.
6. Every count that it offers is safe, so "up to N cases" means that any smaller number is safe too.
7. No two tiers in an accepted sheet have the same name.
8. The year in the headline is the first year that the promise was judged on, and the first year of
   the forecast.

## Other rules
- The yearly transfers that I enter are `max_transfer` and `--cases`. Every tier is topped up, so the
  draw sets each transfer.
- There's one round of transfers a year.
- A draw is judged on 100 years, or all the printed years if there are more, and on the long run. The
  age can dip later.
- `--years` is from 1 to 200. More is refused before the sheet is read, with a message that gives the
  limit and says that it's a number of years and not a year.
- Every headline names the first bottling, whether it came from `--start` or the newest vintage.
  Today's date is never used.
- Names are the same if they differ only in spaces at their ends (no-break spaces too), or in capitals
  from A to Z. Spaces inside a name count, and so do accents, even in a file that isn't UTF-8, where
  they're all printed as the same mark.
- A sheet that repeats a name is refused. The message is for the first row that repeats one, and gives
  the name as it was first written and both lines. Any other mistake in the sheet is reported first.
- The target is for the bottled wine, from the very first bottling, and a tie meets it. If the wine
  is too young at first, nothing is promised.
- An offer runs down from the most cases to just above the first count that fails, whose reason is
  given too. If one does fail, the offer is "exactly N" or "M to N". Counts below that one may work,
  and `--cases` tells.
- If nothing can be promised, the forecast is for bottling nothing and only making up evaporation.
- A draw that the tiers can't supply gets its reason, and no forecast.
- If several things rule a count out, one is named: a shortage (in the oldest tier that has one),
  else the long run, else the first year that's too young.
- `--start` takes the tiers to be full and as listed in that year. It adds no transfers before it.
- In the mix, a dash means none of a vintage, and 0.00 means a trace.
- A tier holds at most a billion litres. Volumes, percentages and the target have at most two
  decimals, and a case's litres six. More are refused, never rounded, unless they're zeros: 9.000 is
  nine litres, and not nine thousand. A year has four digits.
- The CSV has commas between cells and a point in numbers. Its columns may be in any order or case.
  Other columns and empty rows are ignored, and a vintage that's named twice has both its shares.
- Each of the five columns has to be there exactly once, and a row that isn't empty has to have a cell
  for each heading. A row that has only a note in another column isn't empty, so it's refused.
- A vintage that's listed with 0% is ignored, so it can't move the first bottling or rule out a
  `--start`.
