# Notes

## Open questions
None.

## Rules that must always hold
1. The vintage fractions in every tier always sum to exactly one.
2. No transfer in any year takes more than a tier holds or passes its limit, and every tier ends the
   year exactly full.
3. At any count that's offered, every order and every judged year's promise is bottled in full at my
   target age or more, and the long run meets that target too.
4. I couldn't promise more whole cases than it recommends.
5. The wine is never younger than the age that I'm shown.
6. Every count that it offers is safe, so "up to N cases" means that any smaller number is safe too.
7. No two tiers in an accepted sheet have the same name, in UTF-8 or Windows-1252.
8. The year in the headline is the promise's first year. The judging and the forecast begin in the
   opening year, which is the same year unless `--from` moves the promise.
9. `--from earliest` never passes over a year that would do.
10. The cases that the line on pallets promises fill its pallets exactly, and are never more than the
    headline's most.
11. No row of an accepted sheet is lost inside another row's cell.

## Other rules
- The yearly transfers that I enter are `max_transfer`, `--cases` and `--orders`. Every tier is topped
  up, so the year's bottling sets each transfer.
- There's one round of transfers a year.
- The opening year is `--start`, or else the year after the newest vintage. Today's date is never used.
- Orders are bottled on top of the promise. A year with nothing to bottle rests: its evaporation is
  made up, within the tiers' limits, and the target doesn't apply.
- A count is judged on every year from the opening through the promise's hundredth, or the last
  printed if that's later, and on the long run. The age can dip later.
- The years in `--from` and `--orders` run from the opening year to 50 years after it. Any other is
  refused, with a message that gives both ends.
- An order is a whole number of cases, at least 1, and a year that's named twice has both. An empty or
  malformed list is refused, and so is over a billion litres ordered in one year.
- Spaces separate the orders. If `--orders` is given more than once, every list counts.
- With `--orders`, a line after the "At" lines judges bottling only the orders, from the opening year
  through the last order.
- `--from earliest` takes the first allowed year from which my `--cases`, or else any count, can be
  promised, and answers as if I'd typed it. If there's none, it answers for the opening year, and ends
  the advice by saying that waiting wouldn't help, or with `--cases`, that it wouldn't allow that count.
- If the promise's first year is after the opening year, a line says that the sheet is taken to be the
  cellar in the opening year, with nothing bottled before the promise, or only the orders if any comes
  before its first year. That's so by `--from earliest` too, and even if nothing is offered.
- If the first tier's exact average age in the opening year is greater than the last's, a line says to
  check the order of the rows. A tie gets none, and the sheet is still judged as listed.
- After the "At" lines come the lines on the orders alone, on the order of the rows, on the years before
  the promise, and on waiting, in that order.
- `--years` is from 1 to 200. More is refused before the sheet is read, with a message that gives the
  limit and says that it's a number of years and not a year.
- Names are the same if they differ only in spaces at their ends (no-break spaces too), or in capitals
  from A to Z. Spaces inside a name count, and so do accents, even in a file that isn't UTF-8, where
  they're all printed as the same mark.
- A file doesn't say what its encoding is, so names are the same if they are in either UTF-8 or
  Windows-1252. So in Windows-1252, "Â" and a no-break space count as one space, as they are in UTF-8.
- A sheet that repeats a name is refused. The message is for the first row that repeats one, and gives
  the name as it was first written and both lines. Any other mistake in the sheet is reported first.
- The target is for the bottled wine, from the very first bottling, and a tie meets it. If the wine
  is too young at first, nothing is promised.
- An offer runs down from the most cases to just above the first count that fails, whose reason is
  given too. If one does fail, the offer is "exactly N" or "M to N". Counts below that one may work,
  and `--cases` tells.
- `--pallet` is a whole number of cases from 1 to 10,000. Anything else is refused, with a message that
  names the option.
- With `--pallet`, a line under the headline gives the most cases offered, rounded down to whole
  pallets, even if I give `--cases`. Orders and `--cases` are never rounded.
- There's no offer in pallets if that leaves none, or a count that can't be promised, and no smaller
  number of pallets is tried. A count that can be is offered even if it's below the headline's "M to N".
- The yearly count for the tables is my `--cases`, else the cases on the pallets offered, else the most
  cases offered, else 0. Pallets have no say in the exit code, or in the year that `--from earliest` takes.
- If nothing can be promised, the forecast is for bottling only the orders and making up evaporation.
- If any year can't be supplied, printed or not, there are no tables.
- The yearly transfers and the long run are for the yearly count alone. The ages and the mix follow
  each year's real bottling, and every year whose cases differ from the yearly count is listed.
- If several things rule a count out, one is named: a shortage at the yearly count alone, else the
  long run, else the first year that fails. Within a year, a shortage comes before the age. A shortage
  is named in the oldest tier that has one.
- `--start` takes the tiers to be full and as listed in that year. It adds no transfers before it.
- In the mix, a dash means none of a vintage, and 0.00 means a trace.
- A tier holds at most a billion litres. Volumes, percentages and the target have at most two
  decimals, and a case's litres six. More are refused, never rounded, unless they're zeros: 9.000 is
  nine litres, and not nine thousand. A year has four digits.
- The CSV has commas between cells and a point in numbers. Its columns may be in any order or case.
  Other columns and empty rows are ignored, and a vintage that's named twice has both its shares.
- Each of the five columns has to be there exactly once, and a row that isn't empty has to have a cell
  for each heading. A row that has only a note in another column isn't empty, so it's refused.
- A line break (LF or CR) inside any cell is refused, even in a heading, a note or an empty row. The
  message gives the line where that row begins. A quote that's never closed gets the same message.
- A vintage that's listed with 0% is ignored, so it can't move the opening year or rule out a
  `--start`.
