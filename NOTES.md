# Notes

## Open questions
None.

## Rules that must always hold
1. The vintage fractions in every tier always sum to exactly one.
2. No transfer in any year takes more than a tier holds or passes its limit, and every tier ends the
   year exactly full.
3. Every count that's offered is safe, so "up to N cases" covers any smaller number too. At a safe
   count, every order and every judged year's promise is bottled in full at my target age or more, and
   the long run meets that target.
4. I couldn't promise more whole cases than it recommends.
5. The wine is never younger than the age that I'm shown.
6. No two tiers in an accepted sheet have the same name, in UTF-8 or Windows-1252.
7. No row of an accepted sheet is lost inside another row's cell.
8. The year in the headline is the promise's first year. The judging and the forecast begin in the
   opening year.
9. `--from earliest` never passes over a year that would do.
10. The cases that the line on pallets promises fill its pallets exactly, and are never more than the
    headline's most.

## Other rules
These are the ones that neither SPEC.md nor README.md gives.

The options:
- The "yearly transfers" that SPEC.md has me enter are `max_transfer`, `--cases` and `--orders`. Every
  tier is topped up, so the year's bottling sets each transfer.
- A year in `--from` or `--orders` that isn't allowed is refused, with a message that gives both ends.
- An empty list of orders is refused.
- Too many `--years` are refused before the sheet is read, with a message that gives the limit and says
  that it's a number of years and not a year.
- A `--pallet` that isn't an allowed whole number is refused, with a message that names the option.
- Pallets whose cases can be promised are offered even if they're below the headline's "M to N".

The sheet:
- The CSV has commas between cells and a point in numbers. Its columns may be in any order or case.
  Other columns and empty rows are ignored.
- Each of the five columns has to be there exactly once, and a row that isn't empty has to have a cell
  for each heading. A row that has only a note in another column isn't empty, so it's refused.
- A line break in a cell is LF or CR, and is refused even in an empty row. A quote that's never closed
  gets the same message.
- A vintage that's named twice has both its shares. One that's listed with 0% is ignored, so it can't
  move the opening year or rule out a `--start`.

Names:
- Spaces inside a name count. So do accents in a file that isn't UTF-8, though they're all printed as
  the same mark.
- Names are the same if they are in either encoding. So in Windows-1252, "Â" and a no-break space count
  as one space, as they are in UTF-8.
- The message for a repeat is for the first row that repeats a name, and gives the name as it was first
  written and both lines. Any other mistake in the sheet is reported first.
