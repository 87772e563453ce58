# Ages in the Solera

A command that follows the exact fraction of every vintage through a solera, and finds the most whole
cases that can be promised every year at a chosen average age.

## Run it

`stet build` writes the program to tmp/main. List the tiers in a CSV, **youngest first**, as
examples/cape-tawny.csv does:

    tier,litres,evaporation_percent,max_transfer,vintages
    2nd criadera,9000,4,4500,2026
    1st criadera,9000,3.5,,2023:60 2024:40
    Solera,9000,3,,2015:25 2018:75

- `tier` is its name. Each tier needs one row, however many barrels it has, and its own name. A sheet that
  repeats one is refused, in UTF-8 or Windows-1252. Spaces at the ends, even no-break ones, and capitals
  from A to Z don't make a name different. Accents do, and so do other invisible marks, such as a
  zero-width space, and another way of encoding the same accent.
- `litres` is the tier's volume when full, and `evaporation_percent` is how much of it is lost a year.
  Evaporation of 4% is written `4`, and not `0.04`.
- `max_transfer` is the most litres that may be moved into the tier in a year, or blank for no limit.
  For the youngest tier, that's the new wine available.
- `vintages` is what the tier holds now: one year, or several with their percentages.

**Every row that isn't empty is a tier of one solera,** even if it's commented out, or is one vat of
several, or follows a gap. So delete a row that you don't want, add a tier's vats together, and give each
solera its own sheet.

**Each row has to be on one line.** A sheet with a line break inside any cell is refused, even in a heading
or a note, and the message gives the line where that row begins. Look there for a stray quotation mark,
such as a ditto mark, which would swallow the rows below it. Quoted cells on one line are fine.

Then choose an age:

    $ tmp/main examples/cape-tawny.csv --age 8
    Promise up to 266 cases a year (2,394 L) from 2027 for an average age of at least 8 years.
    At 267 cases a year, the wine bottled in 2031 would be too young.

**Check the year in the headline.** It's the promise's first year. Without `--from`, that's the
**opening year**: your `--start`, which is optional, or else the year after the newest vintage. The
program doesn't look at today's date, so the same input always gives the same answer. But a mistyped
vintage or an old sheet moves that year, and the promise with it.

If the first tier's exact average age in the opening year is greater than the last's, the advice warns you.
It's only a warning, and the sheet is still judged as listed:

    Check the order of the rows: the youngest tier goes first, but the first tier's wine is older than the last's.

"Up to" means that every smaller number of cases is safe too. Rarely, one isn't: old wine in an early
tier can evaporate before a small draw has moved it along. Then it says "Promise 13 to 14 cases" or
"Promise exactly 5 cases", and why the number just below that fails.

Three tables follow: the yearly transfers, each tier's age in each year and in the long run, and the
vintage mix in the last year.

| Option | Meaning |
|-|-|
| `--age YEARS` | The least average age of the bottled wine. Required. |
| `--years N` | How many years to print, from 1 to 200, beginning with the opening year. The default is 15. |
| `--cases N` | Judge and forecast your own yearly draw. |
| `--case-litres LITRES` | The wine in a case. The default is 9, or twelve 750 ml bottles. |
| `--pallet N` | The cases on one pallet, from 1 to 10,000. Gives the offer in whole pallets too. |
| `--start YEAR` | The opening year. The default is the year after the newest vintage. |
| `--from YEAR` | The promise's first year, or `earliest`. The default is the opening year. |
| `--orders LIST` | Signed cases by year, such as `"2027:150 2029:300"`. |
| `--exact` | Print the last year's mix and ages, and the long-run ages, as exact fractions. |

The exit code is 0 if the cases can be promised, 1 if none can or your `--cases` can't, 2 for bad
input and 3 if output was lost. The file `-` is standard input.

## Resting, and signed orders

At `--age 10` the example can promise nothing from 2027. **`--from`** lets it rest first:

    $ tmp/main examples/cape-tawny.csv --age 10 --from 2028
    Promise up to 186 cases a year (1,674 L) from 2028 for an average age of at least 10 years.
    At 187 cases a year, the wine bottled in 2031 would be too young.
    This takes the sheet to be the cellar in 2027, with nothing bottled before 2028.

A year with nothing to bottle rests. Its evaporation is still made up through the tiers, within their
limits, but the age target doesn't apply.

**Check the years in that last line.** It's there whenever the promise begins after the opening year, even
if nothing is offered. It says "only the orders" for "nothing" if any order comes before the promise. If
you've bottled other wine since the opening year, the offer may be too high, so bring the sheet up to date.

**`--start` is no way to wait.** It takes the tiers to be just as listed in that year, so it skips the
topping up with young wine before it. At `--age 12`, `--start 2030` offers 187 cases, but a cellar that
rests until then can keep only the 158 that `--from 2030` offers. Use `--start` to say which year the
sheet describes.

**`--from earliest`** takes the first year from which your `--cases`, or else any count, can be promised,
and answers as if you'd typed that year. A later year isn't always safer. If no year will do, it answers
for the opening year, and says that waiting would not help. With `--cases`, it names your count instead,
since a smaller one may still be worth waiting for:

    Waiting until any year up to 2077 would not allow 300 cases a year.

**`--orders`** lists whole cases that you've signed for, in any order, with spaces between. A year that's
named twice has both, and a year can have up to a billion litres. Orders are bottled on top of the
promise, and have to meet the target too. One more line judges bottling only them, through the last one:

    $ tmp/main examples/cape-tawny.csv --age 8 --orders "2027:150 2029:300"
    Promise up to 95 cases a year (855 L) from 2027 for an average age of at least 8 years.
    At 96 cases a year, 2nd criadera would need more than its max_transfer in 2029.
    With the orders alone, the target is met.

Any "Check the order", "This takes" and "Waiting" lines come last in the advice, in that order.

The years in both options run from the opening year to 50 years after it.

The yearly transfers and the long run are for the yearly count alone. The ages and the mix follow each
year's real bottling. After the transfers, a fourth table lists any years whose total cases differ from
the yearly count, printed or not. If any year can't be supplied, there are no tables.

## Whole pallets

**`--pallet`** adds a line under the headline, with the most cases rounded down to whole pallets:

    $ tmp/main examples/cape-tawny.csv --age 8 --pallet 56
    Promise up to 266 cases a year (2,394 L) from 2027 for an average age of at least 8 years.
    In whole pallets of 56 cases, promise 4 pallets a year (224 cases).
    At 267 cases a year, the wine bottled in 2031 would be too young.

The line says "there is no offer" if the cases don't fill one pallet. It also says so if the rounded
count would miss your target, which can only happen when the headline doesn't say "up to". Under
"Promise 13 to 14 cases", pallets of 6 round down to 12 cases, which fail. With such a headline, try any
smaller number of pallets with `--cases` before you sign for it.

The yearly count for the tables is your `--cases`, else the cases on the pallets offered, else the most
cases offered, else 0. Your `--cases` needn't fill whole pallets, and doesn't change what the line is
about. Orders stay in cases, on top of the promise, and are never rounded.

The rest of the advice and the exit code are the same as without `--pallet`. So is the year that
`--from earliest` takes, even if that year has no pallet to offer.

## The model

Each year, evaporation takes from every vintage alike. The draw is bottled from the oldest tier. Then
each tier, oldest first, is topped up from the next younger one, and the youngest with that year's new
wine. A wine's age is the year less its vintage, and ages are given just before each bottling.

If the share p of a tier is replaced each year, its next age is `(1 - p) × its age + p × the younger
tier's age + 1`. That settles at the younger tier's age plus 1/p, so the bottled wine settles toward
the sum of 1/p over the tiers. On the way it can dip lower, so a draw is judged on the long run and on
every year from the opening through the promise's hundredth, or the last printed if that's later.

## What's proved

These rules hold for every solera, in any run that finishes. They cover the work from the sheet's cells
to the figures. Splitting the file into cells, and printing the figures, even the headline's number of
cases, are only tested. The **judged years** run from the opening year through the promise's hundredth,
or the last printed if that's later.

The input:

- **The tiers are what the cells say.** If a sheet is accepted, each row becomes one tier, in order,
  with that name, volume, evaporation, limit and share of each vintage, and nothing is rounded. The
  opening year is your `--start`, or else the year after the newest wine that a tier holds.
- **No two tiers in an accepted sheet have the same name,** in UTF-8 or Windows-1252, even if spaces at
  the ends and capitals from A to Z are ignored. If a sheet is refused for a repeat, the two rows do share
  that name in one of those encodings, and it's the first repeat.
- **The promise's first year and the orders are what the options say.** If they're accepted, no order is
  dropped, made up or moved, and every year is an allowed one. That a malformed order, such as
  `2027:1,000`, is refused rather than skipped is only tested.

The advice:

- **Every number of cases that's offered can be promised.** That means that in each judged year, the
  promise and every order are bottled in full at your target age or more, and that the long run meets
  the target too.
- **You couldn't promise more than is offered,** or the number just below the offer. If nothing is
  offered, nothing can be promised.
- **The headline names the promise's first year,** and says "up to" only if the offer starts at one case.
- **The advice has the "This takes" line if the promise begins after the opening year,** and the "Check the
  order" line if the first tier's exact average age is greater than the last's. Their wording, their place,
  and that they're left out otherwise, are only tested.
- **`--from earliest` takes the first year that will do.** If it finds none, no allowed year will do.
- **The pallets offered are exactly full, and their cases can be promised.** They're the most cases
  offered, rounded down to whole pallets. That offer is withheld only if it would be no pallets, or a
  count that can't be promised. Its line comes directly under the headline.
- **The reason for refusing a number is true,** and is the first of these that applies: the tiers can't
  supply that number even without orders, the wine is too young in the long run, or some year fails.
  It names the first year that fails, a shortage before the age, and the oldest tier that's short.
- **The verdict on the orders alone is true,** and names the first year that fails, if one does.
- **The exit code is 0 if your `--cases` can be promised, and 1 if not.** Without `--cases`, it's 0 if any
  number can be, whether or not that fills a pallet. The exceptions are bad input and lost output. A
  sheet, a `--from` or a list of orders that's refused exits with 2.

The tables:

- **Their yearly count is your `--cases`,** else the cases on the pallets offered, else the most cases
  offered, else 0. If that count can be promised, the forecast meets the target in every year that
  bottles any wine.
- **There are figures for the tables if every year can be supplied, and otherwise none.** They list
  exactly the years whose cases differ from the yearly count, each with its own transfers.
- **No transfer in any year takes more than a tier holds** after evaporation or passes its
  `max_transfer`, and every tier receives exactly what it gave and lost.
- **The mix is exact.** Each vintage's fraction is the one that the model gives, in which no litre of
  it appears or vanishes, and the fractions in every tier always sum to exactly one. The rounded
  percentages total 100, and each is within 0.01 of the exact one.
- **The ages begin in the opening year, and follow the formula above.** In any tier that goes on
  receiving wine, they come as close as you like to its long-run age. Once the younger tier has settled,
  that's the only age that a year leaves unchanged.
- **An age is rounded down** to hundredths, never up.

## Where the proofs stop

These are only tested:

- **Before the cells:** reading the file and the command line, joining repeated `--orders`, splitting
  the CSV, numbering its lines and finding its columns, and that good input is accepted at all.
  Generated sheets are read back, with their columns in any order, and give the same tiers however their
  vintages are listed.
- **That no row is lost inside another row's cell.** Line breaks are tried in every cell of a sheet, and
  generated sheets have stray quotation marks in their notes.
- **After the figures:** that the printed text shows the proved figures and reasons, each in the right
  sentence, row and column with the right year and in order, how litres, counts and percentages are
  written, and reducing `--exact` fractions to lowest terms. On generated sheets, every figure in the
  tables is compared with a separate, exact cellar that pours litres (src/cellar_model.tests).
- **That `--pallet` leaves the other lines of advice as they were.**
- **The exit codes** for bad options and lost output, and the wording of error messages.
- **That a run finishes,** with no crash and in reasonable time. test/large.sh tries the largest
  volumes and orders, the longest wait, and 200 years of 20 tiers.

The limits on the options and the cells, and that a tier's starting percentages total 100, are checked
at run time, and input that breaks one is refused.

Nothing is guaranteed about a single year after those that are judged, and the age can dip there.
