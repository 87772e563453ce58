# Ages in the Solera

This command tells a winery's sales manager how many cases she can promise every year, without the
average age of the bottled wine falling below the one that she chooses.

A **solera** is a chain of tiers of barrels. Each year, some wine is bottled from the oldest tier. That
tier is topped up from the next younger one, and so on, and the youngest is topped up with new wine. So
every bottle is a blend of many vintages, and the more that's bottled, the younger it is in the long run.
The command follows the exact fraction of every vintage through the tiers.

## Find what you can promise

List the tiers in a CSV file, which this page calls the **sheet**. Put the **youngest first**, as
examples/cape-tawny.csv does:

    tier,litres,evaporation_percent,max_transfer,vintages
    2nd criadera,9000,4,4500,2026
    1st criadera,9000,3.5,,2023:60 2024:40
    Solera,9000,3,,2015:25 2018:75

- `tier` is the tier's name. Each tier needs one row, however many barrels it has.
- `litres` is its volume when full, and `evaporation_percent` is how much of that is lost a year.
  Evaporation of 4% is written `4`, and not `0.04`.
- `max_transfer` is the most litres that may be moved into the tier in a year, or blank for no limit.
  For the youngest tier, that's the new wine available.
- `vintages` is what the tier holds now: one year, or several with their percentages.

Run `stet build`, which writes the program to tmp/main. Then give it the sheet and an age. This run asks
for wine of at least 8 years, and prints five years of the forecast:

    $ tmp/main examples/cape-tawny.csv --age 8 --years 5
    Promise up to 266 cases a year (2,394 L) from 2027 for an average age of at least 8 years.
    At 267 cases a year, the wine bottled in 2031 would be too young.

    Yearly transfers in litres, at 266 cases a year
    Tier          Volume  Evaporates  Gives  Receives
    2nd criadera   9,000         360  2,979     3,339
    1st criadera   9,000         315  2,664     2,979
    Solera         9,000         270  2,394     2,664

    Average age in years at each bottling
    Year      2nd criadera  1st criadera  Solera (bottled)
    2027              1.00          3.60              9.75
    2028              1.62          3.73              8.92
    2029              2.02          4.04              8.39
    2030              2.27          4.37              8.10
    2031              2.43          4.67              8.00
    Long run          2.69          5.71              9.09

    Vintage mix in 2031, in percent
    Vintage  2nd criadera  1st criadera  Solera (bottled)
    2015                -             -              6.14
    2018                -             -             18.42
    2023                -         12.02             23.00
    2024                -          8.01             15.33
    2026            15.65         36.23             26.20
    2027             9.24         15.52              7.28
    2028            14.67         15.94              3.63
    2029            23.34         12.28                 -
    2030            37.10             -                 -
    Total          100.00        100.00            100.00

The lines at the top are the **advice**. The first is the **headline**, which offers 266 cases a year,
and the next says why one more case would fail. Three tables follow, for bottling those 266 cases:

- The first shows the litres that each tier loses, gives and receives every year.
- The second shows each tier's average age in each year, and the age that it settles toward in the long
  run. The last column is the wine in the bottle, which dips to 8.00 years in 2031 and then recovers.
- The third shows which vintages each tier holds in the last year printed. A dash means none of a
  vintage, and 0.00 means a trace.

## Before you rely on the answer

**Check the year in the headline.** It's the promise's first year. Without `--from`, that's the
**opening year**: your `--start`, which is optional, or else the year after the newest vintage. The
program doesn't look at today's date, so the same input always gives the same answer. But a mistyped
vintage or an old sheet moves that year, and the promise with it.

**Check the sheet.** The program believes any sheet that's well formed, so a wrong figure can make the
offer too high with no warning. Every row that isn't empty is a tier of one solera, even if it's
commented out, or is one vat of several, or follows a gap. So delete a row that you don't want, add a
tier's vats together, and give each solera its own sheet.

**Check the order of the rows.** If the first tier's exact average age in the opening year is greater than
the last's, the advice warns you with this line. The sheet is still judged as listed.

    Check the order of the rows: the youngest tier goes first, but the first tier's wine is older than the last's.

**Check that the headline says "up to".** That means that every smaller number of cases is safe too.
Rarely, one isn't: old wine in an early tier can evaporate before a small draw has moved it along. Then
it says "Promise 13 to 14 cases" or "Promise exactly 5 cases", and why the number just below that fails.
A still smaller number may work, and `--cases` tells you.

**The judging has an end.** A number of cases is judged on the long run, and on the **judged years**.
Those run from the opening year through the promise's hundredth, or the last printed if that's later. The
age can dip after them, so a `--years` above 100 can lower the offer.

## Options

| Option | What it does |
|-|-|
| `--age YEARS` | It sets the least average age of the bottled wine, which a tie meets. It's required. |
| `--years N` | It prints this many years, from 1 to 200, beginning with the opening year. The default is 15. |
| `--cases N` | It judges and forecasts your own number of cases a year. |
| `--case-litres LITRES` | It sets the wine in a case. The default is 9, or twelve 750 ml bottles. |
| `--pallet N` | It gives the offer in whole pallets of this many cases too, from 1 to 10,000. |
| `--start YEAR` | It sets the opening year. The default is the year after the newest vintage. |
| `--from YEAR` | It sets the promise's first year, or finds the `earliest`. The default is the opening year. |
| `--orders LIST` | It adds the cases that you've signed for, by year, such as `"2027:150 2029:300"`. |
| `--exact` | It prints the last year's mix and ages, and the long-run ages, as exact fractions. |

The exit code is 0 if the cases can be promised, 1 if none can or your `--cases` can't, 2 for bad
input and 3 if output was lost. The file `-` is standard input.

## Resting, and signed orders

From here on, the examples show the advice, and leave out the tables that follow it.

At `--age 10` the example can promise nothing from 2027, since its very first bottling would be too young.
**`--from`** lets it rest first:

    $ tmp/main examples/cape-tawny.csv --age 10 --from 2028
    Promise up to 186 cases a year (1,674 L) from 2028 for an average age of at least 10 years.
    At 187 cases a year, the wine bottled in 2031 would be too young.
    This takes the sheet to be the cellar in 2027, with nothing bottled before 2028.

A year with nothing to bottle rests. Its evaporation is still made up through the tiers, within their
limits, but the age target doesn't apply.

**Check the years in that last line.** It's there whenever the promise begins after the opening year, even
if nothing is offered. It says "only the orders" for "nothing" if any order comes before the promise. If
you've bottled other wine since the opening year, the offer may be too high, so bring the sheet up to date.

**`--start` is no way to wait.** It takes the tiers to be just as listed in that year, so it skips the
topping up with young wine before it. At `--age 12`, `--start 2030` offers 187 cases, but a cellar that
rests until then can keep only the 158 that `--from 2030` offers. Use `--start` to say which year the
sheet describes.

**`--from earliest`** takes the first year from which your `--cases`, or else any count, can be promised,
and answers as if you'd typed that year. A later year isn't always safer. If no year will do, it answers
for the opening year, and says that waiting would not help. With `--cases`, it names your count instead,
since a smaller one may still be worth waiting for:

    Waiting until any year up to 2077 would not allow 300 cases a year.

**`--orders`** lists whole cases that you've signed for, in any order, with spaces between. If you give it
more than once, every list counts. A year that's named twice has both, and a year can have from one case
to a billion litres. Orders are bottled on top of the promise, and have to meet the target too. After the
"At" lines, one more judges bottling only the orders, from the opening year through the last one:

    $ tmp/main examples/cape-tawny.csv --age 8 --orders "2027:150 2029:300"
    Promise up to 95 cases a year (855 L) from 2027 for an average age of at least 8 years.
    At 96 cases a year, 2nd criadera would need more than its max_transfer in 2029.
    With the orders alone, the target is met.

Any "Check the order", "This takes" and "Waiting" lines come last in the advice, in that order.

The years in both options run from the opening year to 50 years after it.

The yearly transfers and the long run are for the yearly count alone. The ages and the mix follow each
year's real bottling. After the transfers, a fourth table lists any years whose total cases differ from
the yearly count, printed or not. If any year can't be supplied, there are no tables.

## Whole pallets

**`--pallet`** adds a line under the headline, with the most cases rounded down to whole pallets:

    $ tmp/main examples/cape-tawny.csv --age 8 --pallet 56
    Promise up to 266 cases a year (2,394 L) from 2027 for an average age of at least 8 years.
    In whole pallets of 56 cases, promise 4 pallets a year (224 cases).
    At 267 cases a year, the wine bottled in 2031 would be too young.

The line says "there is no offer" if the cases don't fill one pallet. It also says so if the rounded
count would miss your target, which can only happen when the headline doesn't say "up to". Under
"Promise 13 to 14 cases", pallets of 6 round down to 12 cases, which fail. The program tries no smaller
number of pallets, so with such a headline, try one with `--cases` before you sign for it.

The yearly count for the tables is your `--cases`, else the cases on the pallets offered, else the most
cases offered, else 0. Your `--cases` needn't fill whole pallets, and doesn't change what the line is
about. Orders stay in cases, on top of the promise, and are never rounded.

The rest of the advice and the exit code are the same as without `--pallet`. So is the year that
`--from earliest` takes, even if that year has no pallet to offer.

## What a sheet may hold

**Each tier needs its own name.** A sheet that repeats one is refused, whether it was saved as UTF-8 or as
Windows-1252. Spaces at the ends, even no-break ones, and capitals from A to Z don't make a name
different. Accents do, and so do other invisible marks, such as a zero-width space, and another way of
encoding the same accent.

**Each row has to be on one line.** A sheet with a line break inside any cell is refused, even in a heading
or a note, and the message gives the line where that row begins. Look there for a stray quotation mark,
such as a ditto mark, which would swallow the rows below it. Quoted cells on one line are fine.

**The figures have limits.** A tier holds at most a billion litres, and a year has four digits. Volumes,
percentages and `--age` have at most two decimals, and `--case-litres` has six. More are refused and never
rounded, unless they're zeros: 9.000 is nine litres, and not nine thousand.

## The model

There's one round of transfers a year. Evaporation takes from every vintage alike, and the year's wine,
or **draw**, is bottled from the oldest tier. Then each tier, oldest first, is topped up from the next
younger one, and the youngest with that year's new wine. A wine's age is the year less its vintage, and
ages are given just before each bottling.

If the share p of a tier is replaced each year, its next age is `(1 - p) × its age + p × the younger
tier's age + 1`. That settles at the younger tier's age plus 1/p, so the bottled wine settles toward
the sum of 1/p over the tiers. On the way it can dip lower, which is why each judged year is checked
as well as the long run.

## What's proved

The compiler proves these rules for every solera, in any run that finishes. They cover the work from the
sheet's cells to the figures. Splitting the file into cells, and printing the figures, even the
headline's number of cases, are only tested.

### The input

- **The tiers are what the cells say.** If a sheet is accepted, each row becomes one tier, in order,
  with that name, volume, evaporation, limit and share of each vintage, and nothing is rounded. The
  opening year is your `--start`, or else the year after the newest wine that a tier holds.
- **No two tiers in an accepted sheet have the same name,** in UTF-8 or Windows-1252, even if spaces at
  the ends and capitals from A to Z are ignored. If a sheet is refused for a repeat, the two rows do share
  that name in one of those encodings, and it's the first repeat.
- **The promise's first year and the orders are what the options say.** If they're accepted, no order is
  dropped, made up or moved, and every year is an allowed one. That a malformed order, such as
  `2027:1,000`, is refused rather than skipped is only tested.

### The advice

- **Every number of cases that's offered can be promised.** That means that in each judged year, the
  promise and every order are bottled in full at your target age or more, and that the long run meets
  the target too.
- **You couldn't promise more than is offered,** or the number just below the offer. If nothing is
  offered, nothing can be promised.
- **The headline names the promise's first year,** and says "up to" only if the offer starts at one case.
- **The advice has the "This takes" line if the promise begins after the opening year,** and the "Check the
  order" line if the first tier's exact average age is greater than the last's. Their wording, their place,
  and that they're left out otherwise, are only tested.
- **`--from earliest` takes the first year that will do.** If it finds none, no allowed year will do.
- **The pallets offered are exactly full, and their cases can be promised.** They're the most cases
  offered, rounded down to whole pallets. That offer is withheld only if it would be no pallets, or a
  count that can't be promised. Its line comes directly under the headline.
- **The reason for refusing a number is true,** and is the first of these that applies: the tiers can't
  supply that number even without orders, the wine is too young in the long run, or some year fails.
  It names the first year that fails, a shortage before the age, and the oldest tier that's short.
- **The verdict on the orders alone is true,** and names the first year that fails, if one does.
- **The exit code is 0 if your `--cases` can be promised, and 1 if not.** Without `--cases`, it's 0 if any
  number can be, whether or not that fills a pallet. The exceptions are bad input and lost output. A
  sheet, a `--from` or a list of orders that's refused exits with 2.

### The tables

- **Their yearly count is your `--cases`,** else the cases on the pallets offered, else the most cases
  offered, else 0. If that count can be promised, the forecast meets the target in every year that
  bottles any wine.
- **There are figures for the tables if every year can be supplied, and otherwise none.** They list
  exactly the years whose cases differ from the yearly count, each with its own transfers.
- **No transfer in any year takes more than a tier holds** after evaporation or passes its
  `max_transfer`, and every tier receives exactly what it gave and lost.
- **The mix is exact.** Each vintage's fraction is the one that the model gives, in which no litre of
  it appears or vanishes, and the fractions in every tier always sum to exactly one. The rounded
  percentages total 100, and each is within 0.01 of the exact one.
- **The ages begin in the opening year, and follow the formula above.** In any tier that goes on
  receiving wine, they come as close as you like to its long-run age. Once the younger tier has settled,
  that's the only age that a year leaves unchanged.
- **An age is rounded down** to hundredths, never up.

## What's only tested

- **The steps before the cells are only tested.** They are reading the file and the command line, joining
  repeated `--orders`, escaping any bytes that aren't UTF-8, splitting the CSV, numbering its lines and
  finding its columns. So is the fact that good input is accepted at all. Generated sheets are read back,
  with their columns in any order, and give the same tiers however their vintages are listed.
- **Tests check that no row is lost inside another row's cell.** Line breaks are tried in every cell of a
  sheet, and generated sheets have stray quotation marks in their notes.
- **The steps after the figures are only tested.** Tests check that the printed text shows the proved
  figures and reasons, each in the right sentence, row and column, with the right year and in order. They
  check how litres, counts and percentages are written, and that `--exact` fractions are in lowest terms.
  On generated sheets, every figure in the tables is compared with a separate, exact cellar that pours
  litres (src/cellar_model.tests).
- **Tests check that `--pallet` changes no other line of advice.**
- **Tests check the wording of error messages,** and the exit codes for bad options and lost output.
- **Tests check that a run finishes,** with no crash and in reasonable time. test/large.sh tries the
  largest volumes and orders, the longest wait, and 200 years of 20 tiers.

The limits on the options and the cells, and that a tier's starting percentages total 100, are checked
at run time, and input that breaks one is refused.

Nothing is guaranteed about a single year after those that are judged, and the age can dip there.

## Working on the program

src/main.stet reads the sheet (sheet.stet) and the options, makes a plan (plan.stet), and prints the
advice (advice.stet) and the tables (report.stet). Each file begins by saying what it's for, and NOTES.md
has the rules that must always hold.

A module's tests are beside it. Those that run the whole command are in src/end_to_end, with a file for
each subject, and the whole outputs that they expect are in src/end_to_end/outputs. To check everything,
run `stet prove --thorough`, and then `stet test --thorough --scripts`.
