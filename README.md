# Ages in the Solera

A command that follows the exact fraction of every vintage through a solera, and finds the most whole
cases that can be promised every year at a chosen average age.

## Run it

`stet build` writes the program to tmp/main. List the tiers in a CSV, **youngest first**, as
examples/cape-tawny.csv does:

    tier,litres,evaporation_percent,max_transfer,vintages
    2nd criadera,9000,4,4500,2026
    1st criadera,9000,3.5,,2023:60 2024:40
    Solera,9000,3,,2015:25 2018:75

- `tier` is its name. Each tier needs one row, however many barrels it has, and its own name. Spaces at
  the ends and capitals from A to Z don't make a name different, and a sheet that repeats one is refused.
- `litres` is the tier's volume when full, and `evaporation_percent` is how much of it is lost a year.
- `max_transfer` is the most litres that may be moved into the tier in a year, or blank for no limit.
  For the youngest tier, that's the new wine available.
- `vintages` is what the tier holds now: one year, or several with their percentages.

Then choose an age:

    $ tmp/main examples/cape-tawny.csv --age 8
    Promise up to 266 cases a year (2,394 L) from 2027 for an average age of at least 8 years.
    At 267 cases a year, the wine bottled in 2031 would be too young.

**Check the year in the headline.** It's the first bottling: your `--start`, which is optional, or else
the year after the newest vintage. The program doesn't look at today's date, so the same input always
gives the same answer. But a mistyped vintage or an old sheet moves that year, and the promise with it.

"Up to" means that every smaller number of cases is safe too. Rarely, one isn't: old wine in an early
tier can evaporate before a small draw has moved it along. Then it says "Promise 13 to 14 cases" or
"Promise exactly 5 cases", and why the number just below that fails.

Three tables follow: the yearly transfers, each tier's age in each year and in the long run, and the
vintage mix in the last year.

| Option | Meaning |
|-|-|
| `--age YEARS` | The least average age of the bottled wine. Required. |
| `--years N` | How many years to print, from 1 to 200. The default is 15. |
| `--cases N` | Judge and forecast your own yearly draw. |
| `--case-litres LITRES` | The wine in a case. The default is 9, or twelve 750 ml bottles. |
| `--start YEAR` | The first bottling. The default is the year after the newest vintage. |
| `--exact` | Print the last year's mix and ages, and the long-run ages, as exact fractions. |

The exit code is 0 if the cases can be promised, 1 if none can or your `--cases` can't, 2 for bad
input and 3 if output was lost. The file `-` is standard input.

## The model

Each year, evaporation takes from every vintage alike. The draw is bottled from the oldest tier. Then
each tier, oldest first, is topped up from the next younger one, and the youngest with that year's new
wine. A wine's age is the year less its vintage, and ages are given just before each bottling.

If the share p of a tier is replaced each year, its next age is `(1 - p) × its age + p × the younger
tier's age + 1`. That settles at the younger tier's age plus 1/p, so the bottled wine settles toward
the sum of 1/p over the tiers. On the way it can dip lower, so a draw is judged on the long run and on
each of the next 100 years, or all the printed years if there are more.

## What's proved

For every solera, in any run that finishes:

- **The tiers are what the cells say.** If a sheet is accepted, each row becomes one tier, in order,
  with that name, volume, evaporation, limit and share of each vintage, and nothing is rounded. The
  first bottling is in your `--start` year, or else in the year after the newest wine that a tier holds.
- **No two tiers in an accepted sheet have the same name,** even if spaces at the ends and capitals
  from A to Z are ignored. If a sheet is refused for a repeat, the two rows do share that name, and
  it's the first repeat.
- **The headline names the first bottling,** which is the first year that the promise is judged on, and
  the year of the forecast's first ages. That the table labels them with that year is only tested.
- **The mix is exact.** Each vintage's fraction is the one that the model gives, in which no litre of
  it appears or vanishes, and the fractions in every tier always sum to exactly one. The rounded
  percentages total 100, and each is within 0.01 of the exact one.
- **No transfer takes more than a tier holds** after evaporation or passes its `max_transfer`, and
  every tier receives exactly what it gave and lost.
- **Every number of cases that's offered meets your age target** in each printed year, in each of the
  first 100 years and in the long run. No larger number can be promised, and nor can the one just
  below the offer. If none is offered, none can be promised. The headline says "up to" only if the
  offer starts at one case.
- **The tables' figures are for your `--cases`, or else for the most that's offered.** Once the sheet
  is accepted, and unless output is lost, the exit code is 0 just when that number can be promised.
  Then every bottled age in the forecast meets the target. A sheet that's refused exits with 2.
- **The reason for refusing a number is true,** and is the first that applies: a shortage in the oldest
  tier that has one, the long run, or the first year that's too young.
- **The ages obey the recurrence above.** In any tier that receives wine, they come as close as you like
  to its long-run age, which is the only one that a year leaves unchanged once the younger tier has
  settled.
- **An age's digits are rounded down** to hundredths, never up.

## Where the proofs stop

These are only tested:

- **Before the cells:** reading the file and the options, splitting the CSV, numbering its lines and
  finding its columns, and that good input is accepted at all. Generated sheets are read back, with
  their columns in any order, and give the same tiers however their vintages are listed.
- **After the figures:** that the printed text shows the proved figures and reasons, each in the right
  sentence, row and column with the right year, how litres, counts and percentages are written, and
  reducing `--exact` fractions to lowest terms. On generated sheets, every figure in the tables is
  compared with a separate, exact cellar that pours litres (src/cellar_model.tests).
- **The exit codes** for bad options and lost output, and the wording of error messages.
- **That a run finishes,** with no crash and in reasonable time. test/large.sh tries the largest
  volumes, and 200 years of 20 tiers.

The limits on the options and the cells, and that a tier's starting percentages total 100, are checked
at run time, and input that breaks one is refused.

Nothing is guaranteed about a single year after those that are judged, and the age can dip there.
