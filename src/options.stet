// The command line.
import cli
import ./fraction { Years }
import ./sheet { Year }
import ./solera { Litres, max_volume }

pub type TargetAge = Years where it >= 0, "can't be negative"
pub type CaseSize = Litres where 0 < it <= max_volume, "has to be above 0, and at most 1000000000"
pub type Count = Int where it >= 1, "has to be at least 1"

pub type YearCount = Count
  where it <= 200, "has to be from 1 to 200, as it's a number of years and not a year"

pub type PalletSize = Int where 1 <= it <= 10_000, "has to be from 1 to 10,000"

// Forecasts the ages in a solera, and finds the most cases that can be promised each year.
//
// FILE is a CSV with a row for each tier, youngest first, and the columns
// tier,litres,evaporation_percent,max_transfer,vintages
//
// The forecast begins in the opening year, and by default so does the promise. --start sets
// that year, and takes the tiers to be as listed then, with no topping up before it. To
// wait, use --from: the solera rests until then, and its evaporation is still made up.
// --from earliest takes the first year from which --cases, or else any count, can be promised.
//
// --orders are bottled on top of the promise, and have to meet the age too. Years in --from
// and --orders run from the opening year to 50 years after it.
//
// --pallet adds a line with the most cases rounded down to whole pallets, if that count can
// be promised. The tables are then for that count, unless you give --cases. Orders and
// --cases are never rounded.
pub data Options {
  file: cli.FileOrDash,
  age: TargetAge,             // the least average age of the bottled wine
  years: YearCount = 15,      // how many years to print, from 1 to 200
  cases: Count?,              // try this many cases a year, in place of the most
  case_litres: CaseSize = 9,  // the wine in one case
  pallet: PalletSize?,        // the cases on one pallet, from 1 to 10,000
  start: Year?,               // the opening year, if not the year after the newest vintage
  from: Text?,                // the promise's first year, or earliest
  orders: List<Text>,         // signed cases by year, such as "2027:150 2029:300"
  exact: Bool,                // print the last year's mix as exact fractions
}
  where (cases else 1) * case_litres.units <= max_volume.units,
    "--cases is more than any tier can hold"

pub Options is cli.Cli {
  file as "FILE",
  age as "--age YEARS",
  years as "--years N",
  cases as "--cases N",
  case_litres as "--case-litres LITRES",
  pallet as "--pallet N",
  start as "--start YEAR",
  from as "--from YEAR",
  orders as "--orders LIST"
}

data YearsAlone { years: YearCount }
YearsAlone is cli.Cli

// cli refuses a --years that's too long for an Int before it gets to YearCount's message. That
// message can't be a constant, so this has cli refuse the largest Int in its place. Any other
// refusal is left as it is.
pub fn explain_overlong_years(take refusal: cli.Error) -> cli.Error {
  if "{refusal}" != "--years is out of range" { return refusal }
  _ = cli.parse<YearsAlone>("solera", ["--years", "{Int.max_value()}"]) catch e { return e }
  panic("the largest Int isn't a YearCount")
}
