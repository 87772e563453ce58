// solera FILE --age YEARS
//
// Exits with 0 if the cases can be promised, 1 if they can't, 2 for bad input and 3 for lost
// output.
import cli
import io
import system
import ./advice
import ./fraction { Years }
import ./promise { Goal }
import ./report
import ./sheet { Sheet, Year }
import ./solera { Litres, max_volume }

// The age can dip after the printed years and recover later, so a promise is judged for longer.
const min_years_judged = 100

type TargetAge = Years where it >= 0, "can't be negative"
type CaseSize = Litres where 0 < it <= max_volume, "has to be above 0, and at most 1000000000"
type Count = Int where it >= 1, "has to be at least 1"

// Forecasts the ages in a solera, and finds the most cases that can be promised each year.
//
// FILE is a CSV with a row for each tier, youngest first, and the columns
// tier,litres,evaporation_percent,max_transfer,vintages
data Options {
  file: cli.FileOrDash,
  age: TargetAge,             // the least average age of the bottled wine
  years: Count = 15,          // how many years to print
  cases: Count?,              // try this many cases a year, in place of the most
  case_litres: CaseSize = 9,  // the wine in one case
  start: Year?,               // the first bottling, if not the year after the newest vintage
  exact: Bool,                // print the last year's mix as exact fractions
}
  where (cases else 1) * case_litres.units <= max_volume.units,
    "--cases is more than any tier can hold"

Options is cli.Cli {
  file as "FILE",
  age as "--age YEARS",
  years as "--years N",
  cases as "--cases N",
  case_litres as "--case-litres LITRES",
  start as "--start YEAR"
}

data Answer { text: Text, can_promise: Bool }

fn answer(cellar: Sheet, options: Options) -> Answer {
  years_judged = max(options.years, min_years_judged)
  goal = Goal { age: options.age, years: years_judged, case_size: options.case_litres }
  offer = promise.best_offer(cellar.solera, goal)
  var text = advice.recommendation(cellar, goal, offer, options.cases)

  // If nothing can be promised, the forecast shows how the wine ages while none is bottled.
  cases = options.cases else offer?.most else 0
  request = report.Request {
    cases,
    case_size: goal.case_size,
    years: options.years,
    is_exact: options.exact,
  }

  for section in report.tables(cellar, request) { text.add("\n{section}") }

  Answer { text, can_promise: cases > 0 and promise.obstacle(cellar.solera, goal, cases) is none }
}

fn read_sheet(options: Options) -> Sheet {
  bytes = io.reader_or_stdin(options.file.path()).read_all()

  // Only a tier's name can be outside ASCII, so another encoding can't change a figure.
  sheet.read(bytes.utf8_lossy(), options.start)
}

fn report_error(exit_code: u8, message: Str) -> u8 {
  io.report(exit_code, "solera: {system.unquoted_line(message)}")
}

fn main() -> u8 {
  options = cli.read<Options>("solera") catch e { return cli.report(e) }
  cellar = read_sheet(options) catch e { return report_error(2, "{e}") }
  reply = answer(cellar, options)
  io.with_stdout(add => add(reply.text)) catch e {
    return report_error(3, "the output is incomplete: {e}")
  }

  if reply.can_promise { 0 } else { 1 }
}
