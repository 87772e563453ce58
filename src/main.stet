// solera FILE --age YEARS
//
// Exits with 0 if the cases can be promised, 1 if they can't, 2 for bad input and 3 for lost
// output.
import cli
import io
import system
import ./advice
import ./options { Options, explain_overlong_years }
import ./plan { Plan }
import ./report
import ./sheet { Sheet }
import ./timing

fn answer(cellar: Sheet, chosen: Plan, options: Options) -> Text {
  claim result.starts_with(advice.recommendation(cellar, chosen, options))

  var text = advice.recommendation(cellar, chosen, options)
  for section in report.tables(cellar, chosen, options.exact) { text.add("\n{section}") }

  text
}

fn read_sheet(options: Options) -> Sheet {
  claim if succeeds {
    any sheet.read(_, start) returned read { start == options.start and read == result }
  }

  sheet.read(io.reader_or_stdin(options.file.path()).read_all(), options.start)
}

fn report_error(exit_code: u8, message: Str) -> u8 {
  io.report(exit_code, "solera: {system.unquoted_line(message)}")
}

fn main() -> u8 {
  claim before read_sheet(used) {
    any cli.read<Options>(_, _, _, _, _) returned given { used == given }
  }

  claim before timing.read(used, opening_year) {
    any read_sheet(given) returned read { used == given and opening_year == read.opening_year }
  }

  // It can't exit without an answer, unless it stops at the options, or refuses the sheet or the
  // timing.
  claim cli.read<Options> failed _
    or timing.read returned _
    or ((read_sheet failed _ or timing.read failed _) and result == 2)

  // What's printed, and the exit code, come from the plan for that sheet and those options.
  claim every read_sheet(given) returned read {
    every timing.read(_, _) returned asked {
      if result != 3 {
        io.printed() == answer(read, plan.make(read.solera, given, asked), given)
          and result == if plan.make(read.solera, given, asked).is_safe { 0 } else { 1 }
      }
    }
  }

  options = cli.read<Options>("solera") catch e { return cli.report(explain_overlong_years(e)) }
  cellar = read_sheet(options) catch e { return report_error(2, "{e}") }
  requested = timing.read(options, cellar.opening_year) catch e { return report_error(2, "{e}") }
  chosen = plan.make(cellar.solera, options, requested)
  text = answer(cellar, chosen, options)
  io.with_stdout(add => add(text)) catch e {
    return report_error(3, "the output is incomplete: {e}")
  }

  if chosen.is_safe { 0 } else { 1 }
}
