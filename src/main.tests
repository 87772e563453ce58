// These tests run the real main on a simulated machine.
import server/scenarios { CommandResult, run_command, write_file }
import ./cellar_model { Stack, filled, sheet_for }
import ./sample_sheets { header, tawny, tawny_reversed }
import ./end_to_end/generated { Sales, Target }

// Runs the scene on a machine that has the example in the file "tawny".
pub fn with_tool(scene: fn()) {
  scenarios.run(main, autostart: false, files: [("tawny", tawny)], scene)
}

pub const upside_down = "Check the order of the rows: the youngest tier goes first, but the first tier's wine is older than the last's."

// The exit code, and the lines before the first blank one.
pub fn advice_for(arguments: Str) -> (Int, Text) {
  run = run_command(arguments)
  (run.exit_code, run.stdout.cut_text("\n\n").0.trim())
}

pub fn refusal(message: Str) -> CommandResult {
  CommandResult { exit_code: 2, stderr: "solera: {message}\n" }
}

// The rows of each table, split into words, without the title.
pub fn tables_in(output: Str) -> List<List<List<Text>>> {
  sections = output.trim().split_text("\n\n").list()
  sections[1..].map(section => section.lines()[1..].map(line => words_in(line)))
}

pub fn words_in(line: Str) -> List<Text> { line.words().map(word => copy word) }

const outputs = embed "end_to_end/outputs/"

// A run that prints exactly this file of end_to_end/outputs, and nothing on standard error.
pub fn whole_output(file: Str, exit_code: Int) -> CommandResult {
  saved = outputs.first_where(((name, _)) => name == file) else panic("there's no such output")
  CommandResult { exit_code, stdout: saved.1.utf8() else panic("an output is UTF-8") }
}

// The lines before the first blank one.
pub fn advice_in(run: CommandResult) -> List<Text> {
  run.stdout.cut_text("\n\n").0.lines().map(line => copy line)
}

// The year and the cases in each row of the table of years that differ.
pub fn odd_years_in(run: CommandResult) -> List<Text> {
  tables_in(run.stdout)[1][1..].map(row => "{row[0]}:{row[1]}")
}

test "says which years it takes to rest" with scenarios {
  with_tool(() => {
    expect run_command("tawny --age 8 --from 2030 --years 4") == CommandResult {
      exit_code: 0,
      stdout: """
        Promise up to 310 cases a year (2,790 L) from 2030 for an average age of at least 8 years.
        At 311 cases a year, the wine would be too young in the long run.
        This takes the sheet to be the cellar in 2027, with nothing bottled before 2030.

        Yearly transfers in litres, at 310 cases a year
        Tier          Volume  Evaporates  Gives  Receives
        2nd criadera   9,000         360  3,375     3,735
        1st criadera   9,000         315  3,060     3,375
        Solera         9,000         270  2,790     3,060

        Litres received in the years that differ
        Year  Cases  2nd criadera  1st criadera  Solera
        2027      0           945           585     270
        2028      0           945           585     270
        2029      0           945           585     270

        Average age in years at each bottling
        Year      2nd criadera  1st criadera  Solera (bottled)
        2027              1.00          3.60              9.75
        2028              1.89          4.43             10.56
        2029              2.69          5.26             11.38
        2030              3.41          6.09             12.19
        Long run          2.40          5.07              8.01

        Vintage mix in 2030, in percent
        Vintage  2nd criadera  1st criadera  Solera (bottled)
        2015                -             -             22.82
        2018                -             -             68.45
        2023                -         49.04              4.90
        2024                -         32.70              3.26
        2026            71.69         16.33              0.55
        2027             8.41          1.25              0.02
        2028             9.40          0.68                 -
        2029            10.50             -                 -
        Total          100.00        100.00            100.00

        """,
    }
  })
}

test "says so even if nothing is offered, and names her own opening year" with scenarios {
  with_tool(() => {
    expect advice_for("tawny --age 40 --start 2030 --from 2031")
      == (
        1,
        """
          No cases can be promised from 2031 for an average age of at least 40 years.
          At 1 case a year, the wine bottled in 2031 would be too young.
          This takes the sheet to be the cellar in 2030, with nothing bottled before 2031.
          """,
      )
  })
}

// The lines of advice after the headline and the verdicts.
fn cautions_for(arguments: Str) -> List<Text> {
  lines = advice_for(arguments).1.lines()[1..].map(line => copy line)
  lines.filter(
    line => not line.starts_with("At ") and not line.starts_with("With the orders alone")
  )
}

test "a later promise always says what's bottled before it" (sales: Sales, age: Target)
    with scenarios {
  from = sales.from else 2027
  bottled = if sales.orders.any(order => order.year < from) { "only the orders" } else { "nothing" }
  line = "This takes the sheet to be the cellar in 2027, with {bottled} bottled before {from}."
  with_tool(() => {
    cautions = cautions_for("tawny --age {2 * age} --years 1{sales.arguments()}")
    expect cautions.join("\n") == if from > 2027 { line } else { "" }
  })
}

test "warns of a sheet that's upside down, and judges it as listed" with scenarios {
  with_tool(() => {
    write_file("a", tawny_reversed())
    expect run_command("a --age 8 --from earliest --years 1") == CommandResult {
      exit_code: 0,
      stdout: """
        Promise up to 303 cases a year (2,727 L) from 2034 for an average age of at least 8 years.
        At 304 cases a year, the wine would be too young in the long run.
        {upside_down}
        This takes the sheet to be the cellar in 2027, with nothing bottled before 2034.

        Yearly transfers in litres, at 303 cases a year
        Tier          Volume  Evaporates  Gives  Receives
        Solera         9,000         270  3,402     3,672
        1st criadera   9,000         315  3,087     3,402
        2nd criadera   9,000         360  2,727     3,087

        Litres received in the years that differ
        Year  Cases  Solera  1st criadera  2nd criadera
        2027      0     945           675           360
        2028      0     945           675           360
        2029      0     945           675           360
        2030      0     945           675           360
        2031      0     945           675           360
        2032      0     945           675           360
        2033      0     945           675           360

        Average age in years at each bottling
        Year      Solera  1st criadera  2nd criadera (bottled)
        2027        9.75          3.60                    1.00
        Long run    2.45          5.09                    8.01

        Vintage mix in 2027, in percent
        Vintage  Solera  1st criadera  2nd criadera (bottled)
        2015      25.00             -                       -
        2018      75.00             -                       -
        2023          -         60.00                       -
        2024          -         40.00                       -
        2026          -             -                  100.00
        Total    100.00        100.00                  100.00

        """,
    }
  })
}

test "the warnings follow the line on the orders alone" with scenarios {
  with_tool(() => {
    write_file("a", tawny.replace(",2026", ",2016"))
    expect run_command("a --age 8 --from 2027 --orders 2027:20 --pallet 56 --years 3")
      == CommandResult {
        exit_code: 0,
        stdout: """
          Promise up to 310 cases a year (2,790 L) from 2027 for an average age of at least 8 years.
          In whole pallets of 56 cases, promise 5 pallets a year (280 cases).
          At 311 cases a year, the wine would be too young in the long run.
          With the orders alone, the target is met.
          {upside_down}
          This takes the sheet to be the cellar in 2025, with nothing bottled before 2027.

          Yearly transfers in litres, at 280 cases a year
          Tier          Volume  Evaporates  Gives  Receives
          2nd criadera   9,000         360  3,105     3,465
          1st criadera   9,000         315  2,790     3,105
          Solera         9,000         270  2,520     2,790

          Litres received in the years that differ
          Year  Cases  2nd criadera  1st criadera  Solera
          2025      0           945           585     270
          2026      0           945           585     270
          2027    300         3,645         3,285   2,970

          Average age in years at each bottling
          Year      2nd criadera  1st criadera  Solera (bottled)
          2025              9.00          1.60              7.75
          2026              9.05          3.08              8.56
          2027              9.10          4.46              9.40
          Long run          2.59          5.49              8.72

          Vintage mix in 2027, in percent
          Vintage  2nd criadera  1st criadera  Solera (bottled)
          2015                -             -             23.52
          2016            80.10         11.89              0.20
          2018                -             -             70.56
          2023                -         52.46              3.43
          2024                -         34.97              2.29
          2025             9.40          0.68                 -
          2026            10.50             -                 -
          Total          100.00        100.00            100.00

          """,
      }
  })
}

test "a tie in age isn't upside down" with scenarios {
  with_tool(() => {
    write_file("a", "{header}Criadera,900,4,,2018:50 2026:50\nSolera,900,3,,2022\n")
    expect run_command("a --age 4 --years 1") == CommandResult {
      exit_code: 0,
      stdout: """
        Promise up to 45 cases a year (405 L) from 2027 for an average age of at least 4 years.
        At 46 cases a year, the wine would be too young in the long run.

        Yearly transfers in litres, at 45 cases a year
        Tier      Volume  Evaporates  Gives  Receives
        Criadera     900          36    432       468
        Solera       900          27    405       432

        Average age in years at each bottling
        Year      Criadera  Solera (bottled)
        2027          5.00              5.00
        Long run      1.92              4.00

        Vintage mix in 2027, in percent
        Vintage  Criadera  Solera (bottled)
        2018        50.00                 -
        2022            -            100.00
        2026        50.00                 -
        Total      100.00            100.00

        """,
    }
  })
}

test "the ages are compared exactly, and not as they're printed" with scenarios {
  with_tool(() => {
    write_file("a", "{header}A,900,4,,2021:0.01 2022:99.99\nB,900,3,,2022\n")
    expect cautions_for("a --age 4") == [upside_down]
  })
}

test "warns just when the first tier is older than the last" (stack: Stack) with scenarios {
  // A share has four places, so these ages are exact.
  ages = filled(stack).map(cask => cask.age_in(2027).in_units(10_000))
  with_tool(() => {
    write_file("tiers", sheet_for(stack))
    expect cautions_for("tiers --age 3 --years 1").join("\n")
      == if ages[0] > ages[ages.size - 1] { upside_down } else { "" }
  })
}

test "the line on waiting comes last" with scenarios {
  options = "--case-litres 1.5 --cases 2100 --orders 2027:10 --from earliest --years 1"
  with_tool(() => {
    write_file("a", tawny_reversed())
    expect run_command("a --age 8 {options}") == CommandResult {
      exit_code: 1,
      stdout: """
        No cases can be promised from 2027 for an average age of at least 8 years.
        At 1 case a year, the wine bottled in 2027 would be too young.
        At 2,100 cases a year, the wine would be too young in the long run.
        With the orders alone, the wine bottled in 2027 would be too young.
        {upside_down}
        Waiting until any year up to 2077 would not allow 2,100 cases a year.

        Yearly transfers in litres, at 2,100 cases a year
        Tier          Volume  Evaporates  Gives  Receives
        Solera         9,000         270  3,825     4,095
        1st criadera   9,000         315  3,510     3,825
        2nd criadera   9,000         360  3,150     3,510

        Litres received in the years that differ
        Year  Cases  Solera  1st criadera  2nd criadera
        2027  2,110   4,110         3,840         3,525

        Average age in years at each bottling
        Year      Solera  1st criadera  2nd criadera (bottled)
        2027        9.75          3.60                    1.00
        Long run    2.19          4.55                    7.11

        Vintage mix in 2027, in percent
        Vintage  Solera  1st criadera  2nd criadera (bottled)
        2015      25.00             -                       -
        2018      75.00             -                       -
        2023          -         60.00                       -
        2024          -         40.00                       -
        2026          -             -                  100.00
        Total    100.00        100.00                  100.00

        """,
    }
  })
}
