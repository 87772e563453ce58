// These tests run the real main on a simulated machine.
import server/scenarios { CommandResult, run_command, write_file }
import ./cellar_model { Stack, filled, sheet_for }
import ./sample_sheets { gap_below_thirteen, header, tawny, tawny_reversed }
import ./end_to_end/generated { FewCases, Sales, Target }

// Runs the scene on a machine that has the example in the file "tawny".
pub fn with_tool(scene: fn()) {
  scenarios.run(main, autostart: false, files: [("tawny", tawny)], scene)
}

pub const upside_down = "Check the order of the rows: the youngest tier goes first, but the first tier's wine is older than the last's."

// The exit code, and the lines before the first blank one.
pub fn advice_for(arguments: Str) -> (Int, Text) {
  run = run_command(arguments)
  (run.exit_code, run.stdout.cut_text("\n\n").0.trim())
}

pub fn refusal(message: Str) -> CommandResult {
  CommandResult { exit_code: 2, stderr: "solera: {message}\n" }
}

// The rows of each table, split into words, without the title.
pub fn tables_in(output: Str) -> List<List<List<Text>>> {
  sections = output.trim().split_text("\n\n").list()
  sections[1..].map(section => section.lines()[1..].map(line => words_in(line)))
}

pub fn words_in(line: Str) -> List<Text> { line.words().map(word => copy word) }

const outputs = embed "end_to_end/outputs/"

// A run that prints exactly this file of end_to_end/outputs, and nothing on standard error.
pub fn whole_output(file: Str, exit_code: Int) -> CommandResult {
  saved = outputs.first_where(((name, _)) => name == file) else panic("there's no such output")
  CommandResult { exit_code, stdout: saved.1.utf8() else panic("an output is UTF-8") }
}

// The lines before the first blank one.
pub fn advice_in(run: CommandResult) -> List<Text> {
  run.stdout.cut_text("\n\n").0.lines().map(line => copy line)
}

// The year and the cases in each row of the table of years that differ.
pub fn odd_years_in(run: CommandResult) -> List<Text> {
  tables_in(run.stdout)[1][1..].map(row => "{row[0]}:{row[1]}")
}

test "gives the offer in whole pallets, and the tables for their cases" with scenarios {
  with_tool(() => {
    expect run_command("tawny --age 8 --pallet 56 --years 3") == CommandResult {
      exit_code: 0,
      stdout: """
        Promise up to 266 cases a year (2,394 L) from 2027 for an average age of at least 8 years.
        In whole pallets of 56 cases, promise 4 pallets a year (224 cases).
        At 267 cases a year, the wine bottled in 2031 would be too young.

        Yearly transfers in litres, at 224 cases a year
        Tier          Volume  Evaporates  Gives  Receives
        2nd criadera   9,000         360  2,601     2,961
        1st criadera   9,000         315  2,286     2,601
        Solera         9,000         270  2,016     2,286

        Average age in years at each bottling
        Year      2nd criadera  1st criadera  Solera (bottled)
        2027              1.00          3.60              9.75
        2028              1.67          3.84              9.18
        2029              2.12          4.21              8.83
        Long run          3.03          6.49             10.43

        Vintage mix in 2029, in percent
        Vintage  2nd criadera  1st criadera  Solera (bottled)
        2015                -             -             13.91
        2018                -             -             41.74
        2023                -         30.33             22.21
        2024                -         20.22             14.80
        2026            45.02         39.94              7.34
        2027            22.08          9.51                 -
        2028            32.90             -                 -
        Total          100.00        100.00            100.00

        """,
    }
  })
}

test "a pallet can be a single case" with scenarios {
  with_tool(() => {
    expect run_command("tawny --age 8 --pallet 1 --years 2") == CommandResult {
      exit_code: 0,
      stdout: """
        Promise up to 266 cases a year (2,394 L) from 2027 for an average age of at least 8 years.
        In whole pallets of 1 case, promise 266 pallets a year (266 cases).
        At 267 cases a year, the wine bottled in 2031 would be too young.

        Yearly transfers in litres, at 266 cases a year
        Tier          Volume  Evaporates  Gives  Receives
        2nd criadera   9,000         360  2,979     3,339
        1st criadera   9,000         315  2,664     2,979
        Solera         9,000         270  2,394     2,664

        Average age in years at each bottling
        Year      2nd criadera  1st criadera  Solera (bottled)
        2027              1.00          3.60              9.75
        2028              1.62          3.73              8.92
        Long run          2.69          5.71              9.09

        Vintage mix in 2028, in percent
        Vintage  2nd criadera  1st criadera  Solera (bottled)
        2015                -             -             17.60
        2018                -             -             52.80
        2023                -         40.14             17.76
        2024                -         26.76             11.84
        2026            62.90         33.10                 -
        2027            37.10             -                 -
        Total          100.00        100.00            100.00

        """,
    }
  })
}

test "the tables are for the most cases if they don't fill a pallet" with scenarios {
  with_tool(() => {
    expect run_command("tawny --age 8 --pallet 267 --years 2") == CommandResult {
      exit_code: 0,
      stdout: """
        Promise up to 266 cases a year (2,394 L) from 2027 for an average age of at least 8 years.
        In whole pallets of 267 cases, there is no offer.
        At 267 cases a year, the wine bottled in 2031 would be too young.

        Yearly transfers in litres, at 266 cases a year
        Tier          Volume  Evaporates  Gives  Receives
        2nd criadera   9,000         360  2,979     3,339
        1st criadera   9,000         315  2,664     2,979
        Solera         9,000         270  2,394     2,664

        Average age in years at each bottling
        Year      2nd criadera  1st criadera  Solera (bottled)
        2027              1.00          3.60              9.75
        2028              1.62          3.73              8.92
        Long run          2.69          5.71              9.09

        Vintage mix in 2028, in percent
        Vintage  2nd criadera  1st criadera  Solera (bottled)
        2015                -             -             17.60
        2018                -             -             52.80
        2023                -         40.14             17.76
        2024                -         26.76             11.84
        2026            62.90         33.10                 -
        2027            37.10             -                 -
        Total          100.00        100.00            100.00

        """,
    }
  })
}

test "orders stay in cases, on top of the pallets" with scenarios {
  with_tool(() => {
    expect run_command("tawny --age 8 --orders '2027:150 2029:300' --pallet 56 --years 4")
      == CommandResult {
        exit_code: 0,
        stdout: """
          Promise up to 95 cases a year (855 L) from 2027 for an average age of at least 8 years.
          In whole pallets of 56 cases, promise 1 pallet a year (56 cases).
          At 96 cases a year, 2nd criadera would need more than its max_transfer in 2029.
          With the orders alone, the target is met.

          Yearly transfers in litres, at 56 cases a year
          Tier          Volume  Evaporates  Gives  Receives
          2nd criadera   9,000         360  1,089     1,449
          1st criadera   9,000         315    774     1,089
          Solera         9,000         270    504       774

          Litres received in the years that differ
          Year  Cases  2nd criadera  1st criadera  Solera
          2027    206         2,799         2,439   2,124
          2029    356         4,149         3,789   3,474

          Average age in years at each bottling
          Year      2nd criadera  1st criadera  Solera (bottled)
          2027              1.00          3.60              9.75
          2028              1.68          3.89              9.29
          2029              2.41          4.62              9.83
          2030              2.30          4.69              8.82
          Long run          6.21         14.47             26.10

          Vintage mix in 2030, in percent
          Vintage  2nd criadera  1st criadera  Solera (bottled)
          2015                -             -             10.72
          2018                -             -             32.16
          2023                -         22.26             25.09
          2024                -         14.84             16.73
          2026            31.16         42.96             13.85
          2027            14.06         13.16              1.45
          2028             8.68          6.78                 -
          2029            46.10             -                 -
          Total          100.00        100.00            100.00

          """,
      }
  })
}

test "gives the pallets from the earliest year" with scenarios {
  with_tool(() => {
    expect run_command("tawny --age 12 --from earliest --pallet 56 --years 5") == CommandResult {
      exit_code: 0,
      stdout: """
        Promise up to 158 cases a year (1,422 L) from 2030 for an average age of at least 12 years.
        In whole pallets of 56 cases, promise 2 pallets a year (112 cases).
        At 159 cases a year, the wine bottled in 2032 would be too young.
        This takes the sheet to be the cellar in 2027, with nothing bottled before 2030.

        Yearly transfers in litres, at 112 cases a year
        Tier          Volume  Evaporates  Gives  Receives
        2nd criadera   9,000         360  1,593     1,953
        1st criadera   9,000         315  1,278     1,593
        Solera         9,000         270  1,008     1,278

        Litres received in the years that differ
        Year  Cases  2nd criadera  1st criadera  Solera
        2027      0           945           585     270
        2028      0           945           585     270
        2029      0           945           585     270

        Average age in years at each bottling
        Year      2nd criadera  1st criadera  Solera (bottled)
        2027              1.00          3.60              9.75
        2028              1.89          4.43             10.56
        2029              2.69          5.26             11.38
        2030              3.41          6.09             12.19
        2031              3.67          6.62             12.33
        Long run          4.60         10.25             17.30

        Vintage mix in 2031, in percent
        Vintage  2nd criadera  1st criadera  Solera (bottled)
        2015                -             -             19.58
        2018                -             -             58.73
        2023                -         40.36             11.17
        2024                -         26.91              7.44
        2026            56.13         26.13              2.79
        2027             6.59          2.52              0.19
        2028             7.36          2.22              0.10
        2029             8.22          1.86                 -
        2030            21.70             -                 -
        Total          100.00        100.00            100.00

        """,
    }
  })
}

test "the pallets are about the offer, even if she gives her own count" with scenarios {
  with_tool(() => {
    expect run_command("tawny --age 8 --case-litres 1.5 --cases 2100 --pallet 1000 --years 2")
      == CommandResult {
        exit_code: 1,
        stdout: """
          Promise up to 1,596 cases a year (2,394 L) from 2027 for an average age of at least 8 years.
          In whole pallets of 1,000 cases, promise 1 pallet a year (1,000 cases).
          At 1,597 cases a year, the wine bottled in 2031 would be too young.
          At 2,100 cases a year, the wine would be too young in the long run.

          Yearly transfers in litres, at 2,100 cases a year
          Tier          Volume  Evaporates  Gives  Receives
          2nd criadera   9,000         360  3,735     4,095
          1st criadera   9,000         315  3,420     3,735
          Solera         9,000         270  3,150     3,420

          Average age in years at each bottling
          Year      2nd criadera  1st criadera  Solera (bottled)
          2027              1.00          3.60              9.75
          2028              1.54          3.52              8.41
          Long run          2.19          4.60              7.23

          Vintage mix in 2028, in percent
          Vintage  2nd criadera  1st criadera  Solera (bottled)
          2015                -             -             15.50
          2018                -             -             46.50
          2023                -         35.10             22.80
          2024                -         23.40             15.20
          2026            54.50         41.50                 -
          2027            45.50             -                 -
          Total          100.00        100.00            100.00

          """,
      }
  })
}

test "there are no pallets if there are no cases" with scenarios {
  with_tool(() => {
    expect run_command("tawny --age 10 --pallet 10000 --years 2") == CommandResult {
      exit_code: 1,
      stdout: """
        No cases can be promised from 2027 for an average age of at least 10 years.
        In whole pallets of 10,000 cases, there is no offer.
        At 1 case a year, the wine bottled in 2027 would be too young.

        Yearly transfers in litres, at 0 cases a year
        Tier          Volume  Evaporates  Gives  Receives
        2nd criadera   9,000         360    585       945
        1st criadera   9,000         315    270       585
        Solera         9,000         270      0       270

        Average age in years at each bottling
        Year      2nd criadera  1st criadera  Solera (bottled)
        2027              1.00          3.60              9.75
        2028              1.89          4.43             10.56
        Long run          9.52         24.90             58.24

        Vintage mix in 2028, in percent
        Vintage  2nd criadera  1st criadera  Solera (bottled)
        2015                -             -             24.25
        2018                -             -             72.75
        2023                -         56.10              1.80
        2024                -         37.40              1.20
        2026            89.50          6.50                 -
        2027            10.50             -                 -
        Total          100.00        100.00            100.00

        """,
    }
  })
}

test "doesn't round down to pallets whose wine would be too young" with scenarios {
  (size, offered, cases) = each(
    (6, "there is no offer", 14),
    (7, "promise 2 pallets a year (14 cases)", 14),
    (12, "there is no offer", 14),
    (13, "promise 1 pallet a year (13 cases)", 13),
  )
  with_tool(() => {
    write_file("b", gap_below_thirteen)
    run = run_command("b --age 33 --start 2026 --pallet {size}")
    expect run.exit_code == 0 and run.stdout.starts_with("Promise 13 to 14 cases ")
    expect run.stdout.lines()[1] == "In whole pallets of {size} cases, {offered}."
    expect run.stdout.contains("\nYearly transfers in litres, at {cases} cases a year\n")
  })
}

test "writes a single case, and thousands of pallets" with scenarios {
  with_tool(() => {
    expect advice_for("tawny --age 8 --case-litres 2000 --pallet 1").1.lines()[1]
      == "In whole pallets of 1 case, promise 1 pallet a year (1 case)."
    expect advice_for("tawny --age 1 --case-litres 1 --pallet 2").1.lines()[1]
      == "In whole pallets of 2 cases, promise 1,777 pallets a year (3,554 cases)."
  })
}

test "the earliest year doesn't wait for a whole pallet" with scenarios {
  command = "tawny --age 10 --pallet 200 --from"
  with_tool(() => {
    run = run_command("{command} earliest")
    expect run.exit_code == 0 and run == run_command("{command} 2028")
    expect run.stdout.contains("there is no offer")
    expect run_command("{command} 2029").stdout.contains("promise 1 pallet")
  })
}

type SmallPallet = Int where 1 <= it <= 30

test "pallets add one line, and give the tables that --cases would" (
  stack: Stack,
  age: Target,
  size: SmallPallet,
  cases: FewCases?,
  sales: Sales,
) with scenarios {
  set_time_limit(120s)
  command = "tiers --age {age} --start 2027 --years 3{sales.arguments()}"
  own = cases.map(count => " --cases {count}") else ""
  with_tool(() => {
    write_file("tiers", sheet_for(stack))
    plain = run_command("{command}{own}")
    most = words_in(plain.stdout.cut_text(" case").0).last()?.to_int() else 0
    rounded = most - most % size
    by_hand = run_command("{command} --cases {rounded}")
    is_offered = by_hand.exit_code == 0
    offered = if is_offered {
      "promise {(rounded / size).with_noun("pallet")} a year ({rounded.with_noun("case")})"
    } else {
      "there is no offer"
    }

    line = "In whole pallets of {size.with_noun("case")}, {offered}."
    run = run_command("{command}{own} --pallet {size}")
    expect run.exit_code == plain.exit_code and run.stdout.lines()[1] == line
    expect run.stdout.replace("{line}\n", "").cut_text("\n\n").0 == plain.stdout.cut_text("\n\n").0
    expect tables_in(run.stdout)
      == tables_in(if is_offered and cases is none { by_hand.stdout } else { plain.stdout })
  })
}

test "says which years it takes to rest" with scenarios {
  with_tool(() => {
    expect run_command("tawny --age 8 --from 2030 --years 4") == CommandResult {
      exit_code: 0,
      stdout: """
        Promise up to 310 cases a year (2,790 L) from 2030 for an average age of at least 8 years.
        At 311 cases a year, the wine would be too young in the long run.
        This takes the sheet to be the cellar in 2027, with nothing bottled before 2030.

        Yearly transfers in litres, at 310 cases a year
        Tier          Volume  Evaporates  Gives  Receives
        2nd criadera   9,000         360  3,375     3,735
        1st criadera   9,000         315  3,060     3,375
        Solera         9,000         270  2,790     3,060

        Litres received in the years that differ
        Year  Cases  2nd criadera  1st criadera  Solera
        2027      0           945           585     270
        2028      0           945           585     270
        2029      0           945           585     270

        Average age in years at each bottling
        Year      2nd criadera  1st criadera  Solera (bottled)
        2027              1.00          3.60              9.75
        2028              1.89          4.43             10.56
        2029              2.69          5.26             11.38
        2030              3.41          6.09             12.19
        Long run          2.40          5.07              8.01

        Vintage mix in 2030, in percent
        Vintage  2nd criadera  1st criadera  Solera (bottled)
        2015                -             -             22.82
        2018                -             -             68.45
        2023                -         49.04              4.90
        2024                -         32.70              3.26
        2026            71.69         16.33              0.55
        2027             8.41          1.25              0.02
        2028             9.40          0.68                 -
        2029            10.50             -                 -
        Total          100.00        100.00            100.00

        """,
    }
  })
}

test "says so even if nothing is offered, and names her own opening year" with scenarios {
  with_tool(() => {
    expect advice_for("tawny --age 40 --start 2030 --from 2031")
      == (
        1,
        """
          No cases can be promised from 2031 for an average age of at least 40 years.
          At 1 case a year, the wine bottled in 2031 would be too young.
          This takes the sheet to be the cellar in 2030, with nothing bottled before 2031.
          """,
      )
  })
}

// The lines of advice after the headline and the verdicts.
fn cautions_for(arguments: Str) -> List<Text> {
  lines = advice_for(arguments).1.lines()[1..].map(line => copy line)
  lines.filter(
    line => not line.starts_with("At ") and not line.starts_with("With the orders alone")
  )
}

test "a later promise always says what's bottled before it" (sales: Sales, age: Target)
    with scenarios {
  from = sales.from else 2027
  bottled = if sales.orders.any(order => order.year < from) { "only the orders" } else { "nothing" }
  line = "This takes the sheet to be the cellar in 2027, with {bottled} bottled before {from}."
  with_tool(() => {
    cautions = cautions_for("tawny --age {2 * age} --years 1{sales.arguments()}")
    expect cautions.join("\n") == if from > 2027 { line } else { "" }
  })
}

test "warns of a sheet that's upside down, and judges it as listed" with scenarios {
  with_tool(() => {
    write_file("a", tawny_reversed())
    expect run_command("a --age 8 --from earliest --years 1") == CommandResult {
      exit_code: 0,
      stdout: """
        Promise up to 303 cases a year (2,727 L) from 2034 for an average age of at least 8 years.
        At 304 cases a year, the wine would be too young in the long run.
        {upside_down}
        This takes the sheet to be the cellar in 2027, with nothing bottled before 2034.

        Yearly transfers in litres, at 303 cases a year
        Tier          Volume  Evaporates  Gives  Receives
        Solera         9,000         270  3,402     3,672
        1st criadera   9,000         315  3,087     3,402
        2nd criadera   9,000         360  2,727     3,087

        Litres received in the years that differ
        Year  Cases  Solera  1st criadera  2nd criadera
        2027      0     945           675           360
        2028      0     945           675           360
        2029      0     945           675           360
        2030      0     945           675           360
        2031      0     945           675           360
        2032      0     945           675           360
        2033      0     945           675           360

        Average age in years at each bottling
        Year      Solera  1st criadera  2nd criadera (bottled)
        2027        9.75          3.60                    1.00
        Long run    2.45          5.09                    8.01

        Vintage mix in 2027, in percent
        Vintage  Solera  1st criadera  2nd criadera (bottled)
        2015      25.00             -                       -
        2018      75.00             -                       -
        2023          -         60.00                       -
        2024          -         40.00                       -
        2026          -             -                  100.00
        Total    100.00        100.00                  100.00

        """,
    }
  })
}

test "the warnings follow the line on the orders alone" with scenarios {
  with_tool(() => {
    write_file("a", tawny.replace(",2026", ",2016"))
    expect run_command("a --age 8 --from 2027 --orders 2027:20 --pallet 56 --years 3")
      == CommandResult {
        exit_code: 0,
        stdout: """
          Promise up to 310 cases a year (2,790 L) from 2027 for an average age of at least 8 years.
          In whole pallets of 56 cases, promise 5 pallets a year (280 cases).
          At 311 cases a year, the wine would be too young in the long run.
          With the orders alone, the target is met.
          {upside_down}
          This takes the sheet to be the cellar in 2025, with nothing bottled before 2027.

          Yearly transfers in litres, at 280 cases a year
          Tier          Volume  Evaporates  Gives  Receives
          2nd criadera   9,000         360  3,105     3,465
          1st criadera   9,000         315  2,790     3,105
          Solera         9,000         270  2,520     2,790

          Litres received in the years that differ
          Year  Cases  2nd criadera  1st criadera  Solera
          2025      0           945           585     270
          2026      0           945           585     270
          2027    300         3,645         3,285   2,970

          Average age in years at each bottling
          Year      2nd criadera  1st criadera  Solera (bottled)
          2025              9.00          1.60              7.75
          2026              9.05          3.08              8.56
          2027              9.10          4.46              9.40
          Long run          2.59          5.49              8.72

          Vintage mix in 2027, in percent
          Vintage  2nd criadera  1st criadera  Solera (bottled)
          2015                -             -             23.52
          2016            80.10         11.89              0.20
          2018                -             -             70.56
          2023                -         52.46              3.43
          2024                -         34.97              2.29
          2025             9.40          0.68                 -
          2026            10.50             -                 -
          Total          100.00        100.00            100.00

          """,
      }
  })
}

test "a tie in age isn't upside down" with scenarios {
  with_tool(() => {
    write_file("a", "{header}Criadera,900,4,,2018:50 2026:50\nSolera,900,3,,2022\n")
    expect run_command("a --age 4 --years 1") == CommandResult {
      exit_code: 0,
      stdout: """
        Promise up to 45 cases a year (405 L) from 2027 for an average age of at least 4 years.
        At 46 cases a year, the wine would be too young in the long run.

        Yearly transfers in litres, at 45 cases a year
        Tier      Volume  Evaporates  Gives  Receives
        Criadera     900          36    432       468
        Solera       900          27    405       432

        Average age in years at each bottling
        Year      Criadera  Solera (bottled)
        2027          5.00              5.00
        Long run      1.92              4.00

        Vintage mix in 2027, in percent
        Vintage  Criadera  Solera (bottled)
        2018        50.00                 -
        2022            -            100.00
        2026        50.00                 -
        Total      100.00            100.00

        """,
    }
  })
}

test "the ages are compared exactly, and not as they're printed" with scenarios {
  with_tool(() => {
    write_file("a", "{header}A,900,4,,2021:0.01 2022:99.99\nB,900,3,,2022\n")
    expect cautions_for("a --age 4") == [upside_down]
  })
}

test "warns just when the first tier is older than the last" (stack: Stack) with scenarios {
  // A share has four places, so these ages are exact.
  ages = filled(stack).map(cask => cask.age_in(2027).in_units(10_000))
  with_tool(() => {
    write_file("tiers", sheet_for(stack))
    expect cautions_for("tiers --age 3 --years 1").join("\n")
      == if ages[0] > ages[ages.size - 1] { upside_down } else { "" }
  })
}

test "the line on waiting comes last" with scenarios {
  options = "--case-litres 1.5 --cases 2100 --orders 2027:10 --from earliest --years 1"
  with_tool(() => {
    write_file("a", tawny_reversed())
    expect run_command("a --age 8 {options}") == CommandResult {
      exit_code: 1,
      stdout: """
        No cases can be promised from 2027 for an average age of at least 8 years.
        At 1 case a year, the wine bottled in 2027 would be too young.
        At 2,100 cases a year, the wine would be too young in the long run.
        With the orders alone, the wine bottled in 2027 would be too young.
        {upside_down}
        Waiting until any year up to 2077 would not allow 2,100 cases a year.

        Yearly transfers in litres, at 2,100 cases a year
        Tier          Volume  Evaporates  Gives  Receives
        Solera         9,000         270  3,825     4,095
        1st criadera   9,000         315  3,510     3,825
        2nd criadera   9,000         360  3,150     3,510

        Litres received in the years that differ
        Year  Cases  Solera  1st criadera  2nd criadera
        2027  2,110   4,110         3,840         3,525

        Average age in years at each bottling
        Year      Solera  1st criadera  2nd criadera (bottled)
        2027        9.75          3.60                    1.00
        Long run    2.19          4.55                    7.11

        Vintage mix in 2027, in percent
        Vintage  Solera  1st criadera  2nd criadera (bottled)
        2015      25.00             -                       -
        2018      75.00             -                       -
        2023          -         60.00                       -
        2024          -         40.00                       -
        2026          -             -                  100.00
        Total    100.00        100.00                  100.00

        """,
    }
  })
}
