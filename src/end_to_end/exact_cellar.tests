// Compares every figure in the tables with the slow, exact cellar in cellar_model.tests.
import server/scenarios { run_command, write_file }
import ../cellar_model { Cask, Ratio, Stack, after_a_year, filled, ratio, sheet_for, two_places }
import ../main { tables_in, with_tool }
import ./generated { FewCases, HalfCases, Sales }
import ../solera

type FewYears = Int where 1 <= it <= 6

test "every figure matches an exact cellar" (stack: Stack, cases: FewCases, years: FewYears)
    with scenarios {
  expect_the_models_tables(stack, cases, years, Sales { from: none, orders: [] })
}

test "every figure matches an exact cellar, with a rest and orders" (
  stack: Stack,
  cases: HalfCases,
  years: FewYears,
  sales: Sales,
) with scenarios {
  expect_the_models_tables(stack, cases, years, sales)
}

fn expect_the_models_tables(stack: Stack, cases: Int, years: Int, sales: Sales) {
  last_year = 2027 + years - 1
  var casks = filled(stack), age_rows = List<Text>()
  for year in 2027..=last_year {
    if year > 2027 {
      casks = after_a_year(casks, stack, litres_in(sales.cases_in(year - 1, cases)), year - 1)
    }

    age_rows.push("{year} {casks.map(cask => rounded_down(cask.age_in(year))).join(" ")}")
  }

  worked = after_a_year(casks, stack, litres_in(cases), last_year)
  var settled = List<Ratio>()
  for cask in worked {
    settled.push((settled.last() else ratio(0)).plus(cask.volume.over(cask.received)))
  }

  age_rows.push("Long run {settled.map(rounded_down).join(" ")}")

  var exact_rows = List<Text>()
  for at, cask in casks {
    for vintage in cask.litres.keys().sorted() {
      exact_rows.push("T{at} {vintage} {cask.share(vintage).exact()}")
    }

    exact_rows.push("T{at} average age {cask.age_in(last_year).exact()}")
    exact_rows.push("T{at} long-run age {settled[at].exact()}")
  }

  odd_years =
    List.filled_by(9, offset => 2027 + offset).filter(year => sales.cases_in(year, cases) != cases)
  with_tool(() => {
    write_file("tiers", sheet_for(stack))
    options = "--cases {cases} --years {years}{sales.arguments()}"
    command = "tiers --age 1 --start 2027 --case-litres 4.5 {options}"
    var tables = tables_in(run_command(command).stdout)
    if not odd_years.is_empty() {
      rows = tables.remove(1)
      expect rows.size == odd_years.size + 1
      for at, year in odd_years {
        expect_odd_year(rows[at + 1], stack, year, sales.cases_in(year, cases))
      }
    }

    [transfers, ages, mix] = tables else panic("three tables are always there")
    expect_transfers(transfers[1..], worked)
    expect ages[1..].map(row => row.join(" ")) == age_rows
    expect_percentages(mix[1..], casks)
    expect tables_in(run_command("{command} --exact").stdout).last()?.map(row => row.join(" "))
      == exact_rows
  })
}

fn expect_odd_year(row: [Text], stack: Stack, year: Int, cases: Int) {
  casks = after_a_year(filled(stack), stack, litres_in(cases), year)
  expect row[..2] == ["{year}", "{cases}"]
  expect row[2..].map(read_litres) == casks.map(cask => some(cask.received))
}

fn expect_transfers(rows: [List<Text>], casks: [Cask]) {
  expect rows.size == casks.size
  for at, cask in casks {
    expect rows[at][0] == "T{at}"
    expect rows[at][1..].map(read_litres)
      == [cask.volume, cask.lost, cask.given, cask.received].map(litres => some(litres))
  }
}

// Each percentage is the exact one, rounded down or up, and each column adds up to 100.
fn expect_percentages(rows: [List<Text>], casks: [Cask]) {
  vintages = Set.of(casks.flat_map(cask => cask.litres.keys())).keys().sorted()
  expect rows.map(row => row[0]) == vintages.map(vintage => "{vintage}") + ["Total"]
  for at, cask in casks {
    var total = 0
    for line, vintage in vintages {
      cell = rows[line][at + 1]
      expect (cell == "-") == not cask.litres.has(vintage)
      if cell == "-" { continue }
      shown = cell.replace(".", "").to_int() else panic("a percentage is a number")
      expect cell == two_places(shown) and 0 <= shown - cask.share(vintage).in_units(10_000) <= 1
      total += shown
    }

    expect total == 10_000 and rows[vintages.size][at + 1] == "100.00"
  }
}

fn litres_in(cases: Int) -> Ratio { ratio(45 * cases, 10) }

fn read_litres(cell: Str) -> Ratio? {
  solera.Litres.read(cell).map(litres => ratio(litres.units, 1_000_000))
}

fn rounded_down(age: Ratio) -> Text { two_places(age.in_units(100)) }
