// The lines that end the advice: "This takes", "Check the order", and the order that they come in.
import server/scenarios { run_command, write_file }
import ../cellar_model { Stack, filled, sheet_for }
import ../main { advice_for, advice_in, tables_in, upside_down, whole_output, with_tool }
import ../sample_sheets { header, tawny, tawny_reversed }
import ./generated { Sales, Target }

// The lines of advice after the headline and the verdicts.
fn warnings_for(arguments: Str) -> List<Text> {
  lines = advice_for(arguments).1.lines()[1..].map(line => copy line)
  lines.filter(
    line => not line.starts_with("At ") and not line.starts_with("With the orders alone")
  )
}

test "says which years it takes to rest" with scenarios {
  with_tool(() => {
    run = run_command("tawny --age 8 --from 2030 --years 4")
    expect advice_in(run).last()
      == "This takes the sheet to be the cellar in 2027, with nothing bottled before 2030."
    expect run == whole_output("years_of_rest.txt", exit_code: 0)
  })
}

test "says so even if nothing is offered, and names her own opening year" with scenarios {
  with_tool(() => {
    expect advice_for("tawny --age 40 --start 2030 --from 2031")
      == (
        1,
        """
          No cases can be promised from 2031 for an average age of at least 40 years.
          At 1 case a year, the wine bottled in 2031 would be too young.
          This takes the sheet to be the cellar in 2030, with nothing bottled before 2031.
          """,
      )
  })
}

test "a later promise always says what's bottled before it" (sales: Sales, age: Target)
    with scenarios {
  from = sales.from else 2027
  bottled = if sales.orders.any(order => order.year < from) { "only the orders" } else { "nothing" }
  line = "This takes the sheet to be the cellar in 2027, with {bottled} bottled before {from}."
  with_tool(() => {
    warnings = warnings_for("tawny --age {2 * age} --years 1{sales.arguments()}")
    expect warnings.join("\n") == if from > 2027 { line } else { "" }
  })
}

test "warns of a sheet that's upside down, and judges it as listed" with scenarios {
  with_tool(() => {
    write_file("a", tawny_reversed())
    run = run_command("a --age 8 --from earliest --years 1")
    expect advice_in(run).has(upside_down)
    expect tables_in(run.stdout)[0][1][0] == "Solera"
    expect run == whole_output("upside_down.txt", exit_code: 0)
  })
}

test "a tie in age isn't upside down" with scenarios {
  with_tool(() => {
    write_file("a", "{header}Criadera,900,4,,2018:50 2026:50\nSolera,900,3,,2022\n")
    run = run_command("a --age 4 --years 1")
    expect not advice_in(run).has(upside_down)
    expect run == whole_output("tie_in_age.txt", exit_code: 0)
  })
}

test "the ages are compared exactly, and not as they're printed" with scenarios {
  with_tool(() => {
    write_file("a", "{header}A,900,4,,2021:0.01 2022:99.99\nB,900,3,,2022\n")
    expect warnings_for("a --age 4") == [upside_down]
  })
}

test "warns just when the first tier is older than the last" (stack: Stack) with scenarios {
  // A share has four places, so these ages are exact.
  ages = filled(stack).map(cask => cask.age_in(2027).in_units(10_000))
  with_tool(() => {
    write_file("tiers", sheet_for(stack))
    expect warnings_for("tiers --age 3 --years 1").join("\n")
      == if ages[0] > ages[ages.size - 1] { upside_down } else { "" }
  })
}

test "the warnings follow the line on the orders alone" with scenarios {
  with_tool(() => {
    write_file("a", tawny.replace(",2026", ",2016"))
    run = run_command("a --age 8 --from 2027 --orders 2027:20 --pallet 56 --years 3")
    [.., orders, row_order, rest] = advice_in(run) else panic("there are three lines or more")
    expect orders.starts_with("With the orders alone")
    expect row_order == upside_down and rest.starts_with("This takes")
    expect run == whole_output("warnings_after_orders.txt", exit_code: 0)
  })
}

test "the line on waiting comes last" with scenarios {
  options = "--case-litres 1.5 --cases 2100 --orders 2027:10 --from earliest --years 1"
  with_tool(() => {
    write_file("a", tawny_reversed())
    run = run_command("a --age 8 {options}")
    [.., row_order, waiting] = advice_in(run) else panic("there are two lines or more")
    expect row_order == upside_down and waiting.starts_with("Waiting until")
    expect run == whole_output("waiting_comes_last.txt", exit_code: 1)
  })
}
