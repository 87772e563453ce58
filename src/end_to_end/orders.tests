// --orders: how they add up, and the verdict on them alone.
import server/scenarios { CommandResult, run_command, write_file }
import ../main { advice_for, advice_in, odd_years_in, tables_in, whole_output, with_tool }
import ../sample_sheets { small_keg }

test "orders come in any order and add up, and a year that isn't printed is listed" with scenarios {
  with_tool(() => {
    run = run_command(
      "tawny --age 8 --from 2029 --orders '2028:200 2027:150 2032:60 2028:100' --years 3"
    )
    expect odd_years_in(run) == ["2027:150", "2028:300", "2032:332"]
    expect run == whole_output("orders.txt", exit_code: 0)
  })
}

test "a second --orders adds to the first" with scenarios {
  with_tool(() => {
    run = run_command("tawny --age 8 --orders 2029:100 --orders 2029:200")
    expect run.exit_code == 0 and run == run_command("tawny --age 8 --orders 2029:300")
  })
}

test "an order in the last allowed year limits the promise" with scenarios {
  with_tool(() => {
    run = run_command("tawny --age 8 --years 1 --orders 2077:100 --orders 2077:200")
    expect advice_in(run)[1].ends_with(" would need more than its max_transfer in 2077.")
    expect run == whole_output("order_in_the_last_year.txt", exit_code: 0)
  })
}

test "a year whose order equals the yearly count doesn't differ" with scenarios {
  with_tool(() => {
    expect tables_in(run_command("tawny --age 8 --cases 90 --from 2028 --orders 2027:90").stdout)
      == tables_in(run_command("tawny --age 8 --cases 90").stdout)
  })
}

test "the orders alone are judged from the opening year through the last one" with scenarios {
  (options, exit_code, verdict) = each(
    (
      "tawny --age 10 --from 2030 --orders 2027:1",
      1,
      "the wine bottled in 2027 would be too young",
    ),
    ("tawny --age 10 --from 2030 --orders 2028:1", 0, "the target is met"),
    ("tawny --age 10 --orders 2028:1", 1, "the target is met"),
    ("tawny --age 10 --orders 2027:971", 1, "Solera would have to give more than it holds in 2027"),
    (
      "tawny --age 1 --orders 2077:396",
      1,
      "2nd criadera would need more than its max_transfer in 2077",
    ),
    ("leaky --age 1 --orders 2030:1", 1, "Keg would have to give more than it holds in 2027"),
  )
  with_tool(() => {
    write_file("leaky", small_keg)
    (code, text) = advice_for(options)
    rest = if options.contains("--from 2030") {
      "\nThis takes the sheet to be the cellar in 2027, with only the orders bottled before 2030."
    } else {
      ""
    }

    expect code == exit_code
    expect text.lines()[2..].join("\n") == "With the orders alone, {verdict}.{rest}"
  })
}

test "the orders alone can fail in a year before the first of them" with scenarios {
  with_tool(() => {
    expect run_command("- --age 1 --orders 2030:1", input: small_keg) == CommandResult {
      exit_code: 1,
      stdout: """
        No cases can be promised from 2027 for an average age of at least 1 year.
        At 1 case a year, Keg would have to give more than it holds.
        With the orders alone, Keg would have to give more than it holds in 2027.

        """,
    }
  })
}
