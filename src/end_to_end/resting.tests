// --from with a year: the solera rests until the promise begins.
import server/scenarios { run_command, write_file }
import ../main { advice_for, advice_in, odd_years_in, tables_in, whole_output, with_tool }
import ../sample_sheets { gap_below_five, late_dip }

test "the solera rests, and is topped up, until the promise begins" with scenarios {
  with_tool(() => {
    run = run_command("tawny --age 12 --from 2030 --years 5")
    expect advice_in(run)[0].contains(" from 2030 for ")
    expect odd_years_in(run) == ["2027:0", "2028:0", "2029:0"]
    expect run == whole_output("rest.txt", exit_code: 0)
  })
}

test "a year's rest makes a promise possible, and --start is no rest" with scenarios {
  with_tool(() => {
    expect advice_for("tawny --age 10 --from 2028").1.starts_with("Promise up to 186 cases ")
    expect advice_for("tawny --age 12 --start 2030").1.starts_with("Promise up to 187 cases ")
    expect run_command("tawny --age 8 --from 2027") == run_command("tawny --age 8")
  })
}

test "a rest doesn't differ from a yearly count of 0" with scenarios {
  with_tool(() => {
    run = run_command("tawny --age 40 --from 2030")
    expect run.exit_code == 1 and run.stdout.starts_with("No cases can be promised from 2030 ")
    expect tables_in(run.stdout) == tables_in(run_command("tawny --age 40").stdout)
  })
}

test "judges through the promise's hundredth year, or the last printed" with scenarios {
  (vintage, years, verdict) = each(
    (1936, 15, "At 33 cases a year, the wine bottled in 2127 would be too young."),
    (1935, 101, "At 34 cases a year, the wine would be too young in the long run."),
    (1935, 102, "At 33 cases a year, the wine bottled in 2128 would be too young."),
  )
  with_tool(() => {
    write_file("dip", late_dip(vintage).replace("1926", "1928"))
    expect advice_for("dip --age 90 --from 2028 --years {years}").1.lines()[1..] == [
      verdict,
      "This takes the sheet to be the cellar in 2027, with nothing bottled before 2028.",
    ]
  })
}

test "a later year isn't always safer" with scenarios {
  with_tool(() => {
    write_file("a", gap_below_five)
    expect run_command("a --age 22 --cases 5 --from 2027").exit_code == 0
    expect run_command("a --age 22 --cases 5 --from 2028").exit_code == 1
  })
}
