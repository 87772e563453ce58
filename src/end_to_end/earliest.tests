// --from earliest: the year that it takes, and what it says if none will do.
import server/scenarios { CommandResult, run_command, write_file }
import ../cellar_model { Stack, filled, sheet_for, two_places }
import ../main { advice_for, advice_in, whole_output, with_tool }
import ../sample_sheets { gap_below_five, header, sealed_tank }
import ./generated { HalfCases, Orders, Sales }

test "finds the earliest year for her own count" with scenarios {
  with_tool(() => {
    run = run_command("tawny --age 10 --from earliest --cases 220 --years 4")
    expect advice_in(run)[0].contains(" from 2029 for ")
    expect advice_in(run).has("At 220 cases a year, the target is met.")
    expect run == whole_output("earliest_for_own_count.txt", exit_code: 0)
  })
}

test "finds the earliest year for any count, and --exact follows the real bottling" with scenarios {
  with_tool(() => {
    write_file("a", "{header}Criadera,900,10,,2026\nSolera,900,10,,2025\n")
    run = run_command("a --age 3.5 --from earliest --orders 2029:10 --years 4 --exact")
    expect advice_in(run)[0].contains(" from 2029 for ")
    expect run.stdout.contains("\nCriadera  2029          18/25\n")  // 648 of its 900 litres
    expect run == whole_output("earliest_with_exact_mix.txt", exit_code: 0)
  })
}

test "the earliest year can be the opening year" with scenarios {
  with_tool(() => {
    write_file("a", gap_below_five)
    run = run_command("a --age 22 --from earliest --cases 5 --years 1")
    expect advice_in(run)[0].contains(" from 2027 for ")
    expect run == whole_output("earliest_is_opening_year.txt", exit_code: 0)
  })
}

test "the earliest year can be the last allowed, and no later" with scenarios {
  (cases, outcome) = each(("", "help"), (" --cases 1", "allow 1 case a year"))
  with_tool(() => {
    write_file("tank", sealed_tank)
    last = run_command("tank --age 51 --from earliest{cases}")
    expect last.exit_code == 0 and last == run_command("tank --age 51 --from 2077{cases}")
    opening = advice_for("tank --age 51.01{cases}").1
    expect advice_for("tank --age 51.01 --from earliest{cases}")
      == (1, "{opening}\nWaiting until any year up to 2077 would not {outcome}.")
  })
}

test "answers for the opening year if waiting wouldn't help" with scenarios {
  with_tool(() => {
    run = run_command("tawny --age 10 --orders 2027:50 --from earliest --years 2")
    expect run.stdout.starts_with("No cases can be promised from 2027 ")
    expect advice_in(run).last() == "Waiting until any year up to 2077 would not help."
    expect run == whole_output("waiting_would_not_help.txt", exit_code: 1)
  })
}

test "names the count that waiting wouldn't allow, since a smaller one may do" with scenarios {
  with_tool(() => {
    run = run_command("tawny --age 10 --cases 300 --from earliest --years 1")
    expect advice_in(run).last()
      == "Waiting until any year up to 2077 would not allow 300 cases a year."
    expect run == whole_output("waiting_for_own_count.txt", exit_code: 1)
  })
}

type ExtraAge = Int where 0 <= it <= 500  // in hundredths of a year

test "the earliest year is the first that passes when it's typed" (
  stack: Stack,
  extra: ExtraAge,
  cases: HalfCases?,
  orders: Orders,
) with scenarios {
  set_time_limit(120s)
  age = two_places(filled(stack)[stack.size - 1].age_in(2027).in_units(100) + extra)
  options =
    "{cases.map(count => " --cases {count}") else ""}{Sales { from: none, orders }.arguments()}"
  command = "tiers --age {age} --start 2027 --case-litres 4.5 --years 2{options} --from"
  with_tool(() => {
    write_file("tiers", sheet_for(stack))
    earliest = run_command("{command} earliest")
    for year in 2027..=2077 {
      typed = run_command("{command} {year}")
      if typed.exit_code == 1 { continue }
      expect typed.exit_code == 0 and earliest == typed
      return
    }

    (lines, some(tables)) =
      run_command("{command} 2027").stdout.cut_text("\n\n") else panic("there are tables")
    outcome = cases.map(count => "allow {count.with_noun("case")} a year") else "help"
    expect earliest == CommandResult {
      exit_code: 1,
      stdout: "{lines}\nWaiting until any year up to 2077 would not {outcome}.\n\n{tables}",
    }
  })
}
