// --pallet: its line of advice, and the count that the tables are then for.
import server/scenarios { CommandResult, run_command, write_file }
import ../cellar_model { Stack, sheet_for }
import ../main { advice_for, advice_in, odd_years_in, tables_in, whole_output, with_tool, words_in }
import ../sample_sheets { gap_below_thirteen }
import ./generated { FewCases, Sales, Target }

fn has_tables_for(cases: Str, run: CommandResult) -> Bool {
  run.stdout.contains("\nYearly transfers in litres, at {cases} cases a year\n")
}

test "gives the offer in whole pallets, and the tables for their cases" with scenarios {
  with_tool(() => {
    run = run_command("tawny --age 8 --pallet 56 --years 3")
    expect advice_in(run)[1]
      == "In whole pallets of 56 cases, promise 4 pallets a year (224 cases)."
    expect has_tables_for("224", run)
    expect run == whole_output("pallets.txt", exit_code: 0)
  })
}

test "a pallet can be a single case" with scenarios {
  with_tool(() => {
    run = run_command("tawny --age 8 --pallet 1 --years 2")
    expect advice_in(run)[1]
      == "In whole pallets of 1 case, promise 266 pallets a year (266 cases)."
    expect run == whole_output("pallets_of_one_case.txt", exit_code: 0)
  })
}

test "writes a single case, and thousands of pallets" with scenarios {
  with_tool(() => {
    expect advice_for("tawny --age 8 --case-litres 2000 --pallet 1").1.lines()[1]
      == "In whole pallets of 1 case, promise 1 pallet a year (1 case)."
    expect advice_for("tawny --age 1 --case-litres 1 --pallet 2").1.lines()[1]
      == "In whole pallets of 2 cases, promise 1,777 pallets a year (3,554 cases)."
  })
}

test "the tables are for the most cases if they don't fill a pallet" with scenarios {
  with_tool(() => {
    run = run_command("tawny --age 8 --pallet 267 --years 2")
    expect advice_in(run)[1] == "In whole pallets of 267 cases, there is no offer."
    expect has_tables_for("266", run)
    expect run == whole_output("pallet_not_filled.txt", exit_code: 0)
  })
}

test "there are no pallets if there are no cases" with scenarios {
  with_tool(() => {
    run = run_command("tawny --age 10 --pallet 10000 --years 2")
    expect advice_in(run)[1] == "In whole pallets of 10,000 cases, there is no offer."
    expect run == whole_output("pallets_with_no_cases.txt", exit_code: 1)
  })
}

test "doesn't round down to pallets whose wine would be too young" with scenarios {
  (size, offered, cases) = each(
    (6, "there is no offer", 14),
    (7, "promise 2 pallets a year (14 cases)", 14),
    (12, "there is no offer", 14),
    (13, "promise 1 pallet a year (13 cases)", 13),
  )
  with_tool(() => {
    write_file("b", gap_below_thirteen)
    run = run_command("b --age 33 --start 2026 --pallet {size}")
    expect run.exit_code == 0 and run.stdout.starts_with("Promise 13 to 14 cases ")
    expect run.stdout.lines()[1] == "In whole pallets of {size} cases, {offered}."
    expect has_tables_for("{cases}", run)
  })
}

test "no smaller number of pallets is tried, even if --cases shows that it's safe" with scenarios {
  with_tool(() => {
    write_file("b", gap_below_thirteen)
    run = run_command("b --age 33 --start 2026 --pallet 6 --cases 6 --years 1")
    expect advice_in(run)[1] == "In whole pallets of 6 cases, there is no offer."
    expect advice_in(run).has("At 6 cases a year, the target is met.")
    expect run == whole_output("safe_count_below_the_offer.txt", exit_code: 0)
  })
}

test "the pallets are about the offer, even if she gives her own count" with scenarios {
  with_tool(() => {
    run = run_command("tawny --age 8 --case-litres 1.5 --cases 2100 --pallet 1000 --years 2")
    expect advice_in(run)[1]
      == "In whole pallets of 1,000 cases, promise 1 pallet a year (1,000 cases)."
    expect has_tables_for("2,100", run)
    expect run == whole_output("pallets_with_own_count.txt", exit_code: 1)
  })
}

test "orders stay in cases, on top of the pallets" with scenarios {
  with_tool(() => {
    run = run_command("tawny --age 8 --orders '2027:150 2029:300' --pallet 56 --years 4")
    expect has_tables_for("56", run)
    expect odd_years_in(run) == ["2027:206", "2029:356"]
    expect run == whole_output("pallets_with_orders.txt", exit_code: 0)
  })
}

test "gives the pallets from the earliest year" with scenarios {
  with_tool(() => {
    run = run_command("tawny --age 12 --from earliest --pallet 56 --years 5")
    expect advice_in(run)[0].contains(" from 2030 for ")
    expect advice_in(run)[1]
      == "In whole pallets of 56 cases, promise 2 pallets a year (112 cases)."
    expect run == whole_output("pallets_from_earliest.txt", exit_code: 0)
  })
}

test "the earliest year doesn't wait for a whole pallet" with scenarios {
  command = "tawny --age 10 --pallet 200 --from"
  with_tool(() => {
    run = run_command("{command} earliest")
    expect run.exit_code == 0 and run == run_command("{command} 2028")
    expect run.stdout.contains("there is no offer")
    expect run_command("{command} 2029").stdout.contains("promise 1 pallet")
  })
}

type SmallPallet = Int where 1 <= it <= 30

test "pallets add one line, and give the tables that --cases would" (
  stack: Stack,
  age: Target,
  size: SmallPallet,
  cases: FewCases?,
  sales: Sales,
) with scenarios {
  set_time_limit(120s)
  command = "tiers --age {age} --start 2027 --years 3{sales.arguments()}"
  own = cases.map(count => " --cases {count}") else ""
  with_tool(() => {
    write_file("tiers", sheet_for(stack))
    plain = run_command("{command}{own}")
    most = words_in(plain.stdout.cut_text(" case").0).last()?.to_int() else 0
    rounded = most - most % size
    by_hand = run_command("{command} --cases {rounded}")
    is_offered = by_hand.exit_code == 0
    offered = if is_offered {
      "promise {(rounded / size).with_noun("pallet")} a year ({rounded.with_noun("case")})"
    } else {
      "there is no offer"
    }

    line = "In whole pallets of {size.with_noun("case")}, {offered}."
    run = run_command("{command}{own} --pallet {size}")
    expect run.exit_code == plain.exit_code and run.stdout.lines()[1] == line
    expect run.stdout.replace("{line}\n", "").cut_text("\n\n").0 == plain.stdout.cut_text("\n\n").0
    expect tables_in(run.stdout)
      == tables_in(if is_offered and cases is none { by_hand.stdout } else { plain.stdout })
  })
}
