// The year that the headline, the judging and the tables all begin in, unless --from is given.
import server/scenarios { CommandResult, run_command, write_file }
import ../cellar_model { Stack, filled, sheet_for, two_places }
import ../main { advice_for, advice_in, tables_in, whole_output, with_tool }
import ../sample_sheets { gap_below_five, header, tawny }

fn expect_to_open_in(year: Int, run: CommandResult) {
  expect advice_in(run)[0].contains(" from {year} for ")
  expect tables_in(run.stdout)[1][1][0] == "{year}"
}

test "the example's headline and tables start in the same year" with scenarios {
  with_tool(() => {
    run = run_command("tawny --age 8 --years 1")
    expect_to_open_in(2027, run)
    expect run == whole_output("example.txt", exit_code: 0)
  })
}

test "an exact offer's headline and tables start in the same year" with scenarios {
  with_tool(() => {
    write_file("a", gap_below_five)
    run = run_command("a --age 22 --years 1")
    expect run.stdout.starts_with("Promise exactly 5 cases ")
    expect_to_open_in(2027, run)
    expect run == whole_output("exact_offer.txt", exit_code: 0)
  })
}

test "the headline shows a mistyped vintage" with scenarios {
  with_tool(() => {
    run = run_command("- --age 8 --years 1", input: tawny.replace(",2026", ",2062"))
    expect_to_open_in(2063, run)
    expect run == whole_output("mistyped_vintage.txt", exit_code: 0)
  })
}

test "the headline gives her own start, even if nothing can be promised" with scenarios {
  with_tool(() => {
    write_file("a", "{header}Criadera 2,900,4,,2026\nCriadera 1,900,3,,2022\n")
    run = run_command("a --age 7 --years 1 --start 2028")
    expect run.stdout.starts_with("No cases ")
    expect_to_open_in(2028, run)
    expect run == whole_output("own_start.txt", exit_code: 1)
  })
}

test "a vintage that she has none of doesn't change the promise" with scenarios {
  options = each("--age 8", "--age 8 --start 2027")
  with_tool(() => {
    write_file("a", tawny.replace(",2026", ",2026:100 2027:0"))
    expect advice_for("a {options}") == advice_for("tawny {options}")
  })
}

type LaterYear = Int where 2027 <= it <= 2035

test "the headline's year is the first that's forecast, and the first that's judged" (
  stack: Stack,
  start: LaterYear?,
) with scenarios {
  casks = filled(stack)
  newest = casks.flat_map(cask => cask.litres.keys()).max() else panic("the tiers hold wine")
  year = if start is some(chosen) { Int(chosen) } else { newest + 1 }
  first_age = casks[casks.size - 1].age_in(year).in_units(100)
  command = "tiers --years 2{start.map(chosen => " --start {chosen}") else ""}"
  with_tool(() => {
    write_file("tiers", sheet_for(stack))

    // The first bottling just reaches one target, and just misses the next.
    reached = run_command("{command} --age {two_places(first_age)}").stdout
    missed = run_command("{command} --age {two_places(first_age + 1)}").stdout
    for output in [reached, missed] {
      expect output.lines()[0].contains(" from {year} for an average age ")
      first_row = tables_in(output)[1][1]
      expect first_row[0] == "{year}" and first_row.last() == two_places(first_age)
    }

    expect not reached.contains("bottled in {year} ") and missed.starts_with("No cases")
    expect not missed.contains("bottled in ") or missed.contains("bottled in {year} ")
  })
}
