// The tables' titles and layout, on sheets that can be worked by hand. exact_cellar.tests checks
// their figures on generated sheets.
import server/scenarios { CommandResult, run_command }
import ../main { tables_in, whole_output, with_tool }
import ../sample_sheets { halves, header, late_dip, sealed_tank, small_keg }

test "prints the transfers and the ages" with scenarios {
  with_tool(() => {
    expect run_command("- --age 3 --years 3", input: halves).stdout.starts_with("""
      Promise up to 9 cases a year (81 L) from 2027 for an average age of at least 3 years.
      At 10 cases a year, the wine bottled in 2028 would be too young.

      Yearly transfers in litres, at 9 cases a year
      Tier   Volume  Evaporates  Gives  Receives
      Young     180           0     90        90
      Old       180           9     81        90

      Average age in years at each bottling
      Year      Young  Old (bottled)
      2027       1.00           3.00
      2028       1.50           3.00
      2029       1.75           3.25
      Long run   2.00           4.00
      """)
  })
}

test "prints the last year's mix" with scenarios {
  with_tool(() => {
    expect run_command("- --age 3 --years 3", input: halves).stdout.ends_with("""
      Vintage mix in 2029, in percent
      Vintage   Young  Old (bottled)
      2024          -          25.00
      2026      25.00          50.00
      2027      25.00          25.00
      2028      50.00              -
      Total    100.00         100.00

      """)
  })
}

test "a trace of a vintage isn't shown as none" with scenarios {
  with_tool(() => {
    // Half of Young is replaced each year, so after 19 years it has 2^-19 of its first wine.
    mix = tables_in(run_command("- --age 3 --years 20", input: halves).stdout)[2]
    expect mix[1] == ["2024", "-", "0.00"] and mix[2] == ["2026", "0.00", "0.00"]
  })
}

test "prints the mix as exact fractions" with scenarios {
  with_tool(() => {
    run = run_command("- --age 3 --years 2 --cases 2 --start 2030 --exact", input: halves)
    expect run.stdout.ends_with("""
      Exact vintage mix in 2031
      Young  2026          17/20
      Young  2030          3/20
      Young  average age   22/5
      Young  long-run age  20/3
      Old    2024          17/20
      Old    2026          3/20
      Old    average age   67/10
      Old    long-run age  40/3

      """)
  })
}

test "the tables are titled with her own count, and not the one that's offered" with scenarios {
  cases = each(100, 300)
  with_tool(() => {
    expect run_command("tawny --age 8 --cases {cases}").stdout
      .contains("\nYearly transfers in litres, at {cases} cases a year\n")
  })
}

test "a sealed tier that isn't bottled keeps aging" with scenarios {
  with_tool(() => {
    run = run_command("- --age 9", input: sealed_tank)
    expect run.exit_code == 1 and run.stdout.contains("Long run     keeps aging\n")
    exact = run_command("- --age 9 --exact", input: sealed_tank)
    expect exact.stdout.ends_with("Tank  average age   15\nTank  long-run age  keeps aging\n")
  })
}

test "a sealed tier that isn't bottled keeps its exact mix" with scenarios {
  with_tool(() => {
    run = run_command("- --age 9 --years 2 --exact", input: "{header}Tank,900,0,,2025:25 2026:75\n")
    expect run.stdout.contains("\nTank  2025          1/4\nTank  2026          3/4\n")
    expect run == whole_output("exact_mix_of_a_sealed_tank.txt", exit_code: 1)
  })
}

test "there are no tables if her own count drains a tier" with scenarios {
  with_tool(() => {
    expect run_command("- --age 90 --years 150 --cases 1001", input: late_dip(1900))
      == CommandResult {
        exit_code: 1,
        stdout: """
          Promise up to 32 cases a year (288 L) from 2027 for an average age of at least 90 years.
          At 33 cases a year, the wine bottled in 2158 would be too young.
          At 1,001 cases a year, C would have to give more than it holds.

          """,
      }
  })
}

test "there's no forecast if evaporation alone drains a tier" with scenarios {
  with_tool(() => {
    run = run_command("- --age 1", input: small_keg)
    expect run.exit_code == 1
    expect run.stdout.lines()[1..]
      == ["At 1 case a year, Keg would have to give more than it holds."]
  })
}

test "there are no tables if a year that isn't printed can't be supplied" with scenarios {
  with_tool(() => {
    expect run_command("tawny --age 8 --orders 2029:300 --cases 96 --years 1") == CommandResult {
      exit_code: 1,
      stdout: """
        Promise up to 95 cases a year (855 L) from 2027 for an average age of at least 8 years.
        At 96 cases a year, 2nd criadera would need more than its max_transfer in 2029.
        With the orders alone, the target is met.

        """,
    }
  })
}
