// The headline, the verdicts on other counts and the exit code, and the years that they judge.
import server/scenarios { run_command, write_file }
import ../cellar_model { Stack, sheet_for }
import ../main { advice_for, tables_in, upside_down, with_tool, words_in }
import ../sample_sheets { gap_below_five, gap_below_thirteen, header, late_dip }
import ./generated { Target }

test "says how much can be promised, and why no more" with scenarios {
  with_tool(() => {
    expect advice_for("tawny --age 8")
      == (
        0,
        """
          Promise up to 266 cases a year (2,394 L) from 2027 for an average age of at least 8 years.
          At 267 cases a year, the wine bottled in 2031 would be too young.
          """,
      )
    expect advice_for("tawny --age 1 --case-litres 4.5")
      == (
        0,
        """
          Promise up to 790 cases a year (3,555 L) from 2027 for an average age of at least 1 year.
          At 791 cases a year, 2nd criadera would need more than its max_transfer.
          """,
      )
    expect advice_for("tawny --age 10")
      == (
        1,
        """
          No cases can be promised from 2027 for an average age of at least 10 years.
          At 1 case a year, the wine bottled in 2027 would be too young.
          """,
      )
  })
}

test "judges the manager's own count" with scenarios {
  (cases, exit_code, verdict) = each(
    (266, 0, "At 266 cases a year, the target is met."),
    (380, 1, "At 380 cases a year, the wine would be too young in the long run."),
    (2000, 1, "At 2,000 cases a year, Solera would have to give more than it holds."),
  )
  with_tool(() => {
    (code, text) = advice_for("tawny --age 8 --cases {cases}")
    expect code == exit_code and text.lines()[2] == verdict
  })
}

test "gives a verdict once, even if she asks about the count that it explains" with scenarios {
  with_tool(() => {
    expect advice_for("tawny --age 8 --cases 267") == (1, advice_for("tawny --age 8").1)
    expect advice_for("tawny --age 10 --cases 1") == advice_for("tawny --age 10")
  })
}

test "doesn't say \"up to\" if a smaller count would miss the target" with scenarios {
  with_tool(() => {
    write_file("a", gap_below_five)
    expect advice_for("a --age 22 --cases 2")
      == (
        0,
        """
          Promise exactly 5 cases a year (45 L) from 2027 for an average age of at least 22 years.
          At 6 cases a year, the wine would be too young in the long run.
          At 4 cases a year, the wine bottled in 2035 would be too young.
          At 2 cases a year, the target is met.
          {upside_down}
          """,
      )

    write_file("b", gap_below_thirteen)
    expect advice_for("b --age 33 --start 2026 --cases 12")
      == (
        1,
        """
          Promise 13 to 14 cases a year (117 to 126 L) from 2026 for an average age of at least 33 years.
          At 15 cases a year, the wine would be too young in the long run.
          At 12 cases a year, the wine bottled in 2031 would be too young.
          {upside_down}
          """,
      )
  })
}

test "doesn't say \"up to\" if only a single case would miss the target" with scenarios {
  with_tool(() => {
    write_file("a", "{header}A,900,80,,1732\nB,900,0,,2026\nC,90,0,,1937")
    expect advice_for("a --age 22 --case-litres 23.5").1 == """
      Promise exactly 2 cases a year (47 L) from 2027 for an average age of at least 22 years.
      At 3 cases a year, the wine would be too young in the long run.
      At 1 case a year, the wine bottled in 2038 would be too young.
      {upside_down}
      """
  })
}

test "a short forecast doesn't hide a later dip" with scenarios {
  with_tool(() => {
    expect advice_for("tawny --age 8 --years 1") == advice_for("tawny --age 8")
  })
}

test "judges 100 years, or all the printed years if there are more" with scenarios {
  (vintage, years, most, reason) = each(
    (1933, 15, 32, "the wine bottled in 2126 would be too young"),  // the 100th bottling
    (1932, 100, 33, "the wine would be too young in the long run"),
    (1932, 101, 32, "the wine bottled in 2127 would be too young"),
    (1900, 15, 33, "the wine would be too young in the long run"),
    (1900, 150, 32, "the wine bottled in 2158 would be too young"),
  )
  with_tool(() => {
    write_file("dip", late_dip(vintage))
    (code, text) = advice_for("dip --age 90 --years {years}")
    expect code == 0 and text.starts_with("Promise up to {most} cases a year")
    expect text.lines()[1..] == ["At {most + 1} cases a year, {reason}."]
  })
}

test "the headline's count is the one that's forecast, and the last that passes" (
  stack: Stack,
  age: Target,
) with scenarios {
  with_tool(() => {
    write_file("tiers", sheet_for(stack))
    command = "tiers --age {age} --start 2027"
    run = run_command(command)
    most = words_in(run.stdout.cut_text(" case").0).last()?.to_int() else 0
    expect run.exit_code == if most > 0 { 0 } else { 1 }
    expect run_command("{command} --cases {most + 1}").exit_code == 1
    if most > 0 {
      own = run_command("{command} --cases {most}")
      expect own.exit_code == 0 and tables_in(own.stdout) == tables_in(run.stdout)
      bottled = tables_in(run.stdout)[1][1..]
        .map(row => row[row.size - 1].to_float() else panic("an age is a number"))
      expect bottled.size == 16 and bottled.all(years => years >= F64(age))
    }
  })
}
