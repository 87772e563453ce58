// The command lines that are refused, and the help that the messages point to.
import server/scenarios { run_command }
import ../main { advice_for, refusal, with_tool }

test "refuses a missing or bad --age, --years, --cases or --case-litres" with scenarios {
  with_tool(() => {
    expect run_command("tawny") == refusal("--age is needed (see --help)")
    expect run_command("tawny --age -1") == refusal("--age: can't be negative (see --help)")
    expect run_command("tawny --age 8.001").exit_code == 2
    expect run_command("tawny --age 8 --years 0")
      == refusal("--years: has to be at least 1 (see --help)")
    expect run_command("tawny --age 8 --cases 0")
      == refusal("--cases: has to be at least 1 (see --help)")
    expect run_command("tawny --age 8 --cases {Int.max_value()}")
      == refusal("--cases is more than any tier can hold (see --help)")
    expect run_command("tawny --age 8 --case-litres 0")
      == refusal("--case-litres: has to be above 0, and at most 1000000000 (see --help)")
  })
}

test "refuses more than 200 years, before it reads the sheet" with scenarios {
  years = each("201", "2040", "99999999999999999999")
  with_tool(() => {
    for file in ["tawny", "missing"] {
      expect run_command("{file} --age 8 --years {years}") == refusal(
        "--years: has to be from 1 to 200, as it's a number of years and not a year (see --help)"
      )
    }
  })
}

test "takes 200 years, as the help says" with scenarios {
  with_tool(() => {
    expect run_command("--help").stdout.contains("how many years to print, from 1 to 200")
    run = run_command("tawny --age 8 --years 200 --cases 500")
    expect run.exit_code == 1 and run.stdout == """
      Promise up to 266 cases a year (2,394 L) from 2027 for an average age of at least 8 years.
      At 267 cases a year, the wine bottled in 2031 would be too young.
      At 500 cases a year, 2nd criadera would need more than its max_transfer.

      """
  })
}

test "--from runs from the opening year to 50 years after it" with scenarios {
  with_tool(() => {
    for year in ["2026", "2078", "30", "-1", "99999999999999999999", "soon", "''"] {
      expect run_command("tawny --age 8 --from {year}")
        == refusal("--from has to be a year from 2027 to 2077, or earliest")
    }

    expect run_command("tawny --age 8 --start 2030 --from 2029")
      == refusal("--from has to be a year from 2030 to 2080, or earliest")
    expect advice_for("tawny --age 8 --start 2030 --from 2080").1.contains(" from 2080 for ")
  })
}

test "refuses an order outside the allowed years" with scenarios {
  with_tool(() => {
    for word in ["2026:10", "2078:10", "27:10", "99999999999999999999:10", ":10"] {
      expect run_command("tawny --age 8 --orders '2029:10 {word}'")
        == refusal("--orders: \"{word}\" has to be for a year from 2027 to 2077")
    }
  })
}

test "refuses an empty or malformed list of orders" with scenarios {
  form = "a year and a whole number of cases, at least 1, such as 2027:150"
  with_tool(() => {
    for list in ["''", "'  '", "2027:1 --orders ''"] {
      expect run_command("tawny --age 8 --orders {list}")
        == refusal("--orders is empty, but needs {form}")
    }

    for word in ["2027", "2027:", "2027:0", "2027:-5", "2027:1.5", "2027:1:2", "2027:1,2028:1"] {
      expect run_command("tawny --age 8 --orders '2027:9 {word}'")
        == refusal("--orders: \"{word}\" has to be {form}")
    }
  })
}

test "a year's orders can reach a billion litres, and not pass it" with scenarios {
  command = "tawny --age 8 --case-litres 10 --orders"
  with_tool(() => {
    expect run_command("{command} '2028:99999999 2029:100000000 2028:1'").exit_code == 1
    for list in [
      "2028:100000001",
      "2028:100000000 2028:1",
      "2028:1 2028:{Int.max_value()}",
      "2028:99999999999999999999",
    ] {
      expect run_command("{command} '{list}'")
        == refusal("--orders: over a billion litres are ordered in 2028")
    }
  })
}

test "refuses a pallet that isn't a whole number from 1 to 10,000" with scenarios {
  with_tool(() => {
    for size in ["0", "-1", "10001"] {
      expect run_command("tawny --age 8 --pallet {size}")
        == refusal("--pallet: has to be from 1 to 10,000 (see --help)")
    }

    for size in ["1.5", "1,000", "many", "99999999999999999999", "''", ""] {
      run = run_command("tawny --age 8 --pallet {size}")
      expect run.exit_code == 2 and run.stdout == "" and run.stderr.contains("--pallet")
    }
  })
}

test "the help explains --from and --orders, and how --start differs" with scenarios {
  with_tool(() => {
    help = run_command("--help").stdout
    for words in ["--from YEAR", "--from earliest", "--orders LIST", "no topping up before it"] {
      expect help.contains(words)
    }
  })
}

test "the help explains --pallet" with scenarios {
  with_tool(() => {
    help = run_command("--help").stdout
    expect help.contains("--pallet N") and help.contains("rounded down to whole pallets")
  })
}
