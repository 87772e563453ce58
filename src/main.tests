// These tests run the real main on a simulated machine.
import server/scenarios { CommandResult, run_command }

const tawny: Str = embed "../examples/cape-tawny.csv"
const header = "tier,litres,evaporation_percent,max_transfer,vintages\n"

fn with_tool(scene: fn()) {
  scenarios.run(main, autostart: false, files: [("tawny", tawny)], scene)
}

// The exit code, and the lines before the first blank one.
fn advice_for(arguments: Str) -> (Int, Text) {
  run = run_command(arguments)
  (run.exit_code, run.stdout.cut_text("\n\n").0.trim())
}

test "says how much can be promised, and why no more" with scenarios {
  with_tool(() => {
    expect advice_for("tawny --age 8")
      == (
        0,
        """
          Promise up to 266 cases a year (2,394 L) for an average age of at least 8 years.
          At 267 cases a year, the wine bottled in 2031 would be too young.
          """,
      )
    expect advice_for("tawny --age 1 --case-litres 4.5")
      == (
        0,
        """
          Promise up to 790 cases a year (3,555 L) for an average age of at least 1 year.
          At 791 cases a year, 2nd criadera would need more than its max_transfer.
          """,
      )
    expect advice_for("tawny --age 10")
      == (
        1,
        """
          No cases can be promised for an average age of at least 10 years.
          At 1 case a year, the wine bottled in 2027 would be too young.
          """,
      )
  })
}

test "judges the manager's own count" with scenarios {
  (cases, exit_code, verdict) = each(
    (266, 0, "At 266 cases a year, the target is met."),
    (380, 1, "At 380 cases a year, the wine would be too young in the long run."),
    (2000, 1, "At 2,000 cases a year, Solera would have to give more than it holds."),
  )
  with_tool(() => {
    (code, text) = advice_for("tawny --age 8 --cases {cases}")
    expect code == exit_code and text.lines()[2] == verdict
  })
}

fn refusal(message: Str) -> CommandResult {
  CommandResult { exit_code: 2, stderr: "solera: {message}\n" }
}

test "refuses bad input" with scenarios {
  with_tool(() => {
    expect run_command("x --age 8") == refusal(`"x": no such file or folder`)
    expect run_command("tawny") == refusal("--age is needed (see --help)")
    expect run_command("tawny --age -1") == refusal("--age: can't be negative (see --help)")
    expect run_command("tawny --age 8 --cases {Int.max_value()}")
      == refusal("--cases is more than any tier can hold (see --help)")
    expect run_command("- --age 8", input: header) == refusal("there are no tiers")
    expect run_command("- --age 8", input: "{header}A,9,2,,2020:99")
      == refusal("line 2: the vintages' percentages have to add up to exactly 100")
  })
}
