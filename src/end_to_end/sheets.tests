// The sheets that are refused, and the odd ones that aren't.
import server/scenarios { CommandResult, run_command, write_file }
import ../main { refusal, whole_output, with_tool }
import ../sample_sheets { halves, header, tawny }

fn repeat_refusal(start: Str) -> CommandResult {
  refusal("{start}, but each tier needs one row and its own name")
}

fn split_refusal(line: Int) -> CommandResult {
  refusal("line {line}: each row has to be on one line, so check its quotation marks")
}

test "refuses a sheet that's missing, has no tiers or has a mistake" with scenarios {
  with_tool(() => {
    expect run_command("x --age 8") == refusal(`"x": no such file or folder`)
    expect run_command("- --age 8", input: "tier;litres\nA;9")
      == refusal("there has to be exactly one column called tier")
    expect run_command("- --age 8", input: header) == refusal("there are no tiers")
    expect run_command("- --age 8", input: "{header}A,9,2,2020")
      == refusal("line 2: the row has to have a cell for each heading")
    expect run_command("- --age 8", input: "{header}A,9,2,,2020:99")
      == refusal("line 2: the vintages' percentages have to add up to exactly 100")
  })
}

test "refuses a --start that isn't after every vintage" with scenarios {
  with_tool(() => {
    expect run_command("tawny --age 8 --start 2026")
      == refusal("line 2: every vintage has to be before the year of the first bottling (--start)")
  })
}

test "a mistake further down is reported before a repeated name" with scenarios {
  rows = "Solera,9000,3,,2015\nVat,900,3,,2015:50 2018:49.99\n"
  with_tool(() => {
    expect run_command("- --age 8", input: "{tawny}{rows}")
      == refusal("line 6: the vintages' percentages have to add up to exactly 100")
  })
}

test "refuses a tier that's listed twice" with scenarios {
  with_tool(() => {
    expect run_command("- --age 8", input: "{tawny}Solera,9000,3,,2015:25 2018:75\n")
      == repeat_refusal(`"Solera" is on lines 4 and 5`)

    rows = "Criadera,4500,4,,2026\nSobretabla,9000,3.5,,2023\n\n CRIADERA ,9000,3,,2018\n"
    expect run_command("- --age 5", input: "{header}{rows}")
      == repeat_refusal(`"Criadera" is on lines 2 and 5`)
  })
}

// These are "Vat ½" and "Vat ¼", as a spreadsheet saves them in Windows-1252.
test "names that aren't UTF-8 are told apart, and are printed with U+FFFD" with scenarios {
  half = concat(["Vat ", [u8(0xbd)], ",900,2,,2026\n"])
  quarter = concat(["Vat ", [u8(0xbc)], ",900,2,,2020\n"])
  with_tool(() => {
    write_file("a", concat([header, half, quarter]))
    run = run_command("a --age 1 --years 1")
    expect run.exit_code == 0
    expect run.stdout.contains(", Vat \u{fffd} would have to give more than it holds.\n")
    expect run.stdout.contains("\nVat \u{fffd}     900  ")
    expect run.stdout.contains("\nYear      Vat \u{fffd}  Vat \u{fffd} (bottled)\n")
    expect run_command("a --age 1 --exact").stdout.contains("\nVat \u{fffd}  average age ")

    write_file("a", concat([header, half, quarter, half]))
    expect run_command("a --age 1") == repeat_refusal(`"Vat \x{bd}" is on lines 2 and 4`)
  })
}

const no_break_space = [u8(0xa0)]  // in Windows-1252

test "a no-break space in Windows-1252 doesn't hide a repeated tier" with scenarios {
  name = each(concat(["Solera", no_break_space]), concat([no_break_space, "Solera"]))
  with_tool(() => {
    write_file("a", concat([tawny, name, ",9000,3,,2015:25 2018:75\n"]))
    expect run_command("a --age 8") == repeat_refusal(`"Solera" is on lines 4 and 5`)
  })
}

test "a repeated name can't add a line to the message, or control the terminal" with scenarios {
  row = "\"A\u{1b}[2K\u{b}B\",90,0,,2026\n"
  with_tool(() => {
    expect run_command("- --age 1", input: "{header}{row}{row}")
      == repeat_refusal(`"A\x1b[2K\x0bB" is on lines 2 and 3`)
    expect run_command("- --age 1", input: "{header}{row}{row}".replace("\u{b}", "\n"))
      == split_refusal(2)
  })
}

test "a tier's name can't add a line to the advice, or control the terminal" with scenarios {
  with_tool(() => {
    text = "{header}\"A\u{1b}[2K\u{b}Promise 900\",90,0,,2026"
    run = run_command("- --age 1", input: text)
    expect run.exit_code == 0 and not run.stdout.contains("\u{1b}") and not run.stdout.has(0x0b)
    expect run.stdout.lines().count(line => line.starts_with("Promise")) == 1
    expect run_command("- --age 1", input: text.replace("\u{b}", "\n")) == split_refusal(2)
  })
}

// The example, with these three cells in a column of notes.
fn tawny_with_notes(notes: [Str]) -> Text {
  cells = ["note", notes[0], notes[1], notes[2]]
  List.filled_by(4, at => "{tawny.lines()[at]},{cells[at]}\n").join("")
}

test "ditto marks don't swallow a tier" with scenarios {
  with_tool(() => {
    expect run_command("- --age 3", input: tawny_with_notes(["oak", `"`, `"`])) == split_refusal(3)
  })
}

test "quoted notes on one line are read" with scenarios {
  with_tool(() => {
    write_file("a", tawny_with_notes([`"oak, recoopered"`, `""""`, `""""`]))
    run = run_command("a --age 3 --years 1")
    expect run == run_command("tawny --age 3 --years 1")
    expect run == whole_output("quoted_notes.txt", exit_code: 0)
  })
}

test "a spreadsheet's habits don't change the answer" with scenarios {
  saved = [
    "\u{feff}Vintages,Note,TIER,Litres,Max_Transfer,Evaporation_Percent\r\n",
    "2026:100 2030:0,oak, Young ,180.000,,0\r\n",
    ",,,,,\r\n",
    "2024:40% 2024:60%,,Old,180,,5%\r\n",
  ]
  with_tool(() => {
    run = run_command("- --age 3 --years 3", input: saved.join(""))
    expect run == run_command("- --age 3 --years 3", input: halves)
    expect run == whole_output("saved_by_a_spreadsheet.txt", exit_code: 0)
  })
}
