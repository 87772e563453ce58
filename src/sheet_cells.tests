// These go through `sheet.read`, so that they also check what becomes of the cells.
import ./sample_sheets { header }
import ./sheet

test "takes what a spreadsheet saves" {
  text = "\u{feff}Vintages, Tier,Litres,Evaporation_Percent,Max_Transfer,Note\r\n2020, A ,9,0,,oak\r\n,,,,,\r\n"
  expect sheet.read(text, none).solera.tiers.map(tier => tier.name) == ["A"]
}

test "ignores any empty row, and other columns even if they share a heading" {
  empty = each("", " ", ",,", ",,,,,,", ",,,,,,,,,")
  text = "{empty}\nNote,Note,{header}{empty}\noak,new,A,9,0,,2020\n{empty}\n"
  expect sheet.read(text, none).solera.tiers.map(tier => tier.name) == ["A"]
  expect sheet.read("{text},,B,x,0,,2020", none) fails sheet.Problem(:on_line(6, :bad_litres))
}

test "refuses a column that's missing, or is there twice" {
  misspelled = header.replace("max_transfer", "max_transfr")
  expect sheet.read("{misspelled}A,9,2,1,2020", none) fails Problem(
    :no_single_column(:max_transfer)
  )
  expect sheet.read("Litres,{header}5,A,9,2,,2020", none) fails Problem(:no_single_column(:litres))
}

test "refuses a row whose cells could have slipped a column" {
  row = each("A,9,2,2020", "A,9,000,2,,2020", "A,9,2,5,,2020")
  expect sheet.read("{header}{row}", none) fails Problem(:wrong_cell_count(2))
}

// What someone might type in a column of notes, with no thought for CSV's quoting.
table Note | typed: Str {
  blank    | ""
  plain    | "oak"
  quoted   | `"oak, new"`
  ditto    | `"`
  opening  | `"oak`
  closing  | `oak"`
}

table LineEnd | typed: Str {
  lf          | "\n"
  crlf        | "\r\n"
  cr          | "\r"
}

data NotedLine { first: Note, is_tier: Bool, last: Note, end: LineEnd }
type NotedLines = List<NotedLine> where it.size <= 4

test "every line that lists a tier is a tier, if the sheet is accepted" (
  heading: Note,
  lines: NotedLines,
) {
  var text = "note,{header.trim()},{heading.typed}\n", names = List<Text>()
  for at, line in lines {
    cells = if line.is_tier { "T{at},9,0,,2020" } else { ",,,," }
    text.add("{line.first.typed},{cells},{line.last.typed}{line.end.typed}")
    if line.is_tier { names.push("T{at}") }
  }

  accepted = sheet.read("{text},Last,9,0,,2020,\n", none) catch _ { return }
  expect accepted.solera.tiers.map(tier => tier.name) == names + ["Last"]
}

test "a line break is refused in any cell, on the line where its row begins" {
  var rows: List<List<Text>> = [
    ["", "", "", "", "", ""],
    ["tier", "litres", "evaporation_percent", "max_transfer", "vintages", "note"],
    ["A", "9", "0", "", "2020", "oak"],
    ["", "", "", "", "", ""],
    ["B", "9", "0", "5", "2019:50 2020:50", ""],
  ]
  row = each(0..5)
  column = each(0..6)
  end = each(LineEnd.all).typed
  cell = copy rows[row][column]
  rows[row][column] = each("\"{end}{cell}\"", "\"{cell}{end}\"", "\"{cell}{end}x\"")

  _ = sheet.read(rows.map(cells => cells.join(",")).join("\n"), none) catch e {
    expect "{e}" == "line {row + 1}: each row has to be on one line, so check its quotation marks"
    return
  }

  panic("the sheet was accepted")
}

test "a stray quote is refused on its own row, whatever follows it" {
  below = each("", "B,9,0,,2020\n", "\"B\",9,0,,2020\n", "B\",9,0,,2020\n", "B\"\n")
  expect sheet.read("{header}A,9,0,,\"2020\n{below}", none) fails Problem(:split_row(2))
}

test "a misplaced quote within one line keeps its own message" {
  expect sheet.read("{header}A\",9,0,,2020\n", none) fails csv.ParseError {
    line: 2,
    kind: :bare_quote,
  }

  expect sheet.read("{header}\"A\"x,9,0,,2020\n", none) fails csv.ParseError {
    line: 2,
    kind: :text_after_quote,
  }
}
