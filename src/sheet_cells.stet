// Splits the manager's CSV into the five cells of each tier, without reading what they say.
import csv

// Every column is required, so that a misspelled heading can't drop a limit unnoticed.
pub type Column = tier | litres | evaporation_percent | max_transfer | vintages

// A tier's row as it was written, apart from the spaces around each cell.
pub data Cells {
  line: Int,
  tier: Text,
  litres: Text,
  evaporation_percent: Text,
  max_transfer: Text,
  vintages: Text,
}

pub type Problem = no_single_column(Column) | split_row(line: Int) | wrong_cell_count(line: Int)

pub Problem is Shown {
  fn text(self) -> Text {
    match self {
      :no_single_column(column) => "there has to be exactly one column called {column.name}"
      :split_row(line) =>
        "line {line}: each row has to be on one line, so check its quotation marks"
      :wrong_cell_count(line) => "line {line}: the row has to have a cell for each heading"
    }
  }
}

// csv's named reader would refuse some empty rows, and two other columns that share a heading.
pub fn read_cells(text: Str) -> List<Cells> {
  var reader = csv.reader(text, ',')
  if not next_filled_row(edit reader) { return [] }
  headings = reader.row.map(heading => heading.trim().lower_ascii())
  positions = Column.all.map(column => position(column, headings))

  var rows = List<Cells>()
  while next_filled_row(edit reader) {
    if reader.row.size != headings.size { fail Problem.wrong_cell_count(reader.line) }
    cells: List<Text> = positions.map(at => reader.row[at].trim())
    rows.push(Cells {
      line: reader.line,
      tier: cells[Int(Column.tier)],
      litres: cells[Int(Column.litres)],
      evaporation_percent: cells[Int(Column.evaporation_percent)],
      max_transfer: cells[Int(Column.max_transfer)],
      vintages: cells[Int(Column.vintages)],
    })
  }

  rows
}

// A spreadsheet often saves its empty rows as commas.
fn next_filled_row(edit reader: csv.Reader) -> Bool {
  while next_row(edit reader) {
    if not reader.row.all(cell => cell.is_blank()) { return true }
  }

  false
}

// CSV lets a quoted cell run over several lines, so a stray quote would swallow the rows below it.
fn next_row(edit reader: csv.Reader) -> Bool {
  has_row = reader.next() catch e {
    // The reader only notices such a quote further down, or at the end of the file.
    is_split = e.line > reader.line or e.kind == :unclosed_quote
    if is_split { fail Problem.split_row(reader.line) }
    fail e
  }

  if has_row and reader.row.any(cell => cell.has('\n') or cell.has('\r')) {
    fail Problem.split_row(reader.line)
  }

  has_row
}

fn position(column: Column, headings: [Text]) -> Size {
  at = headings.find(column.name) else fail Problem.no_single_column(column)
  if headings[at + 1..].has(column.name) { fail Problem.no_single_column(column) }
  at
}
