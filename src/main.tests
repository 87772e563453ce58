// The helpers for the tests in end_to_end/, which run the real main on a simulated machine. That
// folder has a file for each subject.
import server/scenarios { CommandResult, run_command }
import ./sample_sheets { tawny }

// Runs the scene on a machine that has the example in the file "tawny".
pub fn with_tool(scene: fn()) {
  scenarios.run(main, autostart: false, files: [("tawny", tawny)], scene)
}

pub const upside_down = "Check the order of the rows: the youngest tier goes first, but the first tier's wine is older than the last's."

// The exit code, and the lines before the first blank one.
pub fn advice_for(arguments: Str) -> (Int, Text) {
  run = run_command(arguments)
  (run.exit_code, run.stdout.cut_text("\n\n").0.trim())
}

pub fn refusal(message: Str) -> CommandResult {
  CommandResult { exit_code: 2, stderr: "solera: {message}\n" }
}

// The rows of each table, split into words, without the title.
pub fn tables_in(output: Str) -> List<List<List<Text>>> {
  sections = output.trim().split_text("\n\n").list()
  sections[1..].map(section => section.lines()[1..].map(line => words_in(line)))
}

pub fn words_in(line: Str) -> List<Text> { line.words().map(word => copy word) }

const outputs = embed "end_to_end/outputs/"

// A run that prints exactly this file of end_to_end/outputs, and nothing on standard error.
pub fn whole_output(file: Str, exit_code: Int) -> CommandResult {
  saved = outputs.first_where(((name, _)) => name == file) else panic("there's no such output")
  CommandResult { exit_code, stdout: saved.1.utf8() else panic("an output is UTF-8") }
}

// The lines before the first blank one.
pub fn advice_in(run: CommandResult) -> List<Text> {
  run.stdout.cut_text("\n\n").0.lines().map(line => copy line)
}

// The year and the cases in each row of the table of years that differ.
pub fn odd_years_in(run: CommandResult) -> List<Text> {
  tables_in(run.stdout)[1][1..].map(row => "{row[0]}:{row[1]}")
}
