// The examples in README.md run as they're shown.
import server/scenarios { CommandResult, run_command }
import ../main { advice_for, with_tool }
import ../sample_sheets { tawny }

const readme: Str = embed "../../README.md"

data Example { arguments: Text, shown: Text }

// An example is a command, and the indented or empty lines below it.
fn examples() -> List<Example> {
  readme.split_text("    $ tmp/main examples/cape-tawny.csv ").list()[1..].map(text => {
    lines = text.lines()
    end = lines[1..].find_where(line => not line.is_empty() and not line.starts_with("    "))
      else panic("some text follows each example")
    shown = lines[1..end + 1].map(line => line.trim_prefix("    ")).join("\n")
    Example { arguments: "tawny {lines[0]}", shown: shown.trim() }
  })
}

test "the README shows the example's sheet, and all that its first command prints" with scenarios {
  expect readme.contains(tawny.lines().map(line => "    {line}\n").join(""))
  first = examples()[0]
  with_tool(() => {
    expect run_command(first.arguments) == CommandResult { stdout: "{first.shown}\n" }
  })
}

test "the README's other examples show all of the advice" with scenarios {
  example = each(examples()[1..])
  with_tool(() => { expect advice_for(example.arguments) == (0, example.shown) })
}
