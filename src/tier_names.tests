// These go through `sheet.read`, so that they follow a name all the way from the file's bytes.
import ./sample_sheets { header }
import ./sheet

// The repeat, if any, in a file that has these bytes for its names, from line 2 on.
fn repeat_in_file(names: [List<u8>]) -> Repeat? {
  rows = names.flat_map(name => concat([name, ",9,0,,2020\n"]))
  _ = sheet.read(concat([header, rows]), none) catch sheet.Problem(:repeated(found)) {
    return found
  }

  none
}

fn repeat_among(names: [Str]) -> Repeat? { repeat_in_file(names.map(name => copy name.bytes)) }

test "names are the same, whatever their capitals and the spaces at their ends" {
  again = each("Añada", "AñADA", "añada", " Añada\t", "\"  añada \"", "\u{a0}Añada \u{a0}")
  expect repeat_among(["Añada", "B", again])
    == Repeat { name: "Añada", first_line: 2, second_line: 4 }
}

test "any other difference makes another name" {
  names: List<Str> = [
    "Criadera 1", "Criadera 2", "Criadera  1", "Criadera1", "Criadera", "Añada", "AÑADA", "Anada",
  ]
  expect repeat_among(names) is none
}

test "the first repeat is the one whose second row comes first" {
  expect repeat_among(["A", "B", "b", "a", "B"])
    == Repeat { name: "B", first_line: 3, second_line: 4 }
}

test "a repeat's lines are the file's, even after an empty one" {
  expect repeat_among(["\nA", "C", "C"]) == Repeat { name: "C", first_line: 4, second_line: 5 }
}

fn lines_of_repeat(names: [List<u8>]) -> (Int, Int)? {
  repeat_in_file(names).map(found => (found.first_line, found.second_line))
}

// In Windows-1252, every byte outside ASCII is a letter or a sign, except the no-break space.
fn signs() -> List<u8> {
  List.filled_by(128, at => u8(128 + at)).filter(byte => byte != 0xa0)
}

fn runs_of_spaces() -> List<List<u8>> {
  [[], [0xa0], [0xa0, 0xa0], [0xa0, ' ', 0xa0], [0x0b, 0xa0, '\t']]
}

// Some signs make a UTF-8 character along with the no-break spaces after them.
test "in Windows-1252, no spaces at a name's ends hide a repeat, whatever they're next to" {
  for sign in signs() {
    for first in runs_of_spaces() {
      for second in runs_of_spaces() {
        expect lines_of_repeat([concat(["ros", [sign], first]), concat(["ROS", [sign], second])])
          == (2, 3)
        expect lines_of_repeat([concat([first, [sign], "ros"]), concat([second, [sign], "ROS"])])
          == (2, 3)
      }
    }
  }
}

test "in Windows-1252, each sign and each space inside a name makes another name" {
  spaces = each(runs_of_spaces())
  names = signs().flat_map(sign => [concat(["A", [sign], spaces]), concat([spaces, [sign], "A"])])
  expect lines_of_repeat(names + [concat(["A A"]), concat(["A", [u8(0xa0)], "A"])]) is none
}

test "a last letter isn't taken for a space that has its byte in the other encoding" {
  // à and Š end in A0 in UTF-8, and 85 is … in Windows-1252 but a space in Latin-1.
  names = ["A", "Aà", "Aá", "AÃ", "AŠ", "A†", "àA"].map(name => concat([name]))
  expect lines_of_repeat(names + [concat(["A", [u8(0x85)]])]) is none
}

test "both no-break spaces count in a file that mixes the encodings" {
  expect lines_of_repeat([concat(["Añada\u{a0}"]), concat([[u8(0xa0)], "Añada"])]) == (2, 3)
  expect lines_of_repeat([concat(["A\u{a0}"]), concat(["B", [u8(0xe9)]]), concat(["A"])]) == (2, 4)
}
