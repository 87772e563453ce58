// A tier's name, from the file's bytes to what's compared and what's printed.
//
// A spreadsheet may save a file as UTF-8 or as Windows-1252, and the file doesn't say which. So
// `escape` keeps all that's valid UTF-8, and gives each other byte a character of its own, such as
// U+10FEA0 for the byte A0. That loses nothing, so names that differ in the file still differ. A
// figure is always in ASCII, so no figure changes.
//
// A name stays escaped in its Cells and its Tier, and in the message that refuses a repeat.
// `unescape` gives its bytes back.
//
// Some Windows-1252 is valid UTF-8 by chance, so a name has a key for each encoding. Two names are
// the same if either pair of keys is.
part tier_names_meaning

import system
import unicode
import ./sheet_cells { Cells }

// In Windows-1252, the no-break space is the byte A0.
const windows_spaces: List<u8> = ['\t', '\n', 0x0b, 0x0c, '\r', ' ', 0xa0]
const escaped_no_break_space = escape([0xa0])

pub fn escape(file: [u8]) -> Text { system.decode_file_name(file) }

fn unescape(name: Str) -> List<u8> { system.raw_name_bytes(name) }

// The name to print, with U+FFFD for any bytes that weren't UTF-8.
pub fn label(name: Str) -> Text { unescape(name).utf8_lossy() }

// The name is as it was written on the first of the two lines.
pub data Repeat { name: Text, first_line: Int, second_line: Int }

// Finds the first row that has the name of an earlier one, in either encoding.
pub fn first_repeat(written: [Cells]) -> Repeat? {
  claim if result is some(found) { is_first_repeat(found, written) } else { has_no_repeat(written) }

  var in_utf8 = Map<Text, Size>(), in_windows = Map<List<u8>, Size>()
  for at, cells in written {
    // Each map has just the names so far, each with the only row that has it.
    invariant every i in 0..at { in_utf8.get(utf8_key_meaning(written[i].tier)) == i }
    invariant every name, i in in_utf8 { i < at and utf8_key_meaning(written[i].tier) == name }
    invariant every i in 0..at { in_windows.get(windows_key_meaning(written[i].tier)) == i }
    invariant every name, i in in_windows {
      i < at and windows_key_meaning(written[i].tier) == name
    }

    as_utf8 = utf8_key(cells.tier)
    as_windows = windows_key(cells.tier)
    if (in_utf8.get(as_utf8) else in_windows.get(as_windows)) is some(first) {
      earlier = written[first]
      return Repeat { name: earlier.tier, first_line: earlier.line, second_line: cells.line }
    }

    in_utf8[as_utf8] = at
    in_windows[as_windows] = at
  }

  none
}

// A cell has only lost its ASCII spaces, and a pasted name can end in a no-break one, even from a
// file in the other encoding.
fn utf8_key(name: Str) -> Text {
  claim result == utf8_key_meaning(name)

  unicode.trim(name.replace(escaped_no_break_space, "\u{a0}")).lower_ascii()
}

fn windows_key(name: Str) -> List<u8> {
  claim result == windows_key_meaning(name)

  bytes = unescape(name)
  var from = 0, to = bytes.size
  while from < to {
    invariant without_end_spaces(bytes[from..to]) == without_end_spaces(bytes)

    if windows_spaces.has(bytes[from]) {
      from += 1
    } else if windows_spaces.has(bytes[to - 1]) {
      to -= 1
    } else {
      break
    }
  }

  bytes[from..to].lower_ascii()
}
