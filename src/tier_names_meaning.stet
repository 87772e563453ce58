// When two names are the same, for the claims in tier_names.stet. It uses none of that file's
// functions or constants, so that a slip in one can't change both sides of a claim.
part of tier_names

// Spaces at the ends don't count, and nor do capitals from A to Z, in UTF-8 or in Windows-1252.
pub spec fn is_same_name(one: Str, other: Str) -> Bool {
  utf8_key_meaning(one) == utf8_key_meaning(other)
    or windows_key_meaning(one) == windows_key_meaning(other)
}

// U+10FEA0 is the escaped byte A0.
spec fn utf8_key_meaning(name: Str) -> Text {
  unicode.trim(name.replace("\u{10fea0}", "\u{a0}")).lower_ascii()
}

spec fn windows_key_meaning(name: Str) -> [u8] {
  without_end_spaces(system.raw_name_bytes(name)).lower_ascii()
}

spec fn without_end_spaces(bytes: [u8]) -> [u8] {
  decreases bytes.size

  if bytes.size == 0 { return bytes }
  if is_windows_space(bytes[0]) { return without_end_spaces(bytes[1..]) }
  if is_windows_space(bytes[bytes.size - 1]) { return without_end_spaces(bytes[..bytes.size - 1]) }
  bytes
}

spec fn is_windows_space(byte: u8) -> Bool { byte is 9..=13 | 32 | 160 }

spec fn has_no_repeat(written: [Cells]) -> Bool {
  every later in 0..written.size {
    every earlier in 0..later { not is_same_name(written[earlier].tier, written[later].tier) }
  }
}

// The two rows do share that name, and no row before the second repeats one.
pub spec fn is_first_repeat(found: Repeat, written: [Cells]) -> Bool {
  any later in 0..written.size {
    has_no_repeat(written[..later])
      and written[later].line == found.second_line
      and any earlier in 0..later {
        written[earlier].line == found.first_line
          and written[earlier].tier == found.name
          and is_same_name(written[earlier].tier, written[later].tier)
      }
  }
}
