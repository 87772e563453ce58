// What the cells of a sheet mean, for the claims in sheet.stet. It calls none of that file's
// readers, so that a slip in one can't change both sides of a claim.
part of sheet

// There's a tier for each row, in the same order.
spec fn is_sheet_of(sheet: Sheet, written: [Cells], chosen_year: Year?) -> Bool {
  sheet.solera.tiers.size == written.size
    and (every at, cells in written {
      is_tier_of(sheet.solera.tiers[at], cells, sheet.opening_year)
    })
    and if chosen_year is some(year) {
      sheet.opening_year == year
    } else {
      holds_vintage(written, sheet.opening_year - 1)
    }
}

spec fn have_own_names(tiers: [Tier]) -> Bool {
  every later in 0..tiers.size {
    every earlier in 0..later { not is_same_name(tiers[earlier].name, tiers[later].name) }
  }
}

// Some tier has wine of this year. Naming it at 0% isn't enough.
spec fn holds_vintage(written: [Cells], year: Int) -> Bool {
  any cells in written { listed(cells.vintages.word_list(), year) > 0 }
}

spec fn is_tier_of(tier: Tier, cells: Cells, opening_year: Int) -> Bool {
  words = cells.vintages.word_list()
  tier.name == cells.tier
    and are_amounts_in(cells, tier.volume, tier.loss, tier.max_transfer)
    and (every word in words {
      year_in(word) is some(year)
        and (share_in(word) == 0 or 0 < opening_year - year < tier.wine.parts.size)
    })
    and tier.wine.whole.value() == 10_000
    and every age, part in tier.wine.parts { part.value() == listed(words, opening_year - age) }
}

// Nothing is rounded, not even the evaporation.
spec fn are_amounts_in(cells: Cells, volume: Litres, loss: Litres, max_transfer: Litres?) -> Bool {
  is_litres_in(cells.litres, volume)
    and hundredths_in(without_percent_sign(cells.evaporation_percent)) is some(evaporation)
    and 10_000 * loss.units == evaporation * volume.units
    and if max_transfer is some(most) {
      is_litres_in(cells.max_transfer, most)
    } else {
      cells.max_transfer == ""
    }
}

spec fn is_litres_in(text: [u8], litres: Litres) -> Bool {
  hundredths_in(text) is some(hundredths) and litres.units == 10_000 * hundredths
}

// The hundredths of a percent that a cell's words give to this vintage.
spec fn listed(words: [List<u8>], year: Int) -> Int {
  words.sum(word => if year_in(word) == year { share_in(word) else 0 } else { 0 })
}

spec fn year_in(word: [u8]) -> Int? { parsed_int(word.cut(':').0) }

spec fn share_in(word: [u8]) -> Int? {
  percent = word.cut(':').1 else return 10_000
  hundredths_in(without_percent_sign(percent))
}

spec fn without_percent_sign(text: [u8]) -> [u8] { text.strip_suffix("%") else text }

spec fn hundredths_in(text: [u8]) -> Int? {
  if text.size > Size.max_items() { return none }  // No real text is that long.
  Hundredths.read(try text.utf8())?.units
}

spec fn is_row_of(row: Row, cells: Cells) -> Bool {
  row.name == cells.tier
    and are_amounts_in(cells, row.volume, row.loss, row.max_transfer)
    and are_vintages_in(cells.vintages.word_list(), row.vintages)
}

// They're just the years that the words give some wine to, and have the same shares.
spec fn are_vintages_in(words: [List<u8>], vintages: [Vintage]) -> Bool {
  (every word in words {
    year_in(word) is some(year)
      and (share_in(word) == 0 or vintages.any(vintage => vintage.year == year))
  })
    and (every vintage in vintages { listed(words, vintage.year) > 0 })
    and every year: Int {
      0 <= total_of(vintages, year) and total_of(vintages, year) == listed(words, year)
    }
}

spec fn total_of(vintages: [Vintage], year: Int) -> Int {
  vintages.sum(vintage => if vintage.year == year { vintage.percent.units } else { 0 })
}

// A word at 0% adds no vintage, and any other adds its own.
proof fn one_more_word(words: [List<u8>], vintages: [Vintage], word: List<u8>, next: Vintage) {
  require are_vintages_in(words, vintages), next.percent >= 0
  require year_in(word) == Int(next.year), share_in(word) == next.percent.units
  claim if next.percent == 0 { are_vintages_in(words + [word], vintages) }
  claim if next.percent > 0 { are_vintages_in(words + [word], vintages + [next]) }
}

proof fn each_year_is_held(rows: [Row], written: [Cells], year: Int) {
  require rows.size == written.size, every at in 0..rows.size { is_row_of(rows[at], written[at]) }
  require rows.flat_map(row => row.vintages.map(vintage => Int(vintage.year))).has(year)
  claim holds_vintage(written, year)
}
