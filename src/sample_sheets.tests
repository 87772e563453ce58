// The text of the sheets that several tests read.
pub const header = "tier,litres,evaporation_percent,max_transfer,vintages\n"

// The README's example.
pub const tawny: Str = embed "../examples/cape-tawny.csv"

// The example, with its rows oldest first.
pub fn tawny_reversed() -> Text { "{header}{tawny.lines()[1..].reversed().join("\n")}\n" }

// Two tiers that are half replaced each year, so the figures can be checked by hand.
pub const halves = "{header}Young,180,0,,2026\nOld,180,5,,2024\n"

// Nothing evaporates, so while it rests its wine gains exactly a year each year.
pub const sealed_tank = "{header}Tank,900,0,,2026"

// The keg is too small to make up what evaporates from the vat.
pub const small_keg = "{header}Keg,10,0,,2026\nVat,900,2,,2020"

// A loses its old wine quickly, so a middling draw doesn't move enough of it into B before B's
// young wine is bottled. At --age 22, only 1, 2 and 5 cases are old enough.
pub const gap_below_five = "{header}A,900,80,,1727\nB,900,0,,2026\nC,90,0,,1927\n"

// The same kind of gap. At --age 33 --start 2026, only 1 to 7 cases, 13 and 14 are old enough.
pub const gap_below_thirteen = "{header}A,9000,80,,1726\nB,4500,0,,2006\nC,180,10,,1826"

// At 33 cases a year these settle above 90 years, but only after a long, slow dip below it. The
// older the wine that C starts with, the later that comes.
pub fn late_dip(vintage: Int) -> Text {
  "{header}A,9000,0,,2026\nB,9000,0,,1926\nC,9000,0,,{vintage}"
}
