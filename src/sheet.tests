import random
import ./cellar_model { two_places }
import ./sample_sheets { header }

test "reads tiers, and starts in the year after the newest vintage" {
  sheet = read("{header}Young,225.55,3.33,80.5,2026\nOld,900,2%,,2017:25 2021:75%\n", none)
  [young, aged] = sheet.solera.tiers else panic("there are two tiers")
  expect sheet.opening_year == 2027
  expect young.name == "Young" and young.volume == 225.55 and young.max_transfer == 80.5
  expect young.loss == 7.510815
  expect aged.loss == 18 and aged.max_transfer is none
  expect young.wine.average_age().exact_text() == "1"
  expect aged.wine.average_age().exact_text() == "7"
}

test "a later start finds older wine, and one that's too early is refused" {
  text = "{header}A,900,2,,2020\nB,900,2,,2026"
  expect read(text, 2030).solera.tiers[0].wine.average_age().exact_text() == "10"
  expect read(text, 2026) fails Problem(:on_line(3, :vintage_too_new))
  expect read(text, 1000) fails Problem(:on_line(2, :vintage_too_new))
}

test "trailing zeros don't count as decimals" {
  expect read("{header}A,10.000,0,,2020", none).solera.tiers[0].volume == 10
}

test "a vintage that's named twice counts twice" {
  wine = read("{header}A,9,0,,2020:30 2018:50 2020:20", none).solera.tiers[0].wine
  expect wine.share(1).exact_text() == "1/2"
}

fn mistake_in(row: Str) -> Mistake? {
  _ = read("{header}{row}", none) catch Problem(:on_line(2, mistake)) { return mistake }
  none
}

test "refuses a bad volume" {
  litres = each("", "0", "-1", "1.001", "1000000000.01", "99999999999999999", "\"1,000\"")
  expect mistake_in("A,{litres},2,,2020") == :bad_litres
}

test "refuses other bad cells" {
  expect mistake_in(",9,2,,2020") == :no_name
  for cell in ["", "-1", "100", "2.125"] {
    expect mistake_in("A,9,{cell},,2020") == :bad_evaporation
  }

  for cell in ["-1", "lots"] { expect mistake_in("A,9,2,{cell},2020") == :bad_max_transfer }
  for cell in ["", "19", "2020:", "2019:-5 2020:105", "19:0 2020"] {
    expect mistake_in("A,9,2,,{cell}") == :bad_vintages
  }

  for cell in ["2019 2020", "2019:50 2020:49.99", "2020:0"] {
    expect mistake_in("A,9,2,,{cell}") == :not_whole
  }
}

test "refuses a sheet with no tiers" {
  expect read(each("", header), none) fails Problem(:no_tiers)
}

test "any other mistake is reported before a repeat" {
  expect mistake_in(",9,0,,2020\n,9,0,,2020") == :no_name
  expect read("{header}A,9,0,,2020\nA,9,0,,2020\nB,9,0,,2020:1", none) fails Problem(
    :on_line(4, :not_whole)
  )
}

// A tier with any figures that are allowed. Its litres and percentages are in hundredths.
data AnyTier { volume: AnyVolume, evaporation: AnyEvaporation, limit: AnyLimit?, mix: AnyMix }

type AnyVolume = Int where 1 <= it <= 100_000_000_000
type AnyLimit = Int where 0 <= it <= 100_000_000_000
type AnyEvaporation = Int where 0 <= it <= 9_999
type AnyTiers = List<AnyTier> where 1 <= it.size <= 4

// The last vintage has what the others leave. There are few years, so that some are named twice.
data AnyMix { shares: SomeShares, last: RecentYear }

type RecentYear = Int where 2018 <= it <= 2026
type Share = Int where 0 <= it <= 3_333
type SomeShares = List<(RecentYear, Share)> where it.size <= 3

fn AnyMix.list(self) -> List<(Int, Int)> {
  var all = @shares.map(((year, share)) => (Int(year), Int(share)))
  all.push((@last, 10_000 - all.sum(((_, share)) => share)))
  all
}

// How the file was saved.
data Style { column_order: u64, has_percent_signs: Bool, has_spaces: Bool, has_quotes: Bool }

fn Style.line(self, take cells: List<Text>) -> Text {
  var rng = random.new(@column_order)
  rng.shuffle(edit cells)
  if @has_spaces { cells = cells.map(cell => " {cell} ") }
  if @has_quotes { cells = cells.map(cell => "\"{cell}\"") }
  "{cells.join(",")}\n"
}

test "reads back any tiers that are allowed" (tiers: AnyTiers, style: Style) {
  sign = if style.has_percent_signs { "%" } else { "" }
  var text =
    style.line(["Tier", "LITRES", "evaporation_percent", "max_transfer", "vintages", "note"])
  for at, tier in tiers {
    mix = tier.mix.list().map(((year, share)) => "{year}:{two_places(share)}{sign}").join(" ")
    limit = tier.limit.map(litres => two_places(litres)) else ""
    evaporation = "{two_places(tier.evaporation)}{sign}"
    text.add(style.line(["No. {at}", two_places(tier.volume), evaporation, limit, mix, "7"]))
  }

  sheet = read(text, none)
  held = tiers.flat_map(tier => tier.mix.list().filter(((_, share)) => share > 0))
  expect held.map(((year, _)) => year).max() == sheet.opening_year - 1
  expect sheet.solera.tiers.size == tiers.size
  for at, found in sheet.solera.tiers {
    tier = tiers[at]
    expect found.name == "No. {at}" and found.volume.units == tier.volume * 10_000
    expect found.loss.units == tier.volume * tier.evaporation
    expect found.max_transfer?.units == tier.limit.map(litres => litres * 10_000)
    expect found.wine.whole == natural(10_000)
    for age, part in found.wine.parts {
      listed_shares = tier.mix.list().filter(((year, _)) => year == sheet.opening_year - age)
      expect part == natural(listed_shares.sum(((_, share)) => share))
    }
  }
}

// The sheet, or else the message that refuses it.
fn outcome(mixes: [List<(Int, Int)>], opening_year: Year?) -> (Sheet?, Text) {
  var text: Text = header
  for at, mix in mixes {
    text.add("T{at},9,0,,{mix.map(((year, share)) => "{year}:{two_places(share)}").join(" ")}\n")
  }

  sheet = read(text, opening_year) catch e { return (none, "{e}") }
  (sheet, "")
}

type SomeYears = List<Year> where it.size <= 3
type NearbyYear = Int where 2016 <= it <= 2029

test "the same wine is the same sheet, however it's listed" (
  tiers: AnyTiers,
  absent: SomeYears,
  order: u64,
  chosen_year: NearbyYear?,
) {
  var rng = random.new(order)
  plain = tiers.map(tier => tier.mix.list().filter(((_, share)) => share > 0))

  // Shares are split in two, years with no wine are added, and each cell is shuffled.
  var reworded = List<List<(Int, Int)>>()
  for mix in plain {
    var words = List<(Int, Int)>()
    for (year, share) in mix { words.extend([(year, share / 3), (year, share - share / 3)]) }
    for year in absent {
      if rng.below(2) == 0 { words.push((year, 0)) }
    }

    rng.shuffle(edit words)
    reworded.push(words)
  }

  opening_year = chosen_year.map(year => Year(year))
  expect outcome(reworded, opening_year) == outcome(plain, opening_year)
}

test "takes each figure at both of its limits" {
  [least, most] = read(
    "{header}A,0.01,0,0,1000\nB,1000000000,99.99,1000000000,9999",
    none,
  ).solera.tiers else panic("there are two tiers")
  expect least.volume == 0.01 and least.loss == 0 and least.max_transfer == 0
  expect most.volume == 1_000_000_000 and most.loss == 999_900_000
  expect most.max_transfer == 1_000_000_000
  expect least.wine.average_age().exact_text() == "9000"
}
