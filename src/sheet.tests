const header = "tier,litres,evaporation_percent,max_transfer,vintages\n"

test "reads tiers, and starts in the year after the newest vintage" {
  sheet = read("{header}Young,225.55,3.33,80.5,2026\nOld,900,2%,,2017:25 2021:75%\n", none)
  [young, aged] = sheet.solera.tiers else panic("there are two tiers")
  expect sheet.start == 2027
  expect young.name == "Young" and young.volume == 225.55 and young.max_transfer == 80.5
  expect young.loss == 7.510815
  expect aged.loss == 18 and aged.max_transfer is none
  expect young.wine.average_age().exact_text() == "1"
  expect aged.wine.average_age().exact_text() == "7"
}

test "a later start finds older wine, and one that's too early is refused" {
  text = "{header}A,900,2,,2020\nB,900,2,,2026"
  expect read(text, 2030).solera.tiers[0].wine.average_age().exact_text() == "10"
  expect read(text, 2026) fails Problem(:on_line(3, :vintage_too_new))
  expect read(text, 1000) fails Problem(:on_line(2, :vintage_too_new))
}

test "takes what a spreadsheet saves" {
  text = "\u{feff}Vintages, Tier,Litres,Evaporation_Percent,Max_Transfer,Note\r\n2020, A ,9,0,,oak\r\n,,,,,\r\n"
  expect read(text, none).solera.tiers.map(tier => tier.name) == ["A"]
}

test "trailing zeros don't count as decimals" {
  expect read("{header}A,10.000,0,,2020", none).solera.tiers[0].volume == 10
}

test "a vintage that's named twice counts twice" {
  wine = read("{header}A,9,0,,2020:30 2018:50 2020:20", none).solera.tiers[0].wine
  expect wine.share(1).exact_text() == "1/2"
}

fn mistake_in(row: Str) -> Mistake? {
  _ = read("{header}{row}", none) catch Problem(:on_line(2, mistake)) { return mistake }
  none
}

test "refuses a bad volume" {
  litres = each("", "0", "-1", "1.001", "1000000000.01", "99999999999999999", "\"1,000\"")
  expect mistake_in("A,{litres},2,,2020") == :bad_litres
}

test "refuses other bad cells" {
  expect mistake_in(",9,2,,2020") == :no_name
  for cell in ["", "-1", "100", "2.125"] {
    expect mistake_in("A,9,{cell},,2020") == :bad_evaporation
  }

  for cell in ["-1", "lots"] { expect mistake_in("A,9,2,{cell},2020") == :bad_max_transfer }
  for cell in ["", "19", "2020:", "2019:-5 2020:105"] {
    expect mistake_in("A,9,2,,{cell}") == :bad_vintages
  }

  for cell in ["2019 2020", "2019:50 2020:49.99"] {
    expect mistake_in("A,9,2,,{cell}") == :not_whole
  }
}

test "refuses a sheet with no tiers, or with a column missing" {
  expect read(each("", header), none) fails Problem(:no_tiers)
  expect read(
    "tier,litres,evaporation_percent,max_transfr,vintages\nA,9,2,1,2020",
    none,
  ) fails Problem(:no_single_column(:max_transfer))
}

test "refuses a column that's there twice" {
  expect read("Litres,{header}5,A,9,2,,2020", none) fails Problem(:no_single_column(:litres))
}

test "refuses a row whose cells could have slipped a column" {
  expect mistake_in(each("A,9,2,2020", "A,9,000,2,,2020", "A,9,2,5,,2020")) == :wrong_cell_count
}

test "ignores any empty row, and other columns even if they share a heading" {
  empty = each("", " ", ",,", ",,,,,,", ",,,,,,,,,")
  text = "{empty}\nNote,Note,{header}{empty}\noak,new,A,9,0,,2020\n{empty}\n"
  expect read(text, none).solera.tiers.map(tier => tier.name) == ["A"]
  expect read("{text},,B,x,0,,2020", none) fails Problem(:on_line(6, :bad_litres))
}
