fn tenths(parts: [Int]) -> Blend {
  Blend.of(parts.map(part => natural(part)), natural(10)) else panic("the parts sum to 10")
}

fn Blend.shares(self) -> Text {
  List.filled_by(@parts.size, age => @share(age).exact_text()).join(" ")
}

test "parts have to add up to the whole" {
  expect Blend.of([natural(4), natural(5)], natural(10)) is none
  expect Blend.of([], natural(0)) is none
}

test "a mix follows each vintage" {
  mix = tenths([0, 5, 5]).mixed(natural(2), tenths([9, 1, 0]), natural(1))
  expect mix.shares() == "3/10 11/30 1/3"
  expect mix.average_age().exact_text() == "31/30"
}

test "wine is topped up with new wine, and then ages" {
  wine = tenths([0, 0, 10])
  later = wine.mixed(natural(3), wine.new_wine(), natural(1)).aged()
  expect later.shares() == "0 1/4 0 3/4"
  expect later.average_age().exact_text() == "5/2"
}

test "thirds are rounded so that they still total 100" {
  thirds = Blend.of([1, 0, 1, 1].map(part => natural(part)), natural(3)) else panic("they sum to 3")
  expect thirds.percentages() == [33.33, 0, 33.34, 33.33]
}
