import ./samples { tier }
import ./schedule { Schedule }

test "each tier adds its volume over what it receives" {
  solera = Solera([tier(300, 1, loss: 30), tier(200, 9, loss: 10)])
  expect settled_age(solera, 50, 0)?.exact_text() == "10/3"
  expect settled_age(solera, 50, 1)?.exact_text() == "20/3"
}

test "a tier that receives nothing never settles" {
  solera = Solera([tier(300, 1, loss: 30), tier(200, 9)])
  expect settled_age(solera, 0, 0)?.exact_text() == "10"
  expect settled_age(solera, 0, 1) is none
}

fn to_float(age: Fraction) -> F64 {
  age.numerator.to_integer().divide_to_float(age.denominator.to_integer())
    else panic("an age is finite")
}

// Each tier is at least a fifth replaced every year, so 150 years are enough to settle.
test "a long forecast arrives at the settled ages" {
  ages = each([1, 5, 9], [40, 1, 20], [1, 1, 1])
  solera = Solera([tier(90, ages[0], loss: 4), tier(50, ages[1]), tier(100, ages[2], loss: 2.5)])
  draw = Litres(each(20, 47))
  for at, reached in forecast.forecast(solera, Schedule {}, draw, 150).ages[149] {
    settled = settled_age(solera, draw, at) else panic("every tier receives wine")
    expect (to_float(reached) - to_float(settled)).abs() < 1e-9
  }
}
