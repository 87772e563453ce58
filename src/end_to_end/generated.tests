// Generated options, for the tests whose sheets come from cellar_model.tests.
pub type Target = Int where 1 <= it <= 8
pub type FewCases = Int where 1 <= it <= 8
pub type HalfCases = Int where 1 <= it <= 4

// The values of --from and --orders, which the model's tiers can supply along with HalfCases.
pub data Sales { from: EarlyYear?, orders: Orders }
pub data Signed { year: EarlyYear, cases: SignedCases }
pub type EarlyYear = Int where 2027 <= it <= 2031
pub type Orders = List<Signed> where it.size <= 2
pub type SignedCases = Int where 1 <= it <= 2

pub fn Sales.arguments(self) -> Text {
  list = @orders.map(order => "{order.year}:{order.cases}").join(" ")
  orders = if @orders.is_empty() { "" } else { " --orders '{list}'" }
  "{@from.map(year => " --from {year}") else ""}{orders}"
}

pub fn Sales.cases_in(self, year: Int, cases_a_year: Int) -> Int {
  signed = @orders.sum(order => if order.year == year { Int(order.cases) } else { 0 })
  if year >= (@from else 2027) { signed + cases_a_year } else { signed }
}
