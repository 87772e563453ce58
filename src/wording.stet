// How the advice and the tables both write an amount.
import ./solera { Litres }

pub fn cases_a_year(cases: Int) -> Text { "{cases.with_noun("case", "cases")} a year" }

pub fn litres_text(litres: Litres) -> Text { litres.text().without_trailing_zeros().with_commas() }
