// Reads --from and --orders, whose years can only be checked once the sheet has given the opening
// year. As in a Schedule, a `year` counts from that one, and a `calendar_year` is as she writes it.
import ./options { CaseSize, Options }
import ./solera { Litres, max_volume }

// How many years after the opening year the last allowed one is.
pub const max_wait = 50

// The same limit, as README.md states it. Claims use this one, so that a change to `max_wait` is
// noticed.
pub spec fn stated_max_wait() -> Int { 50 }

// When she wants the promise to begin.
pub type From = year(Size) | earliest

pub data Timing {
  from: From,
  ordered: List<Litres>,  // by year, through the last order
} where every litres in ordered { litres >= 0 }

pub type Problem =
  | bad_from(opening_year: Int)
  | no_orders
  | bad_order(word: Text)
  | bad_order_year(word: Text, opening_year: Int)
  | too_much_ordered(calendar_year: Int)

const order_form = "a year and a whole number of cases, at least 1, such as 2027:150"

pub Problem is Shown {
  fn text(self) -> Text {
    match self {
      :bad_from(opening_year) =>
        "--from has to be a year {allowed_years(opening_year)}, or earliest"
      :no_orders => "--orders is empty, but needs {order_form}"
      :bad_order(word) => "--orders: \"{word}\" has to be {order_form}"
      :bad_order_year(word, opening_year) =>
        "--orders: \"{word}\" has to be for a year {allowed_years(opening_year)}"
      :too_much_ordered(calendar_year) =>
        "--orders: over a billion litres are ordered in {calendar_year}"
    }
  }
}

fn allowed_years(opening_year: Int) -> Text { "from {opening_year} to {opening_year + max_wait}" }

pub fn read(options: Options, opening_year: Int) -> Timing {
  claim if succeeds { is_from_in(options.from, result.from, opening_year) }
  claim if succeeds and result.from is :year(year) { year <= stated_max_wait() }
  claim if succeeds { result.ordered.size <= stated_max_wait() + 1 }

  // No order is dropped, made up or moved to another year.
  claim if succeeds {
    are_orders_in(
      all_orders(options).word_list(),
      result.ordered,
      options.case_litres,
      opening_year,
    )
  }

  from = read_from(options.from, opening_year)
  if options.orders.any(list => list.is_blank()) { fail Problem.no_orders }
  Timing { from, ordered: read_orders(all_orders(options), options.case_litres, opening_year) }
}

// Every use of --orders counts, since a signed order mustn't be dropped.
fn all_orders(options: Options) -> Text { options.orders.join(" ") }

spec fn is_from_in(written: Text?, from: From, opening_year: Int) -> Bool {
  text = written else return from == :year(0)
  if text == "earliest" { return from == :earliest }
  from is :year(year) and parsed_int(text) == opening_year + year
}

spec fn are_orders_in(
  words: [List<u8>],
  ordered: [Litres],
  case_size: Litres,
  opening_year: Int,
) -> Bool {
  every year: Int {
    units_signed(words, case_size, opening_year + year)
      == if 0 <= year < ordered.size { ordered[year].units } else { 0 }
  }
}

// The millionths of a litre that the words order in this year.
spec fn units_signed(words: [List<u8>], case_size: Litres, calendar_year: Int) -> Int {
  words.sum(word => if calendar_year_in(word) == calendar_year {
    case_size.units * (cases_in(word) else 0)
  } else {
    0
  })
}

spec fn calendar_year_in(word: [u8]) -> Int? { parsed_int(word.cut(':').0) }

spec fn cases_in(word: [u8]) -> Int? { parsed_int(try word.cut(':').1) }

fn read_from(written: Text?, opening_year: Int) -> From {
  text = written else return :year(0)
  if text == "earliest" { return :earliest }
  :year(years_after(opening_year, text) else fail Problem.bad_from(opening_year))
}

fn read_orders(text: Str, case_size: CaseSize, opening_year: Int) -> List<Litres> {
  claim if succeeds {
    result.size <= stated_max_wait() + 1
      and are_orders_in(text.word_list(), result, case_size, opening_year)
  }

  var ordered = List<Litres>()
  for at, word in text.words().list() {
    invariant are_orders_in(text.word_list()[..at], ordered, case_size, opening_year)

    Order { year, cases } = read_order(word, opening_year)
    ordered.grow_to(year + 1, 0)
    room = max_volume - ordered[year]
    if cases > room.units / case_size.units { fail Problem.too_much_ordered(opening_year + year) }

    ordered[year] += case_size * cases
  }

  ordered
}

data Order { year: Size, cases: Int }

// Reads "2027:150".
fn read_order(word: Str, opening_year: Int) -> Order {
  claim if succeeds {
    calendar_year_in(word) == opening_year + result.year and cases_in(word) == result.cases
  }

  claim if succeeds { result.year <= stated_max_wait() and result.cases >= 1 }

  (written_year, some(count)) = word.cut(':') else fail Problem.bad_order(word)
  year =
    years_after(opening_year, written_year) else fail Problem.bad_order_year(word, opening_year)
  cases = count.to_int() else {
    is_too_long = not count.is_empty() and count.bytes.all(byte => byte.is_digit())
    fail if is_too_long {
      Problem.too_much_ordered(opening_year + year)
    } else {
      Problem.bad_order(word)
    }
  }

  if cases < 1 { fail Problem.bad_order(word) }
  Order { year, cases }
}

// Returns none unless the text is an allowed year.
fn years_after(opening_year: Int, text: Str) -> Size? {
  calendar_year = try text.to_int()
  is_allowed = opening_year <= calendar_year <= opening_year + max_wait
  if is_allowed { calendar_year - opening_year } else { none }
}
