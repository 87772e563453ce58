// Reads --from and --orders, whose years can only be checked once the sheet has given the opening
// year.
import ./options { Options }
import ./schedule { Schedule }
import ./solera { Litres, max_volume }

// How many years after the opening year the last allowed one is.
pub const max_wait = 50

pub type Problem =
  | bad_from(opening: Int)
  | no_orders
  | bad_order(word: Text)
  | bad_order_year(word: Text, opening: Int)
  | too_much_ordered(year: Int)

const order_form = "a year and a whole number of cases, at least 1, such as 2027:150"

pub Problem is Shown {
  fn text(self) -> Text {
    match self {
      :bad_from(opening) => "--from has to be a year {allowed_years(opening)}, or earliest"
      :no_orders => "--orders is empty, but needs {order_form}"
      :bad_order(word) => "--orders: \"{word}\" has to be {order_form}"
      :bad_order_year(word, opening) =>
        "--orders: \"{word}\" has to be for a year {allowed_years(opening)}"
      :too_much_ordered(year) => "--orders: over a billion litres are ordered in {year}"
    }
  }
}

fn allowed_years(opening: Int) -> Text { "from {opening} to {opening + max_wait}" }

pub fn read(options: Options, opening: Int) -> Schedule {
  Schedule { from: read_from(options, opening), ordered: read_orders(options, opening) }
}

// For "earliest" this is the opening year, which stands if no year will do.
fn read_from(options: Options, opening: Int) -> Size {
  if options.wants_earliest() { return 0 }
  written = options.from else return 0
  years_after(opening, written) else fail Problem.bad_from(opening)
}

// Every use of --orders counts, since a signed order mustn't be dropped.
fn read_orders(options: Options, opening: Int) -> List<Litres> {
  if options.orders.any(list => list.is_blank()) { fail Problem.no_orders }
  var ordered = List<Litres>()
  written = options.orders.join(" ")
  for word in written.words() {
    Order { year, cases } = read_order(word, opening)
    ordered.grow_to(year + 1, 0)
    room = max_volume - ordered[year]
    if cases > room.units / options.case_litres.units {
      fail Problem.too_much_ordered(opening + year)
    }

    ordered[year] += options.case_litres * cases
  }

  ordered
}

data Order { year: Size, cases: Int }

// Reads "2027:150".
fn read_order(word: Str, opening: Int) -> Order {
  (written_year, some(count)) = word.cut(':') else fail Problem.bad_order(word)
  year = years_after(opening, written_year) else fail Problem.bad_order_year(word, opening)
  cases = count.to_int() else {
    is_too_long = not count.is_empty() and count.bytes.all(byte => byte.is_digit())
    fail if is_too_long {
      Problem.too_much_ordered(opening + year)
    } else {
      Problem.bad_order(word)
    }
  }

  if cases < 1 { fail Problem.bad_order(word) }
  Order { year, cases }
}

// Returns none unless the text is an allowed year.
fn years_after(opening: Int, text: Str) -> Size? {
  year = try text.to_int()
  if opening <= year <= opening + max_wait { year - opening } else { none }
}
