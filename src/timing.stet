// Reads --from, whose year only has a meaning once the sheet has given the opening year.
import ./options { Options }
import ./schedule { Schedule }

// How many years after the opening year the last allowed one is.
pub const max_wait = 50

pub type Problem = bad_from(opening: Int)

pub Problem is Shown {
  fn text(self) -> Text {
    match self {
      :bad_from(opening) => "--from has to be a year {allowed_years(opening)}"
    }
  }
}

fn allowed_years(opening: Int) -> Text { "from {opening} to {opening + max_wait}" }

pub fn read(options: Options, opening: Int) -> Schedule {
  written = options.from else return Schedule {}
  Schedule { from: years_after(opening, written) else fail Problem.bad_from(opening) }
}

// Returns none unless the text is an allowed year.
fn years_after(opening: Int, text: Str) -> Size? {
  year = try text.to_int()
  if opening <= year <= opening + max_wait { year - opening } else { none }
}
