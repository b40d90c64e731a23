// Days, spans of days, and periods such as "36 months".
import time

// The rules count days, so a date is kept as its number. Get one from `date.day_number()`.
pub type Day = time.DayNumber

pub const last_day: Day = 2_932_896  // 9999-12-31

pub fn date(day: Day) -> time.Date { time.Date.from_day_number(day) }

// Both ends are included, as they are in a contract.
pub data Span { first: Day, last: Day } where first <= last

pub Span is Ordered

pub fn Span.has(self, day: Int) -> Bool { @first <= day <= @last }

pub fn Span.days(self) -> Int { @last - @first + 1 }

pub type Unit = day | week | month

pub data Period { count: u32, unit: Unit }

pub Period is Shown {
  fn text(self) -> Text { "{@count} {@unit.name}{if @count == 1 { "" } else { "s" }}" }
}

pub Period is FromText {
  misfit = "must be a whole number of days, weeks or months, such as \"6 months\""

  fn read(text: Str) -> Period? {
    (digits, some(word)) = text.cut(' ') else return none
    count = try u32.of(try digits.parse_digits(10))
    Period { count, unit: try Unit.from_name(word.trim_suffix("s")) }
  }
}

// The length of this period if it begins on `first`. Months end on the day before the same date
// comes round, or with the last month if that's too short to have the date.
pub fn Period.days_from(self, first: Day) -> Int {
  match @unit {
    :day => @count
    :week => Int(@count) * 7
    :month => {
      start = date(first)
      (month_start, month_length) = month_after(start, @count)
      month_start + min(start.day - 1, month_length) - first
    }
  }
}

// How many days to go back from the end of `last`, for the whole of this period to fit in them.
pub fn Period.days_through(self, last: Day) -> Int {
  match @unit {
    :day | :week => @days_from(last)
    :month => {
      // The same date, in a year that a Date can hold.
      after = (last + 1).floor_mod(days_per_cycle)
      end = date(after)
      (month_start, month_length) = month_after(end, -Int(@count))
      after - (month_start + min(end.day, month_length) - 1)
    }
  }
}

const months_per_cycle = 4800  // The calendar repeats every 400 years.
const days_per_cycle = 146_097

// Returns the first day and the length of the month that's `months` after this date's. It counts in
// cycles, because a period may reach past the years that a Date can hold.
fn month_after(start: time.Date, months: Int) -> (Int, Int) {
  index = start.year * 12 + start.month - 1 + months
  year = index.floor_mod(months_per_cycle) / 12
  month = index.floor_mod(12) + 1
  first = time.Date { year, month, day: 1 }.day_number()
  (first + index.floor_div(months_per_cycle) * days_per_cycle, time.days_in_month(year, month))
}
