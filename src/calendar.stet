// Days, spans of days, and periods such as "36 months".
import time

part proofs/calendar

// The rules count days, so a date is kept as its number. Get one from `date.day_number()`.
pub type Day = time.DayNumber

pub const last_day: Day = 2_932_896  // 9999-12-31

pub fn date(day: Day) -> time.Date { time.Date.from_day_number(day) }

// Both ends are included, as they are in a contract.
pub data Span { first: Day, last: Day } where first <= last

pub Span is Ordered

pub fn Span.has(self, day: Int) -> Bool {
  claim result == (0 <= day - @first < @days())  // Other claims rely on this.

  @first <= day <= @last
}

pub fn Span.days(self) -> Int { @last - @first + 1 }

pub type Unit = day | week | month

pub data Period { count: u32, unit: Unit }

pub Period is Shown {
  fn text(self) -> Text { "{@count} {@unit.name}{if @count == 1 { "" } else { "s" }}" }
}

pub Period is FromText {
  misfit = "must be a whole number of days, weeks or months, such as \"6 months\""

  fn read(text: Str) -> Period? {
    (digits, some(word)) = text.cut(' ') else return none
    count = try u32.of(try digits.parse_digits(10))
    Period { count, unit: try Unit.from_name(word.trim_suffix("s")) }
  }
}

spec fn month_index(when: time.Date) -> Int { when.year * 12 + when.month - 1 }

// The length of this period if it begins on `first`. Months end on the day before the same date
// comes round, or with the last month if that's too short to have the date.
pub fn Period.days_from(self, first: Day) -> Int {
  claim never panics
  claim result >= 0
  claim if @unit is :day { result == @count }
  claim if @unit is :week { result == 7 * @count }

  match @unit {
    :day => @count
    :week => Int(@count) * 7
    :month => {
      start = date(first)
      (month_start, month_length) = month_after(start, @count)
      proof compare_months(first, 0, month_index(start) + @count)
      month_start + min(start.day - 1, month_length) - first
    }
  }
}

// A period in months holds just the days that come before its date has come round.
pub proof fn months_end_before_their_date(length: Period, first: Day, day: Day) {
  require length.unit is :month

  spec months = month_index(date(day)) - month_index(date(first))
  claim (day < first + length.days_from(first))
    == (months < length.count or months == length.count and date(day).day < date(first).day)

  compare_months(day, 0, month_index(date(first)) + length.count)
}

// As many of this period's months, weeks or days as fit whole in `first..end`.
pub fn Period.part_within(self, first: Day, end: Day) -> Period {
  require first <= end
  claim never panics
  claim result.unit == @unit and result.count <= @count
  claim every count: u32 {
    (count <= result.count)
      == (count <= @count and first + Period { count, unit: @unit }.days_from(first) <= end)
  } by {
    if @unit is :month {
      months_end_before_their_date(Period { count, unit: @unit }, first, end)
    }
  }

  whole = match @unit {
    :day => end - first
    :week => (end - first) / 7
    :month => {
      (from, to) = (date(first), date(end))
      (to.year - from.year) * 12 + to.month - from.month - Int(to.day < from.day)
    }
  }

  Period { count: u32(min(whole, @count)), unit: @unit }
}

// How many days to go back from the end of `last`, for the whole of this period to fit in them.
pub fn Period.days_through(self, last: Day) -> Int {
  claim never panics
  claim result >= 0

  match @unit {
    :day | :week => @days_from(last)
    :month => {
      // The same date, in a year that a Date can hold.
      after = (last + 1).floor_mod(days_per_cycle)
      end = date(after)
      (month_start, month_length) = month_after(end, -Int(@count))
      proof compare_months(after, 0, month_index(end) - @count)
      after - (month_start + min(end.day, month_length) - 1)
    }
  }
}

// Counting back agrees with counting forward.
pub proof fn period_fits(length: Period, first: Day, last: Day) {
  claim (first + length.days_from(first) <= last + 1)
    == (first <= last + 1 - length.days_through(last))

  if length.unit is :month {
    cycles = (last + 1).floor_div(days_per_cycle)
    after = (last + 1).floor_mod(days_per_cycle)
    end = month_index(date(after))
    lies_in_its_month(after)
    cycles_repeat(end, cycles)
    cycles_repeat(end + 1, cycles)
    cycles_repeat(end - length.count, cycles)
    cycles_repeat(end - length.count + 1, cycles)
    compare_months(first, 0, end - length.count + cycles * months_per_cycle)
    compare_months(first, length.count, end + cycles * months_per_cycle)
  }
}

const months_per_cycle = 4800  // The calendar repeats every 400 years.
const days_per_cycle = 146_097

// Returns the first day and the length of the month that's `months` after this date's. It counts in
// cycles, because a period may reach past the years that a Date can hold.
fn month_after(start: time.Date, months: Int) -> (Int, Int) {
  claim result.0 == first_of_month(month_index(start) + months)
  claim result.0 + result.1 == first_of_month(month_index(start) + months + 1)

  index = start.year * 12 + start.month - 1 + months
  proof next_month(index)
  year = index.floor_mod(months_per_cycle) / 12
  month = index.floor_mod(12) + 1
  first = time.Date { year, month, day: 1 }.day_number()
  (first + index.floor_div(months_per_cycle) * days_per_cycle, time.days_in_month(year, month))
}
