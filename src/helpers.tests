// Short ways for tests to write their inputs.
import time
import ./calendar { Day, Period, Span }

pub fn day(text: Str) -> Day {
  (time.Date.parse(text) else panic("not a date")).day_number()
}

pub fn span(first: Str, last: Str) -> Span { Span { first: day(first), last: day(last) } }

pub fn period(text: Str) -> Period { Period.read(text) else panic("not a period") }
