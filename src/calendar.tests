import ./helpers { day, period, span }

fn end_of(length: Str, first: Str) -> Text {
  "{date(day(first) + period(length).days_from(day(first)) - 1)}"
}

test "a span includes both of its ends" {
  expect span("2024-01-01", "2024-12-31").days() == 366
  expect span("2024-01-01", "2024-01-01").has(day("2024-01-01"))
  expect last_day == day("9999-12-31")
}

test "a period ends the day before its date comes round" {
  expect end_of("36 months", "2023-01-01") == "2025-12-31"
  expect end_of("6 months", "2023-03-15") == "2023-09-14"
  expect end_of("2 weeks", "2023-03-15") == "2023-03-28"
  expect end_of("1 day", "2023-03-15") == "2023-03-15"
  expect end_of("0 months", "2023-03-31") == "2023-03-30"
}

test "a period runs to the end of a month that lacks its date" {
  expect end_of("6 months", "2022-08-28") == "2023-02-27"
  expect end_of("6 months", each("2022-08-29", "2022-08-31", "2022-09-01")) == "2023-02-28"
  expect end_of("6 months", "2023-08-31") == "2024-02-29"
  expect end_of("12 months", "2024-02-29") == "2025-02-28"
}

test "only whole months fit, and no more than the period has" {
  first = day("2023-01-31")
  expect period("3 months").part_within(first, day("2023-02-28")) == period("0 months")
  expect period("3 months").part_within(first, day(each("2023-03-01", "2023-03-30")))
    == period("1 month")
  expect period("3 months").part_within(first, last_day) == period("3 months")
}

test "a period may reach past the calendar" {
  expect period("3 months").days_from(day("9999-12-01")) == 31 + 31 + 29
  expect period("480000 months").days_from(last_day) == 14_609_700
}

test "a period reads back from its text" (length: Period) {
  expect Period.read("{length}") == length
}

test "other text isn't a period" {
  expect Period.read(each("", "6", "-1 days", "1.5 months", "3 years", "9999999999 days")) is none
}
