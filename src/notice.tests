import ./helpers { day, example_policy, papers, period, span }
import ./history

// The deadline for the first contract, which is with Delft.
fn first_deadline(lines: [Str]) -> Day? {
  terms = papers(lines).terms(example_policy())
  job = history.replay(example_policy(), terms).employments["Delft"]
  notice_for(example_policy().notice, job, terms[0])?.deadline
}

test "notice is due a month before the end" {
  expect first_deadline(["Delft 2024-01-01 2024-12-31"]) == day("2024-11-30")
  expect first_deadline(["Delft 2024-01-01 2024-12-31 training"]) == day("2024-11-30")
  expect first_deadline(["Delft 2024-01-01 2025-02-28"]) == day("2025-01-31")
  expect first_deadline(["Delft 2024-01-01 2025-03-30"]) == day("2025-02-27")
  expect first_deadline(["Delft 9999-01-01 9999-12-31"]) == day("9999-11-30")
}

test "a contract of under six months needs none" {
  expect first_deadline(["Delft 2024-01-01 2024-06-30"]) == day("2024-05-31")
  expect first_deadline(["Delft 2024-01-01 2024-06-29"]) is none
}

test "nor does one that won't run out" {
  expect first_deadline(["Delft 2024-01-01 2027-01-01"]) is none
  expect first_deadline(["Delft 2024-01-01 2024-12-31", "Delft left 2024-12-30"]) is none
  expect first_deadline(["Delft 2024-01-01 2024-12-31", "Delft left 2024-12-31"])
    == day("2024-11-30")
}

test "a contract that's shorter than the notice period needs notice at once" {
  rule = NoticeRule { period: period("1 month"), min_contract: period("0 days") }
  expect deadline(rule, span("0000-01-01", "0000-01-10")) == day("0000-01-01")
}

test "for every end date, the deadline leaves the whole period, and a day later wouldn't" {
  length = period(each("0 months", "1 month", "3 months", "12 months", "2 weeks", "30 days"))
  rule = NoticeRule { period: length, min_contract: length }
  for last in day("2022-01-01")..=day("2025-12-31") {
    told = deadline(rule, Span { first: 0, last }) else panic("the contract is long enough")
    expect told + length.days_from(told + 1) <= last
    expect told + 1 + length.days_from(told + 2) > last
  }
}

// Where a contract's deadline lands, in an office that's closed on weekends and these holidays.
fn moved(first: Str, last: Str, holidays: [Str]) -> Day {
  rule = NoticeRule {
    period: period("1 month"),
    min_contract: period("0 days"),
    closed_weekends: true,
    holidays: holidays.map(text => calendar.date(day(text))),
  }

  agreed = span(first, last)
  move_to_open_day(rule, agreed, deadline(rule, agreed) else panic("every contract needs notice"))
}

test "a deadline on a closed day moves earlier, even if a later open day is nearer" {
  friday = day("2027-01-29")
  expect moved("2026-03-01", "2027-02-28", []) == friday
  expect moved("2026-03-02", "2027-03-01", []) == friday + 3
  expect moved("2026-03-02", "2027-03-01", ["2027-02-01"]) == friday
  expect moved("2026-03-02", "2027-03-01", ["2027-02-01", "2027-01-29"]) == friday - 1
}

test "a deadline stays if its contract has no earlier open day" {
  sunday = day("2027-01-31")
  expect moved("2027-01-29", "2027-02-28", []) == sunday - 2
  expect moved("2027-01-29", "2027-02-28", ["2027-01-29"]) == sunday
  expect moved("2027-01-30", "2027-02-28", []) == sunday
  expect moved("2027-01-31", "2027-02-10", []) == sunday
  expect moved("0000-01-01", "0000-01-10", ["0000-01-01"]) == day("0000-01-01")
}
