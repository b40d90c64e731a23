import ./helpers { day, example_policy, papers, span }

fn advice(today: Str, lines: [Str]) -> Renewal {
  longest(example_policy(), papers(lines), "Delft", day(today))
}

fn up_to(first: Str, last: Str) -> Renewal {
  :longest(Longest { span: span(first, last), limit: :duration, elsewhere: [] })
}

fn sign(lines: [Str], first: Str, last: Str) -> Forecast {
  proposed = Contract { id: "new", employer: "Delft", span: span(first, last) }
  forecast(example_policy(), papers(lines), proposed)
}

fn set_off(lines: [Str], first: Str, last: Str) -> List<Effect> { sign(lines, first, last).effects }

fn effect(employer: Str, since: Str, limit: Limit, instead_of: Day? = none) -> Effect {
  Effect { employer, permanence: Permanence { since: day(since), limit, until: none }, instead_of }
}

const two_years: List<Str> = ["Flexwerk 2023-01-01 2023-12-31", "Delft 2024-01-01 2024-12-31"]

test "the longest renewal fills what's left of the duration" {
  expect advice("2024-10-01", two_years) == up_to("2025-01-01", "2025-12-31")
  expect set_off(two_years, "2025-01-01", "2025-12-31").is_empty()
  expect set_off(two_years, "2025-01-01", "2026-01-01")
    == [effect("Delft", "2026-01-01", :duration)]
}

test "once a contract has run out, a renewal begins today" {
  expect advice("2025-07-01", two_years) == up_to("2025-07-01", "2025-12-31")
  expect advice("2025-07-02", two_years) == up_to("2025-07-02", "2028-07-01")
}

test "no renewal stays temporary once a limit is used up" {
  expect advice("2025-01-01", two_years + ["Delft 2025-01-01 2025-01-31"])
    == :none_left(day("2025-02-01"), :contracts, day("2025-08-02"))
  expect advice("2025-01-01", ["Delft 2023-01-01 2025-12-31"])
    == :none_left(day("2026-01-01"), :duration, day("2026-07-02"))
}

test "a worker who is or will be permanent needs no renewal, unless they leave" {
  long = "Delft 2020-01-01 2023-12-31"
  expect advice(each("2021-01-01", "2030-01-01"), [long]) == :not_needed
  expect advice("2024-01-01", [long, "Delft left 2024-03-31"])
    == :none_left(day("2024-04-01"), :duration, day("2024-10-02"))
}

test "a renewal that stays temporary can still tip a successor's contract over" {
  :longest(found) = advice("2024-10-01", two_years + ["Rijswijk 2025-03-01 2025-03-31"])
    else panic("there's room for a third contract")
  expect found.span == span("2025-01-01", "2025-12-31")
  expect found.elsewhere == [effect("Rijswijk", "2025-03-01", :contracts)]
}

test "an extra contract can bring permanence forward" {
  lines = two_years + ["Delft 2025-01-01 2026-12-31"]
  expect set_off(lines, "2025-06-01", "2025-06-30")
    == [effect("Delft", "2025-06-01", :contracts, day("2026-01-01"))]
  expect set_off(lines, "2027-01-01", "2027-06-30").is_empty()
}

test "the calendar may end before the limit does" {
  expect advice("9999-01-01", ["Delft 9999-01-01 9999-12-31"]) == :not_needed
  expect advice("9999-01-01", ["Delft 9999-01-01 9999-06-30"])
    == :longest(Longest { span: span("9999-07-01", "9999-12-31"), limit: none, elsewhere: [] })
}

test "a renewal begins after every recorded departure" {
  lines = two_years + ["Delft left 2025-01-31", "Delft left 2025-02-28"]
  expect advice("2025-01-01", lines) == up_to("2025-03-01", "2025-12-31")
}

test "an employer can ask before its first contract" {
  expect advice("2024-01-01", two_years[..1]) == up_to("2024-01-01", "2025-12-31")
  expect longest(example_policy(), Dossier {}, "Ede", 0) fails :unknown_employer("Ede")
}

test "a contract for a permanent worker sets off nothing, and isn't temporary either" {
  found = sign(["Delft 2020-01-01 2023-12-31"], "2025-01-01", "2025-01-31")
  expect found.effects.is_empty() and found.permanence?.since == day("2023-01-01")
}
