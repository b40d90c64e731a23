import random { Rng }
import ./calendar { Period, Span }
import ./dossier { Contract }
import ./helpers { day, example_policy, papers }

fn delft(today: Str, lines: [Str]) -> Standing {
  assess(example_policy(), papers(lines), day(today)).first_where(each => each.employer == "Delft")
    else panic("Delft is an employer")
}

const career: List<Str> = [
  "Delft 2020-01-01 2021-03-31 training",
  "Delft 2021-01-01 2022-12-31",
  "Delft 2023-01-01 2024-06-30",
  "Delft 2025-01-01 2025-12-31 training",
  "Delft left 2026-06-30",
]

test "the status follows a career from day to day" {
  expect delft("2019-12-31", career).status == :not_employed
  expect delft("2020-12-31", career).status == :excepted(day("2021-03-31"))
  expect delft("2021-01-01", career).status == :temporary(day("2022-12-31"))
  expect delft("2023-12-31", career).status == :temporary(day("2024-06-30"))
  expect delft(each("2024-01-01", "2024-10-01", "2025-06-01", "2026-06-30"), career).status
    == :permanent(day("2024-01-01"))
  expect delft("2026-07-01", career).status == :not_employed
}

test "a notice is listed until its contract ends" {
  expect delft("2021-03-31", career).notices.map(owed => owed.contract) == ["c1", "c2"]
  expect delft("2021-04-01", career).notices
    == [Notice { contract: "c2", deadline: day("2022-11-30"), late_after: day("2022-11-30") }]
}

test "a contract's earliest notice counts, from its own day on" {
  lines =
    career + ["Delft told c2 2022-12-20", "Delft told c2 2022-12-02", "Delft told c2 2023-02-01"]
  expect delft("2022-12-01", lines).notices == delft("2022-12-01", career).notices

  [told] = delft(each("2022-12-02", "2022-12-31"), lines).notices else panic("there's one notice")
  expect told.given == day("2022-12-02") and told.days_late() == 2
}

test "notice may be given before its contract begins, and keeps its place" {
  listed = delft("2020-12-31", career + ["Delft told c2 2020-06-01"]).notices
  expect listed.map(owed => owed.contract) == ["c1", "c2"]
  expect listed[0].given is none
  expect listed[1].given == day("2020-06-01") and listed[1].days_late() == 0
}

test "a summary counts inherited contracts, and overlapping days once" {
  found = delft("2024-01-01", [
    "Flexwerk 2023-01-01 2023-08-31",
    "Delft 2023-06-01 2023-12-31",
    "Delft 2024-01-01 2024-03-31 study",
    "Delft 2024-04-01 2024-12-31 training",
  ])
  [summary] = found.chains else panic("there's one chain")
  expect summary.terms.map(term => term.contract.id) == ["c1", "c2", "c3"]
  expect summary.contracts == 2 and summary.duration == Usage { days: 365, allowed: 1096 }
  expect found.outside.map(term => term.contract.id) == ["c4"]
}

test "a permanence stands, though a later stretch gives the limit more days" {
  lines: List<Str> = [
    "Delft 2021-01-01 2021-01-10",
    "Delft 2021-01-11 2024-04-30 study",
    "Delft 2021-03-01 2024-02-20",
  ]
  before = delft("2024-05-01", lines)
  after = delft("2024-05-01", lines + ["Delft 2024-05-01 2024-05-01"])
  expect before.chains[0].duration == Usage { days: 1097, allowed: 1096 }
  expect after.chains[0].duration == Usage { days: 1098, allowed: 1098 }
  expect before.status == :permanent(day("2024-02-20")) and after.status == before.status
}

test "an empty dossier has no standings" {
  expect assess(example_policy(), Dossier {}, 0).is_empty()
}

fn Dossier.hire(edit self, first: Day, last: Day, exception: Text? = none) {
  span = Span { first, last }
  @contracts.push(Contract { id: "{@contracts.size}", employer: "Delft", span, exception })
}

// Up to three contracts of whole months, 36 in all, with days between them that don't count.
fn whole_months_career(edit rng: Rng, gaps_count: Bool) -> Dossier {
  var file = Dossier {}, first = day("2020-01-01") + rng.below(1461), months_left = 36
  for number in 1..=3 {
    months = if number == 3 { months_left } else { rng.between(1, months_left) }
    end = first + Period { count: u32(months), unit: :month }.days_from(first)
    file.hire(first, end - 1)
    months_left -= months
    if months_left == 0 { break }

    first = end + rng.between(1, 180)
    if gaps_count or rng.chance(0.5) { file.hire(end, first - 1, "study") }
  }

  file
}

test "whole months that add up to the limit stay temporary, and one more day doesn't" (
  seed: u32,
  gaps_count: Bool,
) {
  var rng = random.new(seed), rules = example_policy()
  rules.limits.gaps_count = gaps_count
  for _ in 0..20 {
    var file = whole_months_career(edit rng, gaps_count)
    full = assess(rules, file, 0)[0]
    expect full.permanences.is_empty()
    expect full.chains[0].duration is some(used) and used.days == used.allowed

    last = file.contracts.pop()?.span else panic("a career has a contract")
    expect renewal.longest(rules, file, "Delft", last.first) is :longest(found)
      and found.span == last

    file.hire(last.first, last.last + 1)
    expect assess(rules, file, 0)[0].permanences
      == [Permanence { since: last.last + 1, limit: :duration, until: none }]
  }
}
