import ./helpers { day, office, papers }

fn delft(today: Str, lines: [Str]) -> Standing {
  assess(office(), papers(lines), day(today)).first_where(each => each.employer == "Delft")
    else panic("Delft is an employer")
}

const career: List<Str> = [
  "Delft 2020-01-01 2021-03-31 training",
  "Delft 2021-01-01 2022-12-31",
  "Delft 2023-01-01 2024-06-30",
  "Delft 2025-01-01 2025-12-31 training",
  "Delft left 2026-06-30",
]

test "the status follows a career from day to day" {
  expect delft("2019-12-31", career).status == :not_employed
  expect delft("2020-12-31", career).status == :excepted(day("2021-03-31"))
  expect delft("2021-01-01", career).status == :temporary(day("2022-12-31"))
  expect delft("2023-12-31", career).status == :temporary(day("2024-06-30"))
  expect delft(each("2024-01-01", "2024-10-01", "2025-06-01", "2026-06-30"), career).status
    == :permanent(day("2024-01-01"))
  expect delft("2026-07-01", career).status == :not_employed
}

test "a notice is listed until its contract ends" {
  expect delft("2021-03-31", career).notices.map(due => due.contract) == ["c1", "c2"]
  expect delft("2021-04-01", career).notices
    == [Notice { contract: "c2", deadline: day("2022-11-30") }]
}

test "a summary counts inherited contracts, and overlapping days once" {
  found = delft("2024-01-01", [
    "Flexwerk 2023-01-01 2023-08-31",
    "Delft 2023-06-01 2023-12-31",
    "Delft 2024-01-01 2024-03-31 study",
    "Delft 2024-04-01 2024-12-31 training",
  ])
  [summary] = found.chains else panic("there's one chain")
  expect summary.terms.map(term => term.contract.id) == ["c1", "c2", "c3"]
  expect summary.contracts == 2 and summary.duration == Usage { days: 365, allowed: 1096 }
  expect found.outside.map(term => term.contract.id) == ["c4"]
}

test "an empty dossier has no standings" { expect assess(office(), Dossier {}, 0).is_empty() }
