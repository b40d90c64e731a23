import ./helpers { example_policy, papers }

// The employer's chains, such as "c1 c2 | c3", and then each permanence.
fn outcome(employer: Str, lines: [Str]) -> Text { outcome_under(example_policy(), employer, lines) }

fn outcome_under(rules: Policy, employer: Str, lines: [Str]) -> Text {
  terms = papers(lines).terms(rules)
  job = replay(rules, terms).employments[employer]
  var text = job.chains
    .map(each => each.links.map(link => terms[link.number].contract.id).join(" "))
    .join(" | ")
  for permanence in job.permanences {
    text += ", {permanence.limit.name} {calendar.date(permanence.since)}"
    if permanence.until is some(last) { text += " to {calendar.date(last)}" }
  }

  text
}

const four_months: List<Str> = [
  "Delft 2024-01-01 2024-01-31",
  "Delft 2024-02-01 2024-02-29",
  "Delft 2024-03-01 2024-03-31",
  "Delft 2024-04-01 2024-04-30",
]

test "only a gap longer than the break starts a new chain" {
  first = "Delft 2023-01-01 2023-12-31"
  expect outcome("Delft", [first, "Delft 2024-07-01 2024-12-31"]) == "c1 c2"
  expect outcome("Delft", [first, "Delft 2024-07-02 2024-12-31"]) == "c1 | c2"
}

test "a gap is measured from the latest end, and not from the end of the latest contract" {
  lines = [
    "Delft 2022-01-01 2023-12-31",
    "Delft 2022-02-01 2022-02-28",
    "Delft 2024-01-01 2024-06-30",
  ]
  expect outcome("Delft", lines) == "c1 c2 c3"
}

test "a gap is measured from an early departure" {
  lines = ["Delft 2023-01-01 2026-12-31", "Delft left 2023-03-31", "Delft 2024-01-01 2024-06-30"]
  expect outcome("Delft", lines) == "c1 | c2"
}

test "a successor takes over a chain, and other employers don't" {
  lines = [
    "Flexwerk 2024-01-01 2024-01-31",
    "Delft 2024-02-01 2024-02-29",
    "Gouda 2024-03-01 2024-03-31",
    "Rijswijk 2024-04-01 2024-04-30",
    "Flexwerk 2024-05-01 2024-05-31",
  ]
  expect outcome("Delft", lines) == "c1 c2"
  expect outcome("Gouda", lines) == "c1 c3"
  expect outcome("Rijswijk", lines) == "c1 c2 c4"
  expect outcome("Flexwerk", lines) == "c1 c5"
  expect outcome("Rijswijk", [lines[0], lines[3]]) == "c2"
}

test "a chain comes back through a successor" {
  lines = [
    "Delft 2022-01-01 2022-12-31",
    "Rijswijk 2023-01-01 2023-12-31",
    "Delft 2024-01-01 2025-06-30",
  ]
  expect outcome("Delft", lines) == "c1 c2 c3, duration 2025-01-01"
  expect outcome("Rijswijk", lines) == "c1 c2"
}

test "time with a predecessor is no gap" {
  first = "Delft 2022-01-01 2023-12-31"
  back = "Delft 2024-08-01 2025-12-31"
  placed = each("Flexwerk 2024-01-01 2024-07-31", "Flexwerk 2024-07-01 2024-07-31")
  expect outcome("Delft", [first, placed, back]) == "c1 c2 c3, duration 2025-01-01"
  expect outcome("Delft", [first, "Flexwerk 2024-07-02 2024-07-31", back]) == "c1 | c2 c3"
  expect outcome("Delft", [first, "Gouda 2024-01-01 2024-07-31", back]) == "c1 | c3"
}

test "placements beside a long contract join the next one, however long ago they ended" {
  lines = [
    "Delft 2023-01-01 2024-06-30",
    "Flexwerk 2023-01-02 2023-03-31",
    "Flexwerk 2023-04-01 2023-06-30",
    "Delft 2024-07-01 2024-12-31",
  ]
  expect outcome("Delft", lines) == "c1 c2 c3 c4, contracts 2024-07-01"
}

test "time with one predecessor is no gap after another" {
  lines = [
    "Flexwerk 2022-01-01 2022-12-31",
    "Rijswijk 2023-01-01 2023-12-31",
    "Delft 2024-01-01 2025-06-30",
  ]
  expect outcome("Delft", lines) == "c1 c2 c3, duration 2025-01-01"
  expect outcome("Rijswijk", lines) == "c2"
}

test "contracts that begin on the same day see each other" {
  lines = [
    "Rijswijk 2024-01-01 2024-01-31",
    "Delft 2024-01-01 2024-01-31",
    "Flexwerk 2024-01-01 2024-01-31",
  ]
  expect outcome(each("Rijswijk", "Delft"), lines) == "c1 c2 c3"
  expect outcome("Flexwerk", lines) == "c3"
}

test "a predecessor that hires on the same day passes on just what it takes over" {
  var rules = example_policy()
  rules.employers["Rijswijk"].succeeds = ["Gouda"]  // Gouda succeeds only Flexwerk.
  both: List<Str> = ["Gouda 2024-01-01 2024-01-31 study", "Rijswijk 2024-01-01 2024-01-31"]
  placed = "Flexwerk 2022-01-01 2022-12-31"
  (earlier, chains) = each(
    ([placed, "Rijswijk 2023-01-01 2023-12-31"], "c2 c3 c4"),
    ([placed, "Gouda 2023-01-01 2023-12-31"], "c1 c2 c3 c4"),
    (["Rijswijk 2021-01-01 2021-12-31", placed], "c1 | c3 c4"),
    (["Rijswijk 2022-01-01 2022-12-31", "Flexwerk 2023-01-01 2023-12-31"], "c1 c2 c3 c4"),
  )
  expect outcome_under(rules, "Rijswijk", earlier[..] + both) == chains
}

test "the limit that's exceeded first decides" {
  long = "Delft 2023-01-01 2026-12-31"
  expect outcome("Delft", [long]) == "c1, duration 2026-01-01"
  expect outcome("Delft", four_months + [long]) == "c5 c1 c2 c3 c4, contracts 2024-03-01"
}

test "when both limits are first exceeded on one day, the number of contracts is named" {
  lines = [
    "Delft 2023-01-01 2023-12-31",
    "Delft 2024-01-01 2024-12-31",
    each("Delft 2025-01-01 2025-12-31", "Delft 2025-01-01 2026-06-30"),
    "Delft 2026-01-01 2026-12-31",
  ]
  expect outcome("Delft", lines) == "c1 c2 c3 c4, contracts 2026-01-01"
}

test "later paperwork leaves permanence alone, however late it comes" {
  later = each(
    "Delft 2024-05-01 2024-05-31",
    "Delft 2030-01-01 2030-01-31",
    "Delft 2024-05-01 2026-05-31 study",
  )
  expect outcome("Delft", four_months + [later]) == "c1 c2 c3 c4 c5, contracts 2024-04-01"
}

test "a pause that's backdated into a gap is taken as the truth" {
  lines: List<Str> = ["Delft 2023-01-01 2023-12-31", "Delft 2024-07-01 2026-03-31"]
  expect outcome("Delft", lines) == "c1 c2, duration 2026-01-01"
  expect outcome("Delft", lines + ["Delft 2024-01-01 2024-06-30 study"]) == "c1 c3 c2"
}

test "leaving a successor doesn't end permanence with its predecessor" {
  lines = four_months + ["Rijswijk 2025-01-01 2025-12-31", "Rijswijk left 2025-03-31"]
  expect outcome("Delft", lines) == "c1 c2 c3 c4, contracts 2024-04-01"
  expect outcome("Rijswijk", lines) == "c1 c2 c3 c4 c5, contracts 2025-01-01 to 2025-03-31"
}

test "after a departure, a rehire is permanent again unless the break has passed" {
  left = four_months + ["Delft left 2025-12-31"]
  expect outcome("Delft", left + ["Delft 2026-07-01 2026-12-31"])
    == "c1 c2 c3 c4 c5, contracts 2024-04-01 to 2025-12-31, contracts 2026-07-01"
  expect outcome("Delft", left + ["Delft 2026-07-02 2026-12-31"])
    == "c1 c2 c3 c4 | c5, contracts 2024-04-01 to 2025-12-31"
}

test "a post outside the chain is a gap, and a pause isn't" {
  around: List<Str> = ["Delft 2021-01-01 2022-12-31", "Delft 2024-01-01 2025-06-30"]
  expect outcome("Delft", around + ["Delft 2023-01-01 2023-12-31 training"]) == "c1 | c2"
  expect outcome("Delft", around + ["Delft 2023-01-01 2023-12-31 study"])
    == "c1 c3 c2, duration 2025-01-01"
  expect outcome("Delft", ["Delft 2020-01-01 2029-12-31 training"]) == ""
  expect outcome("Delft", ["Delft 2020-01-01 2029-12-31 study"]) == "c1"
}
