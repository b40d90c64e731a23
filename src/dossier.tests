import ./helpers { day, example_policy, papers, span }

test "terms are in the order that they begin, and treated as the policy says" {
  terms = papers([
    "Delft 2025-01-01 2025-12-31",
    "Delft 2023-01-01 2023-12-31 training",
    "Delft 2024-01-01 2024-12-31 study",
  ]).terms(example_policy())
  expect terms.map(term => "{term.number} {term.contract.id} {term.treatment.name}")
    == ["0 c2 outside", "1 c3 pause", "2 c1 counted"]
}

test "a departure cuts short only that employer's running contracts" {
  terms = papers([
    "Delft 2024-01-01 2024-12-31",
    "Gouda 2024-01-01 2024-12-31",
    "Delft left 2024-11-30",
    "Delft left 2024-03-31",
    "Delft 2024-04-01 2024-06-30",
  ]).terms(example_policy())
  expect terms[0].span == span("2024-01-01", "2024-03-31")
  expect terms[1].span == span("2024-01-01", "2024-12-31") and terms[1].departure is none
  expect terms[2].span == span("2024-04-01", "2024-06-30")
  expect terms[2].departure == day("2024-11-30")
}

test "names that the policy doesn't know are refused" {
  expect papers(["delft 2024-01-01 2024-12-31"]).terms(example_policy()) fails :unknown_employer(
    "delft"
  )
  expect papers(["Delft 2024-01-01 2024-12-31 bbl"])
    .terms(example_policy()) fails :unknown_exception("bbl")
}

test "paperwork that's doubled or has a piece missing is refused" {
  var file = papers(["Delft 2024-01-01 2024-12-31", "Gouda 2025-01-01 2025-12-31"])
  file.contracts[1].kind = :extension
  expect file.terms(example_policy()) fails :extends_nothing("c2")

  file.contracts[1].employer = each("Delft", "Rijswijk")
  expect file.terms(example_policy()).size == 2

  file.contracts[1].id = "c1"
  expect file.terms(example_policy()) fails :repeated_id("c1")

  early =
    papers(["Delft 2024-01-01 2024-12-31", each("Delft left 2023-12-31", "Gouda left 2024-06-30")])
  expect early.terms(example_policy()) fails :never_hired(_)
}

// The worker leaves Delft on 2024-06-15, and the last of these lines is an extension.
fn extended_after_leaving(lines: [Str]) -> Dossier {
  var file = papers(["Delft 2024-01-01 2024-06-30", "Delft left 2024-06-15"][..] + lines)
  file.contracts[file.contracts.size - 1].kind = :extension
  file
}

test "an extension after a departure needs a rehire strictly between the two days" {
  extension = "Delft 2024-07-01 2024-12-31"
  no_rehire = each(
    "Delft 2024-06-15 2024-06-30",
    "Delft 2024-07-01 2024-07-31",
    "Flexwerk 2024-06-01 2024-06-30",
    "Gouda 2024-06-16 2024-06-30",
  )
  expect extended_after_leaving([no_rehire, extension])
    .terms(example_policy()) fails :extends_after_leaving("c3", _)
}

test "a contract of any kind, with the employer or a predecessor, is such a rehire" {
  rehire = each("Delft 2024-06-30 2024-06-30 training", "Flexwerk 2024-06-16 2024-06-16")
  var file = extended_after_leaving([rehire, "Delft 2024-07-01 2024-12-31"])
  file.contracts[1].kind = each(:contract, :placement)
  expect file.terms(example_policy()).size == 3

  file.contracts[1].kind = :extension
  file.contracts[1].employer = "Rijswijk"
  expect file.terms(example_policy()).size == 3

  file.contracts[1].employer = "Delft"
  expect file.terms(example_policy()) fails :extends_after_leaving("c2", _)
}

test "an extension that begins on the day of leaving is cut short, and not refused" {
  terms = extended_after_leaving(["Delft 2024-06-15 2024-12-31"]).terms(example_policy())
  expect terms[1].span == span("2024-06-15", "2024-06-15")
}

test "a refusal names the latest departure before the extension" {
  file = extended_after_leaving([
    "Delft left 2024-06-20",
    "Delft left 2024-08-31",
    each("Delft 2024-06-16 2024-06-30", "Gouda 2024-06-16 2024-06-30"),
    "Delft 2024-07-01 2024-12-31",
  ])
  latest = file.departures[1]
  expect file.terms(example_policy()) fails :extends_after_leaving("c3", left) and left == latest
}

test "a notice has to match a contract in both id and employer, and may have any date" {
  hired: List<Str> = ["Delft 2024-01-01 2024-12-31", "Gouda 2024-01-01 2024-01-31"]
  told = each("Delft told c1 2023-01-01", "Delft told c1 2030-01-01", "Gouda told c2 2024-01-15")
  expect papers(hired + [told, told]).terms(example_policy())
    == papers(hired).terms(example_policy())

  file =
    papers(hired + [told, "{each("Gouda told c1", "Delft told c3", "Ede told c1")} 2024-06-01"])
  expect file.terms(example_policy()) fails :stray_notice(stray) and stray == file.notices[1]
}

test "of several problems, a contract's own is named first, and a stray notice last" {
  var file = extended_after_leaving([
    "Gouda left 2024-12-31",
    "Gouda told c1 2024-06-01",
    "Ede 2023-06-01 2023-06-30 bbl",
    "Flexwerk 2023-01-01 2023-01-31",
    "Delft 2024-07-01 2024-12-31",
  ])
  file.contracts[1].id = "c3"
  file.contracts[1].kind = :extension
  file.contracts[2].kind = :extension
  rules = example_policy()

  // The contract that begins first is looked at first, wherever its row is.
  expect file.terms(rules) fails :extends_nothing("c3")
  file.contracts[2].kind = :placement
  expect file.terms(rules) fails :unknown_employer("Ede")
  file.contracts[1].employer = "Rijswijk"
  expect file.terms(rules) fails :unknown_exception("bbl")
  file.contracts[1].exception = none
  expect file.terms(rules) fails :repeated_id("c3")
  file.contracts[1].id = "c2"
  expect file.terms(rules) fails :extends_nothing("c2")
  file.contracts[1].kind = :contract
  expect file.terms(rules) fails :never_hired(_)
  file.departures.truncate(1)
  expect file.terms(rules) fails :extends_after_leaving("c4", _)
  file.contracts[3].kind = :contract
  expect file.terms(rules) fails :stray_notice(_)
}
