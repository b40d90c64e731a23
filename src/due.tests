import ./helpers { day, example_policy, papers, span }

fn matters(first: Str, last: Str, lines: [Str]) -> List<(Day, Matter)> {
  list(example_policy(), [Person { name: "Eva", file: papers(lines) }], span(first, last))
    .map(item => (item.day, item.matter))
}

fn ends(last: Str, renewable_to: Str) -> (Day, Matter) {
  (day(last), :work_ends(:temporary_to(day(renewable_to), [])))
}

test "the list includes its first and last days" {
  long = "Delft 2024-02-01 2027-02-28"
  expect matters("2027-02-01", "2027-02-01", [long])
    == [(day("2027-02-01"), :turns_permanent(:duration))]
  expect matters("2027-01-01", "2027-01-31", [long]).is_empty()
  expect matters("2027-02-02", "2027-12-31", [long]).is_empty()
}

test "a notice is overdue from the day after its deadline, until its contract ends" {
  year = "Delft 2026-01-01 2026-12-31"
  deadline = day("2026-11-30")
  expect matters("2026-11-29", "2026-11-29", [year]).is_empty()
  expect matters("2026-11-30", "2026-11-30", [year]) == [(deadline, :notice("c1", false))]
  expect matters("2026-12-01", "2026-12-01", [year]) == [(deadline, :notice("c1", true))]
  expect matters("2026-12-31", "2026-12-31", [year])
    == [(deadline, :notice("c1", true)), ends("2026-12-31", "2028-12-31")]
  expect matters("2027-01-01", "2027-01-01", [year]).is_empty()
}

test "the end of work is left out for someone who leaves on or after their last day" {
  left = "Delft left {each("2027-02-27", "2027-02-28", "2030-01-01")}"
  expect matters("2027-01-01", "2027-12-31", ["Delft 2027-01-01 2027-02-28", left]).is_empty()
}

test "a contract that was cut short doesn't hide the end of a rehire's work" {
  lines: List<Str> = [
    "Delft 2026-01-01 2027-12-31",
    "Delft left 2026-03-31",
    "Delft 2027-01-01 2027-02-28",
  ]
  expect matters("2027-01-01", "2027-12-31", lines) == [ends("2027-02-28", "2029-12-31")]
}

test "work that ends with the calendar has no renewal, and no fresh chain" {
  expect matters("9999-12-01", "9999-12-31", ["Delft 9999-12-01 9999-12-31"])
    == [(calendar.last_day, :work_ends(:none_left(none)))]
}

test "faulty paperwork is refused, with its person's name" {
  expect matters("2027-01-01", "2027-01-01", ["Delft told c1 2030-01-01"]) fails FaultyPaperwork {
    person: "Eva",
    problem: :stray_notice(_),
  }
}
