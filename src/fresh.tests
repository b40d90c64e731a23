import ./helpers { day, example_policy, papers }

fn fresh_day(employer: Str, from: Str, lines: [Str]) -> Day? {
  first_day(
    example_policy(),
    history.replay(example_policy(), papers(lines).terms(example_policy())),
    employer,
    day(from),
  )
}

// The worker has a contract with this employer to 2027-01-31, and these too.
fn after_january(employer: Str, lines: [Str]) -> Day? {
  own = "{employer} 2026-01-01 2027-01-31"
  fresh_day(employer, "2027-02-01", lines + [own])
}

test "a fresh chain begins once the gap is a day longer than the break" {
  expect after_january("Gouda", []) == day("2027-08-02")
  expect fresh_day("Gouda", "2028-01-01", ["Gouda 2026-01-01 2027-01-31"]) == day("2028-01-01")
  expect fresh_day("Gouda", "2028-01-01", []) == day("2028-01-01")
}

test "a predecessor's contract puts it off, unless that begins later" {
  expect after_january("Gouda", ["Flexwerk 2027-08-02 2027-10-31"]) == day("2028-05-02")
  expect after_january("Gouda", ["Flexwerk 2027-08-02 2027-10-31 study"]) == day("2028-05-02")
  expect after_january("Gouda", ["Flexwerk 2027-08-02 2027-10-31 training"]) == day("2027-08-02")
  expect after_january("Gouda", ["Flexwerk 2027-08-03 9999-12-31"]) == day("2027-08-02")
}

test "what a predecessor takes over counts only once it has done so" {
  placement = "Flexwerk 2027-02-01 2027-12-31"
  expect after_january("Rijswijk", [placement, "Delft 2027-08-03 2027-08-31"]) == day("2027-08-02")
  expect after_january("Rijswijk", [placement, "Delft 2027-08-02 2027-08-31"]) == day("2028-07-02")
}

test "permanent work for a predecessor has to end first" {
  long = "Flexwerk 2027-02-01 2030-06-30"
  expect after_january("Gouda", [long]) is none
  expect after_january("Gouda", [long, "Flexwerk left 2035-12-31"]) == day("2036-07-02")
}

test "the calendar may end before the break does" {
  expect fresh_day("Gouda", "9999-07-01", ["Gouda 9999-01-01 9999-06-29"]) == day("9999-12-31")
  expect fresh_day("Gouda", "9999-07-01", ["Gouda 9999-01-01 9999-06-30"]) is none
}
