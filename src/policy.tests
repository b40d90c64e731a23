import ./helpers { day, example_policy, period, policy_text, policy_text_with }

test "a gap of exactly the break doesn't reset a chain, and one more day does" {
  expect not example_policy().resets(day("2023-12-31"), day("2024-07-01"))
  expect example_policy().resets(day("2023-12-31"), day("2024-07-02"))
  expect not example_policy().resets(day("2023-02-28"), day("2023-09-01"))
  expect example_policy().resets(day("2023-02-28"), day("2023-09-02"))
}

test "with no break allowed, only a real gap resets a chain" {
  strict = Policy { ..example_policy(), break_period: period(each("0 days", "0 months")) }
  expect not strict.resets(day("2024-01-30"), day(each("2024-01-01", "2024-01-30", "2024-01-31")))
  expect strict.resets(day("2024-01-30"), day("2024-02-01"))
}

fn refusal(right: Str, wrong: Str) -> Text {
  _ = Policy.parse(policy_text().replace(right, wrong)) catch e { return "{e}" }
  "accepted"
}

test "a mistake in a policy is refused" {
  expect refusal(`["Delft"]`, `["Delf"]`).contains("succeeds one that isn't listed")
  expect refusal("succeeds", "suceeds").contains("suceeds")
  expect refusal("36 months", "3 years").contains("days, weeks or months")
  expect refusal(`"contracts": 3`, `"contracts": -1`).contains("limits.contracts")
  expect refusal(`, "gaps_count": true`, "").contains("gaps_count")
}

// The days of the month that are closed, from Friday 23 to Friday 30 April 2027.
fn closed_days(text: Str) -> List<Int> {
  rule = Policy.parse(text).notice
  [23, 24, 25, 26, 27, 28, 29, 30].filter(nth => rule.is_closed(day("2027-04-{nth}")))
}

test "the office is closed just when the policy says so" {
  expect closed_days(policy_text()).is_empty()
  expect closed_days(policy_text_with(`"closed_weekends": false, "holidays": []`)).is_empty()

  weekends = `"closed_weekends": true`
  holidays = `"holidays": ["2027-04-27", "2027-04-25", "2026-04-28", "2027-04-27"]`
  expect closed_days(policy_text_with(weekends)) == [24, 25]
  expect closed_days(policy_text_with(holidays)) == [25, 27]
  expect closed_days(policy_text_with("{weekends}, {holidays}")) == [24, 25, 27]
}
