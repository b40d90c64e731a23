part of guarantees

proof fn longer_gap_resets(rules: Policy, sooner: Day, last: Day, next: Day) {
  require sooner <= last
  claim if rules.resets(last, next) { rules.resets(sooner, next) }

  if last + 1 < next {
    calendar.period_fits(rules.break_period, sooner + 1, next - 2)
    calendar.period_fits(rules.break_period, last + 1, next - 2)
  }
}

// Any day of work within the break will do, even if it isn't the last.
proof fn stays_unbroken(rules: Policy, hires: [Hire], hire: Hire, worked: Day, next: Day) {
  require is_at_work(rules.limits, hires, hire, worked), not rules.resets(worked, next)
  decreases calendar.last_day - worked
  claim rulebook.is_unbroken(rules, hires, hire, next)

  prove every later: Day {
    if worked < later and is_at_work(rules.limits, hires, hire, later) {
      rulebook.is_unbroken(rules, hires, hire, next)
    }
  } by {
    longer_gap_resets(rules, worked, later, next)
    stays_unbroken(rules, hires, hire, later, next)
  }

  prove rulebook.is_unbroken(rules, hires, hire, next)
    or is_last_at_work(rules.limits, hires, hire, worked)
}
