// Why a standing is still right once its notices have been marked as given, and why no two of its
// permanences begin on one day.
part of report

proof fn stays_right(
  rules: Policy,
  terms: [Term],
  departures: [Departure],
  hires: [Hire],
  today: Day,
  was: Standing,
  now: Standing,
) {
  require was.is_right(rules, terms, hires, today), was.differs_only_in_given(now)
  require was.has_right_end(terms, departures), was.has_no_repeats()
  claim now.is_right(rules, terms, hires, today)
  claim now.has_right_end(terms, departures) and now.has_no_repeats()

  own = terms.filter(term => term.contract.employer == was.employer)
  prove are_notices(rules.notice, was.permanences, own, today, now.notices)
}

proof fn begin_on_different_days(
  rules: Policy,
  terms: [Term],
  hires: [Hire],
  employer: Text,
  listed: [Permanence],
) {
  require rulebook.is_history(rules, terms, hires), dossier.departures_agree(terms)
  require rulebook.are_permanences(rules.limits, hires, employer, listed)
  claim listed.all_distinct(each => each.since)
}
