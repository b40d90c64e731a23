// Why marking notices as given changes nothing else, why each employer has a standing, and why no
// two of its permanences begin on one day.
part of report

proof fn notices_stay_right(
  rule: NoticeRule,
  permanences: [Permanence],
  terms: [Term],
  today: Day,
  was: [Notice],
  now: [Notice],
) {
  require are_notices(rule, permanences, terms, today, was), are_alike_but_for_given(was, now)
  require was.all_distinct(owed => owed.contract)
  claim are_notices(rule, permanences, terms, today, now)
  claim now.all_distinct(owed => owed.contract)
}

proof fn covers_each_employer(rules: Policy, terms: [Term], past: History, found: [Standing]) {
  require past.replays(rules, terms)
  require found.map(standing => standing.employer) == past.employments.keys()
  claim every name: Text {
    found.any(standing => standing.employer == name)
      == terms.any(term => term.contract.employer == name)
  }
}

spec fn are_built_from(
  rules: Policy,
  file: Dossier,
  terms: [Term],
  past: History,
  today: Day,
  found: [Standing],
) -> Bool {
  found.map(standing => standing.employer) == past.employments.keys() and every standing in found {
    standing_with(rules, file, terms, past, standing.employer, today) returns _
      and standing == standing_with(rules, file, terms, past, standing.employer, today)
  }
}

proof fn standing_ignores_notices(
  rules: Policy,
  before: Dossier,
  after: Dossier,
  terms: [Term],
  past: History,
  employer: Text,
  today: Day,
) {
  require before.departures == after.departures, dossier.are_terms(terms, before.departures)
  require terms.all_distinct(term => term.contract.id)
  require past.replays(rules, terms), past.employments.has(employer)
  claim if standing_with(rules, before, terms, past, employer, today) returns was {
    if standing_with(rules, after, terms, past, employer, today) returns now {
      was.differs_only_in_given(now)
    }
  }
}

proof fn begin_on_different_days(
  rules: Policy,
  terms: [Term],
  hires: [Hire],
  employer: Text,
  listed: [Permanence],
) {
  require rulebook.is_history(rules, terms, hires), dossier.departures_agree(terms)
  require rulebook.are_permanences(rules.limits, hires, employer, listed)
  claim listed.all_distinct(each => each.since)
}
