// Why a standing is still right once its notices have been marked as given.
part of report

proof fn stays_right(
  rules: Policy,
  terms: [Term],
  hires: [Hire],
  today: Day,
  was: Standing,
  now: Standing,
) {
  require was.is_right(rules, terms, hires, today), was.differs_only_in_given(now)
  claim now.is_right(rules, terms, hires, today)

  prove every at in 0..was.notices.size {
    every term: Term {
      notice.is_notice_for(rules.notice, term, was.notices[at])
        == notice.is_notice_for(rules.notice, term, now.notices[at])
    }
  }

  own = terms.filter(term => term.contract.employer == was.employer)
  prove are_notices(rules.notice, was.permanences, own, today, was.notices)
  prove are_notices(rules.notice, was.permanences, own, today, now.notices)
}
