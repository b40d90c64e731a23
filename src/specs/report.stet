// What a right standing is, as definitions for claims to use. None of this is built.
part of report

// Whether all of a standing is as the rulebook says, for this dossier's terms and their history.
pub spec fn Standing.is_right(
  self,
  rules: Policy,
  file: Dossier,
  terms: [Term],
  hires: [Hire],
  today: Day,
) -> Bool {
  opaque

  own = terms.filter(term => term.contract.employer == @employer)
  rulebook.are_permanences(rules.limits, hires, @employer, @permanences)
    and (@status is :permanent(_)) == rulebook.is_permanent(rules.limits, hires, @employer, today)
    and is_status(@permanences, own, today, @status)
    and are_chains(rules.limits, terms, hires, @employer, @chains)
    and @outside == own.filter(term => term.treatment is :outside)
    and are_notices(rules.notice, @permanences, own, today, @notices)
    and (every owed in @notices { file.is_notice_day(owed.contract, today, owed.given) })
    and @has_right_end(own, file.departures)
    and renewal.is_longest(rules, terms, @employer, @renewal)
    and @has_no_repeats()
}

// Work ends with the last of this employer's own terms, unless the worker is permanent on that day,
// or leaves on or after it.
spec fn Standing.has_right_end(self, own: [Term], departures: [Departure]) -> Bool {
  opaque

  every day: Day {
    (@work_ends == day)
      == (is_latest_end(own, day)
        and (every each in @permanences { not each.has(day) })
        and every left in departures { left.employer != @employer or left.last_day < day })
  }
}

pub spec fn Standing.has_no_repeats(self) -> Bool {
  opaque

  @permanences.all_distinct(each => each.since) and @notices.all_distinct(owed => owed.contract)
}

spec fn is_status(permanences: [Permanence], terms: [Term], today: Day, given: Status) -> Bool {
  opaque

  running = terms.filter(term => term.span.first <= today <= term.span.last)
  counted = running.filter(term => term.treatment is :counted)
  match given {
    :permanent(since) => any each in permanences { each.has(today) and each.since == since }
    :temporary(until) => is_latest_end(counted, until)
    :excepted(until) => counted.is_empty() and is_latest_end(running, until)
    :not_employed => running.is_empty()
  }
}

spec fn is_latest_end(terms: [Term], day: Day) -> Bool {
  terms.any(term => term.span.last == day) and terms.all(term => term.span.last <= day)
}

// Each summary is of one of this employer's chains, and the last is of its latest.
spec fn are_chains(
  limits: Limits,
  terms: [Term],
  hires: [Hire],
  employer: Text,
  listed: [ChainSummary],
) -> Bool {
  opaque

  (every summary in listed {
    any hire in hires {
      hire.employer() == employer and summary.is_of(limits, terms, hire.chain)
    }
  })
    and every hire in hires {
      if rulebook.is_latest(hires, employer, hire) {
        listed.last() is some(summary) and summary.is_of(limits, terms, hire.chain)
      }
    }
}

// Rule 6. The count that's printed is of the listed terms that no exception spares.
spec fn ChainSummary.is_of(self, limits: Limits, terms: [Term], linked: Chain) -> Bool {
  opaque

  @terms.size == linked.links.size
    and (every at, term in @terms {
      terms.has(term) and rulebook.stands_for(linked.links[at], term)
    })
    and @contracts == @terms.count(term => term.treatment is :counted)
    and is_usage(limits, linked, @duration)
}

// Rule 2. The days that are printed are counted one by one, to the end of the last counted
// contract. They're more than those allowed just if the chain exceeds its duration by then.
spec fn is_usage(limits: Limits, linked: Chain, given: Usage?) -> Bool {
  opaque

  start = linked.start() else return given is none
  given is some(used) and any last: Day {
    linked.is_worked(last)
      and linked.links.all(link => not link.is_counted or link.span.last <= last)
      and used.days == linked.tally(limits.gaps_count, start, last + 1)
      and used.allowed == linked.limit_on(limits, start, last)
      and (used.days > used.allowed) == linked.exceeds(limits, :duration, last)
  }
}

spec fn are_notices(
  rule: NoticeRule,
  permanences: [Permanence],
  terms: [Term],
  today: Day,
  listed: [Notice],
) -> Bool {
  opaque

  needing = terms
    .filter(term => today <= term.span.last)
    .filter(term => notice.needs_notice(rule, permanences, term))
  (every term in needing {
    any owed in listed { notice.is_notice_for(rule, term, owed) }
  })
    and (every owed in listed {
      any term in needing { notice.is_notice_for(rule, term, owed) }
    })
    and every at in 1..listed.size { listed[at - 1].deadline <= listed[at].deadline }
}

// Rule 13. Recording a notice changes no chain, status, permanence or renewal, nor any deadline.
pub proof fn notices_change_nothing_else(
  rules: Policy,
  before: Dossier,
  after: Dossier,
  today: Day,
) {
  require before.is_valid(rules), after.is_valid(rules)
  require before.contracts == after.contracts, before.departures == after.departures
  claim if assess(rules, before, today) returns was {
    if assess(rules, after, today) returns now { differ_only_in_given(was, now) }
  }

  dossier.terms_ignore_notices(rules, before, before.terms(rules), after, after.terms(rules))
  terms = before.terms(rules)
  past = history.replay(rules, terms)
  dossier.ids_differ(rules, before, terms)
  if assess(rules, before, today) returns was and assess(rules, after, today) returns now {
    prove was.size == now.size
    prove every at in 0..was.size { was[at].differs_only_in_given(now[at]) } by {
      prove was[at].employer == now[at].employer
      standing_ignores_notices(rules, before, after, terms, past, was[at].employer, today)
    }
  }
}

spec fn differ_only_in_given(a: [Standing], b: [Standing]) -> Bool {
  a.size == b.size and every at in 0..a.size { a[at].differs_only_in_given(b[at]) }
}

spec fn Standing.differs_only_in_given(self, other: Standing) -> Bool {
  other == Standing { ..self, notices: other.notices }
    and are_alike_but_for_given(@notices, other.notices)
}

spec fn are_alike_but_for_given(a: [Notice], b: [Notice]) -> Bool {
  a.size == b.size and every at, owed in a { b[at] == Notice { ..owed, given: b[at].given } }
}
