// Why a replay, which takes one term at a time, arrives at the rulebook's history.
part of history

// The hires so far keep the rules, and the employments record them.
spec fn History.follows(self, rules: Policy, terms: [Term]) -> Bool {
  departures_agree(terms)
    and (every hire in @hires {
      is_hired(rules, terms, @hires, hire) and @employments.has(hire.employer())
    })
    and (every name: Text {
      @employments.has(name) == any term in terms { term.contract.employer == name }
    })
    and every name, job in @employments { records(rules.limits, @hires, name, job) }
}

spec fn is_chain_for(
  rules: Policy,
  hires: [Hire],
  starting: [Term],
  employer: Text,
  day: Day,
  joined: Chain,
) -> Bool {
  opaque

  every link: Link {
    joined.links.has(link) == belongs(rules, hires, starting, employer, day, link)
  }
}

spec fn all_hired(terms: [Term], hires: [Hire]) -> Bool {
  every term in terms {
    any hire in hires { hire.term == term }
  }
}

spec fn is_whole_day(terms: [Term], starting: [Term]) -> Bool {
  starting.size > 0 and every term: Term {
    starting.has(term) == starting_on(terms, starting[0].span.first).has(term)
  }
}

// Each of `days` has all the terms that begin on one day, and the days are in order.
spec fn are_days(terms: [Term], days: [[Term]]) -> Bool {
  (every day in days {
    day.size > 0 and every term in day { terms.has(term) and term.span.first == day[0].span.first }
  })
    and (every term in terms {
      any day in days { day.has(term) }
    })
    and every j in 0..days.size {
      every i in 0..j { days[i][0].span.first < days[j][0].span.first }
    }
}

proof fn splits_into_days(terms: [Term]) {
  require every j in 0..terms.size {
    every i in 0..j { terms[i].span.first <= terms[j].span.first }
  }

  decreases terms.size
  claim are_days(terms, terms.chunks_by(term => term.span.first))

  if terms.size > 0 {
    days = terms.chunks_by(term => term.span.first)
    end = days[0].size
    rest = terms[end..]
    splits_into_days(rest)
    prove days == [terms[..end]] + rest.chunks_by(term => term.span.first)
    prove every i in 0..end { terms[i].span.first == terms[0].span.first }
    prove end == terms.size or terms[end].span.first != terms[0].span.first
    prove every term in rest { terms[0].span.first < term.span.first }
  }
}

proof fn days_are_whole(terms: [Term], linked: [Term], days: [[Term]]) {
  require every term: Term {
    linked.has(term) == (terms.has(term) and term.treatment is not :outside)
  }

  require are_days(linked, days)
  claim every day in days { is_whole_day(terms, day) }
  claim every term in terms {
    term.treatment is :outside or any day in days { day.has(term) }
  }
}

// The permanences that are listed have just the days on which the rulebook says permanent.
pub proof fn permanent_days(limits: Limits, hires: [Hire], employer: Text, job: Employment) {
  require records(limits, hires, employer, job)
  claim every day: Day {
    job.is_permanent_on(day) == is_permanent(limits, hires, employer, day)
  }
}

proof fn knows_the_past(rules: Policy, terms: [Term], past: History) {
  require past.follows(rules, terms)
  claim every name: Text, link: Link {
    past.has_linked(name, link) == rulebook.has_linked(past.hires, name, link)
  }

  claim every name: Text, day: Day {
    past.has_day(:service, name, day) == rulebook.is_in_service(rules.limits, past.hires, name, day)
  } by {
    if past.employments.get(name) is some(job) {
      service_by_the_rules(rules.limits, past.hires, name, job, day)
    }
  }
}

proof fn service_by_the_rules(
  limits: Limits,
  hires: [Hire],
  employer: Text,
  job: Employment,
  day: Day,
) {
  require records(limits, hires, employer, job)
  claim job.has_day(:service, day) == rulebook.is_in_service(limits, hires, employer, day)
}

proof fn bridges_by_the_rules(
  rules: Policy,
  hires: [Hire],
  starting: [Term],
  employer: Text,
  names: [Text],
  work: [Span],
) {
  require every name: Text { names.has(name) == draws_on(rules, starting, employer, name) }
  require every day: Day {
    is_covered(work, day)
      == any name in names { rulebook.is_in_service(rules.limits, hires, name, day) }
  }

  claim every day: Day {
    rules.bridges(work, day) == is_bridged(rules, hires, starting, employer, day)
  }
}

proof fn joins_by_the_rules(
  rules: Policy,
  terms: [Term],
  hires: [Hire],
  starting: [Term],
  hire: Hire,
) {
  spec day = hire.day()

  require is_whole_day(terms, starting), starting.has(hire.term)
  require every each in hires { each.day() < day }
  require is_chain_for(rules, hires, starting, hire.employer(), day, hire.chain)

  claim is_hired(rules, terms, hires, hire)

  (earlier, today) = (hired_before(hires, day), starting_on(terms, day))
  prove every link: Link {
    hire.chain.links.has(link) == belongs(rules, earlier, today, hire.employer(), day, link)
  } by {
    rulebook.belongs_alike(rules, hires, starting, earlier, today, hire.employer(), day, link)
  }
}

proof fn hires_stay_joined(rules: Policy, terms: [Term], hires: [Hire], added: Hire) {
  require every hire in hires + [added] {
    is_hired(rules, terms, hires, hire) and hire.day() <= added.day()
  }

  claim every hire in hires + [added] { is_hired(rules, terms, hires + [added], hire) }
}

proof fn ignores_other_hire(
  limits: Limits,
  hires: [Hire],
  added: Hire,
  name: Text,
  job: Employment,
) {
  require records(limits, hires, name, job), name != added.employer()
  claim records(limits, hires + [added], name, job)
}

proof fn records_own_hire(
  rules: Policy,
  terms: [Term],
  hires: [Hire],
  added: Hire,
  was: Employment,
  job: Employment,
) {
  spec all = hires + [added]
  spec name = added.employer()

  require departures_agree(terms), records(rules.limits, hires, name, was)
  require every hire in all {
    is_hired(rules, terms, all, hire) and hire.day() <= added.day()
  }

  require job.takes_in(was, rules.limits, added.term, added.chain)

  claim records(rules.limits, all, name, job)

  prove every hire in all {
    if hire.employer() == name and hire.day() == added.day() {
      hire.chain == added.chain and hire.term.departure == added.term.departure
    }
  } by {
    rulebook.same_day_same_chain(rules, terms, all, hire, added)
  }

  rulebook.grounds_remain(rules.limits, hires, all, name)

  prove job.counted_until is none or any hire in all {
    counts_at(name, hire) and job.counted_until == hire.term.span.last
  }

  prove every ground: Permanence {
    is_ground(rules.limits, all, name, ground)
      == (is_ground(rules.limits, hires, name, ground)
        or job.is_set_off(rules.limits, added.term, added.chain, ground))
  }

  prove are_permanences(rules.limits, hires, name, was.permanences)
  prove are_permanences(rules.limits, all, name, job.permanences)
}

proof fn replay_is_complete(rules: Policy, terms: [Term], past: History) {
  require past.follows(rules, terms)
  require every term in terms {
    term.treatment is :outside or any hire in past.hires { hire.term == term }
  }

  claim past.replays(rules, terms)

  prove every name: Text, day: Day {
    past.is_permanent_on(name, day) == is_permanent(rules.limits, past.hires, name, day)
  }
}
