// Why a replay, which takes one term at a time, arrives at the rulebook's history.
part of history

// The hires so far keep the rules, and the employments record them.
spec fn History.follows(self, rules: Policy, terms: [Term]) -> Bool {
  departures_agree(terms)
    and (every hire in @hires {
      is_hired(rules, terms, @hires, hire) and @employments.has(hire.employer())
    })
    and (every name: Text {
      @employments.has(name) == any term in terms { term.contract.employer == name }
    })
    and every name, job in @employments { records(rules.limits, @hires, name, job) }
}

spec fn is_next(terms: [Term], hires: [Hire], starting: [Term], term: Term) -> Bool {
  starting.has(term)
    and (every hire in hires { hire.day() <= term.span.first })
    and every other: Term {
      starting.has(other) == starting_on(terms, term.span.first).has(other)
    }
}

spec fn all_hired(terms: [Term], hires: [Hire]) -> Bool {
  every term in terms {
    any hire in hires { hire.term == term }
  }
}

spec fn is_whole_day(terms: [Term], starting: [Term]) -> Bool {
  starting.size > 0 and every term: Term {
    starting.has(term) == starting_on(terms, starting[0].span.first).has(term)
  }
}

// Each of `days` has all the terms that begin on one day, and the days are in order.
spec fn are_days(terms: [Term], days: [[Term]]) -> Bool {
  (every day in days {
    day.size > 0 and every term in day { terms.has(term) and term.span.first == day[0].span.first }
  })
    and (every term in terms {
      any day in days { day.has(term) }
    })
    and every j in 0..days.size {
      every i in 0..j { days[i][0].span.first < days[j][0].span.first }
    }
}

proof fn splits_into_days(terms: [Term]) {
  require every j in 0..terms.size {
    every i in 0..j { terms[i].span.first <= terms[j].span.first }
  }

  decreases terms.size
  claim are_days(terms, terms.chunks_by(term => term.span.first))

  if terms.size > 0 {
    days = terms.chunks_by(term => term.span.first)
    end = days[0].size
    rest = terms[end..]
    splits_into_days(rest)
    prove days == [terms[..end]] + rest.chunks_by(term => term.span.first)
    prove every i in 0..end { terms[i].span.first == terms[0].span.first }
    prove end == terms.size or terms[end].span.first != terms[0].span.first
    prove every term in rest { terms[0].span.first < term.span.first }
  }
}

proof fn days_are_whole(terms: [Term], linked: [Term], days: [[Term]]) {
  require every term: Term {
    linked.has(term) == (terms.has(term) and term.treatment is not :outside)
  }

  require are_days(linked, days)
  claim every day in days { is_whole_day(terms, day) }
  claim every term in terms {
    term.treatment is :outside or any day in days { day.has(term) }
  }
}

// The permanences that are listed have just the days on which the rulebook says permanent.
pub proof fn permanent_days(limits: Limits, hires: [Hire], employer: Text, job: Employment) {
  require records(limits, hires, employer, job)
  claim every day: Day {
    job.is_permanent_on(day) == is_permanent(limits, hires, employer, day)
  }
}

proof fn finds_last_day(
  rules: Policy,
  terms: [Term],
  hires: [Hire],
  hire: Hire,
  job: Employment,
  last: Day,
) {
  require departures_agree(terms), every each in hires { terms.has(each.term) }
  require records(rules.limits, hires, hire.employer(), job), job.chains.last() == hire.chain
  require job.ends_on(last)
  claim rulebook.is_last_at_work(rules.limits, hires, hire, last)
}

proof fn carries_by_the_rules(
  rules: Policy,
  terms: [Term],
  past: History,
  name: Text,
  day: Day,
  link: Link,
) {
  require past.follows(rules, terms)
  claim past.carries(rules, name, day, link) == rulebook.carries(rules, past.hires, name, day, link)

  rulebook.has_a_latest(past.hires, name)
  if past.hires.first_where(hire => is_latest(past.hires, name, hire)) is some(latest) {
    job = past.employments[name]
    prove job.chains.last() == latest.chain
    if job.last_day() is some(last) {
      prove every hire in past.hires {
        if is_latest(past.hires, name, hire) {
          hire.chain == latest.chain
            and rulebook.is_unbroken(rules, past.hires, hire, day) == not rules.resets(last, day)
        }
      } by {
        finds_last_day(rules, terms, past.hires, hire, job, last)
      }
    }
  }
}

// An employer that has already hired today carries that chain. Any other carries what it did
// before.
proof fn carries_today(
  rules: Policy,
  terms: [Term],
  past: History,
  name: Text,
  day: Day,
  link: Link,
) {
  require past.follows(rules, terms), every hire in past.hires { hire.day() <= day }

  spec earlier = hired_before(past.hires, day)
  claim past.carries(rules, name, day, link) == rulebook.carries(rules, earlier, name, day, link)
    or past.carries(rules, name, day, link)
      == belongs(rules, earlier, starting_on(terms, day), name, day, link)

  if past.hires.first_where(hire => hire.employer() == name and hire.day() == day) is some(hire) {
    rulebook.has_own_link(rules, terms, past.hires, hire)
    prove is_latest(past.hires, name, hire)
  } else {
    carries_by_the_rules(rules, terms, past, name, day, link)
    rulebook.carries_alike(rules, past.hires, earlier, name, day, link)
  }
}

proof fn joins_by_the_rules(
  rules: Policy,
  terms: [Term],
  past: History,
  starting: [Term],
  names: [Text],
  hire: Hire,
) {
  require past.follows(rules, terms), is_next(terms, past.hires, starting, hire.term)
  require every name: Text {
    names.has(name) == inherits(rules, starting, hire.employer(), name)
  }

  require every link: Link {
    hire.chain.links.has(link) == any name in names {
      starts(starting, name, link) or past.carries(rules, name, hire.day(), link)
    }
  }

  claim is_hired(rules, terms, past.hires, hire)

  today = starting_on(terms, hire.day())
  earlier = hired_before(past.hires, hire.day())
  rulebook.inherits_alike(rules, starting, today)
  prove every name: Text, link: Link { starts(starting, name, link) == starts(today, name, link) }
  prove every name: Text, link: Link {
    if names.has(name) {
      (if rulebook.carries(rules, earlier, name, hire.day(), link) {
        past.carries(rules, name, hire.day(), link)
      })
        and if past.carries(rules, name, hire.day(), link) {
          belongs(rules, earlier, today, hire.employer(), hire.day(), link)
        }
    }
  } by {
    carries_today(rules, terms, past, name, hire.day(), link)
  }
}

proof fn hires_stay_joined(rules: Policy, terms: [Term], hires: [Hire], added: Hire) {
  require every hire in hires + [added] {
    is_hired(rules, terms, hires, hire) and hire.day() <= added.day()
  }

  claim every hire in hires + [added] { is_hired(rules, terms, hires + [added], hire) }
}

proof fn ignores_other_hire(
  limits: Limits,
  hires: [Hire],
  added: Hire,
  name: Text,
  job: Employment,
) {
  require records(limits, hires, name, job), name != added.employer()
  claim records(limits, hires + [added], name, job)
}

proof fn records_own_hire(
  rules: Policy,
  terms: [Term],
  hires: [Hire],
  added: Hire,
  was: Employment,
  job: Employment,
) {
  spec all = hires + [added]
  spec name = added.employer()

  require departures_agree(terms), records(rules.limits, hires, name, was)
  require every hire in all {
    is_hired(rules, terms, all, hire) and hire.day() <= added.day()
  }

  require job.takes_in(was, rules.limits, added.term, added.chain)

  claim records(rules.limits, all, name, job)

  prove every hire in all {
    if hire.employer() == name and hire.day() == added.day() {
      hire.chain == added.chain and hire.term.departure == added.term.departure
    }
  } by {
    rulebook.same_day_same_chain(rules, terms, all, hire, added)
  }

  rulebook.grounds_remain(rules.limits, hires, all, name)

  prove job.counted_until is none or any hire in all {
    counts_at(name, hire) and job.counted_until == hire.term.span.last
  }

  prove every ground: Permanence {
    is_ground(rules.limits, all, name, ground)
      == (is_ground(rules.limits, hires, name, ground)
        or job.is_set_off(rules.limits, added.term, added.chain, ground))
  }

  prove are_permanences(rules.limits, hires, name, was.permanences)
  prove are_permanences(rules.limits, all, name, job.permanences)
}

proof fn replay_is_complete(rules: Policy, terms: [Term], past: History) {
  require past.follows(rules, terms)
  require every term in terms {
    term.treatment is :outside or any hire in past.hires { hire.term == term }
  }

  claim past.replays(rules, terms)

  prove every name: Text, day: Day {
    past.is_permanent_on(name, day) == is_permanent(rules.limits, past.hires, name, day)
  }
}
