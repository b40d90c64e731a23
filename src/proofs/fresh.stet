// Why the history as it stands shows whether one more term would be alone in its chain.
part of fresh

spec fn is_source(rules: Policy, employer: Text, name: Text) -> Bool {
  name == employer or rules.employers.get(employer) is some(hirer) and hirer.succeeds.has(name)
}

spec fn is_blocking(rules: Policy, past: [Hire], name: Text, day: Day) -> Bool {
  was_chained_then(past, name, day) or is_permanent(rules.limits, past, name, day)
}

proof fn alone_just_when_clear(
  rules: Policy,
  terms: [Term],
  past: History,
  hires: [Hire],
  added: Hire,
  work: [Span],
) {
  require past.replays(rules, terms), is_added(rules, terms, hires, added)
  require every day: Day {
    is_covered(work, day) == any name: Text {
      is_source(rules, added.employer(), name) and past.has_day(:blocking, name, day)
    }
  }

  claim (added.chain.links == [added.link()]) == rules.is_clear(work, added.day())

  prove every name: Text, day: Day {
    past.has_day(:blocking, name, day) == is_blocking(rules, past.hires, name, day)
  }

  if work.first_where(
    span => span.first <= added.day() and not rules.resets(span.last, added.day())
  ) is some(near) {
    last = min(near.last, added.day())
    prove every name: Text {
      if is_source(rules, added.employer(), name) and is_blocking(rules, past.hires, name, last) {
        added.chain.links != [added.link()]
      }
    } by {
      recent_blocker_is_joined(rules, terms, past.hires, hires, added, name, last)
    }
  } else {
    prove every span: Span, last: Day {
      if work.has(span) and span.has(last) and last <= added.day() {
        rules.resets(last, added.day())
      }
    } by {
      policy.longer_gap_resets(rules, last, span.last, added.day())
    }

    alone_after_the_break(rules, terms, past.hires, hires, added)
  }
}

// All the days of `work.day()..=last` that come before `day` are in service with its employer.
spec fn leads_to(rules: Policy, hires: [Hire], work: Hire, last: Day, day: Day) -> Bool {
  work.day() <= last <= day and every between: Day {
    if work.day() <= between <= last and between < day {
      is_in_service(rules.limits, hired_before(hires, day), work.employer(), between)
    }
  }
}

proof fn recent_blocker_is_joined(
  rules: Policy,
  terms: [Term],
  past: [Hire],
  hires: [Hire],
  added: Hire,
  name: Text,
  last: Day,
) {
  require is_history(rules, terms, past), is_added(rules, terms, hires, added)
  require is_source(rules, added.employer(), name), is_blocking(rules, past, name, last)
  require last <= added.day(), not rules.resets(last, added.day())
  claim added.chain.links != [added.link()]

  guarantees.same_past(rules, terms, past, terms + [added.term], hires, added.day())
  prove every work in past { work.chain.links.has(work.link()) } by {
    rulebook.has_own_link(rules, terms, past, work)
  }

  blocking_begins_with_a_hire(rules, past, hires, name, last, added.day())
  prove every work in past {
    if work.employer() == name and leads_to(rules, hires, work, last, added.day()) {
      added.chain.links.has(work.link()) and work.link() != added.link()
    }
  } by {
    reaches_back(rules, terms + [added.term], hires, added, work, last)
  }
}

proof fn blocking_begins_with_a_hire(
  rules: Policy,
  past: [Hire],
  hires: [Hire],
  name: Text,
  last: Day,
  day: Day,
) {
  require is_blocking(rules, past, name, last), last <= day
  require every work in past {
    work.chain.links.has(work.link()) and (day <= work.day() or hires.has(work))
  }

  claim any work in past {
    work.employer() == name and leads_to(rules, hires, work, last, day)
  }

  earlier = hired_before(hires, day)
  prove every work in past {
    every between: Day {
      if work.day() <= between < day and work.chain.lasts_until(between) {
        is_in_service(rules.limits, earlier, work.employer(), between)
      }
    }
  }

  prove every ground: Permanence {
    if is_ground(rules.limits, past, name, ground) and ground.since < day {
      is_ground(rules.limits, earlier, name, ground)
    }
  }
}

proof fn reaches_back(
  rules: Policy,
  terms: [Term],
  hires: [Hire],
  added: Hire,
  work: Hire,
  last: Day,
) {
  spec day = added.day()

  require is_history(rules, terms, hires), hires.has(added)
  require terms.has(work.term),
    work.term.treatment is not :outside,
    day <= work.day() or hires.has(work)
  require is_source(rules, added.employer(), work.employer())
  require leads_to(rules, hires, work, last, day), not rules.resets(last, day)

  claim added.chain.links.has(work.link())

  (earlier, starting) = (hired_before(hires, day), starting_on(terms, day))
  rulebook.has_what_belongs(rules, terms, hires, added)
  prove rulebook.inherits(rules, starting, added.employer(), work.employer())
  if work.day() < day {
    rulebook.has_own_link(rules, terms, hires, work)
    prove every between: Day {
      if work.day() < between <= day { is_open(rules, earlier, work.employer(), between) }
    } by {
      prove is_in_service(rules.limits, earlier, work.employer(), min(last, between - 1))
    }

    rulebook.bridges_lead_back(rules, earlier, starting, added.employer(), work.day(), day, day)
  }
}

spec fn is_long_past(rules: Policy, past: [Hire], name: Text, day: Day) -> Bool {
  every last: Day {
    if last <= day and is_blocking(rules, past, name, last) { rules.resets(last, day) }
  }
}

proof fn alone_after_the_break(
  rules: Policy,
  terms: [Term],
  past: [Hire],
  hires: [Hire],
  added: Hire,
) {
  require is_history(rules, terms, past), is_added(rules, terms, hires, added)
  require every name: Text {
    if is_source(rules, added.employer(), name) { is_long_past(rules, past, name, added.day()) }
  }

  claim added.chain.links == [added.link()]

  (all, day) = (terms + [added.term], added.day())
  guarantees.same_past(rules, terms, past, all, hires, day)
  prove every work in past { was_chained_then(past, work.employer(), work.day()) } by {
    rulebook.has_own_link(rules, terms, past, work)
  }

  prove every name: Text {
    if is_source(rules, added.employer(), name) {
      not is_open(rules, hired_before(hires, day), name, day)
    }
  } by {
    is_no_longer_open(rules, past, hired_before(hires, day), name, day)
  }

  nothing_else_belongs(rules, all, hires, added)
}

proof fn is_no_longer_open(rules: Policy, past: [Hire], earlier: [Hire], name: Text, day: Day) {
  require is_long_past(rules, past, name, day)
  require every work in earlier {
    past.has(work) and work.day() < day and was_chained_then(past, work.employer(), work.day())
  }

  claim not is_open(rules, earlier, name, day)

  prove every work: Hire, last: Day {
    if earlier.has(work)
        and work.employer() == name
        and work.chain.extends_over(last)
        and last < day {
      rules.resets(last, day)
    }
  } by {
    policy.longer_gap_resets(rules, last, max(last, work.day()), day)
  }
}

proof fn nothing_else_belongs(rules: Policy, terms: [Term], hires: [Hire], added: Hire) {
  spec employer = added.employer()
  spec day = added.day()
  spec earlier = hired_before(hires, day)
  spec starting = starting_on(terms, day)

  require is_history(rules, terms, hires), hires.has(added)
  require every term in starting {
    term == added.term or not is_source(rules, employer, term.contract.employer)
  }

  require every name: Text {
    if is_source(rules, employer, name) { not is_open(rules, earlier, name, day) }
  }

  claim added.chain.links == [added.link()]

  // No predecessor is hiring, so none passes on anything of its own predecessors'.
  policy.predecessors_are_known(rules, employer)
  names = [employer] + rules.employers.keys().filter(name => is_source(rules, employer, name))
  prove every name: Text { names.has(name) == is_source(rules, employer, name) }
  prove rulebook.is_self_contained(rules, starting, names)
  prove every name: Text {
    if rulebook.inherits(rules, starting, employer, name) { names.has(name) }
  }

  prove every work in earlier {
    every link in work.chain.links { link.span.first < day }
  } by {
    guarantees.links_are_real(rules, terms, hires, work)
  }

  prove every from: Day {
    if from < day {
      not rulebook.is_unbroken(rules, earlier, starting, employer, from, day)
    }
  } by {
    if rulebook.is_unbroken(rules, earlier, starting, employer, from, day) {
      rulebook.unbroken_from_later(rules, earlier, starting, employer, from, day - 1, day)
    }
  }

  rulebook.has_what_belongs(rules, terms, hires, added)
  rulebook.has_own_link(rules, terms, hires, added)
  prove every link in added.chain.links { link == added.link() }
  prove added.chain.links.size < 2 or added.chain.links[0] < added.chain.links[1]
}
