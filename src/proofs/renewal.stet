// Why one renewal without an end shows what a renewal of any length would do, and why
// a list of losses has just the days that are lost.
part of renewal

// A renewal may begin on `first`: the employer's paperwork is over, and no permanence outlasts it.
spec fn is_renewable(
  rules: Policy,
  terms: [Term],
  past: [Hire],
  employer: Text,
  first: Day,
) -> Bool {
  is_history(rules, terms, past)
    and is_free(terms, employer, first)
    and (every term in terms { term.number < terms.size })
    and every ground: Permanence {
      ground.until is not none or not is_ground(rules.limits, past, employer, ground)
    }
}

// A history with a renewal, and that renewal's own hire.
spec data Trial { hires: List<Hire>, hire: Hire }

spec fn Trial.renews(self, rules: Policy, terms: [Term], employer: Text, span: Span) -> Bool {
  is_history(rules, renewed(terms, employer, span), @hires)
    and @hires.has(@hire)
    and @hire.term == renewal_term(terms.size, employer, span)
}

// The only grounds that reach a renewal's days are its own.
proof fn grounds_of_renewal(
  rules: Policy,
  terms: [Term],
  past: [Hire],
  employer: Text,
  span: Span,
  trial: Trial,
  ground: Permanence,
) {
  require is_renewable(rules, terms, past, employer, span.first),
    trial.renews(rules, terms, employer, span)
  claim (is_ground(rules.limits, trial.hires, employer, ground) and span.first <= ground.last_day())
    == (ground.until is none
      and span.has(ground.since)
      and trial.hire.chain.exceeds(rules.limits, ground.limit, ground.since))

  all = renewed(terms, employer, span)
  guarantees.same_past(rules, terms, past, all, trial.hires, span.first)
  prove every hire in trial.hires {
    if hire.employer() == employer and span.first <= hire.day() { hire == trial.hire }
  } by {
    rulebook.same_day_same_chain(rules, all, trial.hires, hire, trial.hire)
  }

  prove ground.until is not none or not is_ground(rules.limits, past, employer, ground)
  unfold is_ground(rules.limits, trial.hires, employer, ground)
}

// Two renewals that begin on one day join the same other links.
proof fn joins_alike(
  rules: Policy,
  terms: [Term],
  employer: Text,
  span_a: Span,
  a: Trial,
  span_b: Span,
  b: Trial,
  link: Link,
) {
  require a.renews(rules, terms, employer, span_a), b.renews(rules, terms, employer, span_b)
  require span_a.first == span_b.first, link.number != terms.size
  claim a.hire.chain.links.has(link) == b.hire.chain.links.has(link)

  day = span_a.first
  terms_a = renewed(terms, employer, span_a)
  terms_b = renewed(terms, employer, span_b)
  starting_a = starting_on(terms_a, day)
  starting_b = starting_on(terms_b, day)
  prove starting_a == starting_on(terms, day) + [a.hire.term]
  prove starting_b == starting_on(terms, day) + [b.hire.term]
  guarantees.same_past(rules, terms_a, a.hires, terms_b, b.hires, day)
  rulebook.belongs_alike(
    rules,
    hired_before(a.hires, day),
    starting_a,
    hired_before(b.hires, day),
    starting_b,
    employer,
    day,
    link,
  )
  rulebook.has_what_belongs(rules, terms_a, a.hires, a.hire)
  rulebook.has_what_belongs(rules, terms_b, b.hires, b.hire)
}

proof fn has_one_new_link(rules: Policy, terms: [Term], employer: Text, span: Span, trial: Trial) {
  require trial.renews(rules, terms, employer, span),
    every term in terms { term.number < terms.size }
  claim trial.hire.chain.links.has(trial.hire.link())
  claim every link in trial.hire.chain.links {
    (link == trial.hire.link()) == (link.number == terms.size)
  }

  rulebook.has_own_link(rules, renewed(terms, employer, span), trial.hires, trial.hire)
  guarantees.links_are_real(rules, renewed(terms, employer, span), trial.hires, trial.hire)
}

// A ground during one renewal is a ground during any other that lasts until its day.
proof fn ground_carries_over(
  rules: Policy,
  terms: [Term],
  past: [Hire],
  employer: Text,
  span_a: Span,
  hires_a: [Hire],
  span_b: Span,
  hires_b: [Hire],
  ground: Permanence,
) {
  require is_renewable(rules, terms, past, employer, span_a.first), span_a.first == span_b.first
  require is_history(rules, renewed(terms, employer, span_a), hires_a)
  require is_history(rules, renewed(terms, employer, span_b), hires_b)
  require is_ground(rules.limits, hires_a, employer, ground), span_a.first <= ground.last_day()
  claim ground.until is none and span_a.has(ground.since)
  claim if span_b.has(ground.since) { is_ground(rules.limits, hires_b, employer, ground) }

  if hires_a.first_where(hire => hire.term == renewal_term(terms.size, employer, span_a))
        is some(hire_a)
      and hires_b.first_where(hire => hire.term == renewal_term(terms.size, employer, span_b))
        is some(hire_b) {
    a = Trial { hires: hires_a, hire: hire_a }
    b = Trial { hires: hires_b, hire: hire_b }
    grounds_of_renewal(rules, terms, past, employer, span_a, a, ground)
    grounds_of_renewal(rules, terms, past, employer, span_b, b, ground)
    has_one_new_link(rules, terms, employer, span_a, a)
    has_one_new_link(rules, terms, employer, span_b, b)
    prove every link: Link {
      if link.number != terms.size { hire_a.chain.links.has(link) == hire_b.chain.links.has(link) }
    } by {
      joins_alike(rules, terms, employer, span_a, a, span_b, b, link)
    }

    if span_b.has(ground.since) {
      chain.end_is_ignored(
        rules.limits,
        hire_a.chain,
        hire_a.link(),
        hire_b.chain,
        hire_b.link(),
        ground.since,
      )
    }
  }
}

proof fn endless_renewal_decides(
  rules: Policy,
  terms: [Term],
  past: History,
  employer: Text,
  whole: Span,
  endless: History,
  reached: Permanence?,
) {
  require past.replays(rules, terms), endless.replays(rules, renewed(terms, employer, whole))
  require whole.last == calendar.last_day, is_free(terms, employer, whole.first)
  require every term in terms { term.number < terms.size }
  require past.employments.get(employer)?.lasting_permanence() is none
  require endless.employments.get(employer)?.lasting_permanence() == reached
  claim every span: Span {
    if span.first == whole.first and (reached is not some(over) or span.last < over.since) {
      stays_temporary(rules, terms, employer, span)
    }
  }

  claim if reached is some(over) {
    whole.first <= over.since
      and turns_permanent(rules, terms, employer, Span { ..whole, last: over.since }, over.limit)
  }

  finds_lasting_ground(rules, terms, past, employer)

  // `reached` is the earliest ground of the endless renewal, and so of any other.
  finds_lasting_ground(rules, renewed(terms, employer, whole), endless, employer)
  prove every span: Span, hires: List<Hire>, ground: Permanence {
    if span.first == whole.first
        and is_history(rules, renewed(terms, employer, span), hires)
        and is_ground(rules.limits, hires, employer, ground)
        and span.first <= ground.last_day() {
      reached is some(over) and over.since <= span.last
    }
  } by {
    ground_carries_over(
      rules, terms, past.hires, employer, span, hires, whole, endless.hires, ground,
    )
  }

  if reached is some(over) {
    ground_carries_over(
      rules, terms, past.hires, employer, whole, endless.hires, whole, endless.hires, over,
    )
    span = Span { ..whole, last: over.since }
    prove every hires: List<Hire> {
      if is_history(rules, renewed(terms, employer, span), hires) {
        is_ground(rules.limits, hires, employer, over)
      }
    } by {
      ground_carries_over(
        rules, terms, past.hires, employer, whole, endless.hires, span, hires, over,
      )
    }
  }
}

proof fn finds_lasting_ground(rules: Policy, terms: [Term], past: History, employer: Text) {
  require past.replays(rules, terms)

  spec lasting = past.employments.get(employer)?.lasting_permanence()
  claim if lasting is some(found) {
    found.until is none and is_ground(rules.limits, past.hires, employer, found)
  }

  claim every ground: Permanence {
    if ground.until is none and is_ground(rules.limits, past.hires, employer, ground) {
      lasting is some(found) and found.since <= ground.since
    }
  }
}

proof fn losses_have_the_lost_days(before: History, after: History, listed: [Loss]) {
  require are_losses(before, after, listed), guarantees.are_comparable(before, after)
  claim every loss in listed { loss.takes_away(loss.permanence.since) }
  claim every name: Text, day: Day {
    (before.is_permanent_on(name, day) and not after.is_permanent_on(name, day))
      == any loss in listed { loss.employer == name and loss.takes_away(day) }
  } by {
    if before.permanences(name).first_where(each => each.has(day)) is some(permanence) {
      put_off_to =
        after.permanences(name).first_where(each => each.until == permanence.until)?.since
      loss = Loss { employer: name, permanence, put_off_to }
      prove after.is_permanent_on(name, day) or listed.has(loss) and loss.takes_away(day)
    }
  }
}
