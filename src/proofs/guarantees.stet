// Why a chain stays open through a short gap, why later terms leave the past alone, and why whole
// months fill the limit.
part of guarantees

// A hire's chain is open from its first link until the break after the hire's own term has passed.
proof fn stays_open(rules: Policy, hires: [Hire], hire: Hire, link: Link, day: Day) {
  require hires.has(hire), hire.chain.links.has(link), hire.chain.links.has(hire.link())
  require link.span.first < day, not rules.resets(hire.term.span.last, day)
  claim is_open(rules, hires, hire.employer(), day)

  prove is_in_service(rules.limits, hires, hire.employer(), min(hire.term.span.last, day - 1))
}

proof fn reaches_its_links(
  rules: Policy,
  earlier: [Hire],
  starting: [Term],
  employer: Text,
  day: Day,
  link: Link,
) {
  require belongs(rules, earlier, starting, employer, day, link)
  require every term in starting { term.span.first == day }
  claim is_unbroken(rules, earlier, starting, employer, link.span.first, day)
}

proof fn lists_its_grounds(rules: Policy, run: Replayed, employer: Text) {
  require run.is_by(rules)
  claim rulebook.are_permanences(
    rules.limits,
    run.past.hires,
    employer,
    run.past.permanences(employer),
  )
}

proof fn ends_at_next_departure(rules: Policy, run: Replayed, employer: Text, listed: Permanence) {
  require run.is_by(rules), dossier.departures_agree(run.terms)
  require run.past.permanences(employer).has(listed)
  claim listed.since <= listed.last_day()
  claim listed.until is none or any left in run.file.departures {
    left.employer == employer and listed.until == left.last_day
  }

  claim every left in run.file.departures {
    if left.employer == employer and listed.since <= left.last_day {
      listed.until is some(day) and day <= left.last_day
    }
  }

  prove rulebook.is_ground(rules.limits, run.past.hires, employer, listed)
}

proof fn same_early_grounds(rules: Policy, a: [Hire], b: [Hire], employer: Text, cutoff: Int) {
  require every hire: Hire {
    if hire.day() < cutoff { a.has(hire) == b.has(hire) }
  }

  claim every ground: Permanence {
    if ground.since < cutoff {
      rulebook.is_ground(rules.limits, a, employer, ground)
        == rulebook.is_ground(rules.limits, b, employer, ground)
    }
  }
}

proof fn same_early_terms(
  rules: Policy,
  before: Dossier,
  was: [Term],
  after: Dossier,
  now: [Term],
  cutoff: Int,
) {
  spec early = before.contracts.filter(each => each.span.first < cutoff)

  require before.has_terms(rules, was), after.has_terms(rules, now)
  require is_permutation(early, after.contracts.filter(each => each.span.first < cutoff))
  require every left: Departure { before.departures.has(left) == after.departures.has(left) }

  claim every term: Term {
    if term.span.first < cutoff { was.has(term) == now.has(term) }
  }

  prove every contract: Contract {
    early.has(contract) == (after.contracts.has(contract) and contract.span.first < cutoff)
  }

  prove every contract: Contract {
    before.contracts.has(contract) == any term in was { term.contract == contract }
  }

  prove every contract: Contract {
    after.contracts.has(contract) == any term in now { term.contract == contract }
  }

  prove every contract in early { before.rank(contract) == after.rank(contract) } by {
    same_rank(early, before.contracts, cutoff, contract)
  }

  prove every a: Term, b: Term {
    if was.has(a) and now.has(b) and a.contract == b.contract and early.has(a.contract) { a == b }
  } by {
    served_alike(rules, before, a, after, b)
  }
}

proof fn served_alike(rules: Policy, before: Dossier, a: Term, after: Dossier, b: Term) {
  require before.serves(rules, a), after.serves(rules, b), a.contract == b.contract
  require every left: Departure { before.departures.has(left) == after.departures.has(left) }
  claim a.departure == b.departure and a.span == b.span and a.treatment == b.treatment
}

proof fn same_rank(fewer: [Contract], more: [Contract], cutoff: Int, contract: Contract) {
  require contract.span.first < cutoff
  require is_permutation(fewer, more.filter(each => each.span.first < cutoff))
  claim fewer.count(each => each.comes_before(contract))
    == more.count(each => each.comes_before(contract))
}

// The rulebook allows only one history, and what it says before a day depends on no later term.
pub proof fn same_past(
  rules: Policy,
  terms_a: [Term],
  a: [Hire],
  terms_b: [Term],
  b: [Hire],
  cutoff: Int,
) {
  require is_history(rules, terms_a, a), is_history(rules, terms_b, b)
  require every term: Term {
    if term.span.first < cutoff { terms_a.has(term) == terms_b.has(term) }
  }

  claim every hire: Hire {
    if hire.day() < cutoff { a.has(hire) == b.has(hire) }
  } by {
    same_hire(rules, terms_a, a, terms_b, b, hire)
  }
}

proof fn same_hire(
  rules: Policy,
  terms_a: [Term],
  a: [Hire],
  terms_b: [Term],
  b: [Hire],
  hire: Hire,
) {
  require is_history(rules, terms_a, a), is_history(rules, terms_b, b)
  require every term: Term {
    if term.span.first <= hire.day() { terms_a.has(term) == terms_b.has(term) }
  }

  decreases hire.day() + calendar.last_day
  claim a.has(hire) == b.has(hire)

  prove every each: Hire {
    if each.day() < hire.day() { a.has(each) == b.has(each) }
  } by {
    same_hire(rules, terms_a, a, terms_b, b, each)
  }

  if a.has(hire) { is_hired_again(rules, terms_a, a, terms_b, b, hire) }
  if b.has(hire) { is_hired_again(rules, terms_b, b, terms_a, a, hire) }
}

proof fn is_hired_again(
  rules: Policy,
  terms_a: [Term],
  a: [Hire],
  terms_b: [Term],
  b: [Hire],
  hire: Hire,
) {
  spec day = hire.day()

  require is_history(rules, terms_a, a), is_history(rules, terms_b, b), a.has(hire)
  require every term: Term {
    if term.span.first == day { terms_a.has(term) == terms_b.has(term) }
  }

  require every each: Hire {
    if each.day() < day { a.has(each) == b.has(each) }
  }

  claim b.has(hire)

  (earlier_a, starting_a) = (hired_before(a, day), starting_on(terms_a, day))
  (earlier_b, starting_b) = (hired_before(b, day), starting_on(terms_b, day))
  prove every term: Term { starting_a.has(term) == starting_b.has(term) }
  prove every link: Link {
    belongs(rules, earlier_a, starting_a, hire.employer(), day, link)
      == belongs(rules, earlier_b, starting_b, hire.employer(), day, link)
  } by {
    rulebook.belongs_alike(
      rules,
      earlier_a,
      starting_a,
      earlier_b,
      starting_b,
      hire.employer(),
      day,
      link,
    )
  }

  if b.first_where(each => each.term == hire.term) is some(twin) {
    rulebook.has_what_belongs(rules, terms_a, a, hire)
    rulebook.has_what_belongs(rules, terms_b, b, twin)
    chain.same_links_same_chain(hire.chain, twin.chain)
  }
}

proof fn each_takes_its_months(
  linked: Chain,
  gaps_count: Bool,
  left: Period,
  stretches: [WholeMonths],
  day: Day,
) {
  require are_stretches(linked, gaps_count, stretches)
  require left.unit is :month, left.count == stretches.sum(each => each.count)
  decreases stretches.size

  spec first = stretches[0].span.first
  spec used = linked.tally(gaps_count, first, day + 1)
  spec allowed = linked.allowance(gaps_count, left, first, first, day)
  claim if stretches.any(each => each.span.has(day)) { first <= day and used <= allowed }
  claim if day == stretches[stretches.size - 1].span.last + 1 and linked.counts(gaps_count, day) {
    first <= day and used > allowed
  }

  head = stretches[0]
  if first <= day <= head.span.last + 1 {
    chain.stretch_runs_on(linked, gaps_count, left, first, day, day)
    calendar.months_end_before_their_date(Period { ..left, count: head.count }, first, day)
    calendar.months_end_before_their_date(left, first, day)
  }

  if stretches.size > 1 {
    stop = Span { first: head.span.last + 1, last: stretches[1].span.first - 1 }
    rest = Period { ..left, count: left.count - head.count }
    each_takes_its_months(linked, gaps_count, rest, stretches[1..], day)
    if stop.last < day {
      calendar.whole_months_fit(left, head.count, first, stop.first)
      chain.stretch_takes_its_part(linked, gaps_count, left, first, stop, day)
      tally_of_stretch(linked, gaps_count, first, stop.first, stop.last + 1, day + 1)
    }
  }
}

proof fn tally_of_stretch(
  linked: Chain,
  gaps_count: Bool,
  first: Int,
  end: Int,
  next: Int,
  to: Int,
) {
  require first <= end <= next <= to
  require every day in first..next { linked.counts(gaps_count, day) == (day < end) }
  decreases to - first
  claim linked.tally(gaps_count, first, to) == end - first + linked.tally(gaps_count, next, to)

  if first < to {
    tally_of_stretch(linked, gaps_count, first, min(end, to - 1), min(next, to - 1), to - 1)
  }
}

proof fn fixed_units_add_up(
  linked: Chain,
  gaps_count: Bool,
  left: Period,
  first: Day,
  at: Day,
  day: Day,
) {
  require left.unit is not :month, first <= at
  decreases day - at
  claim linked.allowance(gaps_count, left, first, at, day) == left.days_from(first)

  if at < day {
    rest = Period { ..left, count: left.count - left.part_within(first, at).count }
    fixed_units_add_up(linked, gaps_count, left, first, at + 1, day)
    fixed_units_add_up(linked, gaps_count, rest, at + 1, at + 1, day)
  }
}
