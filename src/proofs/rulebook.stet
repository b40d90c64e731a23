// What the rulebook's words depend on.
part of rulebook

pub proof fn inherits_in_turn(rules: Policy, starting: [Term], employer: Text, between: Text) {
  claim inherits(rules, starting, between, between)
  claim every source: Text {
    if inherits(rules, starting, employer, between) and inherits(rules, starting, between, source) {
      inherits(rules, starting, employer, source)
    }
  }
}

pub spec fn has_hires_of(all: [Hire], some_hires: [Hire], employer: Text) -> Bool {
  every hire in some_hires { hire.employer() != employer or all.has(hire) }
}

pub proof fn grounds_remain(limits: Limits, fewer: [Hire], more: [Hire], employer: Text) {
  require has_hires_of(more, fewer, employer)
  claim every ground: Permanence {
    if is_ground(limits, fewer, employer, ground) { is_ground(limits, more, employer, ground) }
  }
}

proof fn open_alike(rules: Policy, a: [Hire], b: [Hire], employer: Text, day: Day) {
  require has_hires_of(a, b, employer), has_hires_of(b, a, employer)
  claim is_open(rules, a, employer, day) == is_open(rules, b, employer, day)

  grounds_remain(rules.limits, a, b, employer)
}

pub proof fn belongs_alike(
  rules: Policy,
  a: [Hire],
  starting_a: [Term],
  b: [Hire],
  starting_b: [Term],
  employer: Text,
  day: Day,
  link: Link,
) {
  require every hire: Hire { a.has(hire) == b.has(hire) }
  require every name: Text { is_hiring(starting_a, name) == is_hiring(starting_b, name) }
  require every name: Text {
    starts(starting_a, name, link) == starts(starting_b, name, link)
  }

  claim belongs(rules, a, starting_a, employer, day, link)
    == belongs(rules, b, starting_b, employer, day, link)

  prove every name: Text {
    is_unbroken(rules, a, starting_a, name, link.span.first, day)
      == is_unbroken(rules, b, starting_b, name, link.span.first, day)
  } by {
    unbroken_alike(rules, a, starting_a, b, starting_b, name, link.span.first, day)
  }
}

proof fn unbroken_alike(
  rules: Policy,
  a: [Hire],
  starting_a: [Term],
  b: [Hire],
  starting_b: [Term],
  employer: Text,
  from: Day,
  to: Day,
) {
  require every hire: Hire { a.has(hire) == b.has(hire) }
  require every name: Text { is_hiring(starting_a, name) == is_hiring(starting_b, name) }
  decreases to - from
  claim is_unbroken(rules, a, starting_a, employer, from, to)
    == is_unbroken(rules, b, starting_b, employer, from, to)

  if from < to {
    prove every name: Text {
      is_open(rules, a, name, from + 1) == is_open(rules, b, name, from + 1)
        and is_unbroken(rules, a, starting_a, name, from + 1, to)
          == is_unbroken(rules, b, starting_b, name, from + 1, to)
    } by {
      open_alike(rules, a, b, name, from + 1)
      unbroken_alike(rules, a, starting_a, b, starting_b, name, from + 1, to)
    }
  }
}

pub proof fn successor_gets_as_far(
  rules: Policy,
  earlier: [Hire],
  starting: [Term],
  employer: Text,
  source: Text,
  from: Day,
  to: Day,
) {
  require inherits(rules, starting, employer, source)
  claim if is_unbroken(rules, earlier, starting, source, from, to) {
    is_unbroken(rules, earlier, starting, employer, from, to)
  }
}

pub proof fn unbroken_from_later(
  rules: Policy,
  earlier: [Hire],
  starting: [Term],
  employer: Text,
  from: Day,
  later: Day,
  to: Day,
) {
  require from <= later, is_unbroken(rules, earlier, starting, employer, from, to)
  decreases later - from
  claim is_unbroken(rules, earlier, starting, employer, later, to)

  if from < later {
    unbroken_from_later(rules, earlier, starting, employer, from + 1, later, to)
  }
}

pub proof fn bridges_lead_back(
  rules: Policy,
  earlier: [Hire],
  starting: [Term],
  employer: Text,
  from: Day,
  reached: Day,
  to: Day,
) {
  require is_unbroken(rules, earlier, starting, employer, reached, to)
  require every day: Day {
    if from < day <= reached { is_bridged(rules, earlier, starting, employer, day) }
  }

  decreases reached - from
  claim is_unbroken(rules, earlier, starting, employer, from, to)

  if from < reached {
    bridges_lead_back(rules, earlier, starting, employer, from + 1, reached, to)
  } else {
    unbroken_from_later(rules, earlier, starting, employer, reached, from, to)
  }
}

// A break ends on `first` for this employer, and none of its sources has got further back.
pub spec fn is_settled(
  rules: Policy,
  hires: [Hire],
  starting: [Term],
  employer: Text,
  since: Map<Text, Day>,
  first: Day,
) -> Bool {
  opaque

  not is_bridged(rules, hires, starting, employer, first) and every source: Text {
    if draws_on(rules, starting, employer, source) {
      since.get(source) is some(other) and first <= other
    }
  }
}

pub spec fn are_settled(
  rules: Policy,
  hires: [Hire],
  starting: [Term],
  names: [Text],
  since: Map<Text, Day>,
  day: Day,
) -> Bool {
  opaque

  every name in names {
    since.get(name) is some(first)
      and first <= day
      and is_unbroken(rules, hires, starting, name, first, day)
      and not is_bridged(rules, hires, starting, name, first)
      and leads_its_sources(rules, starting, names, since, name, first)
  }
}

pub spec fn leads_its_sources(
  rules: Policy,
  starting: [Term],
  names: [Text],
  since: Map<Text, Day>,
  employer: Text,
  first: Day,
) -> Bool {
  every source: Text {
    if inherits(rules, starting, employer, source) {
      names.has(source) and since.get(source) is some(other) and first <= other
    }
  }
}

// An employer that has got as far back as its direct sources has got as far as all of them.
pub proof fn leads_in_turn(
  rules: Policy,
  starting: [Term],
  names: [Text],
  since: Map<Text, Day>,
  employer: Text,
  reached: Day,
) {
  require is_self_contained(rules, starting, names),
    names.has(employer),
    since.get(employer) == reached
  require every name: Text, source: Text {
    if names.has(name) and takes_over(rules, starting, name, source) {
      since.get(name) is some(first) and since.get(source) is some(other) and first <= other
    }
  }

  claim leads_its_sources(rules, starting, names, since, employer, reached)

  behind = names.filter(name => since.get(name) is some(first) and reached <= first)
  prove behind.has(employer) and is_self_contained(rules, starting, behind)
}

pub proof fn settles_on_the_breaks(
  rules: Policy,
  hires: [Hire],
  starting: [Term],
  names: [Text],
  since: Map<Text, Day>,
  day: Day,
) {
  require are_settled(rules, hires, starting, names, since, day)
  claim every name in names {
    every from: Day {
      is_unbroken(rules, hires, starting, name, from, day)
        == (since.get(name) is some(first) and first <= from)
    }
  } by {
    if since.get(name) is some(reached) {
      prove every other: Day {
        is_unbroken(rules, hires, starting, name, other, day) == (reached <= other)
      } by {
        if reached <= other {
          unbroken_from_later(rules, hires, starting, name, reached, other, day)
        } else {
          stops_at_the_break(rules, hires, starting, names, since, name, other, day)
        }
      }
    }
  }
}

proof fn stops_at_the_break(
  rules: Policy,
  hires: [Hire],
  starting: [Term],
  names: [Text],
  since: Map<Text, Day>,
  employer: Text,
  from: Day,
  day: Day,
) {
  require are_settled(rules, hires, starting, names, since, day), names.has(employer)
  require since.get(employer) is some(reached) and from < reached
  decreases day - from
  claim not is_unbroken(rules, hires, starting, employer, from, day)

  prove every hirer in names {
    not inherits(rules, starting, employer, hirer)
      or not is_unbroken(rules, hires, starting, hirer, from + 1, day)
      or not is_bridged(rules, hires, starting, hirer, from + 1)
  } by {
    if since.get(hirer) is some(first) and from + 1 < first {
      stops_at_the_break(rules, hires, starting, names, since, hirer, from + 1, day)
    }
  }
}

pub proof fn has_what_belongs(rules: Policy, terms: [Term], hires: [Hire], hire: Hire) {
  require is_hired(rules, terms, hires, hire)

  spec day = hire.day()
  claim every link: Link {
    hire.chain.links.has(link) == belongs(
      rules,
      hired_before(hires, day),
      starting_on(terms, day),
      hire.employer(),
      day,
      link,
    )
  }
}

// One employer's hires of one day share a chain.
pub proof fn same_day_same_chain(rules: Policy, terms: [Term], hires: [Hire], a: Hire, b: Hire) {
  require is_hired(rules, terms, hires, a), is_hired(rules, terms, hires, b)
  require a.employer() == b.employer(), a.day() == b.day()
  claim a.chain == b.chain

  chain.same_links_same_chain(a.chain, b.chain)
}

pub spec fn Hire.link(self) -> Link {
  Link { span: @term.span, number: @term.number, is_counted: @term.treatment is :counted }
}

pub proof fn has_own_link(rules: Policy, terms: [Term], hires: [Hire], hire: Hire) {
  require is_hired(rules, terms, hires, hire)
  claim hire.chain.links.has(hire.link())

  starting = starting_on(terms, hire.day())
  inherits_in_turn(rules, starting, hire.employer(), hire.employer())
}

pub proof fn history_ignores_notice(
  rules: Policy,
  notice: NoticeRule,
  terms: [Term],
  hires: [Hire],
) {
  require is_history(Policy { ..rules, notice }, terms, hires)
  claim is_history(rules, terms, hires)

  prove every hire in hires { is_hired(rules, terms, hires, hire) } by {
    (earlier, starting) = (hired_before(hires, hire.day()), starting_on(terms, hire.day()))
    prove every link: Link {
      belongs(rules, earlier, starting, hire.employer(), hire.day(), link)
        == belongs(Policy { ..rules, notice }, earlier, starting, hire.employer(), hire.day(), link)
    } by {
      reach_ignores_notice(rules, notice, earlier, starting, link.span.first, hire.day())
    }
  }
}

proof fn reach_ignores_notice(
  rules: Policy,
  notice: NoticeRule,
  earlier: [Hire],
  starting: [Term],
  from: Day,
  to: Day,
) {
  spec other = Policy { ..rules, notice }

  decreases to - from

  claim every name: Text, source: Text {
    inherits(rules, starting, name, source) == inherits(other, starting, name, source)
  }

  claim every name: Text {
    is_unbroken(rules, earlier, starting, name, from, to)
      == is_unbroken(other, earlier, starting, name, from, to)
  }

  if from < to {
    reach_ignores_notice(rules, notice, earlier, starting, from + 1, to)
  }
}
