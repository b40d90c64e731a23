// What the rulebook's words depend on.
part of rulebook

pub proof fn inherits_alike(rules: Policy, a: [Term], b: [Term]) {
  require every name: Text { is_hiring(a, name) == is_hiring(b, name) }
  claim every employer: Text, source: Text {
    inherits(rules, a, employer, source) == inherits(rules, b, employer, source)
  }
}

pub proof fn inherits_in_turn(rules: Policy, starting: [Term], employer: Text, between: Text) {
  claim inherits(rules, starting, between, between)
  claim every source: Text {
    if inherits(rules, starting, employer, between) and inherits(rules, starting, between, source) {
      inherits(rules, starting, employer, source)
    }
  }
}

pub spec fn has_hires_of(all: [Hire], some_hires: [Hire], employer: Text) -> Bool {
  every hire in some_hires { hire.employer() != employer or all.has(hire) }
}

pub proof fn grounds_remain(limits: Limits, fewer: [Hire], more: [Hire], employer: Text) {
  require has_hires_of(more, fewer, employer)
  claim every ground: Permanence {
    if is_ground(limits, fewer, employer, ground) { is_ground(limits, more, employer, ground) }
  }
}

// What an employer carries depends only on which hires it has.
pub proof fn carries_alike(
  rules: Policy,
  a: [Hire],
  b: [Hire],
  employer: Text,
  day: Day,
  link: Link,
) {
  require has_hires_of(a, b, employer), has_hires_of(b, a, employer)
  claim carries(rules, a, employer, day, link) == carries(rules, b, employer, day, link)

  prove every hire: Hire {
    if hire.employer() == employer {
      is_unbroken(rules, a, hire, day) == is_unbroken(rules, b, hire, day)
    }
  }
}

pub proof fn belongs_alike(
  rules: Policy,
  a: [Hire],
  starting_a: [Term],
  b: [Hire],
  starting_b: [Term],
  employer: Text,
  day: Day,
  link: Link,
) {
  require every hire: Hire { a.has(hire) == b.has(hire) }
  require every name: Text { is_hiring(starting_a, name) == is_hiring(starting_b, name) }
  require every name: Text {
    starts(starting_a, name, link) == starts(starting_b, name, link)
  }

  claim belongs(rules, a, starting_a, employer, day, link)
    == belongs(rules, b, starting_b, employer, day, link)

  prove every name: Text {
    carries(rules, a, name, day, link) == carries(rules, b, name, day, link)
  } by {
    carries_alike(rules, a, b, name, day, link)
  }
}

pub proof fn has_what_belongs(rules: Policy, terms: [Term], hires: [Hire], hire: Hire) {
  require is_hired(rules, terms, hires, hire)

  spec day = hire.day()
  claim every link: Link {
    hire.chain.links.has(link) == belongs(
      rules,
      hired_before(hires, day),
      starting_on(terms, day),
      hire.employer(),
      day,
      link,
    )
  }
}

// One employer's hires of one day share a chain.
pub proof fn same_day_same_chain(rules: Policy, terms: [Term], hires: [Hire], a: Hire, b: Hire) {
  require is_hired(rules, terms, hires, a), is_hired(rules, terms, hires, b)
  require a.employer() == b.employer(), a.day() == b.day()
  claim a.chain == b.chain

  chain.same_links_same_chain(a.chain, b.chain)
}

pub spec fn Hire.link(self) -> Link {
  Link { span: @term.span, number: @term.number, is_counted: @term.treatment is :counted }
}

pub proof fn has_own_link(rules: Policy, terms: [Term], hires: [Hire], hire: Hire) {
  require is_hired(rules, terms, hires, hire)
  claim hire.chain.links.has(hire.link())

  starting = starting_on(terms, hire.day())
  inherits_in_turn(rules, starting, hire.employer(), hire.employer())
}

pub proof fn has_a_latest(hires: [Hire], employer: Text) {
  claim if any hire in hires { hire.employer() == employer } {
    any hire in hires { is_latest(hires, employer, hire) }
  }

  if hires.size > 0 { has_a_latest(hires[..hires.size - 1], employer) }
}
