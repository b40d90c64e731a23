// The rules for a whole history, as definitions for claims to use. None of this is built.
// Read `is_history` and `is_permanent` first. The rest are the words that they use.
import ./calendar { Day }
import ./chain { Chain, Limits, Link }
import ./dossier { Term }
import ./employment { Permanence }
import ./policy { NoticeRule, Policy }

part proofs/rulebook

// A term, and the chain that it's part of on its first day.
pub spec data Hire { term: Term, chain: Chain }

pub spec fn Hire.employer(self) -> Text { @term.contract.employer }
pub spec fn Hire.day(self) -> Day { @term.span.first }

// Each term that isn't kept outside has a hire, whose chain has just the links that belong in it.
pub spec fn is_history(rules: Policy, terms: [Term], hires: [Hire]) -> Bool {
  (every term in terms {
    term.treatment is :outside or any hire in hires { hire.term == term }
  }) and every hire in hires { is_hired(rules, terms, hires, hire) }
}

pub spec fn is_hired(rules: Policy, terms: [Term], hires: [Hire], hire: Hire) -> Bool {
  terms.has(hire.term)
    and hire.term.treatment is not :outside
    and is_joined(rules, hired_before(hires, hire.day()), starting_on(terms, hire.day()), hire)
}

pub spec fn hired_before(hires: [Hire], day: Int) -> [Hire] {
  hires.filter(hire => hire.day() < day)
}

pub spec fn starting_on(terms: [Term], day: Int) -> [Term] {
  terms.filter(term => term.span.first == day and term.treatment is not :outside)
}

pub spec fn is_joined(rules: Policy, earlier: [Hire], starting: [Term], hire: Hire) -> Bool {
  opaque

  every link: Link {
    hire.chain.links.has(link)
      == belongs(rules, earlier, starting, hire.employer(), hire.day(), link)
  }
}

// A link belongs in an employer's chain if that employer inherits from one that starts it that day,
// or from one that takes it from an earlier chain, with no break since.
pub spec fn belongs(
  rules: Policy,
  earlier: [Hire],
  starting: [Term],
  employer: Text,
  day: Day,
  link: Link,
) -> Bool {
  any hirer: Text {
    inherits(rules, starting, employer, hirer)
      and (starts(starting, hirer, link)
        or is_offered(rules, earlier, starting, hirer, link)
          and is_unbroken(rules, earlier, starting, hirer, link.span.first, day))
  }
}

pub spec fn starts(starting: [Term], employer: Text, link: Link) -> Bool {
  any term in starting {
    term.contract.employer == employer and stands_for(link, term)
  }
}

// Rule 6. A link counts only if its term does.
pub spec fn stands_for(link: Link, term: Term) -> Bool {
  link.number == term.number
    and link.span == term.span
    and link.is_counted == (term.treatment is :counted)
}

// The link is in an earlier chain of this hirer's, or of one that it succeeds.
pub spec fn is_offered(
  rules: Policy,
  earlier: [Hire],
  starting: [Term],
  hirer: Text,
  link: Link,
) -> Bool {
  any source: Text {
    draws_on(rules, starting, hirer, source) and has_linked(earlier, source, link)
  }
}

pub spec fn has_linked(hires: [Hire], employer: Text, link: Link) -> Bool {
  any hire in hires { hire.employer() == employer and hire.chain.links.has(link) }
}

pub spec fn is_latest(hires: [Hire], employer: Text, hire: Hire) -> Bool {
  hire.employer() == employer
    and every other in hires { other.employer() != employer or other.day() <= hire.day() }
}

// Rule 1. This employer's chain on `to` reaches back to `from`. It goes back one more day whenever
// that day is bridged for the employer, or for one that it inherits from and that has got as far.
pub spec fn is_unbroken(
  rules: Policy,
  earlier: [Hire],
  starting: [Term],
  employer: Text,
  from: Day,
  to: Day,
) -> Bool {
  decreases to - from

  if to <= from { return true }
  any hirer: Text {
    inherits(rules, starting, employer, hirer)
      and is_unbroken(rules, earlier, starting, hirer, from + 1, to)
      and is_bridged(rules, earlier, starting, hirer, from + 1)
  }
}

// Time with the hirer, or with any employer that it succeeds, is no gap.
pub spec fn is_bridged(
  rules: Policy,
  earlier: [Hire],
  starting: [Term],
  hirer: Text,
  day: Day,
) -> Bool {
  opaque

  any source: Text {
    draws_on(rules, starting, hirer, source) and is_open(rules, earlier, source, day)
  }
}

// The gap between an earlier day with this employer and `day` is no longer than the break.
pub spec fn is_open(rules: Policy, hires: [Hire], employer: Text, day: Day) -> Bool {
  opaque

  any last: Day {
    last < day
      and is_in_service(rules.limits, hires, employer, last)
      and day - last - 1 <= rules.break_period.days_from(last + 1)
  }
}

// The day lies within one of this employer's chains, or is a day of permanent work there.
pub spec fn is_in_service(limits: Limits, hires: [Hire], employer: Text, day: Day) -> Bool {
  opaque

  is_permanent(limits, hires, employer, day)
    or any hire in hires { hire.employer() == employer and hire.chain.extends_over(day) }
}

// The day lies within a chain that this employer already had by then.
pub spec fn was_chained_then(hires: [Hire], employer: Text, day: Day) -> Bool {
  opaque

  any hire in hires {
    hire.employer() == employer and hire.day() <= day and hire.chain.lasts_until(day)
  }
}

// Rule 3. A worker is permanent from any day that's a ground for it, until leaving.
pub spec fn is_permanent(limits: Limits, hires: [Hire], employer: Text, day: Day) -> Bool {
  any ground: Permanence {
    is_ground(limits, hires, employer, ground) and ground.has(day)
  }
}

// On `ground.since`, a hire's chain exceeds that limit, during a counted contract with the same
// employer that had begun by the time of that hire. Rule 2 is in `Chain.exceeds`.
pub spec fn is_ground(limits: Limits, hires: [Hire], employer: Text, ground: Permanence) -> Bool {
  opaque

  any hire in hires {
    hire.employer() == employer
      and hire.day() <= ground.since
      and hire.chain.exceeds(limits, ground.limit, ground.since)
      and hire.term.departure == ground.until
      and any work in hires {
        counts_at(employer, work)
          and work.day() <= hire.day()
          and ground.since <= work.term.span.last
      }
  }
}

pub spec fn counts_at(employer: Text, hire: Hire) -> Bool {
  hire.employer() == employer and hire.term.treatment is :counted
}

// These are just the grounds that prevail, one for each employment that has any.
pub spec fn are_permanences(
  limits: Limits,
  hires: [Hire],
  employer: Text,
  listed: [Permanence],
) -> Bool {
  listed.all_distinct(each => each.until)
    and (every each in listed { is_ground(limits, hires, employer, each) })
    and every ground: Permanence {
      if is_ground(limits, hires, employer, ground) {
        any each in listed { each.prevails_over(ground) }
      }
    }
}

pub spec fn is_hiring(starting: [Term], employer: Text) -> Bool {
  any term in starting { term.contract.employer == employer }
}

pub spec fn takes_over(rules: Policy, starting: [Term], employer: Text, source: Text) -> Bool {
  is_hiring(starting, employer)
    and rules.employers.get(employer) is some(found)
    and found.succeeds.has(source)
}

pub spec fn draws_on(rules: Policy, starting: [Term], hirer: Text, source: Text) -> Bool {
  is_hiring(starting, hirer) and source == hirer or takes_over(rules, starting, hirer, source)
}

// None of that day's takeovers leads out of this group of employers.
pub spec fn is_self_contained(rules: Policy, starting: [Term], names: [Text]) -> Bool {
  every name in names {
    every source: Text {
      if takes_over(rules, starting, name, source) { names.has(source) }
    }
  }
}

// Whether `source` is the employer itself, or is reached from it by that day's takeovers. That is,
// every self-contained group that has the employer has `source` too.
pub spec fn inherits(rules: Policy, starting: [Term], employer: Text, source: Text) -> Bool {
  opaque

  every names: List<Text> {
    if names.has(employer) and is_self_contained(rules, starting, names) { names.has(source) }
  }
}
