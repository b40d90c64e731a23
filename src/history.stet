// Replays a person's terms, joining them into chains.
import ./calendar { Day }
import ./chain { Chain, Limits, Link }
import ./dossier { Term, departures_agree }
import ./employment { Employment, Permanence }
import ./policy { Policy }
import ./rulebook {
  Hire, are_permanences, belongs, counts_at, hired_before, inherits, is_ground, is_hired,
  is_history, is_latest, is_permanent, starting_on, starts, takes_over,
}

part proofs/history

pub type History {
  pub readonly employments: Map<Text, Employment> = Map(),
  pub readonly hires: ProofOnly<List<Hire>> = proof_only([]),
}

pub spec fn History.is_permanent_on(self, employer: Text, day: Day) -> Bool {
  @employments.get(employer) is some(job) and job.is_permanent_on(day)
}

pub spec fn History.permanences(self, employer: Text) -> [Permanence] {
  if @employments.get(employer) is some(job) { job.permanences } else { [] }
}

// Whether `job` is what these hires have built up with this employer.
pub spec fn records(limits: Limits, hires: [Hire], employer: Text, job: Employment) -> Bool {
  opaque

  are_permanences(limits, hires, employer, job.permanences)
    and (every kept in job.chains {
      any hire in hires { hire.employer() == employer and hire.chain == kept }
    })
    and (every hire in hires {
      if is_latest(hires, employer, hire) { job.chains.last() == hire.chain }
    })
    and (every hire in hires {
      if counts_at(employer, hire) {
        job.counted_until is some(last) and hire.term.span.last <= last
      }
    })
    and (job.counted_until is none or any hire in hires {
      counts_at(employer, hire) and job.counted_until == hire.term.span.last
    })
}

// The chains are those of the rulebook, and so are the permanences. No employer is left out.
pub spec fn History.replays(self, rules: Policy, terms: [Term]) -> Bool {
  is_history(rules, terms, @hires)
    and (every name, job in @employments { records(rules.limits, @hires, name, job) })
    and (every name: Text {
      @employments.has(name) == any term in terms { term.contract.employer == name }
    })
    and every name: Text, day: Day {
      @is_permanent_on(name, day) == is_permanent(rules.limits, @hires, name, day)
    }
}

pub fn replay(rules: Policy, terms: [Term]) -> History {
  proved require departures_agree(terms)
  claim result.replays(rules, terms)

  var past = History.blank(terms)
  linked = terms.filter(term => term.treatment is not :outside).sorted_by(term => term.span.first)
  days = linked.chunks_by(term => term.span.first)
  proof {
    splits_into_days(linked)
    days_are_whole(terms, linked, days)
  }

  for at, starting in days {
    invariant past.follows(rules, terms)  // The days so far keep the rules.
    invariant every i in 0..at { all_hired(days[i], past.hires) }
    invariant at == days.size or every hire in past.hires { hire.day() <= days[at][0].span.first }

    past.begin_day(rules, starting, proof_only(terms))
  }

  proof replay_is_complete(rules, terms, past)
  past
}

fn History.blank(terms: [Term]) -> History {
  claim every rules: Policy {
    if departures_agree(terms) { result.follows(rules, terms) }
  }

  claim result.hires.is_empty()

  var past = History {}
  for at, term in terms {
    invariant every _, job in past.employments { job == Employment() }
    invariant every name: Text {
      past.employments.has(name) == any i in 0..at { terms[i].contract.employer == name }
    }

    past.employments[term.contract.employer] = Employment()
  }

  past
}

fn History.begin_day(edit self, rules: Policy, starting: [Term], terms: ProofOnly<List<Term>>) {
  proved require @follows(rules, terms) and is_whole_day(terms, starting)
  proved require every hire in @hires { hire.day() <= starting[0].span.first }
  claim @follows(rules, terms) and all_hired(starting, @hires)
  claim every hire in @hires { hire.day() <= starting[0].span.first }
  claim every hire in old @hires { @hires.has(hire) }

  for term in starting { @begin(rules, term, starting, terms) }
}

fn History.begin(
  edit self,
  rules: Policy,
  term: Term,
  starting: [Term],
  terms: ProofOnly<List<Term>>,
) {
  proved require @follows(rules, terms) and is_next(terms, @hires, starting, term)
  claim @follows(rules, terms)
  claim @hires.last() is some(hire) and hire.term == term and @hires == old @hires + [hire]

  // A contract with one employer undoes no permanence, with that employer or any other.
  claim every name: Text, day: Day {
    if (old self).is_permanent_on(name, day) { @is_permanent_on(name, day) }
  }

  employer = term.contract.employer
  names = sources(rules, employer, starting)
  joined = @join(rules, names, term.span.first, starting)
  spec hire = Hire { term, chain: joined }
  proof joins_by_the_rules(rules, terms, self, starting, names, hire)
  proof hires_stay_joined(rules, terms, @hires, hire)
  spec was = @employments
  @employments[employer].begin(rules.limits, term, joined)
  proof {
    records_own_hire(rules, terms, @hires, hire, was[employer], @employments[employer])
    prove every name, job in @employments { records(rules.limits, @hires + [hire], name, job) } by {
      if name != employer { ignores_other_hire(rules.limits, @hires, hire, name, job) }
    }
  }

  @hires = proof_only(@hires + [hire])
}

spec fn History.carries(self, rules: Policy, employer: Text, day: Day, link: Link) -> Bool {
  @employments.get(employer) is some(job)
    and job.open_chain(rules, day) is some(open)
    and open.links.has(link)
}

// Joins these employers' open chains, and their terms among `starting`, which is all that begin on
// `day`. Those join together, so their order makes no difference.
fn History.join(self, rules: Policy, employers: [Text], day: Day, starting: [Term]) -> Chain {
  // No contract is dropped from a chain that no gap has reset.
  claim every name in employers {
    every link: Link {
      if @carries(rules, name, day, link) { result.links.has(link) }
    }
  }

  // Nor is any that begins that day.
  claim every name in employers {
    every link: Link {
      if starts(starting, name, link) { result.links.has(link) }
    }
  }

  // Nothing comes from a chain that was reset, or from another employer.
  claim every link in result.links {
    employers.any(name => @carries(rules, name, day, link))
      or starting.any(term => employers.has(term.contract.employer) and link == link_of(term))
  }

  var links = starting.filter(term => employers.has(term.contract.employer)).map(link_of)
  for name in employers {
    if @employments.get(name)?.open_chain(rules, day) is some(open) { links.extend(open.links) }
  }

  Chain(links)
}

fn link_of(term: Term) -> Link {
  Link { span: term.span, number: term.number, is_counted: term.treatment is :counted }
}

// Lists the employers whose chains pass to this one: itself, and those that it succeeds. A
// predecessor that hires on the same day also passes on what it's taking over.
fn sources(rules: Policy, employer: Str, starting: [Term]) -> List<Text> {
  claim every source: Text {
    result.has(source) == inherits(rules, starting, employer, source)
  }

  var found: List<Text> = [employer], next = 0
  while next < found.size {
    invariant every source in found { inherits(rules, starting, employer, source) }
    invariant every at in 0..next {
      every source: Text {
        if takes_over(rules, starting, found[at], source) { found.has(source) }
      }
    }

    spec known = found
    if starting.any(term => term.contract.employer == found[next]) {
      predecessors = rules.employers[found[next]].succeeds
      prove every source in predecessors { takes_over(rules, starting, found[next], source) }
      prove every source in predecessors { inherits(rules, starting, employer, source) }
      for at, predecessor in predecessors {
        invariant known.is_prefix_of(found) and every i in 0..at { found.has(predecessors[i]) }

        _ = found.push_unique(predecessor)
      }
    }

    next += 1
  }

  found
}
