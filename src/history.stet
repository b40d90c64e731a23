// Replays a person's terms, joining them into chains.
import ./calendar { Day, Span }
import ./chain { Chain, Limits, Link }
import ./coverage { is_covered }
import ./dossier { Term, departures_agree }
import ./employment { DaySet, Employment, Permanence }
import ./policy { Policy }
import ./rulebook {
  Hire, are_permanences, belongs, counts_at, draws_on, hired_before, inherits, is_bridged,
  is_ground, is_hired, is_history, is_latest, is_offered, is_permanent, is_unbroken, starting_on,
  starts, takes_over,
}

part proofs/history

pub type History {
  pub readonly employments: Map<Text, Employment> = Map(),
  pub readonly hires: ProofOnly<List<Hire>> = proof_only([]),
}

pub spec fn History.is_permanent_on(self, employer: Text, day: Day) -> Bool {
  @employments.get(employer) is some(job) and job.is_permanent_on(day)
}

pub spec fn History.permanences(self, employer: Text) -> [Permanence] {
  if @employments.get(employer) is some(job) { job.permanences } else { [] }
}

// Whether `job` is what these hires have built up with this employer.
pub spec fn records(limits: Limits, hires: [Hire], employer: Text, job: Employment) -> Bool {
  opaque

  are_permanences(limits, hires, employer, job.permanences)
    and (every kept in job.chains {
      any hire in hires { hire.employer() == employer and hire.chain == kept }
    })
    and (every hire in hires {
      if hire.employer() == employer {
        any kept in job.chains { hire.chain.links.all(link => kept.links.has(link)) }
      }
    })
    and (every hire in hires {
      if is_latest(hires, employer, hire) { job.chains.last() == hire.chain }
    })
    and (every hire in hires {
      if counts_at(employer, hire) {
        job.counted_until is some(last) and hire.term.span.last <= last
      }
    })
    and (every day: Day {
      is_covered(job.chained_then, day) == rulebook.was_chained_then(hires, employer, day)
    })
    and (job.counted_until is none or any hire in hires {
      counts_at(employer, hire) and job.counted_until == hire.term.span.last
    })
}

// The chains are those of the rulebook, and so are the permanences. No employer is left out.
pub spec fn History.replays(self, rules: Policy, terms: [Term]) -> Bool {
  is_history(rules, terms, @hires)
    and (every name, job in @employments { records(rules.limits, @hires, name, job) })
    and (every name: Text {
      @employments.has(name) == any term in terms { term.contract.employer == name }
    })
    and every name: Text, day: Day {
      @is_permanent_on(name, day) == is_permanent(rules.limits, @hires, name, day)
    }
}

pub fn replay(rules: Policy, terms: [Term]) -> History {
  proved require departures_agree(terms)
  claim result.replays(rules, terms)

  var past = History.blank(terms)
  linked = terms.filter(term => term.treatment is not :outside).sorted_by(term => term.span.first)
  days = linked.chunks_by(term => term.span.first)
  proof {
    splits_into_days(linked)
    days_are_whole(terms, linked, days)
  }

  for at, starting in days {
    invariant past.follows(rules, terms)  // The days so far keep the rules.
    invariant every i in 0..at { all_hired(days[i], past.hires) }

    // Each day comes after every hire so far.
    invariant at == days.size or every hire in past.hires { hire.day() < days[at][0].span.first }

    past.begin_day(rules, starting, proof_only(terms))
  }

  proof replay_is_complete(rules, terms, past)
  past
}

fn History.blank(terms: [Term]) -> History {
  claim every rules: Policy {
    if departures_agree(terms) { result.follows(rules, terms) }
  }

  claim result.hires.is_empty()

  var past = History {}
  for at, term in terms {
    invariant every _, job in past.employments { job == Employment() }
    invariant every name: Text {
      past.employments.has(name) == any i in 0..at { terms[i].contract.employer == name }
    }

    past.employments[term.contract.employer] = Employment()
  }

  past
}

fn History.begin_day(edit self, rules: Policy, starting: [Term], terms: ProofOnly<List<Term>>) {
  proved require @follows(rules, terms) and is_whole_day(terms, starting)
  proved require every hire in @hires { hire.day() < starting[0].span.first }
  claim @follows(rules, terms) and all_hired(starting, @hires)
  claim every hire in @hires { hire.day() <= starting[0].span.first }
  claim every hire in old @hires { @hires.has(hire) }

  // Each employer's chain is joined before any is changed, so their order makes no difference.
  day = starting[0].span.first
  var chains = Map<Text, Chain>()
  for at, term in starting {
    invariant every i in 0..at { chains.has(starting[i].contract.employer) }
    invariant every name, joined in chains {
      is_chain_for(rules, @hires, starting, name, day, joined)
    }

    employer = term.contract.employer
    if not chains.has(employer) {
      chains[employer] = @join(rules, employer, day, starting, terms)
    }
  }

  prove every term in starting {
    is_hired(rules, terms, @hires, Hire { term, chain: chains[term.contract.employer] })
  } by {
    joins_by_the_rules(rules, terms, @hires, starting, Hire {
      term,
      chain: chains[term.contract.employer],
    })
  }

  for at, term in starting {
    invariant @follows(rules, terms) and all_hired(starting[..at], @hires)
    invariant hired_before(@hires, day) == hired_before(old @hires, day)
    invariant every hire in @hires { hire.day() <= day }

    @begin(rules, term, chains[term.contract.employer], terms)
  }
}

fn History.begin(
  edit self,
  rules: Policy,
  term: Term,
  joined: Chain,
  terms: ProofOnly<List<Term>>,
) {
  spec hire = Hire { term, chain: joined }
  proved require @follows(rules, terms) and is_hired(rules, terms, @hires, hire)
  proved require every earlier in @hires { earlier.day() <= hire.day() }
  claim @follows(rules, terms) and @hires == old @hires + [hire]

  // A contract with one employer undoes no permanence, with that employer or any other.
  claim every name: Text, day: Day {
    if (old self).is_permanent_on(name, day) { @is_permanent_on(name, day) }
  }

  employer = term.contract.employer
  proof hires_stay_joined(rules, terms, @hires, hire)
  spec was = @employments
  @employments[employer].begin(rules.limits, term, joined)
  proof {
    records_own_hire(rules, terms, @hires, hire, was[employer], @employments[employer])
    prove every name, job in @employments { records(rules.limits, @hires + [hire], name, job) } by {
      if name != employer { ignores_other_hire(rules.limits, @hires, hire, name, job) }
    }
  }

  @hires = proof_only(@hires + [hire])
}

// Joins this employer's chain, from all the work for it and its sources since the last break.
// `starting` is all the terms that begin on `day`.
fn History.join(
  self,
  rules: Policy,
  employer: Str,
  day: Day,
  starting: [Term],
  terms: ProofOnly<List<Term>>,
) -> Chain {
  proved require @follows(rules, terms)
  claim is_chain_for(rules, @hires, starting, employer, day, result)

  names = sources(rules, employer, starting)
  since = @last_breaks(rules, names, day, starting, terms)
  proof rulebook.settles_on_the_breaks(rules, @hires, starting, names, since, day)
  proof knows_the_past(rules, terms, self)
  var links = starting.filter(term => names.has(term.contract.employer)).map(link_of)
  spec new = links
  prove every link: Link {
    new.has(link) == any name in names { starts(starting, name, link) }
  }

  for at, name in names {
    invariant every link: Link {
      links.has(link)
        == (new.has(link) or any i in 0..at {
          is_offered(rules, @hires, starting, names[i], link) and since[names[i]] <= link.span.first
        })
    }

    links += @links_since(direct_sources(rules, name, starting), since[name])
  }

  Chain(links)
}

// Finds how far back each of these employers' chains reaches on `day`. What one of them takes over
// may fill a gap for its successor, so this repeats until none of them gets any further.
fn History.last_breaks(
  self,
  rules: Policy,
  names: [Text],
  day: Day,
  starting: [Term],
  terms: ProofOnly<List<Term>>,
) -> Map<Text, Day> {
  proved require @follows(rules, terms) and rulebook.is_self_contained(rules, starting, names)
  claim rulebook.are_settled(rules, @hires, starting, names, result, day)

  var since = Map.of(names, name => (name, day))
  loop {
    invariant every name in names {
      since.get(name) is some(first)
        and is_unbroken(rules, @hires, starting, name, first, day)
        and first <= day
    }

    var further = Map<Text, Day>()
    for at, name in names {
      invariant every i in 0..at {
        further.get(names[i]) is some(first)
          and first <= day
          and is_unbroken(rules, @hires, starting, names[i], first, day)
          and rulebook.is_settled(rules, @hires, starting, names[i], since, first)
      }

      further[name] = @look_back(rules, name, since, day, starting, terms)
    }

    if further == since { break }
    since = further
  }

  prove every name in names {
    since.get(name) is some(first)
      and rulebook.leads_its_sources(rules, starting, names, since, name, first)
  } by {
    rulebook.leads_in_turn(rules, starting, names, since, name, since[name])
  }

  since
}

// Goes back through the work that this employer draws on, from as far as any source has reached.
fn History.look_back(
  self,
  rules: Policy,
  employer: Str,
  since: Map<Text, Day>,
  day: Day,
  starting: [Term],
  terms: ProofOnly<List<Term>>,
) -> Day {
  proved require @follows(rules, terms)
  proved require every source: Text {
    if draws_on(rules, starting, employer, source) {
      since.get(source) is some(first)
        and first <= day
        and is_unbroken(rules, @hires, starting, source, first, day)
    }
  }

  claim result <= day and is_unbroken(rules, @hires, starting, employer, result, day)
  claim rulebook.is_settled(rules, @hires, starting, employer, since, result)

  names = direct_sources(rules, employer, starting)
  reached = names.map(name => since[name]).min() else day
  work = @days(:service, names)
  found = rules.unbroken_since(work, reached)
  proof {
    knows_the_past(rules, terms, self)
    bridges_by_the_rules(rules, @hires, starting, employer, names, work)
    prove every name in names {
      is_unbroken(rules, @hires, starting, employer, since[name], day)
    } by {
      rulebook.successor_gets_as_far(rules, @hires, starting, employer, name, since[name], day)
    }

    rulebook.bridges_lead_back(rules, @hires, starting, employer, found, reached, day)
  }

  found
}

pub spec fn History.has_day(self, set: DaySet, employer: Text, day: Day) -> Bool {
  @employments.get(employer) is some(job) and job.has_day(set, day)
}

// The days that are in this set with any of these employers.
pub fn History.days(self, set: DaySet, employers: [Text]) -> List<Span> {
  claim every day: Day {
    is_covered(result, day) == any name in employers { @has_day(set, name, day) }
  }

  var found = List<Span>()
  for name in employers {
    if @employments.get(name) is some(job) { found += job.days(set) }
  }

  found
}

spec fn History.has_linked(self, employer: Text, link: Link) -> Bool {
  @employments.get(employer) is some(job) and job.has_linked(link)
}

fn History.links_since(self, employers: [Text], since: Day) -> List<Link> {
  claim every link: Link {
    result.has(link)
      == (since <= link.span.first and any name in employers { @has_linked(name, link) })
  }

  var found = List<Link>()
  for name in employers {
    if @employments.get(name) is some(job) { found += job.links_since(since) }
  }

  found
}

fn link_of(term: Term) -> Link {
  Link { span: term.span, number: term.number, is_counted: term.treatment is :counted }
}

// An employer that's hiring draws on its own chains, and on those of its predecessors.
fn direct_sources(rules: Policy, employer: Str, starting: [Term]) -> List<Text> {
  claim every source: Text {
    result.has(source) == draws_on(rules, starting, employer, source)
  }

  if not starting.any(term => term.contract.employer == employer) { return [] }
  [Text(employer)] + rules.employers[employer].succeeds
}

// Lists the employers whose work may pass to this one: itself, and those that it succeeds. A
// predecessor that hires on the same day also passes on what it's taking over.
fn sources(rules: Policy, employer: Str, starting: [Term]) -> List<Text> {
  claim every source: Text {
    result.has(source) == inherits(rules, starting, employer, source)
  }

  var found: List<Text> = [employer], next = 0
  while next < found.size {
    invariant every source in found { inherits(rules, starting, employer, source) }
    invariant every at in 0..next {
      every source: Text {
        if takes_over(rules, starting, found[at], source) { found.has(source) }
      }
    }

    spec known = found
    if starting.any(term => term.contract.employer == found[next]) {
      predecessors = rules.employers[found[next]].succeeds
      prove every source in predecessors { takes_over(rules, starting, found[next], source) }
      prove every source in predecessors { inherits(rules, starting, employer, source) }
      for at, predecessor in predecessors {
        invariant known.is_prefix_of(found) and every i in 0..at { found.has(predecessors[i]) }

        _ = found.push_unique(predecessor)
      }
    }

    next += 1
  }

  found
}
