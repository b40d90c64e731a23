// Replays a person's terms, joining them into chains.
import ./calendar { Day }
import ./chain { Chain, Link }
import ./dossier { Term }
import ./employment { Employment }
import ./policy { Policy }
import ./rulebook { inherits, takes_over }

pub type History { pub readonly employments: Map<Text, Employment> = Map() }

pub spec fn History.is_permanent_on(self, employer: Text, day: Day) -> Bool {
  @employments.get(employer) is some(job) and job.is_permanent_on(day)
}

pub fn replay(rules: Policy, terms: [Term]) -> History {
  var past = History {}
  for term in terms { past.employments[term.contract.employer] = Employment() }

  linked = terms.filter(term => term.treatment is not :outside).sorted_by(term => term.span.first)
  for starting in linked.chunks_by(term => term.span.first) {
    for term in starting { past.begin(rules, term, starting) }
  }

  past
}

fn History.begin(edit self, rules: Policy, term: Term, starting: [Term]) {
  // A contract with one employer undoes no permanence, with that employer or any other.
  claim every name: Text, day: Day {
    if (old self).is_permanent_on(name, day) { @is_permanent_on(name, day) }
  }

  employer = term.contract.employer
  joined = @join(rules, sources(rules, employer, starting), term.span.first, starting)
  @employments[employer].begin(rules.limits, term, joined)
}

spec fn History.carries(self, rules: Policy, employer: Text, day: Day, link: Link) -> Bool {
  @employments.get(employer) is some(job)
    and job.open_chain(rules, day) is some(open)
    and open.links.has(link)
}

// Joins these employers' open chains, and their terms among `starting`, which is all that begin on
// `day`. Those join together, so their order makes no difference.
fn History.join(self, rules: Policy, employers: [Text], day: Day, starting: [Term]) -> Chain {
  // No contract is dropped from a chain that no gap has reset.
  claim every name in employers {
    every link: Link {
      if @carries(rules, name, day, link) { result.links.has(link) }
    }
  }

  // Nothing comes from a chain that was reset, or from another employer.
  claim every link in result.links {
    employers.any(name => @carries(rules, name, day, link))
      or starting.any(term => employers.has(term.contract.employer) and link == link_of(term))
  }

  var links = starting.filter(term => employers.has(term.contract.employer)).map(link_of)
  for name in employers {
    if @employments.get(name)?.open_chain(rules, day) is some(open) { links.extend(open.links) }
  }

  Chain(links)
}

fn link_of(term: Term) -> Link {
  Link { span: term.span, number: term.number, is_counted: term.treatment is :counted }
}

// Lists the employers whose chains pass to this one: itself, and those that it succeeds. A
// predecessor that hires on the same day also passes on what it's taking over.
fn sources(rules: Policy, employer: Str, starting: [Term]) -> List<Text> {
  claim every source: Text {
    result.has(source) == inherits(rules, starting, employer, source)
  }

  var found: List<Text> = [employer], next = 0
  while next < found.size {
    invariant 0 <= next <= found.size and found.has(employer)
    invariant every source in found { inherits(rules, starting, employer, source) }
    invariant every at in 0..next {
      every source: Text {
        if takes_over(rules, starting, found[at], source) { found.has(source) }
      }
    }

    spec known = found
    if starting.any(term => term.contract.employer == found[next]) {
      predecessors = rules.employers[found[next]].succeeds
      prove every source in predecessors { takes_over(rules, starting, found[next], source) }
      prove every source in predecessors { inherits(rules, starting, employer, source) }
      for at, predecessor in predecessors {
        invariant known.is_prefix_of(found) and every i in 0..at { found.has(predecessors[i]) }
        invariant every source in found { inherits(rules, starting, employer, source) }

        _ = found.push_unique(predecessor)
      }
    }

    next += 1
  }

  prove rulebook.is_closed(rules, starting, found)
  found
}
