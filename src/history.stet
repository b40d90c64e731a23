// Replays a person's terms, joining them into chains.
import ./calendar { Day }
import ./chain { Chain, Link }
import ./dossier { Term }
import ./employment { Employment }
import ./policy { Policy }

pub type History { pub readonly employments: Map<Text, Employment> = Map() }

pub spec fn History.is_permanent_on(self, employer: Text, day: Day) -> Bool {
  @employments.get(employer) is some(job) and job.is_permanent_on(day)
}

pub fn replay(rules: Policy, terms: [Term]) -> History {
  var past = History {}
  for term in terms { past.employments[term.contract.employer] = Employment() }

  linked = terms.filter(term => term.treatment is not :outside).sorted_by(term => term.span.first)
  for starting in linked.chunks_by(term => term.span.first) {
    for term in starting { past.begin(rules, term, starting) }
  }

  past
}

// `starting` is all the terms that begin on this one's first day. They join the chain together, so
// their order makes no difference.
fn History.begin(edit self, rules: Policy, term: Term, starting: [Term]) {
  // A contract with one employer undoes no permanence, with that employer or any other.
  claim every name: Text, day: Day {
    if (old self).is_permanent_on(name, day) { @is_permanent_on(name, day) }
  }

  var links = List<Link>()
  for source in sources(rules, term.contract.employer, starting) {
    if @employments.get(source)?.open_chain(rules, term.span.first) is some(open) {
      links.extend(open.links)
    }

    for each in starting {
      if each.contract.employer == source { links.push(link_of(each)) }
    }
  }

  @employments[term.contract.employer].begin(rules.limits, term, Chain(links))
}

fn link_of(term: Term) -> Link {
  Link { span: term.span, number: term.number, is_counted: term.treatment is :counted }
}

// Lists the employers whose chains pass to this one: itself, and those that it succeeds. A
// predecessor that hires on the same day also passes on what it's taking over.
fn sources(rules: Policy, employer: Str, starting: [Term]) -> List<Text> {
  var found: List<Text> = [employer], next = 0
  while next < found.size {
    if starting.any(term => term.contract.employer == found[next]) {
      for predecessor in rules.employers[found[next]].succeeds {
        _ = found.push_unique(predecessor)
      }
    }

    next += 1
  }

  found
}
