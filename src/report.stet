// Where a person stands with each employer. This is the library's main entry.
// specs/report.stet defines the words that the claims here use.
import ./calendar { Day }
import ./chain { Chain, Limits }
import ./dossier { Departure, Dossier, Term }
import ./employment { Employment, Permanence }
import ./guarantees
import ./history { History }
import ./notice { Notice }
import ./policy { NoticeRule, Policy }
import ./renewal { Renewal }
import ./rulebook { Hire }

part specs/report, proofs/report

pub data Standing {
  employer: Text,
  status: Status,
  chains: List<ChainSummary>,
  outside: List<Term>,  // Posts that an exception keeps out of every chain.
  permanences: List<Permanence>,  // Past, present, and those that signed contracts will bring.
  notices: List<Notice>,  // For contracts that haven't ended, earliest deadline first.
  work_ends: Day?,  // The last day of work, unless the worker is permanent then, or leaves.
  renewal: Renewal,
}

// `until` is the latest end among the contracts that are running.
pub type Status =
  | permanent(since: Day)
  | temporary(until: Day)
  | excepted(until: Day)
  | not_employed

pub data ChainSummary {
  terms: List<Term>,  // These include the ones taken over from other employers.
  contracts: Int,
  duration: Usage?,  // It's none for a chain that has only pauses.
}

// The days that are counted up to the end of the chain's paperwork, and how many the limit allows.
pub data Usage { days: Int, allowed: Int }

// Returns a standing for each of the person's employers, in the order that they first hired.
pub fn assess(rules: Policy, file: Dossier, today: Day) -> List<Standing> {
  spec served = file.terms(rules)
  claim succeeds == file.is_valid(rules)
  claim if succeeds {
    every standing in result {
      standing.is_right(rules, served, history.replay(rules, served).hires, today)
    }
  }

  claim if succeeds {
    every name: Text {
      result.any(standing => standing.employer == name)
        == served.any(term => term.contract.employer == name)
    }
  }

  claim if succeeds { result.all_distinct(standing => standing.employer) }
  claim if succeeds {
    every standing in result {
      standing.has_right_end(served, file.departures) and standing.has_no_repeats()
    }
  }

  // No renewal is left out, or loses its warnings.
  claim if succeeds {
    every standing in result {
      rules.employers.has(standing.employer)
        and if renewal.longest(rules, file, standing.employer, today) returns advice {
          standing.renewal == advice
        }
    }
  }

  claim if succeeds {
    every standing in result {
      every due in standing.notices { file.is_notice_day(due.contract, today, due.given) }
    }
  }

  claim if succeeds {
    differ_only_in_given(standings(rules, served, file.departures, today), result)
  }

  terms = file.terms(rules)
  proof dossier.employers_are_known(rules, file, terms)
  proof dossier.ids_differ(rules, file, terms)
  var found = standings(rules, terms, file.departures, today)
  spec unmarked = found
  mark_given(edit found, file, today)
  spec hires = history.replay(rules, terms).hires
  prove every at in 0..found.size {
    found[at].is_right(rules, terms, hires, today)
      and found[at].has_right_end(terms, file.departures)
      and found[at].has_no_repeats()
  } by {
    stays_right(rules, terms, file.departures, hires, today, unmarked[at], found[at])
  }

  prove every standing in found {
    rules.employers.has(standing.employer) and any was in unmarked {
      was.employer == standing.employer and was.renewal == standing.renewal
    }
  }

  found
}

fn mark_given(edit found: [Standing], file: Dossier, today: Day) {
  claim differ_only_in_given(old found, found)
  claim every standing in found {
    every due in standing.notices { file.is_notice_day(due.contract, today, due.given) }
  }

  for edit standing in found {
    for edit due in standing.notices { due.given = file.notice_day(due.contract, today) }
  }
}

// This isn't shown the notices that were given, so they can't change any of its answers.
fn standings(rules: Policy, terms: [Term], departures: [Departure], today: Day) -> List<Standing> {
  proved require dossier.are_terms(terms, departures)
    and terms.all_distinct(term => term.contract.id)
  spec was = history.replay(rules, terms)
  claim every standing in result {
    standing.is_right(rules, terms, was.hires, today)
      and standing.has_right_end(terms, departures)
      and standing.has_no_repeats()
      and standing.renewal
        == renewal.longest_after(rules, departures, terms, was, standing.employer, today)
  }

  claim result.map(standing => standing.employer) == was.employments.keys()

  past = history.replay(rules, terms)
  past.employments.map((employer, job) => {
    advice = renewal.longest_after(rules, departures, terms, past, employer, today)
    standing_with(rules, terms, departures, past.hires, employer, job, advice, today)
  })
}

fn standing_with(
  rules: Policy,
  terms: [Term],
  departures: [Departure],
  hires: ProofOnly<List<Hire>>,
  employer: Str,
  job: Employment,
  take advice: Renewal,
  today: Day,
) -> Standing {
  proved require rulebook.is_history(rules, terms, hires)
    and history.records(rules.limits, hires, employer, job)
  proved require dossier.are_terms(terms, departures)
    and terms.all_distinct(term => term.contract.id)
  proved require renewal.is_longest(rules, terms, employer, advice)
  claim result.employer == employer and result.is_right(rules, terms, hires, today)
  claim result.has_right_end(terms, departures) and result.has_no_repeats()
  claim result.renewal == old advice

  prove every hire in hires {
    every link in hire.chain.links { guarantees.is_real(terms, link) }
  } by {
    guarantees.links_are_real(rules, terms, hires, hire)
  }

  chains = job.chains.map(each => summarize(rules.limits, terms, each))
  prove every at in 0..chains.size { chains[at].is_of(rules.limits, terms, job.chains[at]) }
  prove are_chains(rules.limits, terms, hires, employer, chains)
  proof begin_on_different_days(rules, terms, hires, employer, job.permanences)
  own = terms.filter(term => term.contract.employer == employer)
  Standing {
    employer,
    status: status(job, own, today),
    chains,
    outside: own.filter(term => term.treatment is :outside),
    permanences: job.permanences,
    notices: notices(rules.notice, job, own, today),
    work_ends: end_of_work(employer, job, own, departures),
    renewal: advice,
  }
}

fn end_of_work(employer: Str, job: Employment, terms: [Term], departures: [Departure]) -> Day? {
  last = try terms.max_by(term => term.span.last)?.span.last
  leaves = departures.any(left => left.employer == employer and last <= left.last_day)
  if leaves or job.permanences.any(each => each.has(last)) { none } else { last }
}

fn notices(rule: NoticeRule, job: Employment, terms: [Term], today: Day) -> List<Notice> {
  claim are_notices(rule, job.permanences, terms, today, result)
  claim if terms.all_distinct(term => term.contract.id) { result.all_distinct(due => due.contract) }

  var found = List<Notice>()
  for at, term in terms {
    invariant every i in 0..at {
      if today <= terms[i].span.last and notice.needs_notice(rule, job.permanences, terms[i]) {
        any due in found { notice.is_notice_for(rule, terms[i], due) }
      }
    }

    invariant every due in found {
      any i in 0..at {
        today <= terms[i].span.last
          and notice.needs_notice(rule, job.permanences, terms[i])
          and notice.is_notice_for(rule, terms[i], due)
          and due.contract == terms[i].contract.id
      }
    }

    if today <= term.span.last and notice.notice_for(rule, job, term) is some(due) {
      found.push(due)
    }
  }

  found.sorted_by(due => due.deadline)
}

fn status(job: Employment, terms: [Term], today: Day) -> Status {
  // A permanent worker is never reported as anything else, whatever paperwork is running.
  claim (result is :permanent(_)) == job.is_permanent_on(today)
  claim is_status(job.permanences, terms, today, result)

  if job.permanences.first_where(each => each.has(today)) is some(permanence) {
    return :permanent(permanence.since)
  }

  running = terms.filter(term => term.span.has(today))
  leading =
    running.max_by(term => (term.treatment is :counted, term.span.last)) else return :not_employed
  if leading.treatment is :counted {
    :temporary(leading.span.last)
  } else {
    :excepted(leading.span.last)
  }
}

fn summarize(limits: Limits, terms: [Term], linked: Chain) -> ChainSummary {
  proved require every link in linked.links {
    terms.get(link.number) is some(term) and rulebook.stands_for(link, term)
  }

  claim result.is_of(limits, terms, linked)

  ChainSummary {
    terms: linked.links.map(link => terms[link.number]),
    contracts: linked.contracts(),
    duration: usage(limits, linked),
  }
}

fn usage(limits: Limits, linked: Chain) -> Usage? {
  claim is_usage(limits, linked, result)

  start = try linked.start()
  last = try linked.links.filter(link => link.is_counted).map(link => link.span.last).max()
  prove linked.tally(limits.gaps_count, start, last + 1)
    == linked.tally(limits.gaps_count, start, last) + 1
  Usage {
    days: linked.counted_days(limits.gaps_count, start, last) + 1,
    allowed: linked.allowed_days(limits, start, last),
  }
}
