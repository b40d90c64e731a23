// Where a person stands with each employer. This is the library's main entry.
// specs/report.stet defines the words that the claims here use.
import ./calendar { Day }
import ./chain { Chain, Limits }
import ./dossier { Departure, Dossier, Term }
import ./employment { Employment, Permanence }
import ./guarantees
import ./history { History }
import ./notice { Notice }
import ./policy { NoticeRule, Policy }
import ./renewal { Renewal }
import ./rulebook { Hire }

part specs/report, proofs/report

pub data Standing {
  employer: Text,
  status: Status,
  chains: List<ChainSummary>,
  outside: List<Term>,  // Posts that an exception keeps out of every chain.
  permanences: List<Permanence>,  // Past, present, and those that signed contracts will bring.
  notices: List<Notice>,  // For contracts that haven't ended, earliest deadline first.
  work_ends: Day?,  // The last day of work, unless the worker is permanent then, or leaves.
  renewal: Renewal,
}

// `until` is the latest end among the contracts that are running.
pub type Status =
  | permanent(since: Day)
  | temporary(until: Day)
  | excepted(until: Day)
  | not_employed

pub data ChainSummary {
  terms: List<Term>,  // These include the ones taken over from other employers.
  contracts: Int,
  duration: Usage?,  // It's none for a chain that has only pauses.
}

// The days that are counted up to the end of the chain's paperwork, and how many the limit allows.
pub data Usage { days: Int, allowed: Int }

// Returns a standing for each of the person's employers, in the order that they first hired.
pub fn assess(rules: Policy, file: Dossier, today: Day) -> List<Standing> {
  spec served = file.terms(rules)
  spec was = history.replay(rules, served)
  claim succeeds == file.is_valid(rules)
  claim if succeeds {
    every standing in result { standing.is_right(rules, file, served, was.hires, today) }
  }

  claim if succeeds {
    every name: Text {
      result.any(standing => standing.employer == name)
        == served.any(term => term.contract.employer == name)
    }
  }

  claim if succeeds { result.all_distinct(standing => standing.employer) }

  // No renewal is left out, or loses its warnings.
  claim if succeeds {
    every standing in result {
      rules.employers.has(standing.employer)
        and if renewal.longest(rules, file, standing.employer, today) returns advice {
          standing.renewal == advice
        }
    }
  }

  // Rule 13's proof compares two calls by this.
  claim if succeeds { are_built_from(rules, file, served, was, today, result) }

  terms = file.terms(rules)
  proof dossier.employers_are_known(rules, file, terms)
  proof dossier.ids_differ(rules, file, terms)
  past = history.replay(rules, terms)
  found =
    past.employments.map((employer, _) => standing_with(rules, file, terms, past, employer, today))
  proof covers_each_employer(rules, terms, past, found)
  found
}

fn standing_with(
  rules: Policy,
  file: Dossier,
  terms: [Term],
  past: History,
  employer: Str,
  today: Day,
) -> Standing {
  proved require dossier.are_terms(terms, file.departures)
    and terms.all_distinct(term => term.contract.id)
  proved require past.replays(rules, terms) and past.employments.has(employer)
  claim result.employer == employer and result.is_right(rules, file, terms, past.hires, today)
  claim result.renewal
    == renewal.longest_after(rules, file.departures, terms, past, employer, today)

  job = past.employments[employer]
  own = terms.filter(term => term.contract.employer == employer)
  proof begin_on_different_days(rules, terms, past.hires, employer, job.permanences)
  Standing {
    employer,
    status: status(job, own, today),
    chains: summaries(rules, terms, past.hires, employer, job),
    outside: own.filter(term => term.treatment is :outside),
    permanences: job.permanences,
    notices: notices(rules.notice, file, job, own, today),
    work_ends: end_of_work(employer, job, own, file.departures),
    renewal: renewal.longest_after(rules, file.departures, terms, past, employer, today),
  }
}

fn status(job: Employment, terms: [Term], today: Day) -> Status {
  // A permanent worker is never reported as anything else, whatever paperwork is running.
  claim (result is :permanent(_)) == job.is_permanent_on(today)
  claim is_status(job.permanences, terms, today, result)

  if job.permanences.first_where(each => each.has(today)) is some(permanence) {
    return :permanent(permanence.since)
  }

  running = terms.filter(term => term.span.has(today))
  leading =
    running.max_by(term => (term.treatment is :counted, term.span.last)) else return :not_employed
  if leading.treatment is :counted {
    :temporary(leading.span.last)
  } else {
    :excepted(leading.span.last)
  }
}

fn summaries(
  rules: Policy,
  terms: [Term],
  hires: ProofOnly<List<Hire>>,
  employer: Str,
  job: Employment,
) -> List<ChainSummary> {
  proved require rulebook.is_history(rules, terms, hires)
    and history.records(rules.limits, hires, employer, job)
  proved require every at, term in terms { term.number == at }
  claim are_chains(rules.limits, terms, hires, employer, result)

  prove every hire in hires {
    every link in hire.chain.links { guarantees.is_real(terms, link) }
  } by {
    guarantees.links_are_real(rules, terms, hires, hire)
  }

  chains = job.chains.map(each => summarize(rules.limits, terms, each))
  prove every at in 0..chains.size { chains[at].is_of(rules.limits, terms, job.chains[at]) }
  chains
}

fn summarize(limits: Limits, terms: [Term], linked: Chain) -> ChainSummary {
  proved require every link in linked.links {
    terms.get(link.number) is some(term) and rulebook.stands_for(link, term)
  }

  claim result.is_of(limits, terms, linked)

  ChainSummary {
    terms: linked.links.map(link => terms[link.number]),
    contracts: linked.contracts(),
    duration: usage(limits, linked),
  }
}

fn usage(limits: Limits, linked: Chain) -> Usage? {
  claim is_usage(limits, linked, result)

  start = try linked.start()
  last = try linked.links.filter(link => link.is_counted).map(link => link.span.last).max()
  Usage {
    days: linked.counted_days(limits.gaps_count, start, last) + 1,
    allowed: linked.allowed_days(limits, start, last),
  }
}

fn notices(
  rule: NoticeRule,
  file: Dossier,
  job: Employment,
  terms: [Term],
  today: Day,
) -> List<Notice> {
  proved require terms.all_distinct(term => term.contract.id)
  claim are_notices(rule, job.permanences, terms, today, result)
  claim result.all_distinct(owed => owed.contract)
  claim every owed in result { file.is_notice_day(owed.contract, today, owed.given) }
  claim are_alike_but_for_given(deadlines(rule, job, terms, today), result)

  var found = deadlines(rule, job, terms, today)
  spec unmarked = found
  for edit owed in found { owed.given = file.notice_day(owed.contract, today) }
  proof notices_stay_right(rule, job.permanences, terms, today, unmarked, found)
  found
}

// This isn't shown the notices that were given, so they can't change a deadline (rule 13).
fn deadlines(rule: NoticeRule, job: Employment, terms: [Term], today: Day) -> List<Notice> {
  claim are_notices(rule, job.permanences, terms, today, result)
  claim if terms.all_distinct(term => term.contract.id) {
    result.all_distinct(owed => owed.contract)
  }

  var found = List<Notice>()
  for at, term in terms {
    invariant every i in 0..at {
      if today <= terms[i].span.last and notice.needs_notice(rule, job.permanences, terms[i]) {
        any owed in found { notice.is_notice_for(rule, terms[i], owed) }
      }
    }

    invariant every owed in found {
      any i in 0..at {
        today <= terms[i].span.last
          and notice.needs_notice(rule, job.permanences, terms[i])
          and notice.is_notice_for(rule, terms[i], owed)
          and owed.contract == terms[i].contract.id
      }
    }

    if today <= term.span.last and notice.notice_for(rule, job, term) is some(owed) {
      found.push(owed)
    }
  }

  found.sorted_by(owed => owed.deadline)
}

fn end_of_work(employer: Str, job: Employment, terms: [Term], departures: [Departure]) -> Day? {
  last = try terms.max_by(term => term.span.last)?.span.last
  leaves = departures.any(left => left.employer == employer and last <= left.last_day)
  if leaves or job.permanences.any(each => each.has(last)) { none } else { last }
}
