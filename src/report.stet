// Where a person stands with each employer. This is the library's main entry.
import ./calendar { Day }
import ./chain { Chain, Limits }
import ./dossier { Dossier, Term }
import ./employment { Employment, Permanence }
import ./history
import ./notice { Notice }
import ./policy { Policy }
import ./renewal { Renewal }

pub data Standing {
  employer: Text,
  status: Status,
  chains: List<ChainSummary>,
  outside: List<Term>,            // Posts that an exception keeps out of every chain.
  permanences: List<Permanence>,  // Past, present, and those that signed contracts will bring.
  notices: List<Notice>,          // For contracts that haven't ended, earliest deadline first.
  renewal: Renewal,
}

// `until` is the latest end among the contracts that are running.
pub type Status =
  | permanent(since: Day)
  | temporary(until: Day)
  | excepted(until: Day)
  | not_employed

pub data ChainSummary {
  terms: List<Term>,  // These include the ones taken over from other employers.
  contracts: Int,
  duration: Usage?,  // It's none for a chain that has only pauses.
}

// The days that are counted up to the end of the chain's paperwork, and how many the limit allows.
pub data Usage { days: Int, allowed: Int }

// Returns a standing for each of the person's employers, in the order that they first hired.
pub fn assess(rules: Policy, file: Dossier, today: Day) -> List<Standing> {
  terms = file.terms(rules)
  past = history.replay(rules, terms)
  past.employments.map((employer, job) => {
    own = terms.filter(term => term.contract.employer == employer)
    Standing {
      employer,
      status: status(job, own, today),
      chains: job.chains.map(each => summarize(rules.limits, terms, each)),
      outside: own.filter(term => term.treatment is :outside),
      permanences: job.permanences,
      notices: own
        .filter(term => today <= term.span.last)
        .filter_map(term => notice.notice_for(rules.notice, job, term))
        .sorted_by(due => due.deadline),
      renewal: renewal.longest(rules, file, employer, today),
    }
  })
}

fn status(job: Employment, terms: [Term], today: Day) -> Status {
  // A permanent worker is never reported as anything else, whatever paperwork is running.
  claim (result is :permanent(_)) == job.is_permanent_on(today)

  if job.permanences.first_where(each => each.has(today)) is some(permanence) {
    return :permanent(permanence.since)
  }

  running = terms.filter(term => term.span.has(today))
  leading =
    running.max_by(term => (term.treatment is :counted, term.span.last)) else return :not_employed
  if leading.treatment is :counted {
    :temporary(leading.span.last)
  } else {
    :excepted(leading.span.last)
  }
}

fn summarize(limits: Limits, terms: [Term], linked: Chain) -> ChainSummary {
  ChainSummary {
    terms: linked.links.map(link => terms[link.number]),
    contracts: linked.contracts(),
    duration: usage(limits, linked),
  }
}

fn usage(limits: Limits, linked: Chain) -> Usage? {
  start = try linked.start()
  last = try linked.links.filter(link => link.is_counted).map(link => link.span.last).max()
  Usage {
    days: linked.counted_days(limits.gaps_count, start, last) + 1,
    allowed: limits.duration.days_from(start),
  }
}
