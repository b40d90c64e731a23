// What follows from the rulebook, in a worker's terms. A slip in its definitions would show here.
import ./calendar { Day, Period, Span }
import ./chain { Chain, Limits, Link }
import ./dossier { Contract, Departure, Dossier, Term }
import ./employment { Permanence }
import ./history { History }
import ./policy { NoticeRule, Policy }
import ./rulebook {
  Hire, belongs, has_linked, hired_before, is_history, is_in_service, is_open, is_permanent,
  is_unbroken, stands_for, starting_on,
}

part proofs/guarantees

// Rule 1. Whoever returns to an employer within the break keeps all of the chain that they had.
pub proof fn short_gap_loses_nothing(
  rules: Policy,
  terms: [Term],
  hires: [Hire],
  first: Hire,
  next: Hire,
) {
  require is_history(rules, terms, hires), hires.has(first), hires.has(next)
  require first.employer() == next.employer(), first.day() <= next.day()
  require not rules.resets(first.term.span.last, next.day())
  claim every link in first.chain.links { next.chain.links.has(link) }

  earlier = hired_before(hires, next.day())
  starting = starting_on(terms, next.day())
  if first.day() == next.day() {
    rulebook.same_day_same_chain(rules, terms, hires, first, next)
  } else {
    rulebook.has_own_link(rules, terms, hires, first)
    prove rulebook.draws_on(rules, starting, next.employer(), next.employer())
    prove every link in first.chain.links {
      belongs(rules, earlier, starting, next.employer(), next.day(), link)
    } by {
      prove every day: Day {
        if link.span.first < day <= next.day() { is_open(rules, earlier, next.employer(), day) }
      } by {
        stays_open(rules, earlier, first, link, day)
      }

      rulebook.bridges_lead_back(
        rules,
        earlier,
        starting,
        next.employer(),
        link.span.first,
        next.day(),
        next.day(),
      )
    }
  }
}

// Rule 1. Earlier work for an employer, or for one that it succeeds, is left out of its chain only
// if more than the break lies between that work and every contract in the chain.
pub proof fn only_a_break_leaves_work_out(
  rules: Policy,
  terms: [Term],
  hires: [Hire],
  work: Hire,
  next: Hire,
) {
  require is_history(rules, terms, hires), hires.has(work), hires.has(next)
  require work.day() <= next.day()
  require work.employer() == next.employer()
    or rules.employers.get(next.employer()) is some(hirer) and hirer.succeeds.has(work.employer())
  claim next.chain.links.has(work.link())
    or every link in next.chain.links { rules.resets(work.term.span.last, link.span.first) }

  (earlier, starting) = (hired_before(hires, next.day()), starting_on(terms, next.day()))
  rulebook.has_own_link(rules, terms, hires, work)
  rulebook.has_what_belongs(rules, terms, hires, next)
  prove rulebook.draws_on(rules, starting, next.employer(), work.employer())
  prove rulebook.inherits(rules, starting, next.employer(), work.employer())
  if work.day() < next.day()
      and next.chain.links.first_where(
        link => not rules.resets(work.term.span.last, link.span.first)
      ) is some(near) {
    reaches_its_links(rules, earlier, starting, next.employer(), next.day(), near)
    prove every day: Day {
      if work.day() < day <= near.span.first { is_open(rules, earlier, work.employer(), day) }
    } by {
      stays_open(rules, earlier, work, work.link(), day)
    }

    rulebook.bridges_lead_back(
      rules,
      earlier,
      starting,
      next.employer(),
      work.day(),
      near.span.first,
      next.day(),
    )
  }
}

// Rule 1. After more than the break with no work anywhere, every chain starts afresh, and no later
// one reaches back across that gap.
pub proof fn long_gap_starts_afresh(
  rules: Policy,
  terms: [Term],
  hires: [Hire],
  last: Day,
  resumed: Day,
  next: Hire,
) {
  require is_history(rules, terms, hires), hires.has(next)
  require rules.resets(last, resumed), resumed <= next.day()
  require every term in terms {
    term.treatment is :outside or term.span.last <= last or resumed <= term.span.first
  }

  require every name: Text, day: Day {
    if last < day < resumed {
      not is_permanent(rules.limits, hired_before(hires, next.day()), name, day)
    }
  }

  decreases next.day() - resumed
  claim every link in next.chain.links { resumed <= link.span.first <= next.day() }

  (earlier, starting) = (hired_before(hires, next.day()), starting_on(terms, next.day()))
  prove every hire in earlier {
    hire.chain.links.all(link => link.span.last <= last)
      or hire.chain.links.all(link => resumed <= link.span.first)
  } by {
    if hire.day() < resumed {
      links_are_real(rules, terms, hires, hire)
    } else {
      long_gap_starts_afresh(rules, terms, hires, last, resumed, hire)
    }
  }

  prove every day: Day {
    if day <= last { rules.resets(day, resumed) }
  } by {
    policy.longer_gap_resets(rules, day, last, resumed)
  }

  prove every name: Text, day: Day {
    if last < day < resumed { not is_in_service(rules.limits, earlier, name, day) }
  }

  prove not is_unbroken(rules, earlier, starting, next.employer(), resumed - 1, next.day())
  links_are_real(rules, terms, hires, next)
  rulebook.has_what_belongs(rules, terms, hires, next)
  if next.chain.links.first_where(link => link.span.first < resumed) is some(stale) {
    reaches_its_links(rules, earlier, starting, next.employer(), next.day(), stale)
    rulebook.unbroken_from_later(
      rules,
      earlier,
      starting,
      next.employer(),
      stale.span.first,
      resumed - 1,
      next.day(),
    )
  }
}

// Rule 4. Whoever is permanent once a contract has begun stays so until their next departure.
pub proof fn only_leaving_ends_permanence(rules: Policy, terms: [Term], hires: [Hire], term: Term) {
  require is_history(rules, terms, hires), dossier.departures_agree(terms), terms.has(term)

  spec employer = term.contract.employer
  claim every day: Day, later: Day {
    if term.span.first <= day <= later <= term.employed_until()
        and is_permanent(rules.limits, hires, employer, day) {
      is_permanent(rules.limits, hires, employer, later)
    }
  }
}

// Rule 4. Contracts that begin after all of `before`'s take away no day of permanence, whatever
// their employers and exceptions, and wherever their rows are put.
pub proof fn later_paperwork_undoes_nothing(
  rules: Policy,
  before: Replayed,
  after: Replayed,
  cutoff: Int,
) {
  require before.is_by(rules), after.is_by(rules)
  require is_permutation(
    before.file.contracts,
    after.file.contracts.filter(each => each.span.first < cutoff),
  )
  require every left: Departure {
    before.file.departures.has(left) == after.file.departures.has(left)
  }

  claim every employer: Text, day: Day {
    if before.past.is_permanent_on(employer, day) { after.past.is_permanent_on(employer, day) }
  }

  prove before.file.contracts.filter(each => each.span.first < cutoff) == before.file.contracts

  same_early_terms(rules, before.file, before.terms, after.file, after.terms, cutoff)
  same_past(rules, before.terms, before.past.hires, after.terms, after.past.hires, cutoff)
  prove every employer: Text, day: Day {
    if is_permanent(rules.limits, before.past.hires, employer, day) {
      is_permanent(rules.limits, after.past.hires, employer, day)
    }
  } by {
    // The earlier hires are all still there, and more hires only add grounds.
    rulebook.grounds_remain(rules.limits, before.past.hires, after.past.hires, employer)
  }
}

// Rule 4. Once a permanence has begun, no contract that begins on a later day changes it, whether
// that's added, altered or withdrawn, and whatever else has been signed for the time after it.
pub proof fn permanence_once_begun_stands(
  rules: Policy,
  before: Replayed,
  after: Replayed,
  employer: Text,
  begun: Permanence,
) {
  spec cutoff = begun.since + 1

  require before.is_by(rules), after.is_by(rules), before.past.permanences(employer).has(begun)
  require is_permutation(
    before.file.contracts.filter(each => each.span.first < cutoff),
    after.file.contracts.filter(each => each.span.first < cutoff),
  )
  require every left: Departure {
    before.file.departures.has(left) == after.file.departures.has(left)
  }

  claim after.past.permanences(employer).has(begun)

  same_early_terms(rules, before.file, before.terms, after.file, after.terms, cutoff)
  same_past(rules, before.terms, before.past.hires, after.terms, after.past.hires, cutoff)
  same_early_grounds(rules, before.past.hires, after.past.hires, employer, cutoff)
  lists_its_grounds(rules, before, employer)
  lists_its_grounds(rules, after, employer)
}

// Rule 13. Closed days change no chain and no permanence, and nor does any other rule of notice.
pub proof fn closed_days_change_no_history(
  rules: Policy,
  notice: NoticeRule,
  before: Replayed,
  after: Replayed,
) {
  spec other = Policy { ..rules, notice }

  require before.is_by(rules), after.is_by(other), before.file == after.file

  claim every hire: Hire { before.past.hires.has(hire) == after.past.hires.has(hire) }
  claim every employer: Text, day: Day {
    before.past.is_permanent_on(employer, day) == after.past.is_permanent_on(employer, day)
  }

  dossier.terms_ignore_notices(rules, before.file, before.terms, after.file, after.terms)
  rulebook.history_ignores_notice(rules, notice, after.terms, after.past.hires)
  same_past(
    rules,
    before.terms,
    before.past.hires,
    after.terms,
    after.past.hires,
    calendar.last_day + 1,
  )
  prove every employer: Text, day: Day {
    is_permanent(rules.limits, before.past.hires, employer, day)
      == is_permanent(rules.limits, after.past.hires, employer, day)
  } by {
    rulebook.grounds_remain(rules.limits, before.past.hires, after.past.hires, employer)
    rulebook.grounds_remain(rules.limits, after.past.hires, before.past.hires, employer)
  }
}

// Rule 9. An extension alone never brings someone back. Any work for an employer after leaving it
// begins with a new contract or placement there, or follows new work for a predecessor.
pub proof fn no_extension_brings_a_leaver_back(
  rules: Policy,
  file: Dossier,
  left: Departure,
  work: Contract,
) {
  require file.is_valid(rules), file.departures.has(left), file.contracts.has(work)
  require work.employer == left.employer, left.last_day < work.span.first
  decreases work.span.first - left.last_day
  claim any rehire in file.contracts {
    left.last_day < rehire.span.first <= work.span.first
      and if rehire.employer == left.employer {
        rehire.kind is not :extension
      } else {
        rehire.span.first < work.span.first
          and rules.employers.get(left.employer) is some(hirer)
          and hirer.succeeds.has(rehire.employer)
      }
  }

  if file.contracts.first_where(
    each => each.employer == left.employer and left.last_day < each.span.first < work.span.first
  ) is some(earlier) {
    no_extension_brings_a_leaver_back(rules, file, left, earlier)
  }
}

// Rule 10. Stretches of whole months that add up to the limit never exceed it, and one more day at
// the end of the last always does.
pub proof fn whole_months_just_fill_the_limit(
  limits: Limits,
  linked: Chain,
  stretches: [WholeMonths],
  day: Day,
) {
  require are_stretches(linked, limits.gaps_count, stretches),
    linked.start() == stretches[0].span.first
  require limits.duration.unit is :month, limits.duration.count == stretches.sum(each => each.count)
  claim if stretches.any(each => each.span.has(day)) { not linked.exceeds(limits, :duration, day) }
  claim if day == stretches[stretches.size - 1].span.last + 1
      and linked.counts(limits.gaps_count, day) {
    linked.exceeds(limits, :duration, day)
  }

  each_takes_its_months(linked, limits.gaps_count, limits.duration, stretches, day)
}

// A limit in days or weeks, or in a chain of one stretch, is simply measured from the chain's
// start.
pub proof fn only_interrupted_months_are_shared(
  limits: Limits,
  linked: Chain,
  start: Day,
  day: Day,
) {
  require start <= day
  require limits.duration.unit is not :month
    or every each in start..day { linked.counts(limits.gaps_count, each) }
  claim linked.limit_on(limits, start, day) == limits.duration.days_from(start)

  if limits.duration.unit is :month {
    chain.stretch_runs_on(linked, limits.gaps_count, limits.duration, start, day, day)
  } else {
    fixed_units_add_up(linked, limits.gaps_count, limits.duration, start, start, day)
  }
}

pub spec data WholeMonths { span: Span, count: u32 }

// Each of these lasts just its months. All their days count, and none of those between them do.
pub spec fn are_stretches(linked: Chain, gaps_count: Bool, stretches: [WholeMonths]) -> Bool {
  stretches.size > 0
    and (every each in stretches {
      each.span.days() == Period { count: each.count, unit: :month }.days_from(each.span.first)
        and every day in each.span.first..=each.span.last { linked.counts(gaps_count, day) }
    })
    and every at in 1..stretches.size {
      stretches[at - 1].span.last + 1 < stretches[at].span.first
        and every day in stretches[at - 1].span.last + 1..stretches[at].span.first {
          not linked.counts(gaps_count, day)
        }
    }
}

// Each permanence has a day, and shares days only with one of the same employment.
pub spec fn are_comparable(before: History, after: History) -> Bool {
  opaque

  every name: Text {
    every was in before.permanences(name) {
      was.since <= was.last_day()
        and every now in after.permanences(name) { are_same_or_apart(was, now) }
    }
  }
}

spec fn are_same_or_apart(a: Permanence, b: Permanence) -> Bool {
  a.until == b.until or a.last_day() < b.since or b.last_day() < a.since
}

// Whatever contracts are added or withdrawn, an employment is known by the departure that ends it.
pub proof fn employments_match(rules: Policy, before: Replayed, after: Replayed) {
  require before.is_by(rules), after.is_by(rules), before.file.departures == after.file.departures
  require dossier.departures_agree(before.terms), dossier.departures_agree(after.terms)
  claim are_comparable(before.past, after.past)

  prove every name: Text, was: Permanence {
    if before.past.permanences(name).has(was) {
      was.since <= was.last_day()
        and every now in after.past.permanences(name) { are_same_or_apart(was, now) }
    }
  } by {
    ends_at_next_departure(rules, before, name, was)
    prove every now in after.past.permanences(name) { are_same_or_apart(was, now) } by {
      ends_at_next_departure(rules, after, name, now)
    }
  }
}

// A dossier, and what the library makes of it.
pub spec data Replayed { file: Dossier, terms: List<Term>, past: History }

pub spec fn Replayed.is_by(self, rules: Policy) -> Bool {
  @file.has_terms(rules, @terms) and @past.replays(rules, @terms)
}

// Rule 6. Each link is one of the person's own terms, which has begun. A post that's kept outside
// is in no chain, and a pause isn't counted.
pub proof fn links_are_real(rules: Policy, terms: [Term], hires: [Hire], hire: Hire) {
  require is_history(rules, terms, hires), hires.has(hire)
  decreases hire.day() + calendar.last_day
  claim every link in hire.chain.links { is_real(terms, link) and link.span.first <= hire.day() }

  earlier = hired_before(hires, hire.day())
  prove every each in earlier {
    every link in each.chain.links { is_real(terms, link) and link.span.first <= each.day() }
  } by {
    links_are_real(rules, terms, hires, each)
  }

  // So whatever is taken over from an earlier chain is real too.
  prove every name: Text, link: Link {
    if has_linked(earlier, name, link) { is_real(terms, link) and link.span.first < hire.day() }
  }

  // Every link is new that day, or comes from an earlier chain. These steps keep the search short.
  rulebook.has_what_belongs(rules, terms, hires, hire)
  prove every name: Text, link: Link {
    if rulebook.starts(starting_on(terms, hire.day()), name, link) {
      is_real(terms, link) and link.span.first == hire.day()
    }
  }

  // There's no third way into the chain.
  prove every link in hire.chain.links {
    any name: Text {
      rulebook.starts(starting_on(terms, hire.day()), name, link) or has_linked(earlier, name, link)
    }
  }
}

pub spec fn is_real(terms: [Term], link: Link) -> Bool {
  any term in terms { term.treatment is not :outside and stands_for(link, term) }
}
