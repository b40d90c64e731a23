// What another contract would set off. Each answer comes from replaying the history with it added.
import ./calendar { Day, Span }
import ./chain { Limit, Link }
import ./dossier { Contract, Departure, Dossier, Term }
import ./employment { Permanence }
import ./fresh
import ./guarantees { Replayed }
import ./history { History }
import ./policy { Policy }
import ./rulebook { Hire, belongs, hired_before, is_ground, is_history, is_permanent, starting_on }

part proofs/renewal

// A permanence that a renewal would cause or bring forward.
pub data Effect {
  employer: Text,
  permanence: Permanence,
  instead_of: Day?,  // When it would have begun anyway.
}

// A permanence that a proposed contract would remove or delay.
pub data Loss {
  employer: Text,
  permanence: Permanence,  // As it is without that contract.
  put_off_to: Day?,        // When that employment would still turn permanent.
}

pub spec fn Loss.takes_away(self, day: Day) -> Bool {
  @permanence.has(day) and (@put_off_to is not some(later) or day < later)
}

pub type Renewal =
  | not_needed  // The work has no end, on the paperwork that there is.
  | none_left(first: Day, limit: Limit, fresh_chain: Day?)
  | longest(Longest)

spec fn Renewal.first_day(self) -> Day? {
  match self {
    :not_needed => none
    :none_left(first, _, _) => first
    :longest(found) => found.span.first
  }
}

pub data Longest {
  span: Span,
  limit: Limit?,            // What one more day would exceed. It's none if the calendar ends first.
  elsewhere: List<Effect>,  // What it would set off in contracts that other employers have signed.
}

pub data Forecast {
  served: Span,  // The contract's own days, unless a recorded departure cuts it short.
  permanence: Permanence?,  // It's none if the worker would be temporary on all of those days.
  effects: List<Effect>,  // These may be with any employer.
  losses: List<Loss>,  // So may these. They're in order of their old first days, then by employer.
}

// The permanence is in `after`, and in `before` that employment had none, or a later one.
spec fn is_effect(before: History, after: History, effect: Effect) -> Bool {
  after.permanences(effect.employer).has(effect.permanence) and match effect.instead_of {
    some(later) => effect.permanence.since < later
      and any known in before.permanences(effect.employer) {
        known.until == effect.permanence.until and known.since == later
      }
    none => every known in before.permanences(effect.employer) {
      known.until != effect.permanence.until
    }
  }
}

pub spec fn are_effects(before: History, after: History, listed: [Effect]) -> Bool {
  opaque

  every effect: Effect { listed.has(effect) == is_effect(before, after, effect) }
}

// What a contract takes away is what withdrawing it would set off.
pub spec fn are_losses(before: History, after: History, listed: [Loss]) -> Bool {
  opaque

  every loss: Loss { listed.has(loss) == is_effect(after, before, loss.undone()) }
}

spec fn Loss.undone(self) -> Effect {
  Effect { employer: @employer, permanence: @permanence, instead_of: @put_off_to }
}

// No employer gets a day of permanence out of a renewal without a warning.
pub proof fn nobody_is_surprised(
  before: History,
  after: History,
  listed: [Effect],
  name: Text,
  day: Day,
) {
  require are_effects(before, after, listed)
  require after.is_permanent_on(name, day), not before.is_permanent_on(name, day)
  claim any effect in listed { effect.employer == name and effect.permanence.has(day) }

  if after.permanences(name).first_where(each => each.has(day)) is some(permanence) {
    instead_of =
      before.permanences(name).first_where(known => known.until == permanence.until)?.since
    prove is_effect(before, after, Effect { employer: name, permanence, instead_of })
  }
}

// Works out what signing `proposed` would do.
pub fn forecast(rules: Policy, file: Dossier, proposed: Contract) -> Forecast {
  spec signed = with_contract(file, proposed)
  spec was = history.replay(rules, file.terms(rules))
  spec now = history.replay(rules, signed.terms(rules))
  claim succeeds == (file.is_valid(rules) and signed.is_valid(rules))
  claim if succeeds { are_effects(was, now, result.effects) }
  claim if succeeds { are_losses(was, now, result.losses) }

  // No day of permanence is taken away without a warning, and every warning is of days that are
  // lost.
  claim if succeeds {
    every name: Text, day: Day {
      (was.is_permanent_on(name, day) and not now.is_permanent_on(name, day))
        == any loss in result.losses { loss.employer == name and loss.takes_away(day) }
    }
  }

  claim if succeeds {
    every loss in result.losses { loss.takes_away(loss.permanence.since) }
  }

  // The contract is called temporary just if the worker is permanent on none of its days.
  claim if succeeds {
    every term in signed.terms(rules) {
      if term.contract == proposed {
        result.served == term.span
          and (result.permanence is none) == every day: Day {
            not term.span.has(day) or not now.is_permanent_on(proposed.employer, day)
          }
      }
    }
  }

  claim if succeeds and result.permanence is some(named) {
    now.permanences(proposed.employer).has(named)
      and named.since <= proposed.span.last
      and proposed.span.first <= named.last_day()
  }

  before = history.replay(rules, file.terms(rules))
  terms = with_contract(file, proposed).terms(rules)
  after = history.replay(rules, terms)
  served = terms.first_where(term => term.contract.id == proposed.id)?.span
    else panic("every contract has a term")
  prove every term in terms {
    if term.contract == proposed {
      term.span == served and every day: Day {
        if served.has(day) and after.is_permanent_on(proposed.employer, day) {
          after.is_permanent_on(proposed.employer, served.last)
        }
      }
    }
  } by {
    dossier.ids_differ(rules, signed, terms)
    guarantees.only_leaving_ends_permanence(rules, terms, after.hires, term)
  }

  losses = taken_away(before, after)
  proof {
    guarantees.employments_match(
      rules,
      Replayed { file, terms: file.terms(rules), past: before },
      Replayed { file: signed, terms, past: after },
    )
    losses_have_the_lost_days(before, after, losses)
  }

  Forecast {
    served,
    permanence: after.employments[proposed.employer].permanences.first_where(
      each => each.has(served.last)
    ),
    effects: changes(before, after),
    losses,
  }
}

fn with_contract(file: Dossier, added: Contract) -> Dossier {
  claim result.contracts == file.contracts + [added] and result.departures == file.departures

  Dossier { ..file, contracts: file.contracts + [added] }
}

fn changes(before: History, after: History) -> List<Effect> {
  claim are_effects(before, after, result)

  var found = List<Effect>()
  for employer, job in after.employments {
    invariant every effect: Effect {
      found.has(effect) == (is_effect(before, after, effect) and not _rest.has(effect.employer))
    }

    spec others = found
    for at, permanence in job.permanences {
      invariant every effect: Effect {
        found.has(effect)
          == (others.has(effect)
            or is_effect(before, after, effect)
              and effect.employer == employer
              and job.permanences[..at].has(effect.permanence))
      }

      instead_of = before.employments.get(employer)?.permanences
        .first_where(known => known.until == permanence.until)?.since
      if instead_of is some(since) and since <= permanence.since { continue }
      found.push(Effect { employer, permanence, instead_of })
    }
  }

  found
}

fn taken_away(before: History, after: History) -> List<Loss> {
  claim are_losses(before, after, result)

  changes(after, before)
    .map(each => Loss {
      employer: each.employer,
      permanence: each.permanence,
      put_off_to: each.instead_of,
    })
    .sorted_by(loss => (loss.permanence.since, loss.employer[..]))
}

// With a renewal for `span`, the worker isn't permanent here on its first day or any later one.
spec fn stays_temporary(rules: Policy, terms: [Term], employer: Text, span: Span) -> Bool {
  opaque

  every hires: List<Hire>, day: Day {
    if is_history(rules, renewed(terms, employer, span), hires) and span.first <= day {
      not is_permanent(rules.limits, hires, employer, day)
    }
  }
}

// With a renewal for `span`, this limit makes the worker permanent on its last day.
spec fn turns_permanent(
  rules: Policy,
  terms: [Term],
  employer: Text,
  span: Span,
  limit: Limit,
) -> Bool {
  opaque

  every hires: List<Hire> {
    if is_history(rules, renewed(terms, employer, span), hires) {
      is_ground(rules.limits, hires, employer, Permanence { since: span.last, limit, until: none })
    }
  }
}

// Rule 5. The renewal stays temporary, and one more day wouldn't.
pub spec fn is_longest(rules: Policy, terms: [Term], employer: Text, advice: Renewal) -> Bool {
  match advice {
    :not_needed => true
    :none_left(first, limit, fresh_chain) => turns_permanent(
      rules,
      terms,
      employer,
      Span { first, last: first },
      limit,
    ) and fresh.is_first_day(rules, terms, employer, first, fresh_chain)
    :longest(found) => stays_temporary(rules, terms, employer, found.span) and match found.limit {
      some(limit) => found.span.last < calendar.last_day
        and turns_permanent(
          rules,
          terms,
          employer,
          Span { ..found.span, last: found.span.last + 1 },
          limit,
        )
      none => found.span.last == calendar.last_day
    }
  }
}

// Finds the longest renewal with this employer that would stay temporary. It begins after all of
// that employer's paperwork, and not before `today`.
pub fn longest(rules: Policy, file: Dossier, employer: Str, today: Day) -> Renewal {
  spec was = history.replay(rules, file.terms(rules))
  claim succeeds == (rules.employers.has(employer) and file.is_valid(rules))
  claim if succeeds { is_longest(rules, file.terms(rules), employer, result) }
  claim if succeeds {
    result == longest_after(rules, file.departures, file.terms(rules), was, employer, today)
  }

  // It begins on the first day that it can. It's left out only if there's no such day, or if a
  // permanence has no end.
  claim if succeeds {
    every day: Day {
      (result.first_day() is some(first) and first <= day)
        == (may_begin(file.departures, file.terms(rules), employer, today, day)
          and every each in was.permanences(employer) { each.until is not none })
    }
  }

  claim if succeeds and result is :longest(found) {
    are_effects(was, with_renewal(rules, file.terms(rules), employer, found.span), found.elsewhere)
  }

  if not rules.employers.has(employer) { fail dossier.Problem.unknown_employer(employer) }

  terms = file.terms(rules)
  longest_after(rules, file.departures, terms, history.replay(rules, terms), employer, today)
}

// The same, for a caller that has already replayed the dossier.
pub fn longest_after(
  rules: Policy,
  departures: [Departure],
  terms: [Term],
  past: History,
  employer: Str,
  today: Day,
) -> Renewal {
  proved require dossier.are_terms(terms, departures)
  proved require past.replays(rules, terms)
  claim is_longest(rules, terms, employer, result)
  claim every day: Day {
    (result.first_day() is some(first) and first <= day)
      == (may_begin(departures, terms, employer, today, day)
        and every each in past.permanences(employer) { each.until is not none })
  }

  claim if result is :longest(found) {
    are_effects(past, with_renewal(rules, terms, employer, found.span), found.elsewhere)
  }

  if past.employments.get(employer)?.lasting_permanence() is not none { return :not_needed }
  first = first_free_day(departures, terms, employer, today) else return :not_needed

  // A renewal without an end shows on which day a limit would be exceeded.
  var span = Span { first, last: calendar.last_day }
  endless = with_renewal(rules, terms, employer, span)
  reached = endless.employments[employer].lasting_permanence()
  proof endless_renewal_decides(rules, terms, past, employer, span, endless, reached)
  if reached is some(permanence) {
    if permanence.since == first {
      return :none_left(first, permanence.limit, fresh.first_day(rules, past, employer, first))
    }

    span = Span { first, last: permanence.since - 1 }
  }

  elsewhere = changes(past, with_renewal(rules, terms, employer, span))
  :longest(Longest { span, limit: reached?.limit, elsewhere })
}

// Whether all of this employer's contracts and departures are over by `first`.
spec fn is_free(terms: [Term], employer: Text, first: Int) -> Bool {
  every term in terms {
    if term.contract.employer == employer {
      term.span.last < first and (term.departure is not some(left) or left < first)
    }
  }
}

spec fn may_begin(
  departures: [Departure],
  terms: [Term],
  employer: Text,
  today: Day,
  day: Day,
) -> Bool {
  today <= day
    and (every term in terms { term.contract.employer != employer or term.span.last < day })
    and every left in departures { left.employer != employer or left.last_day < day }
}

// It's none if the paperwork runs to the end of the calendar.
fn first_free_day(departures: [Departure], terms: [Term], employer: Str, today: Day) -> Day? {
  claim every day: Day {
    (result is some(first) and first <= day) == may_begin(departures, terms, employer, today, day)
  }

  var first: Int = today
  for term in terms {
    if term.contract.employer == employer { first = max(first, term.span.last + 1) }
  }

  for left in departures {
    if left.employer == employer { first = max(first, left.last_day + 1) }
  }

  Day.of(first)
}

fn with_renewal(rules: Policy, terms: [Term], employer: Str, span: Span) -> History {
  proved require dossier.departures_agree(terms) and is_free(terms, employer, span.first)
  claim result.replays(rules, renewed(terms, employer, span))

  history.replay(rules, terms + [renewal_term(terms.size, employer, span)])
}

spec fn renewed(terms: [Term], employer: Text, span: Span) -> [Term] {
  terms + [renewal_term(terms.size, employer, span)]
}

fn renewal_term(number: Size, employer: Str, span: Span) -> Term {
  claim result.contract.employer == employer and result.span == span
  claim result.treatment is :counted and result.departure is none

  contract = Contract { id: "renewal", employer, span }
  Term { number, contract, treatment: :counted, span, departure: none }
}
