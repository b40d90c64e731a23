// How long an employer has to wait before a contract would begin a fresh chain.
import ./calendar { Day, Span }
import ./coverage { is_covered }
import ./dossier { Term }
import ./employment { Permanence }
import ./guarantees
import ./history { History }
import ./policy { Policy }
import ./rulebook {
  Hire, hired_before, is_ground, is_history, is_in_service, is_open, is_permanent, starting_on,
  was_chained_then,
}

part proofs/fresh

// Rule 12. Whatever term is added with this employer, from `from` up to `found`, it's alone in its
// chain just if it begins on `found`.
pub spec fn is_first_day(
  rules: Policy,
  terms: [Term],
  employer: Text,
  from: Day,
  found: Day?,
) -> Bool {
  opaque

  (found is not some(day) or from <= day) and every hires: List<Hire>, added: Hire {
    if is_added(rules, terms, hires, added)
        and added.employer() == employer
        and from <= added.day() <= (found else calendar.last_day) {
      (added.chain.links == [added.link()]) == (found == added.day())
    }
  }
}

// These hires are the history of the terms and of one more, which is `added`'s.
spec fn is_added(rules: Policy, terms: [Term], hires: [Hire], added: Hire) -> Bool {
  is_history(rules, terms + [added.term], hires)
    and hires.has(added)
    and every term in terms { term.number != added.term.number }
}

// The first day, from `from` on, on which a new contract with this employer would be alone in its
// chain. It's none if there's no such day.
pub fn first_day(rules: Policy, past: History, employer: Str, from: Day) -> Day? {
  claim every terms: List<Term> {
    if past.replays(rules, terms) { is_first_day(rules, terms, employer, from, result) }
  }

  work = past.days(:blocking, [Text(employer)] + rules.employers[employer].succeeds)
  found = rules.first_clear_day(work, from)
  prove every terms: List<Term>, hires: List<Hire>, added: Hire {
    if past.replays(rules, terms)
        and is_added(rules, terms, hires, added)
        and added.employer() == employer {
      (added.chain.links == [added.link()]) == rules.is_clear(work, added.day())
    }
  } by {
    alone_just_when_clear(rules, terms, past, hires, added, work)
  }

  found
}
