// When a worker has to be told whether a contract will be renewed.
import ./calendar { Day, Span }
import ./dossier { Term }
import ./employment { Employment, Permanence }
import ./policy { NoticeRule }

pub data Notice {
  contract: Text,
  deadline: Day,
  given: Day? = none,  // It's none until the worker has been told.
}

// It's 0 for a notice that was given in time, or that hasn't been given.
pub fn Notice.days_late(self) -> Int {
  if @given is some(day) and @deadline < day { day - @deadline } else { 0 }
}

// Whether notice that's given on the eve of `next` leaves the whole period before the contract
// ends.
pub spec fn leaves_period(rule: NoticeRule, agreed: Span, next: Day) -> Bool {
  next + rule.period.days_from(next) - 1 <= agreed.last
}

// Rule 7. No later notice is in time. Any by the deadline is, unless even the first day is too
// late.
pub spec fn is_deadline(rule: NoticeRule, agreed: Span, due: Day) -> Bool {
  opaque

  agreed.has(due) and every next: Day {
    if next - 1 > due {
      not leaves_period(rule, agreed, next)
    } else {
      due == agreed.first or leaves_period(rule, agreed, next)
    }
  }
}

pub spec fn is_notice_for(rule: NoticeRule, term: Term, due: Notice) -> Bool {
  opaque

  due.contract == term.contract.id and is_deadline(rule, term.contract.span, due.deadline)
}

pub spec fn needs_notice(rule: NoticeRule, permanences: [Permanence], term: Term) -> Bool {
  opaque

  agreed = term.contract.span
  term.span == agreed
    and agreed.last - agreed.first + 1 >= rule.min_contract.days_from(agreed.first)
    and every each in permanences { not each.has(agreed.last) }
}

// There's no notice for a contract that won't run out, because the worker leaves or is permanent
// first.
pub fn notice_for(rule: NoticeRule, job: Employment, term: Term) -> Notice? {
  claim never panics
  claim (result is not none) == needs_notice(rule, job.permanences, term)
  claim if result is some(due) {
    is_notice_for(rule, term, due) and due.contract == term.contract.id
  }

  agreed = term.contract.span
  if term.span != agreed or job.permanences.any(each => each.has(agreed.last)) { return none }
  Notice { contract: term.contract.id, deadline: try deadline(rule, agreed) }
}

// The last day that has the whole notice period after it, or the first day if there's no such day.
fn deadline(rule: NoticeRule, agreed: Span) -> Day? {
  claim if result is some(due) { is_deadline(rule, agreed, due) }

  prove every next: Day {
    leaves_period(rule, agreed, next)
      == (next <= agreed.last + 1 - rule.period.days_through(agreed.last))
  } by {
    calendar.period_fits(rule.period, next, agreed.last)
  }

  if agreed.days() < rule.min_contract.days_from(agreed.first) { return none }
  max(agreed.last - rule.period.days_through(agreed.last), agreed.first)
}
