// When a worker has to be told whether a contract will be renewed.
import ./calendar { Day, Span }
import ./dossier { Term }
import ./employment { Employment, Permanence }
import ./policy { NoticeRule }

pub data Notice {
  contract: Text,
  deadline: Day,       // It's `late_after`, or an earlier day if the office is closed on that one.
  late_after: Day,     // The deadline as it would be with no closed days.
  given: Day? = none,  // It's none until the worker has been told.
}

// It's 0 for a notice that was given in time, or that hasn't been given.
pub fn Notice.days_late(self) -> Int {
  if @given is some(day) and @late_after < day { day - @late_after } else { 0 }
}

// Whether notice that's given on the eve of `next` leaves the whole period before the contract
// ends.
pub spec fn leaves_period(rule: NoticeRule, agreed: Span, next: Day) -> Bool {
  next + rule.period.days_from(next) - 1 <= agreed.last
}

// Rule 7. No later notice is in time. Any by the deadline is, unless even the first day is too
// late.
pub spec fn is_deadline(rule: NoticeRule, agreed: Span, day: Day) -> Bool {
  opaque

  agreed.has(day) and every next: Day {
    if next - 1 > day {
      not leaves_period(rule, agreed, next)
    } else {
      day == agreed.first or leaves_period(rule, agreed, next)
    }
  }
}

// Rule 14. `moved` is the contract's last open day up to `from`, or is `from` if there's no such
// day.
pub spec fn is_moved(rule: NoticeRule, agreed: Span, from: Day, moved: Day) -> Bool {
  opaque

  if any day: Day { agreed.first <= day <= from and not rule.is_closed(day) } {
    agreed.first <= moved <= from and not rule.is_closed(moved) and every day: Day {
      if moved < day <= from { rule.is_closed(day) }
    }
  } else {
    moved == from
  }
}

pub spec fn is_notice_for(rule: NoticeRule, term: Term, owed: Notice) -> Bool {
  opaque

  owed.contract == term.contract.id
    and is_deadline(rule, term.contract.span, owed.late_after)
    and is_moved(rule, term.contract.span, owed.late_after, owed.deadline)
}

// Rules 7 and 14. A deadline moves only from a closed day to an open one in its contract, and
// nobody who keeps to it is late.
pub proof fn moving_does_no_harm(rule: NoticeRule, term: Term, owed: Notice) {
  require is_notice_for(rule, term, owed)

  spec agreed = term.contract.span
  claim agreed.has(owed.deadline)
  claim owed.deadline == owed.late_after
    or rule.is_closed(owed.late_after) and not rule.is_closed(owed.deadline)
  claim if owed.given is some(day) and day <= owed.deadline { owed.days_late() == 0 }
  claim owed.late_after == agreed.first and owed.deadline == agreed.first or every next: Day {
    if next - 1 <= owed.deadline { leaves_period(rule, agreed, next) }
  }
}

pub spec fn needs_notice(rule: NoticeRule, permanences: [Permanence], term: Term) -> Bool {
  opaque

  agreed = term.contract.span
  term.span == agreed
    and agreed.last - agreed.first + 1 >= rule.min_contract.days_from(agreed.first)
    and every each in permanences { not each.has(agreed.last) }
}

// There's no notice for a contract that won't run out, because the worker leaves or is permanent
// first.
pub fn notice_for(rule: NoticeRule, job: Employment, term: Term) -> Notice? {
  claim never panics
  claim (result is not none) == needs_notice(rule, job.permanences, term)
  claim if result is some(owed) {
    is_notice_for(rule, term, owed) and owed.contract == term.contract.id
  }

  agreed = term.contract.span
  if term.span != agreed or job.permanences.any(each => each.has(agreed.last)) { return none }
  late_after = try deadline(rule, agreed)
  Notice {
    contract: term.contract.id,
    deadline: move_to_open_day(rule, agreed, late_after),
    late_after,
  }
}

// A later open day may be nearer, but notice on it wouldn't leave the whole period (rule 7).
fn move_to_open_day(rule: NoticeRule, agreed: Span, from: Day) -> Day {
  claim is_moved(rule, agreed, from, result)

  for day in reverse agreed.first..=from {
    if not rule.is_closed(day) { return day }
  }

  from
}

// The last day that has the whole notice period after it, or the first day if there's no such day.
fn deadline(rule: NoticeRule, agreed: Span) -> Day? {
  claim if result is some(day) { is_deadline(rule, agreed, day) }

  prove every next: Day {
    leaves_period(rule, agreed, next)
      == (next <= agreed.last + 1 - rule.period.days_through(agreed.last))
  } by {
    calendar.period_fits(rule.period, next, agreed.last)
  }

  if agreed.days() < rule.min_contract.days_from(agreed.first) { return none }
  max(agreed.last - rule.period.days_through(agreed.last), agreed.first)
}
