// The rules that the personnel office supplies.
import json { Json }
import time
import ./calendar { Day, Period, Span }
import ./chain { Limits }
import ./coverage { is_covered }

pub data Policy {
  limits: Limits,
  break_period: Period,  // The longest gap that leaves a chain whole.
  notice: NoticeRule,
  employers: Map<Text, Employer>,
  exceptions: Map<Text, Treatment> = Map(),
} where names_only_each_other(employers), "an employer succeeds one that isn't listed"

pub Policy is Json { break_period as "break" }

// Notice is due `period` before the end of any contract that lasts at least `min_contract`.
pub data NoticeRule {
  period: Period,
  min_contract: Period,
  closed_weekends: Bool = false,
  holidays: List<time.Date> = [],  // A Set would refuse a date that the JSON repeats.
}

const saturday = 6  // The week runs from Monday, which is 1, to Sunday.

pub fn NoticeRule.is_closed(self, day: Day) -> Bool {
  when = calendar.date(day)
  @closed_weekends and when.weekday() >= saturday or @holidays.has(when)
}

// An employer takes over the chains of those that it succeeds.
pub data Employer { succeeds: List<Text> = [] }

pub type Treatment =
  | counted  // An ordinary contract.
  | pause    // It holds a chain together, but adds nothing to its count or its duration.
  | outside  // It's in no chain, so its time is a gap like any other.

fn names_only_each_other(employers: Map<Text, Employer>) -> Bool {
  employers.all((_, employer) => employer.succeeds.all(name => employers.has(name)))
}

// Unknown names are refused, since a misspelled "succeeds" would silently split chains.
pub fn Policy.parse(text: Str) -> Policy { json.decode_strict<Policy>(text) }

// Whether the gap between work that ends on `last` and work that begins on `next` resets a chain.
pub fn Policy.resets(self, last: Day, next: Day) -> Bool {
  claim result == (last < next and next - last - 1 > @break_period.days_from(last + 1))

  if next <= last { return false }
  gap_start = last + 1
  next > gap_start + @break_period.days_from(gap_start)
}

// Whether some of this work comes before `day`, with no more than the break in between.
pub spec fn Policy.bridges(self, work: [Span], day: Day) -> Bool {
  any last: Day {
    last < day and is_covered(work, last) and not @resets(last, day)
  }
}

// Goes back from `day` through this work, and returns the day after the latest gap that resets.
pub fn Policy.unbroken_since(self, work: [Span], day: Day) -> Day {
  claim result <= day and not @bridges(work, result)
  claim every later: Day {
    if result < later <= day { @bridges(work, later) }
  }

  var since = day
  latest_first = work.sorted_by(span => -span.last)
  for at, span in latest_first {
    invariant since <= day and every i in 0..at { since <= latest_first[i].first }

    // No break has been crossed.
    invariant every later: Day {
      if since < later <= day { @bridges(work, later) }
    }

    if @resets(span.last, since) {
      prove every sooner: Day {
        if sooner <= span.last { @resets(sooner, since) }
      } by {
        longer_gap_resets(self, sooner, span.last, since)
      }

      break
    }

    prove every later: Day {
      if span.first < later <= since { @bridges(work, later) }
    } by {
      prove is_covered(work, min(span.last, later - 1))
    }

    since = min(since, span.first)
  }

  since
}

// The day has none of this work, and comes more than the break after any.
pub spec fn Policy.is_clear(self, work: [Span], day: Day) -> Bool {
  every span in work { day < span.first or @resets(span.last, day) }
}

// The first such day from `from` on. It's none if the calendar ends first.
pub fn Policy.first_clear_day(self, work: [Span], from: Day) -> Day? {
  claim if result is some(found) { from <= found and @is_clear(work, found) }
  claim every sooner: Day {
    if from <= sooner and (result is not some(found) or sooner < found) {
      not @is_clear(work, sooner)
    }
  }

  var day = from
  in_order = work.sorted_by(span => span.first)
  for at, span in in_order {
    invariant from <= day and every i in 0..at { @resets(in_order[i].last, day) }
    invariant every sooner: Day {
      if from <= sooner < day { not @is_clear(work, sooner) }
    }

    if day < span.first { break }
    gap_start = try Day.of(span.last + 1)
    day = max(day, try Day.of(gap_start + @break_period.days_from(gap_start) + 1))
  }

  day
}

pub proof fn longer_gap_resets(rules: Policy, sooner: Day, last: Day, next: Day) {
  require sooner <= last
  claim if rules.resets(last, next) { rules.resets(sooner, next) }

  if last + 1 < next {
    calendar.period_fits(rules.break_period, sooner + 1, next - 2)
    calendar.period_fits(rules.break_period, last + 1, next - 2)
  }
}

pub proof fn predecessors_are_known(rules: Policy, employer: Text) {
  claim if rules.employers.get(employer) is some(hirer) {
    every name in hirer.succeeds { rules.employers.keys().has(name) }
  }
}
