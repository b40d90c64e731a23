// The rules that the personnel office supplies.
import json { Json }
import ./calendar { Day, Period }
import ./chain { Limits }

pub data Policy {
  limits: Limits,
  break_period: Period,  // The longest gap that leaves a chain whole.
  notice: NoticeRule,
  employers: Map<Text, Employer>,
  exceptions: Map<Text, Treatment> = Map(),
} where names_only_each_other(employers), "an employer succeeds one that isn't listed"

pub Policy is Json { break_period as "break" }

// Notice is due `period` before the end of any contract that lasts at least `min_contract`.
pub data NoticeRule { period: Period, min_contract: Period }

// An employer takes over the chains of those that it succeeds.
pub data Employer { succeeds: List<Text> = [] }

pub type Treatment =
  | counted  // An ordinary contract.
  | pause    // It holds a chain together, but adds nothing to its count or its duration.
  | outside  // It's in no chain, so its time is a gap like any other.

fn names_only_each_other(employers: Map<Text, Employer>) -> Bool {
  employers.all((_, employer) => employer.succeeds.all(name => employers.has(name)))
}

// Unknown names are refused, since a misspelled "succeeds" would silently split chains.
pub fn Policy.parse(text: Str) -> Policy { json.decode_strict<Policy>(text) }

// Whether the gap between work that ends on `last` and work that begins on `next` resets a chain.
pub fn Policy.resets(self, last: Day, next: Day) -> Bool {
  claim result == (last < next and next - last - 1 > @break_period.days_from(last + 1))

  if next <= last { return false }
  gap_start = last + 1
  next > gap_start + @break_period.days_from(gap_start)
}
