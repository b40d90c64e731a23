// A chain of contracts: how much of the limits it has used, and when it first exceeds one.
import ./calendar { Day, Period, Span }
import ./coverage { are_in_order, covered_days, covered_one_by_one, is_covered, uncovered }

part proofs/chain

pub data Limits {
  contracts: Size,
  duration: Period,
  gaps_count: Bool,  // Whether the days between a chain's contracts add to its duration.
}

pub type Limit = contracts | duration

pub data Excess { day: Day, limit: Limit }

pub data Link {
  span: Span,
  number: Size,      // Which of the person's contracts this is.
  is_counted: Bool,  // If not, it's a pause: it holds the chain together, and adds nothing to it.
}

pub Link is Ordered

pub type Chain { pub readonly links: List<Link> }
  // The links are in order of their first days, and none is there twice.
  claim every j in 0..@links.size {
    every i in 0..j { @links[i] < @links[j] }
  }

// A link may be given twice, since a contract can reach a chain through several employers.
pub fn Chain.new(take links: List<Link>) -> Chain {
  claim every link in old links { result.links.has(link) }
  claim every link in result.links { (old links).has(link) }

  links.sort()
  links.dedup()
  Chain { links }
}

pub fn Chain.contracts(self) -> Int { @links.count(link => link.is_counted) }

// The day that the chain's clock starts, which is none while it has only pauses.
pub fn Chain.start(self) -> Day? {
  claim every link in @links {
    if link.is_counted { result is some(start) and start <= link.span.first }
  }

  claim if result is some(start) {
    any link in @links { link.is_counted and link.span.first == start }
  }

  @links.first_where(link => link.is_counted)?.span.first
}

pub spec fn Chain.is_worked(self, day: Int) -> Bool {
  any link in @links { link.is_counted and link.span.first <= day <= link.span.last }
}

pub spec fn Chain.is_gap(self, day: Int) -> Bool {
  every link in @links { day < link.span.first or link.span.last < day }
}

// Whether the day lies between the chain's first and last days of work, even if it's in a gap.
pub spec fn Chain.extends_over(self, day: Int) -> Bool {
  @links.any(link => link.span.first <= day) and @links.any(link => day <= link.span.last)
}

pub spec fn Chain.lasts_until(self, day: Int) -> Bool {
  any link in @links { day <= link.span.last }
}

pub fn Chain.extent(self) -> Span? {
  claim every day: Day {
    @extends_over(day) == (result is some(span) and span.first <= day <= span.last)
  }

  first = (try @links.first()).span.first
  Span { first, last: try @links.map(link => link.span.last).max() }
}

pub spec fn Chain.counts(self, gaps_count: Bool, day: Int) -> Bool {
  @is_worked(day) or gaps_count and @is_gap(day)
}

// The duration as the rules define it: each day of `from..to` adds one or nothing.
pub spec fn Chain.tally(self, gaps_count: Bool, from: Int, to: Int) -> Int {
  decreases to - from
  claim 0 <= result <= max(to - from, 0)

  if to <= from { return 0 }
  @tally(gaps_count, from, to - 1) + Int(@counts(gaps_count, to - 1))
}

// How many of the days in `from..to` add to the chain's duration.
pub fn Chain.counted_days(self, gaps_count: Bool, from: Day, to: Day) -> Int {
  require from <= to
  claim result == @tally(gaps_count, from, to)
  claim result <= to - from  // Overlaps never make the clock run faster than the calendar.

  worked = @links.filter(link => link.is_counted).map(link => link.span)
  all = @links.map(link => link.span)
  proof tally_by_coverage(self, worked, all, gaps_count, from, to)
  gap_days = if gaps_count { to - from - covered_days(all, from, to) } else { 0 }
  covered_days(worked, from, to) + gap_days
}

// The limit in days on `day`, as the rules define it. A stretch is an unbroken run of days that
// count. One has run from `first` up to `at`, and `left` is what the earlier ones haven't taken.
pub spec fn Chain.allowance(
  self,
  gaps_count: Bool,
  left: Period,
  first: Day,
  at: Day,
  day: Day,
) -> Int {
  require first <= at
  decreases day - at

  if day <= at { return left.days_from(first) }
  if @counts(gaps_count, at) { return @allowance(gaps_count, left, first, at + 1, day) }
  taken = left.part_within(first, at)
  rest = Period { ..left, count: left.count - taken.count }
  taken.days_from(first) + @allowance(gaps_count, rest, at + 1, at + 1, day)
}

pub spec fn Chain.limit_on(self, limits: Limits, start: Day, day: Day) -> Int {
  @allowance(limits.gaps_count, limits.duration, start, start, day)
}

// Turns the limit into days. Each earlier stretch takes the whole months that fit in it, and the
// one that holds `day` takes the rest. Each measures them from its own first day.
pub fn Chain.allowed_days(self, limits: Limits, start: Day, day: Day) -> Int {
  require start <= day
  claim result == @limit_on(limits, start, day)

  var days = 0, left = limits.duration, first = start
  stops = @uncounted(limits.gaps_count, start, day)
  for at, stop in stops {
    invariant first == if at == 0 { start } else { stops[at - 1].last + 1 }
    invariant days + @allowance(limits.gaps_count, left, first, first, day)
      == @limit_on(limits, start, day)

    proof stretch_takes_its_part(self, limits.gaps_count, left, first, stop, day)
    taken = left.part_within(first, stop.first)
    days += taken.days_from(first)
    left.count -= taken.count
    first = stop.last + 1
  }

  proof stretch_runs_on(self, limits.gaps_count, left, first, day, day)
  days + left.days_from(first)
}

// The days in `from..to` that add nothing to the chain's duration.
fn Chain.uncounted(self, gaps_count: Bool, from: Day, to: Day) -> List<Span> {
  require from <= to
  claim are_in_order(result, from, to)
  claim every day in from..to { is_covered(result, day) != @counts(gaps_count, day) }

  var counted = @links.filter(link => link.is_counted).map(link => link.span)
  if gaps_count {
    counted += uncovered(@links.map(link => link.span), from, to)
    counted.sort_by(span => span.first)
  }

  uncovered(counted, from, to)
}

pub spec fn Chain.exceeds(self, limits: Limits, limit: Limit, day: Day) -> Bool {
  match limit {
    :contracts => @links.count(link => link.is_counted) > limits.contracts
    :duration => @start() is some(start)
      and @tally(limits.gaps_count, start, day + 1) > @limit_on(limits, start, day)
  }
}

pub spec fn Chain.is_within(self, limits: Limits, day: Day) -> Bool {
  not @exceeds(limits, :contracts, day) and not @exceeds(limits, :duration, day)
}

// Finds the first day of `work` on which the chain exceeds a limit. `work` lies within a counted
// contract, and all of the chain's contracts have begun by then.
pub fn Chain.first_excess(self, limits: Limits, work: Span) -> Excess? {
  require @links.all(link => link.span.first <= work.first)
  require @links.any(link => link.is_counted and work.last <= link.span.last)
  claim if result is some(excess) {
    work.has(excess.day) and @exceeds(limits, excess.limit, excess.day)
  }

  // If both limits are exceeded, the number of contracts is named.
  claim if @exceeds(limits, :contracts, work.first) { result?.limit == :contracts }

  claim every day in work.first..=work.last {
    @is_within(limits, day) == (result is not some(excess) or day < excess.day)
  }

  if @contracts() > limits.contracts { return Excess { day: work.first, limit: :contracts } }

  start = @start() else panic("the chain has a counted contract")
  used = @counted_days(limits.gaps_count, start, work.first)
  days_left = max(@allowed_days(limits, start, work.first) - used, 0)
  prove every day in work.first..=work.last {
    @tally(limits.gaps_count, start, day + 1) == used + day + 1 - work.first
  }

  // All of `work` is in one stretch, so it has one limit.
  prove every day in work.first..=work.last {
    @limit_on(limits, start, day) == @limit_on(limits, start, work.first)
  } by {
    same_allowance(self, self, limits.gaps_count, limits.duration, start, start, work.first, day)
  }

  if work.days() <= days_left { return none }
  Excess { day: work.first + days_left, limit: :duration }
}

pub proof fn same_links_same_chain(a: Chain, b: Chain) {
  require every link: Link { a.links.has(link) == b.links.has(link) }
  claim a == b

  same_members_sorted(a.links, b.links, (x, y) => x < y)
}

// Up to `day`, it makes no difference how much longer a contract goes on.
pub proof fn end_is_ignored(limits: Limits, a: Chain, in_a: Link, b: Chain, in_b: Link, day: Day) {
  require a.links.has(in_a), b.links.has(in_b), in_a.is_counted, in_b.is_counted
  require in_a.span.first == in_b.span.first, day <= min(in_a.span.last, in_b.span.last)
  require every link: Link {
    (a.links.has(link) and link != in_a) == (b.links.has(link) and link != in_b)
  }

  claim every limit: Limit {
    a.exceeds(limits, limit, day) == b.exceeds(limits, limit, day)
  }

  counts_no_more(a, in_a, b, in_b)
  counts_no_more(b, in_b, a, in_a)
  if a.start() is some(start) {
    prove every each in start..=day {
      a.is_worked(each) == b.is_worked(each) and a.is_gap(each) == b.is_gap(each)
    }

    same_allowance(a, b, limits.gaps_count, limits.duration, start, start, day, day)
  }
}

proof fn counts_no_more(a: Chain, in_a: Link, b: Chain, in_b: Link) {
  require b.links.has(in_b), in_b.is_counted
  require every link in a.links { link == in_a or link != in_b and b.links.has(link) }
  claim a.links.count(link => link.is_counted) <= b.links.count(link => link.is_counted)

  counted = a.links.filter(link => link.is_counted)
  pigeonhole(
    counted,
    link => if link == in_a { in_b } else { link },
    b.links.filter(link => link.is_counted),
  )
}

proof fn tally_by_coverage(
  chain: Chain,
  worked: [Span],
  all: [Span],
  gaps_count: Bool,
  from: Day,
  to: Day,
) {
  require from <= to
  require every day in from..to { is_covered(worked, day) == chain.is_worked(day) }
  require every day in from..to { is_covered(all, day) != chain.is_gap(day) }
  decreases to - from
  claim chain.tally(gaps_count, from, to)
    == covered_one_by_one(worked, from, to)
      + if gaps_count { to - from - covered_one_by_one(all, from, to) } else { 0 }

  if from < to {
    tally_by_coverage(chain, worked, all, gaps_count, from, to - 1)
  }
}
