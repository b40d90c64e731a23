// Why the limit can be worked out a stretch at a time, and not a day at a time.
part of chain

pub proof fn stretch_runs_on(
  chain: Chain,
  gaps_count: Bool,
  left: Period,
  first: Day,
  end: Day,
  day: Day,
) {
  require first <= end <= day, every each in first..end { chain.counts(gaps_count, each) }
  decreases end - first
  claim chain.allowance(gaps_count, left, first, first, day)
    == chain.allowance(gaps_count, left, first, end, day)

  if first < end {
    stretch_runs_on(chain, gaps_count, left, first, end - 1, day)
  }
}

pub proof fn stretch_takes_its_part(
  chain: Chain,
  gaps_count: Bool,
  left: Period,
  first: Day,
  stop: Span,
  day: Day,
) {
  require first <= stop.first, stop.last < day
  require every each in first..=stop.last { chain.counts(gaps_count, each) == (each < stop.first) }
  decreases stop.last - stop.first

  spec taken = left.part_within(first, stop.first)
  spec rest = Period { ..left, count: left.count - taken.count }
  claim chain.allowance(gaps_count, left, first, first, day)
    == taken.days_from(first) + chain.allowance(gaps_count, rest, stop.last + 1, stop.last + 1, day)

  if stop.first == stop.last {
    stretch_runs_on(chain, gaps_count, left, first, stop.first, day)
  } else {
    stretch_takes_its_part(
      chain,
      gaps_count,
      left,
      first,
      Span { ..stop, last: stop.last - 1 },
      day,
    )
  }
}

// The limit depends only on which earlier days count, and stays the same while a stretch goes on.
proof fn same_allowance(
  a: Chain,
  b: Chain,
  gaps_count: Bool,
  left: Period,
  first: Day,
  at: Day,
  day: Day,
  later: Day,
) {
  require first <= at, day <= later
  require every each in at..later {
    b.counts(gaps_count, each) == (day <= each or a.counts(gaps_count, each))
  }

  decreases later - at
  claim a.allowance(gaps_count, left, first, at, day)
    == b.allowance(gaps_count, left, first, at, later)

  if at < later {
    rest = Period { ..left, count: left.count - left.part_within(first, at).count }
    same_allowance(a, b, gaps_count, left, first, at + 1, day, later)
    same_allowance(a, b, gaps_count, rest, at + 1, at + 1, day, later)
  }
}
