// Counts the days that overlapping spans cover, and finds those that they leave out.
import ./calendar { Day, Span }

pub spec fn is_covered(spans: [Span], day: Int) -> Bool {
  any span in spans { span.first <= day <= span.last }
}

// Looks at each day of `from..to` once, so it can't count one twice.
pub spec fn covered_one_by_one(spans: [Span], from: Int, to: Int) -> Int {
  decreases to - from

  if to <= from { return 0 }
  covered_one_by_one(spans, from, to - 1) + Int(is_covered(spans, to - 1))
}

// How many of the days in `from..to` lie in at least one span.
pub fn covered_days(spans: [Span], from: Day, to: Day) -> Int {
  proved require every j in 0..spans.size {
    every i in 0..j { spans[i].first <= spans[j].first }
  }

  require from <= to
  claim result == covered_one_by_one(spans, from, to)

  var total = 0, done_to: Int = from
  for at, span in spans {
    invariant from <= done_to <= to and total == covered_one_by_one(spans, from, done_to)
    invariant every i in 0..at { min(spans[i].last + 1, to) <= done_to }

    start = min(max(span.first, done_to), to)
    end = min(max(span.last + 1, done_to), to)
    proof gap_adds_nothing(spans, from, done_to, start)
    total += end - start
    done_to = end
  }

  total
}

pub spec fn are_in_order(spans: [Span], from: Int, to: Int) -> Bool {
  every j, span in spans {
    from <= span.first and span.last < to and every i in 0..j { spans[i].last < span.first }
  }
}

// The days in `from..to` that lie in no span.
pub fn uncovered(spans: [Span], from: Day, to: Day) -> List<Span> {
  proved require every j in 0..spans.size {
    every i in 0..j { spans[i].first <= spans[j].first }
  }

  require from <= to
  claim are_in_order(result, from, to)
  claim every day in from..to { is_covered(result, day) != is_covered(spans, day) }

  var found = List<Span>(), done_to = from
  for at, span in spans {
    invariant from <= done_to <= to and are_in_order(found, from, done_to)
    invariant every day in from..done_to { is_covered(found, day) != is_covered(spans, day) }
    invariant every i in 0..at { min(spans[i].last + 1, to) <= done_to }

    start = min(span.first, to)
    if done_to < start { found.push(Span { first: done_to, last: start - 1 }) }
    done_to = min(max(span.last + 1, done_to), to)
  }

  if done_to < to { found.push(Span { first: done_to, last: to - 1 }) }
  found
}

proof fn gap_adds_nothing(spans: [Span], from: Int, start: Int, end: Int) {
  require from <= start <= end, every day in start..end { not is_covered(spans, day) }
  decreases end - start
  claim covered_one_by_one(spans, from, end) == covered_one_by_one(spans, from, start)

  if start < end { gap_adds_nothing(spans, from, start, end - 1) }
}
