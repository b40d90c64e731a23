fn spans(ends: [(Day, Day)]) -> List<Span> { ends.map(((first, last)) => Span { first, last }) }

test "overlapping, nested and repeated spans count each day once" {
  expect covered_days(spans([(1, 10), (10, 20)]), 0, 100) == 20
  expect covered_days(spans([(1, 30), (5, 6), (20, 31)]), 0, 100) == 31
  expect covered_days(spans([(1, 10), (1, 10)]), 0, 100) == 10
}

test "gaps and days outside the range aren't counted" {
  expect covered_days(spans([(1, 10), (21, 30)]), 6, 23) == 7
  expect covered_days([], 0, 100) == 0
}

test "the uncovered days lie before, between and after the spans" {
  expect uncovered(spans([(1, 10), (5, 6), (11, 12), (21, 30)]), 0, 40)
    == spans([(0, 0), (13, 20), (31, 39)])
  expect uncovered(spans([(1, 10), (21, 30)]), 6, 15) == spans([(11, 14)])
}
