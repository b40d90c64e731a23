import ./helpers { day, period, span }

fn work(first: Str, last: Str) -> (Span, Bool) { (span(first, last), true) }
fn pause(first: Str, last: Str) -> (Span, Bool) { (span(first, last), false) }

// When the last of these contracts exceeds 3 contracts or 12 months.
fn excess(contracts: [(Span, Bool)], gaps_count: Bool = true) -> Text {
  var links = List<Link>()
  for number, (days, is_counted) in contracts {
    links.push(Link { span: days, number, is_counted })
  }

  limits = Limits { contracts: 3, duration: period("12 months"), gaps_count }
  found = Chain(links).first_excess(limits, links[links.size - 1].span) else return "never"
  "{calendar.date(found.day)} {found.limit.name}"
}

test "reaching the duration isn't exceeding it" {
  first = work("2024-01-01", "2024-06-30")
  expect excess([first, work("2024-07-01", "2024-12-31")]) == "never"
  expect excess([first, work("2024-07-01", each("2025-01-01", "9999-12-31"))])
    == "2025-01-01 duration"
}

test "the fourth contract exceeds the count on its first day" {
  month = work("2024-01-01", "2024-01-31")
  expect excess([month, month, month]) == "never"
  expect excess([month, month, month, work("2024-02-01", "2026-01-01")]) == "2024-02-01 contracts"
}

test "a duration that runs out in a gap is exceeded when work resumes" {
  contracts = [work("2024-01-01", "2024-11-30"), work("2025-03-01", "2025-12-31")]
  expect excess(contracts) == "2025-03-01 duration"
  expect excess(contracts, gaps_count: false) == "2025-04-01 duration"
}

test "work that resumes in a new stretch is judged by that stretch's limit" {
  // The gap ends on day 367 of 366. Then May takes February's place, which allows 368.
  contracts = [
    work("2023-01-01", "2023-01-10"),
    pause("2023-01-11", "2023-02-28"),
    work("2023-03-01", "2023-12-31"),
    pause("2024-02-21", "2024-04-30"),
    work("2024-05-01", "2024-05-31"),
  ]
  expect excess(contracts) == "2024-05-02 duration"
}

test "overlapping contracts use up the duration no faster than one" {
  contracts = [work("2024-01-01", "2024-10-31"), work("2024-02-01", "2025-06-30")]
  expect excess(contracts, gaps_count: each(true, false)) == "2025-01-01 duration"
}

test "a pause is no contract, and stops the clock unless other work goes on" {
  january = work("2024-01-01", "2024-01-31")
  training = pause("2024-01-20", "2024-02-10")
  expect excess([january, january, training, work("2024-02-11", "2025-06-30")], each(true, false))
    == "2025-01-11 duration"
}

test "the clock starts with the first counted contract" {
  expect excess([pause("2023-01-01", "2023-10-31"), work("2024-01-01", "2025-06-30")])
    == "2025-01-01 duration"
}

test "a contract that's given twice is linked once" {
  link = Link { span: span("2024-01-01", "2024-01-31"), number: 0, is_counted: true }
  chain = Chain([link, Link { ..link, number: 1 }, link])
  expect chain.contracts() == 2 and chain.start() == day("2024-01-01")
}
