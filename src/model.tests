// A slow model of the rules, which lives through one person's paperwork a day at a time. It uses
// the library's records, and calls none of its code.
import time
import ./calendar { Day, Period }
import ./dossier { Contract, Dossier }
import ./employment { Permanence }
import ./notice { Notice }
import ./policy { Policy, Treatment }
import ./renewal { Effect }
import ./report { Status, Usage }

pub data Model { rules: Policy, file: Dossier }

// A chain is the positions of its contracts in the dossier.
pub type Members = Set<Int>

// What the model knows about one employer.
pub data Books {
  chains: List<Members> = [],  // The last one is the current one.
  permanences: List<Permanence> = [],
  runs_out: Int? = none,  // The first day since the last hire on which the duration is exceeded.
}

fn Books.current(self) -> Members { @chains.last() else Set() }

pub fn Books.permanence_on(self, day: Int) -> Permanence? {
  @permanences.first_where(each => each.since <= day <= (each.until else day))
}

// The last day of a period that begins on `first`.
fn end_of(length: Period, first: Int) -> Int {
  match length.unit {
    :day => first + length.count - 1
    :week => first + 7 * Int(length.count) - 1
    :month => end_of_months(length.count, first)
  }
}

// Walks on until the date has come round, or has been skipped.
fn end_of_months(count: Int, first: Int) -> Int {
  goal = (count, Int(time.Date.from_day_number(first).day))
  var day = first, months = 0, date = goal.1
  while (months, date) < goal {
    day += 1
    date = time.Date.from_day_number(day).day
    if date == 1 { months += 1 }
  }

  day - 1
}

pub fn Model.treatment(self, contract: Contract) -> Treatment {
  @rules.exceptions[contract.exception else return :counted]
}

fn Model.counts(self, contract: Contract) -> Bool { @treatment(contract) is :counted }

pub fn Model.runs(self, contract: Contract, day: Int) -> Bool {
  contract.span.first <= day <= contract.span.last
    and not @file.departures.any(
      left => contract.span.first <= left.last_day < day and left.employer == contract.employer
    )
}

pub fn Model.contracts(self, chain: Members) -> Int {
  chain.count(at => @counts(@file.contracts[at]))
}

fn Model.start(self, chain: Members) -> Int? {
  chain.filter(at => @counts(@file.contracts[at])).map(at => @file.contracts[at].span.first).min()
}

fn Model.covers(self, chain: Members, day: Int) -> Bool {
  chain.any(at => @runs(@file.contracts[at], day))
}

fn Model.is_worked(self, chain: Members, day: Int) -> Bool {
  chain.any(at => @runs(@file.contracts[at], day) and @counts(@file.contracts[at]))
}

fn Model.adds_to_duration(self, chain: Members, day: Int) -> Bool {
  @is_worked(chain, day) or @rules.limits.gaps_count and not @covers(chain, day)
}

fn Model.first_day(self) -> Int { @file.contracts.map(each => each.span.first).min() else 0 }

pub fn Model.last_day(self) -> Int {
  ends = @file.contracts.map(each => each.span.last) + @file.departures.map(left => left.last_day)
  ends.max() else 0
}

// The first day that has more than the break between it and all the paperwork.
pub fn Model.first_day_after_break(self) -> Int { end_of(@rules.break_period, @last_day() + 1) + 2 }

// The limit in days, on a day that adds to the duration.
fn Model.allowed(self, chain: Members, start: Int, judged: Int) -> Int {
  limit = @rules.limits.duration
  if limit.unit is not :month { return end_of(limit, start) - start + 1 }

  var stretches = List<(Int, Int)>()
  for day in start..=judged {
    if not @adds_to_duration(chain, day) { continue }
    if stretches.last()?.1 == day - 1 {
      stretches[stretches.size - 1].1 = day
    } else {
      stretches.push((day, day))
    }
  }

  var months_left = Int(limit.count), days = 0
  for (first, last) in stretches {
    var months = months_left
    while last < judged and last < end_of_months(months, first) { months -= 1 }
    days += end_of_months(months, first) - first + 1
    months_left -= months
  }

  days
}

pub fn Model.usage(self, chain: Members) -> Usage? {
  start = try @start(chain)
  var total = 0, days = 0, last = start
  for day in start..=@last_day() {
    if @adds_to_duration(chain, day) { total += 1 }
    if @is_worked(chain, day) {
      days = total
      last = day
    }
  }

  Usage { days, allowed: @allowed(chain, start, last) }
}

fn Model.runs_out(self, chain: Members, today: Int) -> Int? {
  start = try @start(chain)
  var used = 0, allowed = 0
  for day in start..=@last_day() {
    if not @adds_to_duration(chain, day) { continue }
    if day == start or not @adds_to_duration(chain, day - 1) {
      allowed = @allowed(chain, start, day)
    }

    used += 1
    if today <= day and used > allowed { return day }
  }

  none
}

// Walks back from `today`, and takes in each chain that it meets, until a gap outlasts the break.
fn Model.reach_back(self, edit found: Members, group: [Books], today: Int) {
  var since = today
  chains = group.flat_map(books => books.chains)
  for day in reverse @first_day()..today {
    met = chains.filter(chain => @covers(chain, day))
    if met.is_empty() and group.all(books => books.permanence_on(day) is none) { continue }
    for at in found { since = min(since, @file.contracts[at].span.first) }
    if day + 1 < since and end_of(@rules.break_period, day + 1) < since - 1 { break }
    for chain in met { found.add_all(chain) }
    since = min(since, day)
  }
}

fn Model.hire(self, edit all_books: Map<Text, Books>, today: Int) {
  var joined = Map<Text, Members>()
  for at, contract in @file.contracts {
    if contract.span.first != today or @treatment(contract) is :outside { continue }
    _ = joined.get_or_insert(contract.employer, Set()).add(at)
  }

  // Those that hire today pass on their new chains too, until nobody gains a contract.
  loop {
    was = copy joined
    for name, edit chain in joined {
      group = @rules.employers[name].succeeds + [name]
      for source in group { chain.add_all(was.get(source) else Set()) }
      @reach_back(edit chain, group.map(source => all_books[source]), today)
    }

    if joined == was { break }
  }

  for name, chain in joined {
    edit books = all_books[name]
    books.chains.retain(earlier => not chain.has_all(earlier))
    books.chains.push(chain)
    candidates = [@runs_out(chain, today), @fixed_day(name, books, today)]
    books.runs_out = candidates.filter_map(day => day).min()
  }
}

// The day that the duration runs out, if an earlier contract reaches it. Nothing may delay that.
fn Model.fixed_day(self, employer: Str, books: Books, today: Int) -> Int? {
  day = try books.runs_out
  earlier = @file.contracts.filter(each => each.employer == employer and each.span.first < today)
  if today <= day and earlier.any(each => @counts(each) and @runs(each, day)) { day } else { none }
}

fn Model.work(self, employer: Str, edit books: Books, today: Int) {
  works =
    @file.contracts.any(each => @runs(each, today) and each.employer == employer and @counts(each))
  if works and books.permanence_on(today) is none {
    if @contracts(books.current()) > @rules.limits.contracts {
      books.permanences.push(Permanence { since: today, limit: :contracts, until: none })
    } else if books.runs_out is some(day) and day <= today {
      books.permanences.push(Permanence { since: today, limit: :duration, until: none })
    }
  }

  if @file.departures.any(left => left.last_day == today and left.employer == employer) {
    for edit each in books.permanences { each.until = each.until else today }
  }
}

// Returns the books of each of the policy's employers, once all the paperwork has run out.
pub fn Model.live(self) -> Map<Text, Books> {
  var all_books = Map.of(@rules.employers.keys(), name => (name, Books {}))
  for today in @first_day()..=@last_day() {
    @hire(edit all_books, today)
    for name, edit books in all_books { @work(name, edit books, today) }
  }

  all_books
}

pub fn Model.status(self, employer: Str, books: Books, today: Int) -> Status {
  if books.permanence_on(today) is some(permanence) { return :permanent(permanence.since) }

  running = @file.contracts.filter(each => each.employer == employer and @runs(each, today))
  for day in reverse today..=@last_day() {
    if running.any(each => @counts(each) and @runs(each, day)) { return :temporary(day) }
  }

  for day in reverse today..=@last_day() {
    if running.any(each => @runs(each, day)) { return :excepted(day) }
  }

  :not_employed
}

fn Model.is_open(self, day: Int) -> Bool {
  is_weekend = day.floor_mod(7) is 2 | 3  // Day 0 was a Thursday.
  not (@rules.notice.closed_weekends and is_weekend)
    and @rules.notice.holidays.all(holiday => holiday.day_number() != day)
}

// Of the days that rule 7 allows, the deadline is the open one that's nearest to the last.
pub fn Model.notice(self, contract: Contract) -> Notice {
  agreed = contract.span
  var allowed: List<Day> = [agreed.first]
  for day in agreed.first + 1..=agreed.last {
    if end_of(@rules.notice.period, day + 1) <= agreed.last { allowed.push(day) }
  }

  late_after = allowed[allowed.size - 1]
  nearest = allowed.filter(day => @is_open(day)).min_by(day => (day - late_after).abs())
  Notice { contract: contract.id, deadline: nearest else late_after, late_after }
}

// The first day, up to `today`, on which the worker was told about this contract.
pub fn Model.told(self, id: Str, today: Int) -> Day? {
  for day in (try @file.notices.map(given => given.day).min())..=today {
    if @file.notices.any(given => given.contract == id and given.day == day) { return day }
  }

  none
}

pub fn Model.with_contract(self, added: Contract) -> Model {
  Model { rules: @rules, file: Dossier { ..@file, contracts: @file.contracts + [added] } }
}

pub fn Model.permanence_during(self, contract: Contract, books: Books) -> Permanence? {
  for day in contract.span.first..=contract.span.last {
    if @runs(contract, day) and books.permanence_on(day) is some(permanence) { return permanence }
  }

  none
}

// The first day, from `today` on, that comes after all of this employer's paperwork.
pub fn Model.first_free_day(self, employer: Str, today: Int) -> Int {
  for day in reverse today..=@last_day() {
    if @file.contracts.any(each => @runs(each, day) and each.employer == employer)
        or @file.departures.any(left => left.last_day == day and left.employer == employer) {
      return day + 1
    }
  }

  today
}

// Whether this is the last day of all the work for this employer, which then simply runs out.
pub fn Model.work_ends(self, employer: Str, books: Books, day: Int) -> Bool {
  @file.contracts.any(each => @runs(each, day) and each.employer == employer)
    and @first_free_day(employer, day) == day + 1
    and books.permanence_on(day) is none
    and not @file.departures.any(left => left.employer == employer and day <= left.last_day)
}

// The permanences that begin on a day when the worker wouldn't otherwise have been permanent.
pub fn effects(before: Map<Text, Books>, after: Map<Text, Books>) -> List<Effect> {
  var found = List<Effect>()
  for employer, books in after {
    for permanence in books.permanences {
      if before[employer].permanence_on(permanence.since) is not none { continue }
      instead_of = before[employer].permanences.first_where(
        known => books.permanence_on(known.since) == permanence
      )?.since
      found.push(Effect { employer, permanence, instead_of })
    }
  }

  found
}
