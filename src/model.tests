// Compares the library with a slow model that lives through a small world one day at a time. The
// model calls none of the library's code.
import ./calendar { Day, Period, Span }
import ./chain { Limits }
import ./dossier { Contract, Departure, Dossier }
import ./policy { Employer, NoticeRule, Policy }
import ./renewal
import ./report

const horizon = 70  // All generated paperwork has ended by this day.

type Small = Int where 0 <= it <= 5
type Length = Int where 0 <= it <= 20
type Start = Int where 0 <= it <= 40
type Town = a | b | c
type Post = ordinary | also_ordinary | study | training
data Job { town: Town, first: Start, extra_days: Length, post: Post }

data World {
  max_contracts: Small,
  max_days: Length,
  break_days: Small,
  gaps_count: Bool,
  successions: List<(Town, Town)>,  // The first succeeds the second.
  jobs: List<Job>,
  leavings: List<(Town, Start)>,
}

fn days(count: Length) -> Period { Period { count: u32(count), unit: :day } }

fn World.rules(self) -> Policy {
  Policy {
    limits: Limits {
      contracts: @max_contracts,
      duration: days(@max_days),
      gaps_count: @gaps_count,
    },
    break_period: days(@break_days),
    notice: NoticeRule { period: days(2), min_contract: days(5) },
    employers: Map.of(
      Town.all,
      town => (
        Text(town.name),
        Employer {
          succeeds: @successions.filter(pair => pair.0 == town).map(pair => Text(pair.1.name)),
        },
      ),
    ),
    exceptions: Map.of_pairs([("study", :pause), ("training", :outside)]),
  }
}

fn World.papers(self) -> Dossier {
  var file = Dossier {}
  for at, job in @jobs {
    file.contracts.push(Contract {
      id: "{at}",
      employer: job.town.name,
      span: Span { first: job.first, last: job.first + job.extra_days },
      exception: if job.counts() { none } else { job.post.name },
    })
  }

  // A departure before any contract is refused, and changes nothing in the model.
  for (town, last_day) in @leavings {
    if @jobs.any(job => job.town == town and job.first <= last_day) {
      file.departures.push(Departure { employer: town.name, last_day })
    }
  }

  file
}

fn Job.counts(self) -> Bool { @post is :ordinary | :also_ordinary }

fn World.runs(self, job: Job, day: Int) -> Bool {
  job.first <= day <= job.first + job.extra_days
    and not @leavings.any(((town, left)) => town == job.town and job.first <= left < day)
}

// What the model knows about one town.
data Books { jobs: Set<Int> = Set(), permanent_days: Set<Int> = Set() }

fn World.is_unbroken(self, books: Books, today: Int) -> Bool {
  for day in today - @break_days - 1..today {
    if books.permanent_days.has(day) or books.jobs.any(at => @runs(@jobs[at], day)) { return true }
  }

  false
}

fn World.is_over(self, books: Books, today: Int) -> Bool {
  linked = books.jobs.map(at => @jobs[at])
  counted = linked.filter(job => job.counts())
  var total = 0
  for day in 0..=today {
    is_gap = counted.any(job => job.first < day) and not linked.any(job => @runs(job, day))
    if counted.any(job => @runs(job, day)) or @gaps_count and is_gap { total += 1 }
  }

  counted.size > @max_contracts or total > @max_days
}

fn World.hire(self, edit towns: List<Books>, today: Int) {
  var is_open = towns.map(books => @is_unbroken(books, today)), hiring = Set<Town>()
  for at, job in @jobs {
    if job.first != today or job.post is :training { continue }
    if not is_open[Int(job.town)] { towns[Int(job.town)].jobs = Set() }
    is_open[Int(job.town)] = true
    _ = towns[Int(job.town)].jobs.add(at)
    _ = hiring.add(job.town)
  }

  for _ in Town.all {
    for (successor, predecessor) in @successions {
      if hiring.has(successor) and is_open[Int(predecessor)] {
        towns[Int(successor)].jobs = towns[Int(successor)].jobs.union(towns[Int(predecessor)].jobs)
      }
    }
  }
}

fn World.live(self) -> List<Books> {
  var towns = Town.all.map(_ => Books {})
  for today in 0..horizon {
    @hire(edit towns, today)
    for town in Town.all {
      edit books = towns[Int(town)]
      stays = books.permanent_days.has(today - 1)
        and not @leavings.any(left => left.0 == town and left.1 == today - 1)
      works = @jobs.any(job => job.town == town and job.counts() and @runs(job, today))
      if stays or works and @is_over(books, today) { _ = books.permanent_days.add(today) }
    }
  }

  towns
}

test "chains, permanence and status agree with the model" (world: World, today: Start) {
  towns = world.live()
  standings = report.assess(world.rules(), world.papers(), today)
  expect standings.size == Set.of(world.jobs.map(job => job.town)).size
  for standing in standings {
    town = Town.from_name(standing.employer) else panic("not a town")
    books = towns[Int(town)]
    for day in 0..horizon {
      expect standing.permanences.any(each => each.has(day)) == books.permanent_days.has(day)
    }

    current = standing.chains.last()?.terms.map(term => term.contract.id) else []
    expect current.sorted() == books.jobs.map(at => "{at}").sorted()

    running = world.jobs.filter(job => job.town == town and world.runs(job, today))
    expect (standing.status is :permanent(_)) == books.permanent_days.has(today)
    expect match standing.status {
      :permanent(since) => books.permanent_days.has(since)
      :temporary(_) => running.any(job => job.counts())
      :excepted(_) => running.size > 0 and not running.any(job => job.counts())
      :not_employed => running.is_empty()
    }
  }
}

// What an extra contract would set off with its own employer.
fn World.renewed(self, employer: Str, first: Day, last: Day) -> List<Day> {
  proposed = Contract { id: "new", employer, span: Span { first, last } }
  renewal.forecast(@rules(), @papers(), proposed).effects
    .filter(effect => effect.employer == employer)
    .map(effect => effect.permanence.since)
}

test "the longest renewal stays temporary, and one more day wouldn't" (world: World, today: Start) {
  for standing in report.assess(world.rules(), world.papers(), today) {
    match standing.renewal {
      :not_needed => expect standing.permanences.any(each => each.has(horizon))
      :none_left(first, _) => expect world.renewed(standing.employer, first, first) == [first]
      :longest(found) => {
        Span { first, last } = found.span
        for end in first..=last {
          expect world.renewed(standing.employer, first, end).is_empty()
        }

        expect world.renewed(standing.employer, first, last + 1) == [last + 1]
      }
    }
  }
}

fn World.permanent_days(self) -> Set<(Text, Int)> {
  var found = Set<(Text, Int)>()
  for standing in report.assess(@rules(), @papers(), 0) {
    for day in 0..horizon {
      if standing.permanences.any(each => each.has(day)) { _ = found.add((standing.employer, day)) }
    }
  }

  found
}

test "later paperwork takes away no day of permanence" (world: World, cutoff: Start) {
  earlier = World { ..world, jobs: world.jobs.filter(job => job.first <= cutoff) }
  expect earlier.permanent_days().difference(world.permanent_days()).is_empty()
}

test "the order and the ids of the contracts don't affect permanence" (world: World) {
  reversed = World { ..world, jobs: world.jobs.reversed(), leavings: world.leavings.reversed() }
  expect reversed.permanent_days() == world.permanent_days()
}
