// Generates small worlds, and compares the library's answers in them with the model's.
import ./calendar { Day, Period, Span }
import ./chain { Limits }
import ./dossier { Contract, Departure, Dossier }
import ./model { Model }
import ./policy { Employer, NoticeRule, Policy }
import ./renewal
import ./report

const horizon = 70  // All generated paperwork has ended by this day.

type Small = Int where 0 <= it <= 5
type Length = Int where 0 <= it <= 20
type Start = Int where 0 <= it <= 40
type Town = a | b | c
type Post = ordinary | seasonal | study | training
data Job { town: Town, first: Start, extra_days: Length, post: Post }

data World {
  max_contracts: Small,
  max_days: Length,
  break_days: Small,
  gaps_count: Bool,
  successions: List<(Town, Town)>,  // The first succeeds the second.
  jobs: List<Job>,
  leavings: List<(Town, Start)>,
}

fn days(count: Length) -> Period { Period { count: u32(count), unit: :day } }

fn World.rules(self) -> Policy {
  Policy {
    limits: Limits {
      contracts: @max_contracts,
      duration: days(@max_days),
      gaps_count: @gaps_count,
    },
    break_period: days(@break_days),
    notice: NoticeRule { period: days(2), min_contract: days(5) },
    employers: Map.of(
      Town.all,
      town => (
        Text(town.name),
        Employer {
          succeeds: @successions.filter(pair => pair.0 == town).map(pair => Text(pair.1.name)),
        },
      ),
    ),
    exceptions: Map.of_pairs([("seasonal", :counted), ("study", :pause), ("training", :outside)]),
  }
}

fn World.papers(self) -> Dossier {
  var file = Dossier {}
  for at, job in @jobs {
    file.contracts.push(Contract {
      id: "{at}",
      employer: job.town.name,
      span: Span { first: job.first, last: job.first + job.extra_days },
      exception: if job.post is :ordinary { none } else { job.post.name },
    })
  }

  // A departure before any contract is refused, and changes nothing in the model.
  for (town, last_day) in @leavings {
    if @jobs.any(job => job.town == town and job.first <= last_day) {
      file.departures.push(Departure { employer: town.name, last_day })
    }
  }

  file
}

fn World.model(self) -> Model { Model { rules: @rules(), file: @papers() } }

fn check_standings(slow: Model, today: Day) {
  office = slow.live()
  contracts = slow.file.contracts
  standings = report.assess(slow.rules, slow.file, today)
  expect standings.map(each => each.employer).sorted()
    == Set.of(contracts.map(each => each.employer)).keys().sorted()
  for standing in standings {
    books = office[standing.employer]
    expect standing.permanences == books.permanences
    expect standing.status == slow.status(standing.employer, books, today)
    expect standing.chains.map(chain => chain.terms.map(term => term.contract.id).sorted())
      == books.chains.map(chain => chain.map(at => contracts[at].id).sorted())
    expect standing.chains.map(chain => (chain.contracts, chain.duration))
      == books.chains.map(chain => (slow.contracts(chain), slow.usage(chain)))

    outside = contracts.filter(
      each => each.employer == standing.employer and slow.treatment(each) is :outside
    )
    expect standing.outside.map(term => term.contract.id).sorted()
      == outside.map(each => each.id).sorted()
  }
}

test "chains, permanence and status agree with the model" (world: World, today: Start) {
  check_standings(world.model(), today)
}

// What an extra contract would set off with its own employer.
fn World.renewed(self, employer: Str, first: Day, last: Day) -> List<Day> {
  proposed = Contract { id: "new", employer, span: Span { first, last } }
  renewal.forecast(@rules(), @papers(), proposed).effects
    .filter(effect => effect.employer == employer)
    .map(effect => effect.permanence.since)
}

test "the longest renewal stays temporary, and one more day wouldn't" (world: World, today: Start) {
  for standing in report.assess(world.rules(), world.papers(), today) {
    match standing.renewal {
      :not_needed => expect standing.permanences.any(each => each.has(horizon))
      :none_left(first, _) => expect world.renewed(standing.employer, first, first) == [first]
      :longest(found) => {
        Span { first, last } = found.span
        for end in first..=last {
          expect world.renewed(standing.employer, first, end).is_empty()
        }

        expect world.renewed(standing.employer, first, last + 1) == [last + 1]
      }
    }
  }
}

fn World.permanent_days(self) -> Set<(Text, Int)> {
  var found = Set<(Text, Int)>()
  for standing in report.assess(@rules(), @papers(), 0) {
    for day in 0..horizon {
      if standing.permanences.any(each => each.has(day)) { _ = found.add((standing.employer, day)) }
    }
  }

  found
}

test "later paperwork takes away no day of permanence" (world: World, cutoff: Start) {
  earlier = World { ..world, jobs: world.jobs.filter(job => job.first <= cutoff) }
  expect earlier.permanent_days().difference(world.permanent_days()).is_empty()
}

test "the order and the ids of the contracts don't affect permanence" (world: World) {
  reversed = World { ..world, jobs: world.jobs.reversed(), leavings: world.leavings.reversed() }
  expect reversed.permanent_days() == world.permanent_days()
}
