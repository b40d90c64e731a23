// Generates small worlds, and compares the library's answers in them with the model's.
import random { Rng }
import time
import ./calendar { Day, Period, Span, Unit }
import ./chain { Limits }
import ./dossier { Contract, Departure, Dossier, GivenNotice }
import ./due { Item, Matter }
import ./helpers
import ./identity { Person }
import ./model { Model }
import ./notice { Notice }
import ./policy { Employer, NoticeRule, Policy }
import ./renewal { Effect }
import ./report { Standing }
import ./wording

// A world's times are marks, which its scale turns into days.
const horizon = 61  // All generated paperwork has ended by this mark.

type Scale = days | weeks | months | leap_months

type Small = Int where 0 <= it <= 5
type Length = Int where 0 <= it <= 20
type Start = Int where 0 <= it <= 40
type Town = a | b | c
type Post = ordinary | seasonal | study | training
data Job { town: Town, first: Start, extra_marks: Length, post: Post }

data World {
  scale: Scale,
  max_contracts: Small,
  max_marks: Length,
  break_marks: Length,
  gaps_count: Bool,
  successions: List<(Town, Town)>,  // The first succeeds the second.
  jobs: List<Job>,
  leavings: List<(Town, Start)>,
}

// Marks crowd around the ends of weeks and months, so that dates often just meet or miss a limit.
fn World.day(self, mark: Int) -> Day {
  match @scale {
    :days => mark
    :weeks => mark / 3 * 7 + mark % 3
    :months | :leap_months => {
      year = if @scale is :leap_months { 2023 } else { 2022 }
      month = time.Date { year, month: 12, day: 1 }.plus_months(mark / 6) else panic("too late")
      month.day_number() + mark % 6 - 4
    }
  }
}

fn World.period(self, marks: Length) -> Period {
  match @scale {
    :days => Period { count: u32(marks), unit: :day }
    :weeks => Period { count: u32(marks / 3), unit: :week }
    :months | :leap_months => Period { count: u32(marks.ceil_div(6)), unit: :month }
  }
}

fn World.rules(self) -> Policy {
  Policy {
    limits: Limits {
      contracts: @max_contracts,
      duration: @period(@max_marks),
      gaps_count: @gaps_count,
    },
    break_period: @period(@break_marks),
    notice: NoticeRule { period: @period(4), min_contract: @period(7) },
    employers: Map.of(
      Town.all,
      town => (
        Text(town.name),
        Employer {
          succeeds: @successions.filter(pair => pair.0 == town).map(pair => Text(pair.1.name)),
        },
      ),
    ),
    exceptions: Map.of_pairs([("seasonal", :counted), ("study", :pause), ("training", :outside)]),
  }
}

fn World.contract(self, id: Str, job: Job) -> Contract {
  Contract {
    id,
    employer: job.town.name,
    span: Span { first: @day(job.first), last: @day(job.first + job.extra_marks) },
    exception: if job.post is :ordinary { none } else { job.post.name },
  }
}

fn World.papers(self) -> Dossier {
  var file = Dossier {}
  for at, job in @jobs { file.contracts.push(@contract("{at}", job)) }

  // A departure before any contract is refused, and changes nothing in the model.
  for (town, left) in @leavings {
    if @jobs.any(job => job.town == town and job.first <= left) {
      file.departures.push(Departure { employer: town.name, last_day: @day(left) })
    }
  }

  file
}

fn World.model(self) -> Model { Model { rules: @rules(), file: @papers() } }

// Most generated worlds are sparse, or over a limit at once. These have long chains that interlock.
fn crowded_world(edit rng: Rng) -> World {
  World {
    scale: pick(edit rng, Scale.all),
    max_contracts: rng.between(2, 5),
    max_marks: rng.between(4, 20),
    break_marks: rng.below(9),
    gaps_count: rng.chance(0.5),
    successions: List.filled_by(
      rng.below(6),
      _ => (pick(edit rng, Town.all), pick(edit rng, Town.all)),
    ),
    jobs: List.filled_by(rng.between(2, 8), _ => crowded_job(edit rng)),
    leavings: List.filled_by(rng.below(4), _ => (pick(edit rng, Town.all), rng.below(35))),
  }
}

fn crowded_job(edit rng: Rng) -> Job {
  Job {
    town: pick(edit rng, Town.all),
    first: rng.below(30),
    extra_marks: rng.below(pick(edit rng, [3, 7, 20])),
    post: if rng.chance(0.3) { :ordinary } else { pick(edit rng, Post.all) },
  }
}

fn pick<T: Copy>(edit rng: Rng, choices: [T]) -> T { choices[rng.below(choices.size)] }

fn check_standings(slow: Model, today: Day) {
  all_books = slow.live()
  contracts = slow.file.contracts
  standings = report.assess(slow.rules, slow.file, today)
  expect standings.map(each => each.employer).sorted()
    == Set.of(contracts.map(each => each.employer)).keys().sorted()
  for standing in standings {
    books = all_books[standing.employer]
    expect standing.permanences == books.permanences
    expect standing.status == slow.status(standing.employer, books, today)
    expect standing.chains.map(chain => chain.terms.map(term => term.contract.id).sorted())
      == books.chains.map(chain => chain.map(at => contracts[at].id).sorted())
    expect standing.chains.map(chain => (chain.contracts, chain.duration))
      == books.chains.map(chain => (slow.contracts(chain), slow.usage(chain)))

    outside = contracts.filter(
      each => each.employer == standing.employer and slow.treatment(each) is :outside
    )
    expect standing.outside.map(term => term.contract.id).sorted()
      == outside.map(each => each.id).sorted()
  }
}

test "chains, permanence and status agree with the model" (world: World, today: Start) {
  check_standings(world.model(), world.day(today))
}

test "they agree in crowded worlds too" (seed: u32) {
  var rng = random.new(seed)
  for _ in 0..10 {
    world = crowded_world(edit rng)
    check_standings(world.model(), world.day(rng.below(35)))
  }
}

test "they agree when a line of successors often hires on the same day" (seed: u32) {
  var rng = random.new(seed)
  for _ in 0..10 {
    var world = World { ..crowded_world(edit rng), scale: :days, successions: [(:a, :b), (:b, :c)] }
    for edit job in world.jobs { job.first -= job.first % 6 }
    check_standings(world.model(), 0)
    check_breaks(world.rules(), world.papers())
  }
}

fn check_breaks(rules: Policy, file: Dossier) {
  linked = file.terms(rules).filter(term => term.treatment is not :outside)
  for standing in report.assess(rules, file, 0) {
    group = rules.employers[standing.employer].succeeds + [standing.employer]
    for summary in standing.chains {
      hired = summary.terms.last_where(term => term.contract.employer == standing.employer)
        else panic("a chain has a contract with its employer")
      for term in linked {
        if not group.has(term.contract.employer) or hired.span.first < term.span.first { continue }
        expect summary.terms.has(term) != rules.resets(term.span.last, summary.terms[0].span.first)
      }
    }
  }
}

test "only a break keeps work for an employer or its predecessors out of a chain" (seed: u32) {
  var rng = random.new(seed)
  for _ in 0..10 {
    world = crowded_world(edit rng)
    check_breaks(world.rules(), world.papers())
  }
}

// Generated worlds don't reach this case.
test "a pause that's taken over late doesn't delay the permanence that a contract had fixed" {
  file = helpers.papers([
    "Rijswijk 2023-01-01 2023-06-30",
    "Flexwerk 2023-07-01 2023-12-31 study",
    "Rijswijk 2024-01-01 2026-03-31",
    "Delft 2024-02-01 2024-02-29 study",
    "Rijswijk 2024-03-01 2024-03-31",
  ])
  today = helpers.day("2026-01-01")
  rijswijk = report.assess(helpers.example_policy(), file, today)[0]
  expect rijswijk.status == :permanent(today)
  expect rijswijk.chains[0].duration == report.Usage { days: 1002, allowed: 1093 }
  check_standings(Model { rules: helpers.example_policy(), file }, today)
}

fn offer(employer: Str, first: Day, last: Day) -> Contract {
  Contract { id: "new", employer, span: Span { first, last } }
}

fn by_employer(effects: [Effect]) -> List<Effect> { effects.sorted_by(each => each.employer[..]) }

// Tries a contract on each day in turn. If there's no day for a fresh chain, it goes on until more
// than the break after all the paperwork.
fn check_fresh_chain(slow: Model, employer: Str, first: Day, fresh_chain: Day?) {
  for day in first..=(fresh_chain else max(first, slow.first_day_after_break())) {
    chains = slow.with_contract(offer(employer, day, day)).live()[employer].chains
    expect (chains.last()?.size == 1) == (fresh_chain == day)
  }
}

fn check_longest(slow: Model, employer: Str, today: Day) {
  before = slow.live()
  first = slow.first_free_day(employer, today)
  advice = renewal.longest(slow.rules, slow.file, employer, today)
  expect (advice is :not_needed) == before[employer].permanences.any(each => each.until is none)
  match advice {
    :not_needed => {}
    :none_left(day, limit, fresh_chain) => {
      after = slow.with_contract(offer(employer, first, first)).live()
      expect day == first and after[employer].permanence_on(first)?.limit == limit
      check_fresh_chain(slow, employer, first, fresh_chain)
    }
    :longest(found) => {
      last = found.span.last
      after = slow.with_contract(offer(employer, first, last)).live()
      expect found.span.first == first
      expect after[employer].permanences == before[employer].permanences
      expect by_employer(found.elsewhere) == model.effects(before, after)

      longer = slow.with_contract(offer(employer, first, last + 1)).live()
      expect longer[employer].permanence_on(last + 1) is some(reached)
        and found.limit == reached.limit
    }
  }
}

fn check_forecast(slow: Model, proposed: Contract) {
  signed = slow.with_contract(proposed)
  after = signed.live()
  outlook = renewal.forecast(slow.rules, slow.file, proposed)
  expect by_employer(outlook.effects) == model.effects(slow.live(), after)
  expect outlook.permanence == signed.permanence_during(proposed, after[proposed.employer])
}

fn check_renewals(world: World, proposed: Job, today: Start) {
  check_longest(world.model(), proposed.town.name, world.day(today))
  check_forecast(world.model(), world.contract("new", proposed))
}

test "renewals, and all that they set off, agree with the model" (
  world: World,
  proposed: Job,
  today: Start,
) {
  check_renewals(world, proposed, today)
}

test "renewals agree in crowded worlds too" (seed: u32) {
  var rng = random.new(seed)
  for _ in 0..10 {
    check_renewals(crowded_world(edit rng), crowded_job(edit rng), rng.below(20))
  }
}

test "the day for a fresh chain agrees when a predecessor has yet to take over from its own" (
  seed: u32,
) {
  var rng = random.new(seed)
  for _ in 0..5 {
    var world = World { ..crowded_world(edit rng), scale: :days, successions: [(:a, :b), (:b, :c)] }
    world.jobs.retain(job => job.town != :a)
    world.jobs.push(Job { town: :a, first: 0, extra_marks: world.max_marks - 1, post: :ordinary })
    check_longest(world.model(), "a", 0)
  }
}

test "a forecast's wording names the last day that it judged" (world: World, job: Job) {
  proposed = world.contract("new", job)
  slow = world.model()
  var last = proposed.span.first
  while slow.runs(proposed, last + 1) { last += 1 }

  lines = wording.forecast_lines("Eva", proposed, renewal.forecast(slow.rules, slow.file, proposed))
  expect lines.any(line => line.contains("{calendar.date(last)}"))
}

// Few worlds have permanence to lose. Here gaps count, and a study post follows an early contract.
fn backdated_pause(edit rng: Rng) -> (World, Job) {
  var world = World { ..crowded_world(edit rng), max_contracts: 5, gaps_count: true }
  world.break_marks = rng.between(6, 20)
  early = Job { town: pick(edit rng, Town.all), first: 0, extra_marks: 1, post: :ordinary }
  world.jobs.push(early)
  for town in Town.all { world.successions.push((town, early.town)) }
  (world, Job { ..early, first: 2, extra_marks: rng.below(10), post: :study })
}

fn check_warnings(slow: Model, proposed: Contract) {
  before = slow.live()
  after = slow.with_contract(proposed).live()

  // What a contract takes away is what withdrawing it would set off.
  lost = model.effects(after, before).sorted_by(each => (each.permanence.since, each.employer[..]))
  lines = wording.forecast_lines("Eva", proposed, renewal.forecast(slow.rules, slow.file, proposed))
  expect lines.count(line => line.contains("takes away")) == lost.size
  for at, line in lines.last_items(lost.size) {
    Effect { employer, permanence, instead_of } = lost[at]
    expect line.starts_with(
      "  takes away at {employer}: permanent from {calendar.date(permanence.since)}, by"
    )
    expect line.contains("until leaving") == (permanence.until is not none)
    match instead_of {
      some(day) => expect line.ends_with(" (put off to {calendar.date(day)})")
      none => expect not line.contains("put off")
    }
  }

  expect lines.has("  sets off nothing new")
    == (lost.is_empty() and model.effects(before, after).is_empty())
}

test "a forecast's wording ends with just the permanences that it takes away" (seed: u32) {
  var rng = random.new(seed)
  for _ in 0..5 {
    (world, pause) = backdated_pause(edit rng)
    check_warnings(world.model(), world.contract("new", pause))
    check_warnings(world.model(), world.contract("new", crowded_job(edit rng)))
  }
}

// What an extra contract would set off with its own employer.
fn World.renewed(self, employer: Str, first: Day, last: Day) -> List<Day> {
  renewal.forecast(@rules(), @papers(), offer(employer, first, last)).effects
    .filter(effect => effect.employer == employer)
    .map(effect => effect.permanence.since)
}

test "the longest renewal stays temporary, and one more day wouldn't" (world: World, today: Start) {
  for standing in report.assess(world.rules(), world.papers(), world.day(today)) {
    match standing.renewal {
      :not_needed => expect standing.permanences.any(each => each.has(world.day(horizon)))
      :none_left(first, _, _) => expect world.renewed(standing.employer, first, first) == [first]
      :longest(found) => {
        Span { first, last } = found.span
        for end in first..=last {
          expect world.renewed(standing.employer, first, end).is_empty()
        }

        expect world.renewed(standing.employer, first, last + 1) == [last + 1]
      }
    }
  }
}

fn World.permanent_days(self) -> Set<(Text, Int)> {
  var found = Set<(Text, Int)>()
  for standing in report.assess(@rules(), @papers(), 0) {
    for day in @day(0)..=@day(horizon) {
      if standing.permanences.any(each => each.has(day)) { _ = found.add((standing.employer, day)) }
    }
  }

  found
}

test "later paperwork takes away no day of permanence" (world: World, cutoff: Start) {
  earlier = World { ..world, jobs: world.jobs.filter(job => job.first <= cutoff) }
  expect earlier.permanent_days().difference(world.permanent_days()).is_empty()
}

test "a new departure ends permanence only with its employer, and only after its day" (
  world: World,
  town: Town,
  mark: Start,
) {
  left = world.day(mark)
  was = world.permanent_days()
  now = World { ..world, leavings: world.leavings + [(town, mark)] }.permanent_days()
  expect now.difference(was).all(((_, day)) => left < day)
  for (employer, day) in was.difference(now) {
    expect left < day

    // With another employer, it can only be a permanence that had yet to begin.
    expect employer == town.name
      or was.count(((name, other)) => name == employer and left <= other <= day) <= day - left
  }
}

test "the order and the ids of the contracts don't affect permanence" (world: World) {
  reversed = World { ..world, jobs: world.jobs.reversed(), leavings: world.leavings.reversed() }
  expect reversed.permanent_days() == world.permanent_days()
}

// Each contract gets up to two notices, on any days.
fn World.papers_with_notices(self, edit rng: Rng) -> Dossier {
  var file = @papers()
  for contract in file.contracts {
    for _ in 0..rng.below(3) {
      day = @day(rng.below(horizon))
      file.notices.push(GivenNotice { contract: contract.id, employer: contract.employer, day })
    }
  }

  file
}

test "recording notices changes nothing but the days that they were given" (seed: u32) {
  var rng = random.new(seed)
  world = crowded_world(edit rng)
  today = world.day(rng.below(35))
  slow = Model { rules: world.rules(), file: world.papers_with_notices(edit rng) }
  var expected = report.assess(slow.rules, world.papers(), today)
  for edit standing in expected {
    for edit owed in standing.notices { owed.given = slow.told(owed.contract, today) }
  }

  expect report.assess(slow.rules, slow.file, today) == expected
}

// The office may be closed on no days, on a few, or on nearly all.
fn World.rules_with_closed_days(self, edit rng: Rng) -> Policy {
  var rules = @rules()
  rules.notice.closed_weekends = rng.chance(0.5)
  rules.notice.holidays =
    List.filled_by(pick(edit rng, [0, 20, 150]), _ => calendar.date(@day(rng.below(horizon))))
  rules
}

test "closed days move deadlines as the model does, and change nothing else" (seed: u32) {
  var rng = random.new(seed)
  world = crowded_world(edit rng)
  (file, today) = (world.papers_with_notices(edit rng), world.day(rng.below(35)))
  var slow = Model { rules: world.rules_with_closed_days(edit rng), file }
  slow.rules.notice.period = world.period(rng.below(12))  // Some contracts are shorter than this.

  var expected = report.assess(world.rules(), file, today)
  for edit standing in expected {
    standing.notices = file.terms(slow.rules)
      .filter(term => standing.notices.any(owed => owed.contract == term.contract.id))
      .map(term => Notice {
        ..slow.notice(term.contract),
        given: slow.told(term.contract.id, today),
      })
      .sorted_by(owed => owed.deadline)
  }

  expect report.assess(slow.rules, file, today) == expected

  proposed = world.contract("new", crowded_job(edit rng))
  expect renewal.forecast(slow.rules, file, proposed)
    == renewal.forecast(world.rules(), file, proposed)
}

// What falls due on one day. The notices and the renewal are those of the report.
fn matters_on(
  slow: Model,
  books: model.Books,
  standing: Standing,
  today: Day,
  day: Day,
) -> List<Matter> {
  var found = List<Matter>()
  if today <= day and books.permanence_on(day) is some(begun) and begun.since == day {
    found.push(:turns_permanent(begun.limit))
  }

  for owed in standing.notices {
    if owed.deadline == day and slow.told(owed.contract, today) is none {
      found.push(:notice(owed.contract, day < today))
    }
  }

  if today <= day and slow.work_ends(standing.employer, books, day) {
    found.push(:work_ends(match standing.renewal {
      :longest(renewed) if renewed.span.first == day + 1 =>
        :temporary_to(renewed.span.last, renewed.elsewhere)
      :none_left(first, _, fresh_chain) if first == day + 1 => :none_left(fresh_chain)
      else => panic("a renewal would begin on the next day")
    }))
  }

  found
}

test "the list is what a walk through the days, the people and their employers finds" (seed: u32) {
  var rng = random.new(seed)
  world = crowded_world(edit rng)
  (rules, mark) = (world.rules_with_closed_days(edit rng), rng.below(30))
  days = Span { first: world.day(mark), last: world.day(mark + rng.below(25)) }
  people = ["Wim", "Anouk", "Kim"].map(name => Person {
    name,
    file: World { ..crowded_world(edit rng), scale: world.scale }.papers_with_notices(edit rng),
  })

  var diary = List.filled(days.last - world.day(0) + 1, List<Item>())
  for person in people {
    slow = Model { rules, file: person.file }
    all_books = slow.live()
    for standing in report.assess(rules, person.file, days.first) {
      employer = standing.employer
      for at, edit page in diary {
        day = world.day(0) + at
        page += matters_on(slow, all_books[employer], standing, days.first, day)
          .map(matter => Item { day, person: person.name, employer, matter })
      }
    }
  }

  expect due.list(rules, people, days) == diary.flat_map(page => page)
}

test "a renewal on the list sets off just what its item says, once it's signed" (seed: u32) {
  var rng = random.new(seed)
  for _ in 0..5 {
    world = World { ..crowded_world(edit rng), successions: [(:a, :b), (:a, :c), (:b, :c)] }
    slow = world.model()
    days = Span { first: world.day(0), last: world.day(horizon) }
    for item in due.list(slow.rules, [Person { name: "Eva", file: slow.file }], days) {
      :work_ends(:temporary_to(last, elsewhere)) = item.matter else continue
      signed = slow.with_contract(offer(item.employer, item.day + 1, last))
      expect by_employer(elsewhere) == model.effects(slow.live(), signed.live())
    }
  }
}
