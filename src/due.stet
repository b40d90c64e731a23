// The office's work list: all that falls due in some days, for everyone.
import ./calendar { Day, Span }
import ./chain { Limit }
import ./dossier { Problem }
import ./history
import ./identity { Person }
import ./policy { Policy }
import ./renewal { Effect, Renewal }
import ./report { Standing }
import ./rulebook

pub data Item { day: Day, person: Text, employer: Text, matter: Matter }

pub type Matter =
  | turns_permanent(Limit)
  | notice(contract: Text, is_overdue: Bool)
  | work_ends(Prospect)

pub type Prospect =
  | temporary_to(last: Day, elsewhere: List<Effect>)  // The longest renewal, and what it sets off.
  | none_left(fresh_chain: Day?)

pub data FaultyPaperwork { person: Text, problem: Problem }

pub FaultyPaperwork is Shown {
  fn text(self) -> Text { "{@person}: {@problem}" }
}

// Rule 11. Whether this standing of the person's puts the item on the list.
spec fn falls_due(person: Text, standing: Standing, days: Span, item: Item) -> Bool {
  item.person == person and item.employer == standing.employer and match item.matter {
    :turns_permanent(limit) => days.has(item.day)
      and any each in standing.permanences { each.since == item.day and each.limit == limit }
    :notice(contract, is_overdue) => item.day <= days.last
      and is_overdue == (item.day < days.first)
      and any owed in standing.notices {
        owed.contract == contract and owed.deadline == item.day and owed.given is none
      }
    :work_ends(next) => days.has(item.day)
      and standing.work_ends == item.day
      and match standing.renewal {
        :longest(found) => next == :temporary_to(found.span.last, found.elsewhere)
        :none_left(_, _, fresh_chain) => next == :none_left(fresh_chain)
        :not_needed => next == :none_left(none)
      }
  }
}

spec fn is_due_for(rules: Policy, person: Person, days: Span, item: Item) -> Bool {
  opaque

  report.assess(rules, person.file, days.first) returns standings
    and any standing in standings { falls_due(person.name, standing, days, item) }
}

// Lists what falls due by the end of `days`, as things stand on the first of them.
pub fn list(rules: Policy, people: [Person], days: Span) -> List<Item> {
  claim succeeds == every person in people { person.file.is_valid(rules) }
  claim if succeeds {
    every item: Item {
      result.has(item) == any person in people { is_due_for(rules, person, days, item) }
    }
  }

  claim if succeeds and people.all_distinct(person => person.name) {
    result.all_distinct(item => item)
  }

  claim if succeeds {
    every at in 1..result.size { result[at - 1].day <= result[at].day }
  }

  var items = List<Item>()
  for at, person in people {
    invariant every item: Item {
      items.has(item) == any i in 0..at { is_due_for(rules, people[i], days, item) }
    }

    items += person_items(rules, person, days) catch problem {
      fail FaultyPaperwork { person: person.name, problem }
    }
  }

  // The sort is stable, so ties keep the order that they were found in.
  items.sorted_by(item => item.day)
}

// Whoever turns permanent during the days is on the list, under a day that's no later.
pub proof fn no_permanence_comes_unannounced(
  rules: Policy,
  person: Person,
  days: Span,
  employer: Text,
  day: Day,
) {
  require person.file.is_valid(rules), days.has(day)

  spec terms = person.file.terms(rules)
  spec past = history.replay(rules, terms)
  claim if report.assess(rules, person.file, days.first) returns _ {
    if past.is_permanent_on(employer, day) and not past.is_permanent_on(employer, days.first) {
      any item: Item {
        is_due_for(rules, person, days, item)
          and item.employer == employer
          and item.matter is :turns_permanent(_)
          and item.day <= day
      }
    }
  }

  if report.assess(rules, person.file, days.first) returns standings
      and past.is_permanent_on(employer, day)
      and not past.is_permanent_on(employer, days.first) {
    prove past.replays(rules, terms)
    prove standings.any(each => each.employer == employer)
    if standings.first_where(each => each.employer == employer) is some(standing) {
      prove any each in standing.permanences { each.has(day) }
      if standing.permanences.first_where(each => each.has(day)) is some(begun) {
        matter = Matter.turns_permanent(begun.limit)
        item = Item { day: begun.since, person: person.name, employer, matter }
        prove is_due_for(rules, person, days, item)
      }
    }
  }
}

// Rule 15. An item that offers a renewal names every permanence that it would set off, and no
// other.
pub proof fn offers_name_their_effects(rules: Policy, person: Person, days: Span, item: Item) {
  require person.file.is_valid(rules), is_due_for(rules, person, days, item)

  claim if item.matter is :work_ends(:temporary_to(last, elsewhere))
      and report.assess(rules, person.file, days.first) returns _
      and renewal.longest(rules, person.file, item.employer, days.first) returns advice {
    advice is :longest(found) and found.span.last == last and found.elsewhere == elsewhere
  }
}

fn person_items(rules: Policy, person: Person, days: Span) -> List<Item> {
  claim succeeds == person.file.is_valid(rules)
  claim if succeeds {
    every item: Item { result.has(item) == is_due_for(rules, person, days, item) }
  }

  claim if succeeds {
    result.all_distinct(item => item) and every item in result { item.person == person.name }
  }

  var items = List<Item>()
  standings = report.assess(rules, person.file, days.first)
  for at, standing in standings {
    invariant every item: Item {
      items.has(item) == any i in 0..at { falls_due(person.name, standings[i], days, item) }
    }

    items += standing_items(person.name, standing, days)
  }

  items
}

fn standing_items(person: Str, standing: Standing, days: Span) -> List<Item> {
  claim every item: Item { result.has(item) == falls_due(person, standing, days, item) }
  claim if standing.has_no_repeats() { result.all_distinct(item => item) }

  employer = standing.employer
  turning = standing.permanences
    .filter(each => days.has(each.since))
    .map(each => Item { day: each.since, person, employer, matter: :turns_permanent(each.limit) })
  notices = standing.notices
    .filter(owed => owed.given is none and owed.deadline <= days.last)
    .map(owed => Item {
      day: owed.deadline,
      person,
      employer,
      matter: :notice(owed.contract, owed.deadline < days.first),
    })

  var items = turning + notices
  if standing.work_ends is some(day) and days.has(day) {
    items.push(Item { day, person, employer, matter: :work_ends(prospect(standing.renewal)) })
  }

  items
}

fn prospect(advice: Renewal) -> Prospect {
  match advice {
    :longest(found) => :temporary_to(found.span.last, found.elsewhere)
    :none_left(_, _, fresh_chain) => :none_left(fresh_chain)
    :not_needed => :none_left(none)  // The work ends on the calendar's last day.
  }
}
