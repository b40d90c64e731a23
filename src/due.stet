// The office's work list: all that falls due in some days, for everyone.
import ./calendar { Day, Span }
import ./chain { Limit }
import ./dossier { Problem }
import ./policy { Policy }
import ./renewal { Renewal }
import ./report { Standing }
import ./sheet { Person }

pub data Item { day: Day, person: Text, employer: Text, matter: Matter }

pub type Matter =
  | turns_permanent(Limit)
  | notice(contract: Text, is_overdue: Bool)
  | work_ends(Prospect)

pub type Prospect = temporary_to(Day) | none_left(fresh_chain: Day?)

pub data FaultyPaperwork { person: Text, problem: Problem }

pub FaultyPaperwork is Shown {
  fn text(self) -> Text { "{@person}: {@problem}" }
}

// Lists what falls due by the end of `days`, as things stand on the first of them.
pub fn list(rules: Policy, people: [Person], days: Span) -> List<Item> {
  var items = List<Item>()
  for person in people {
    standings = report.assess(rules, person.file, days.first) catch problem {
      fail FaultyPaperwork { person: person.name, problem }
    }

    for standing in standings { items += items_of(person.name, standing, days) }
  }

  // The sort is stable, so ties keep the order that they were found in.
  items.sorted_by(item => item.day)
}

fn items_of(person: Str, standing: Standing, days: Span) -> List<Item> {
  employer = standing.employer
  turning = standing.permanences
    .filter(each => days.has(each.since))
    .map(each => Item { day: each.since, person, employer, matter: :turns_permanent(each.limit) })
  notices = standing.notices
    .filter(owed => owed.given is none and owed.deadline <= days.last)
    .map(owed => Item {
      day: owed.deadline,
      person,
      employer,
      matter: :notice(owed.contract, owed.deadline < days.first),
    })

  var items = turning + notices
  if standing.work_ends is some(day) and days.has(day) {
    items.push(Item { day, person, employer, matter: :work_ends(prospect(standing.renewal)) })
  }

  items
}

fn prospect(advice: Renewal) -> Prospect {
  match advice {
    :longest(found) => :temporary_to(found.span.last)
    :none_left(_, _, fresh_chain) => :none_left(fresh_chain)
    :not_needed => :none_left(none)  // The work ends on the calendar's last day.
  }
}
