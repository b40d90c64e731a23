// The command `chains`, which reads a policy and a sheet of contracts, and asks the library.
import cli
import io
import printf
import system
import time
import zone
import ./calendar { Day, Period, Span }
import ./dossier { Contract, Problem }
import ./due
import ./identity { Person }
import ./policy { Policy }
import ./renewal
import ./report
import ./sheet
import ./wording

// Links temporary contracts into chains, and shows when a worker becomes permanent.
type Command =
  | report(policy: cli.File, contracts: cli.File, Report)  // show status, notices and renewals
  // show what one more contract would set off
  | renew(policy: cli.File, contracts: cli.File, Renew)
  | due(policy: cli.File, contracts: cli.File, Due)  // list what falls due

data Report {
  on: time.Date?,  // the day to report on, which is today if it's left out
  person: Text?,   // report on just this person
}

data Renew {
  person: Text,
  employer: Text,
  start: time.Date,  // the contract's first day
  end: time.Date,    // its last day
  exception: Text?,  // one of the policy's exceptions
} where start <= end, "--end is before --start"

data Due {
  on: time.Date?,     // the list's first day, which is today if it's left out
  until: time.Date?,  // its last day, without which it covers two months
  employer: Text?,    // keep just this employer's lines
}

Command is cli.Cli

Due is cli.Cli {
  on as "--on DATE", until as "--until DATE", employer as "--employer NAME"
}

Report is cli.Cli { on as "--on DATE", person as "--person NAME" }

Renew is cli.Cli {
  person as "--person NAME",
  employer as "--employer NAME",
  start as "--start DATE",
  end as "--end DATE",
  exception as "--exception NAME"
}

type BadInput { message: Text }

fn read_policy(file: cli.File) -> Policy {
  text = io.read_text(file.path()) catch e { fail BadInput { message: "{e}" } }
  Policy.parse(text) catch e { fail BadInput { message: "{file}: {e}" } }
}

fn read_people(file: cli.File) -> List<Person> {
  text = io.read_text(file.path()) catch e { fail BadInput { message: "{e}" } }
  sheet.parse(text) catch e { fail BadInput { message: "{file}: {e}" } }
}

fn find_person(people: [Person], name: Str) -> Person {
  people.first_where(person => person.is_named(name))
    else fail BadInput { message: "there are no contracts for \"{name}\"" }
}

fn local_today() -> Day {
  here = zone.local(system.time_zone()) catch e { fail BadInput { message: "{e}" } }
  here.to_local(Clock.now()).date.day_number()
}

fn run_report(rules: Policy, take people: List<Person>, options: Report) -> List<Text> {
  today = options.on?.day_number() else local_today()
  if options.person is some(name) { people = [find_person(people, name)] }

  var lines: List<Text> = ["On {calendar.date(today)}"]
  for person in people {
    standings = report.assess(rules, person.file, today) catch e {
      fail BadInput { message: "{person.name}: {e}" }
    }

    for standing in standings {
      lines.push("")
      lines += wording.standing_lines(rules.limits, person.name, standing, today)
    }
  }

  lines
}

fn run_renew(rules: Policy, people: [Person], options: Renew) -> List<Text> {
  person = find_person(people, options.person)
  proposed = Contract {
    id: "",  // No contract in a sheet can have this id.
    employer: options.employer,
    span: Span { first: options.start.day_number(), last: options.end.day_number() },
    exception: options.exception,
  }

  outlook = renewal.forecast(rules, person.file, proposed) catch e {
    fail BadInput { message: "{person.name}: {e}" }
  }

  wording.forecast_lines(person.name, proposed, outlook)
}

const default_outlook = Period { count: 2, unit: :month }

fn Due.days(self) -> Span {
  first = @on?.day_number() else local_today()
  last =
    @until?.day_number() else min(first + default_outlook.days_from(first) - 1, calendar.last_day)
  if last < first {
    fail BadInput { message: "--until is before --on, which is {calendar.date(first)}" }
  }

  Span { first, last }
}

fn run_due(rules: Policy, people: [Person], options: Due) -> List<Text> {
  days = options.days()
  if options.employer is some(name) and not rules.employers.has(name) {
    fail BadInput { message: "{Problem.unknown_employer(name)}" }
  }

  var items = due.list(rules, people, days) catch e { fail BadInput { message: "{e}" } }
  if options.employer is some(name) { items.retain(item => item.employer == name) }
  wording.due_lines(days, items)
}

fn run(command: Command) -> List<Text> {
  match command {
    :report(rules, contracts, options) =>
      run_report(read_policy(rules), read_people(contracts), options)
    :renew(rules, contracts, options) =>
      run_renew(read_policy(rules), read_people(contracts), options)
    :due(rules, contracts, options) => run_due(read_policy(rules), read_people(contracts), options)
  }
}

fn main() -> u8 {
  command = cli.read<Command>("chains", reject_repeats: true) catch e { return cli.report(e) }
  lines = run(command) catch e {
    return io.report(2, "chains: {system.unquoted_line(e.message)}")
  }

  io.with_stdout(add => {
    for line in lines { add("{printf.replace_control_chars(line)}\n") }
  }) catch e {
    return io.report(3, "chains: the output is incomplete: {e}")
  }

  0
}
