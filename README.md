# Temporary contract chains

In the Netherlands, an employer can't keep someone on temporary contracts forever. After too many contracts,
or too much time, the worker becomes permanent by law, whatever the paperwork says. A personnel office can
easily miss that day, because the earlier contracts may have been with an agency or another municipality.

This program reads the office's rules and a sheet of contracts. It says who is permanent or will be, when
each worker has to be told whether their contract will be renewed, and how long a renewal can be and still
stay temporary. It's a library, with a small command that drives it.

The contracts that count together toward the limits are called a *chain*. A gap between two contracts starts
a fresh chain only if it's longer than the *break*, such as six months. An employer *succeeds* another if it
has to count that one's contracts too, as a municipality may when it hires someone from an agency.

## Running it

Build the command with `stet release -o out/chains`, and run these examples from the project's top folder.
Their policy allows three contracts in 36 months.

### Where does someone stand?

`report` shows where a person stands with each of their employers. With no options, it covers everyone as of
today.

```console
$ out/chains report examples/policy.json examples/contracts.csv --on 2027-01-08 --person Anouk
On 2027-01-08

Anouk at Flexwerk: not employed
  chain: 1 of 3 contracts, 365 of 1095 days
    A1 placement with Flexwerk, 2025-01-01 to 2025-12-31
  longest temporary renewal: 2027-01-08 to 2030-01-07
    a longer one turns permanent, by total duration

Anouk at Delft: temporary, on a contract to 2027-02-28
  chain: 2 of 3 contracts, 789 of 1095 days
    A1 placement with Flexwerk, 2025-01-01 to 2025-12-31
    A2 contract with Delft, 2026-03-01 to 2027-02-28
  notice for A2 is due by 2027-01-31
  longest temporary renewal: 2027-03-01 to 2027-12-31
    a longer one turns permanent, by total duration
```

Delft succeeds the agency Flexwerk, so Anouk's year there counts, and Delft can renew only until the end of
2027. When no renewal is left, the report gives the day on which a fresh chain can begin.

### What would one more contract do?

`renew` tries a contract before it's signed. It lists each permanence that the contract would set off, with
any employer. It ends with a line that begins "takes away" for each one that it would remove or delay.

```console
$ out/chains renew examples/policy.json examples/contracts.csv \
    --person Anouk --employer Delft --start 2027-03-01 --end 2028-02-29
Anouk at Delft, 2027-03-01 to 2028-02-29: permanent from 2028-01-01
  sets off at Delft: permanent from 2028-01-01, by total duration
```

### What has to be done soon?

`due` is the office's work list. It has each permanence that begins, each notice that's still to be given, and
each end of work, from `--on` through `--until`. By default, that's the two months from today.

```console
$ out/chains due examples/policy.json examples/contracts.csv --on 2027-01-08
Due from 2027-01-08 to 2027-03-07
2027-01-31 Anouk at Delft: notice for A2 is due
2027-02-28 Anouk at Delft: work ends; a renewal stays temporary to 2027-12-31
```

The renewal that it offers is the longest. If that would make the person permanent with another employer, its
line goes on to say so. `--employer` keeps just one employer's lines, and they keep those warnings.

### Exit codes

The exit code is 0 for any answer, 2 for bad input, 3 if the output couldn't be written, and 141 if its reader
left early, as with `| head`. An option that's given twice is bad input, even with the same value.

## The two files

**The policy** is JSON, as in examples/policy.json. Periods are in days, weeks or months.

| Field | Meaning |
|-|-|
| `limits` | The most `contracts` and the longest `duration` that stay temporary, and whether `gaps_count` toward that duration. |
| `break` | The longest gap that leaves a chain whole. |
| `notice` | Notice is due `period` before the end of a contract that lasts at least `min_contract`. The office is closed on Saturdays and Sundays if `closed_weekends` is `true`, and on any `holidays`, such as `["2027-04-27"]`. Both may be left out. |
| `employers` | Every employer, and those that it `succeeds`, whose chains it takes over. |
| `exceptions` | For each name: `outside` (in no chain), `pause` (holds a chain together, and adds nothing to it) or `counted` (like any contract). |

**The contracts** are CSV, as in examples/contracts.csv, with rows in any order. The first row sets the
separator, which is a comma, a semicolon, a tab or a bar. The columns are `person`, `id`, `kind`,
`employer`, `start`, `end` and `exception`, and others are ignored. No two columns may have the same name.

The kind is `contract`, `extension`, `placement`, `departure` or `notice`. A departure has no start, and its
end is the last day of work. A notice has its contract's id and employer, no start, and the day it was given
as its end:

    Anouk,A2,notice,Delft,,2027-01-05,

The `person` column alone identifies a person. These rules apply in every kind of row, and in `--person`:
- Where a person is written in the digits 0 to 9 alone, leading zeros are ignored. So `00123` and `123` are
  one person, but `A0123` and `A123` are two. Zeros in a contract's id always count.
- Case is ignored, and `i`, `I`, `ı` and `İ` are one letter. So `Yılmaz`, `YILMAZ` and `Yilmaz` are one
  person. Other accents count, so `Çelik` and `Celik` are two.

A person is printed as their first row spells them, with its capitals and zeros. Surrounding spaces and
characters that don't show are left out, and each run of spaces, tabs or line breaks is one space.

NOTES.md has the other rules in detail.

## Warnings and limits

When you fill in the sheet:
- **Put a personnel number in the `person` column.** Two people with one name are merged, and so are two who
  differ only in case, in the dot on an i or in a number's leading zeros. Two spellings, such as 't and ’t,
  are two people.
- **Only a departure ends permanent employment.** Without one, the worker stays permanent after the
  paperwork's end date.
- **Remove a contract that was signed and then fell through.** A contract or placement that begins after a
  departure is always a rehire. An extension there is refused, unless a rehire came in between.
- **A contract that begins on the day of a departure lasts one day,** because the departure ends it too. A
  rehire has to begin on a later day.
- **A row that's entered again under another id counts again.** So does a contract that you give to `renew`
  when it's already in the sheet.
- **Two ditto marks (`"`) in a hand-written sheet can swallow a row.** CSV reads all that's between them as one
  cell, so a contract can drop out of the count with no warning.
- **`report` can't spot a backdated row,** since a sheet doesn't say when a row was signed. A pause that's
  entered for an old gap can make a permanent worker temporary, so try such a row with `renew` first.

When you act on the answers:
- **The renewal that `due` offers begins on the day after the work ends.** One that begins later may turn
  permanent sooner, so try its real days with `renew`.
- **A warning about other employers is for the longest renewal.** Try a shorter one, or a contract that begins
  a fresh chain, with `renew` first.
- **Two renewals for one person can each be safe, and not both.** Each is judged without the other, so enter
  the first in the sheet before you try the second.
- **A permanence that began before `--on` isn't on the `due` list,** even if its row was only just entered.
  `report` shows it.
- **A deadline on a closed day moves earlier, and never later,** even from a Sunday, since notice then
  wouldn't leave the whole period. Rule 14 in NOTES.md says where it lands.

## The library

The library reads no files and no clock. A dossier is one person's paperwork. A day is a number, which
`date.day_number()` gives and `calendar.date(day)` turns back into a date. From a module in src/:

```stet
import time
import ./calendar { Span }
import ./dossier { Contract, Dossier }
import ./policy { Policy }
import ./report

pub fn show(policy_json: Str, start: time.Date, end: time.Date) {
  span = Span { first: start.day_number(), last: end.day_number() }
  file = Dossier { contracts: [Contract { id: "1", employer: "Delft", span }] }
  for standing in report.assess(Policy.parse(policy_json), file, today: span.first) {
    if standing.renewal is :longest(found) {
      Console.print("{standing.employer} can renew to {calendar.date(found.span.last)}")
    }
  }
}
```

`renewal.forecast` says what a proposed contract would set off (`effects`) and take away (`losses`),
`renewal.longest` also answers for an employer that hasn't hired the person yet, and `sheet.parse`
reads dossiers from CSV.

`due.list` gives the work list as items, where `:temporary_to(last, elsewhere)` holds what a renewal would
set off. A standing's notices have the moved `deadline`, the unmoved one as `late_after`, the day that each
was `given`, and `days_late()`. A renewal that's `:none_left` holds the day for a fresh chain, if there is one.

## What's proved, and what's tested

**The counting is proved.** Once a person's paperwork has been read, the compiler proves these for every policy
and every history:
- Contracts join chains as the policy's break and successions say, and no day is counted twice.
- A worker becomes permanent on the first day under a counted contract on which a limit is exceeded. No contract
  that begins after that day undoes it.
- The longest renewal stays temporary with its employer, and one more day wouldn't.
- Each permanence that a proposed contract would set off or take away is listed.
- Each notice deadline leaves the whole notice period, if the contract is long enough for that.
- The `due` list has all that falls due by each person's report, and nothing else.

**Everything around the counting is only tested.** That includes reading the files and the options, deciding
which rows belong to one person, which days the office is closed, the days that a notice was late, and the
printed words. The tests also compare the library with a slow model that lives through a history day by day.

The proofs are about calls that return, so it isn't proved that the program never crashes. Nor can they show
that your policy, or the rules in NOTES.md, match the law.

To check all of it, run `stet prove --thorough` and then `stet test --thorough --scripts`.

### Just what's proved, rule by rule

src/rulebook.stet defines the chains and the permanences of a whole history. `history.replay` and
`report.assess` are proved to give just those, and src/guarantees.stet proves what follows for a
worker. The numbers are those of the rules in NOTES.md.

1. When a contract begins, earlier work for its employer or a predecessor is left out of its chain
   only if more than the break lies between them, or if it's an `outside` post. No chain reaches back
   across a longer gap with no temporary or permanent work anywhere. An employer takes over only from
   those that it succeeds, but their chains come with all that they've taken over, even on that day.
2. A chain's duration, and the "N of M days" that's reported for it, look at each day once, however
   contracts overlap.
3. A worker turns permanent on the first day that they're on a counted contract and its chain exceeds
   either limit. They're permanent from then until their next departure, and on no other day. The limit
   that's named is exceeded on that first day, and is the number of contracts if both are. "Its chain"
   is any that the employer has had since that contract began.
4. Adding contracts that begin later than all the others takes away no day of permanence, and nor does
   reordering the rows. Once a permanence has begun, no contract that begins on a later day changes
   it. A backdated contract can.
5. The longest renewal stays temporary with its employer, and one more day wouldn't. Every permanence
   that it, or a proposed contract, would cause or bring forward with any employer is listed, and no
   other. A proposed contract is called temporary just if the worker is permanent there on none of
   its days, up to any recorded departure.
6. An `outside` post is in no chain, and a `pause` never counts as a contract.
7. Each contract that needs notice and hasn't ended has a deadline. It's the last day that leaves
   the whole notice period, or an earlier one by rule 14. If the contract is too short for that period,
   it's the contract's first day.
8. A forecast's losses hold exactly the days of permanence that the contract would take away, with any
   employer, and each holds at least one. Their order is only tested.
9. In paperwork that's accepted, any work for an employer after leaving it begins with a new contract
   or placement there, or follows work for a predecessor that began after the departure.
10. Stretches of whole months that add up to the limit never exceed it, and one more day at the end of
    the last always does.
11. The `due` list holds just what falls due by each person's report, in order of date, and each item once,
    provided that no two people have one name. Whoever turns permanent during its days is on it. The
    order of ties, the default days and `--employer` are only tested.
12. A contract that begins on the day for a fresh chain is alone in its chain, though another employer
    may still count it. A renewal that begins any sooner isn't alone, and if there's no such day, none is.
13. Recording notices changes nothing in a person's standings but the days that they were given. That
    day is the contract's earliest, unless it's after the report's. The days late are only tested.
    Closed days change no contract's chain, and no day of permanence. That they leave the reported
    statuses, renewals and forecasts the same too is only tested.
14. A deadline on an open day stays. One on a closed day goes to the nearest earlier open day in its
    contract, or stays if there's none. Notice that's given by then is never late. Which days a policy
    closes is only tested.
15. A `due` item that offers the longest renewal holds just the permanences that rule 5 lists for it, in
    the same order. A shorter renewal may set off others.

These are proved too:
- The limit that's judged and reported is shared among a chain's stretches as NOTES.md says. A limit in
  days or weeks, or in a chain of one stretch, is simply measured from the chain's first counted day.
- The status is "permanent" on exactly the days of rule 3. Otherwise it's that of the running
  contracts, counted ones first, with their latest end.
- A period in days or weeks has its exact length, and one in months holds just the days before its
  date comes round.
- Each contract is replayed once, as its exception says, up to the first departure that applies. A
  dossier is refused just for an unknown name, or for one of the five faults in NOTES.md.

That a chain holds the running contract, and none that has yet to begin, is checked on every call.

### How the rest is tested

- The day-by-day model runs on generated histories in days, weeks and months, around month ends and a leap
  day. It checks which earlier chains stay listed, and that nothing is listed twice as an effect or a loss.
  It also checks the statuses, chains, permanences, deadlines, renewals and lists above.
- The proofs of rules 5 and 12 add a renewal to paperwork that has already been checked and numbered. The
  model and `forecast` show that the longest renewal does the same once it's entered as a contract, and the
  model shows that one on the day for a fresh chain does.
- Generated histories show that a new departure changes no day of permanence up to its own, and ends none
  that has begun with another employer.
- Generated sheets test rules 16 and 17. Case, leading zeros, spacing and characters that don't show never
  split a person, near misses stay apart, and separators and notes change nothing.
- Rule 18 is tested through the command, on names with control characters, direction marks and odd spaces.
- Examples test which problem a refusal names, the rest of reading the files and the options, the wording
  and the exit codes. The command's are in src/end_to_end/, which also runs the three that are shown above.
