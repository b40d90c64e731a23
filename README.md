# Temporary contract chains

A library, with a small command, that links fixed-term contracts, extensions and agency placements
into chains. For each person and employer, it reports the status, the day that permanence begins,
the notice deadlines, and the longest renewal that would stay temporary. For the whole office, it
lists what falls due.

NOTES.md has the rules in detail.

## The command

Build it with `stet release -o out/chains`.

    $ out/chains report examples/policy.json examples/contracts.csv --on 2027-01-08 --person Anouk
    ...
    Anouk at Delft: temporary, on a contract to 2027-02-28
      chain: 2 of 3 contracts, 789 of 1095 days
        A1 placement with Flexwerk, 2025-01-01 to 2025-12-31
        A2 contract with Delft, 2026-03-01 to 2027-02-28
      notice for A2 is due by 2027-01-31
      longest temporary renewal: 2027-03-01 to 2027-12-31
        a longer one turns permanent, by total duration

    $ out/chains renew examples/policy.json examples/contracts.csv \
        --person Anouk --employer Delft --start 2027-03-01 --end 2028-02-29
    Anouk at Delft, 2027-03-01 to 2028-02-29: permanent from 2028-01-01
      sets off at Delft: permanent from 2028-01-01, by total duration

If the contract would remove or delay a permanence, with any employer, `renew` ends with a line such as:

      takes away at Delft: permanent from 2026-10-01, by total duration (put off to 2026-12-01)

**`report` can't spot a backdated row,** since a sheet doesn't say when a row was signed. A pause that's
entered for an old gap can make a permanent worker temporary, so try such a row with `renew` first.

With no options, `report` covers everyone as of today. When no renewal is left, it says how long to wait:

      any renewal from 2027-02-01 is permanent at once, by the number of contracts
        a fresh chain can begin on 2027-08-02

`due` is the work list. It has each permanence that begins, each notice that's still to be given, and
each end of work, from `--on` through `--until`. By default, that's the two months from today.
`--employer` keeps one employer's lines.

    $ out/chains due examples/policy.json examples/contracts.csv --on 2027-01-08
    Due from 2027-01-08 to 2027-03-07
    2027-01-31 Anouk at Delft: notice for A2 is due
    2027-02-28 Anouk at Delft: work ends; a renewal stays temporary to 2027-12-31

If that renewal would make the person permanent with another employer, its line goes on to say so, even
with `--employer`:

    ...stays temporary to 2029-08-31; sets off at Delft: permanent from 2027-03-01, by the number of contracts

**That warning is for the longest renewal,** so try a shorter one, or a contract that begins a fresh chain,
with `renew` first.

The exit code is 2 for bad input, 3 if the output couldn't be written, and 141 if its reader left
early, as with `| head`. An option that's given twice is bad input, even with the same value.

**The policy** is JSON, as in examples/policy.json. Periods are in days, weeks or months.

| Field | Meaning |
|-|-|
| `limits` | The most `contracts` and the longest `duration` that stay temporary, and whether `gaps_count` toward that duration. |
| `break` | The longest gap that leaves a chain whole. |
| `notice` | Notice is due `period` before the end of a contract that lasts at least `min_contract`. The office is closed on Saturdays and Sundays if `closed_weekends` is `true`, and on any `holidays`, such as `["2027-04-27"]`. Both may be left out. |
| `employers` | Every employer, and those that it `succeeds`, whose chains it takes over. |
| `exceptions` | For each name: `outside` (in no chain), `pause` (holds a chain together, and adds nothing to it) or `counted` (like any contract). |

**A deadline on a closed day moves earlier, and never later,** even from a Sunday, since notice then
wouldn't leave the whole period. Rule 14 in NOTES.md says where it lands.

**The contracts** are CSV, as in examples/contracts.csv, with rows in any order. The first row sets the
separator, which is a comma, a semicolon, a tab or a bar. The columns are `person`, `id`, `kind`,
`employer`, `start`, `end` and `exception`, and others are ignored. No two may have the same name. The
kind is `contract`, `extension`, `placement`, `departure` or `notice`. A departure has no start, and its
end is the last day of work. **Only a departure ends permanent employment,** and the paperwork's end date
doesn't. A notice has its contract's id and employer, no start, and the day it was given as its end:

    Anouk,A2,notice,Delft,,2027-01-05,

A contract or placement that begins after a departure is always a rehire, so remove the row of one that
was signed and then fell through. An extension there is refused, unless a rehire came in between.

**Put a personnel number in the `person` column.** That column alone identifies a person, so two people
with one name are merged, and two spellings, such as 't and ’t, are two people. In every kind of row, and
in `--person`:
- Where a person is written in the digits 0 to 9 alone, leading zeros are ignored. So `00123` and `123` are
  one person, but `A0123` and `A123` are two. Zeros in a contract's id always count.
- Case is ignored, and `i`, `I`, `ı` and `İ` are one letter. So `Yılmaz`, `YILMAZ` and `Yilmaz` are one
  person. Other accents count, so `Çelik` and `Celik` are two.

**Two people who differ only in these ways are merged.**

A person is printed as their first row spells them, with its capitals and zeros. Surrounding spaces and
characters that don't show are left out, and each run of spaces, tabs or line breaks is one space.

## The library

The library reads no files and no clock. A day is a number, which `date.day_number()` gives and
`calendar.date(day)` turns back into a date. From a module in src/:

```stet
import time
import ./calendar { Span }
import ./dossier { Contract, Dossier }
import ./policy { Policy }
import ./report

pub fn show(policy_json: Str, start: time.Date, end: time.Date) {
  span = Span { first: start.day_number(), last: end.day_number() }
  file = Dossier { contracts: [Contract { id: "1", employer: "Delft", span }] }
  for standing in report.assess(Policy.parse(policy_json), file, today: span.first) {
    if standing.renewal is :longest(found) {
      Console.print("{standing.employer} can renew to {calendar.date(found.span.last)}")
    }
  }
}
```

`renewal.forecast` says what a proposed contract would set off (`effects`) and take away (`losses`),
`renewal.longest` also answers for an employer that hasn't hired the person yet, and `sheet.parse`
reads dossiers from CSV.

`due.list` gives the work list as items, where `:temporary_to(last, elsewhere)` holds what a renewal would
set off. A standing's notices have the moved `deadline`, the unmoved one as `late_after`, the day that each
was `given`, and `days_late()`. A renewal that's `:none_left` holds the day for a fresh chain, if there is one.

## What's proved, and what's tested

src/rulebook.stet defines the chains and the permanences of a whole history. `history.replay` and
`report.assess` are proved to give just those, and src/guarantees.stet proves what follows for a
worker. The proofs cover every policy and dossier, for calls that return. The numbers are those of
the rules in NOTES.md.

A dossier is one person's paperwork, once it has been read. **Reading the files, deciding which rows
belong to one person, and printing the answers are only tested.**

1. When a contract begins, earlier work for its employer or a predecessor is left out of its chain
   only if more than the break lies between them, or if it's an `outside` post. No chain reaches back
   across a longer gap with no temporary or permanent work anywhere. An employer takes over only from
   those that it succeeds, but their chains come with all that they've taken over, even on that day.
2. A chain's duration, and the "N of M days" that's reported for it, look at each day once, however
   contracts overlap.
3. A worker turns permanent on the first day that they're on a counted contract and its chain exceeds
   either limit. They're permanent from then until their next departure, and on no other day. The limit
   that's named is exceeded on that first day, and is the number of contracts if both are. "Its chain"
   is any that the employer has had since that contract began.
4. Adding contracts that begin later than all the others takes away no day of permanence, and nor does
   reordering the rows. Once a permanence has begun, no contract that begins on a later day changes
   it. A backdated contract can.
5. The longest renewal stays temporary with its employer, and one more day wouldn't. Every permanence
   that it, or a proposed contract, would cause or bring forward with any employer is listed, and no
   other. A proposed contract is called temporary just if the worker is permanent there on none of
   its days, up to any recorded departure.
6. An `outside` post is in no chain, and a `pause` never counts as a contract.
7. Each contract that needs notice and hasn't ended has a deadline. It's the last day that leaves
   the whole notice period, or an earlier one by rule 14. If the contract is too short for that period,
   it's the contract's first day.
8. A forecast's losses hold exactly the days of permanence that the contract would take away, with any
   employer, and each holds at least one. Their order is only tested.
9. In paperwork that's accepted, any work for an employer after leaving it begins with a new contract
   or placement there, or follows work for a predecessor that began after the departure.
10. Stretches of whole months that add up to the limit never exceed it, and one more day at the end of
    the last always does.
11. The `due` list holds just what falls due by each person's report, in order of date, and each item once,
    provided that no two people have one name. Whoever turns permanent during its days is on it. The
    order of ties, the default days and `--employer` are only tested.
12. A contract that begins on the day for a fresh chain is alone in its chain, though another employer
    may still count it. A renewal that begins any sooner isn't alone, and if there's no such day, none is.
13. Recording notices changes nothing in a person's standings but the days that they were given. That
    day is the contract's earliest, unless it's after the report's. The days late are only tested.
    Closed days change no contract's chain, and no day of permanence. That they leave the reported
    statuses, renewals and forecasts the same too is only tested.
14. A deadline on an open day stays. One on a closed day goes to the nearest earlier open day in its
    contract, or stays if there's none. Notice that's given by then is never late. Which days a policy
    closes is only tested.
15. A `due` item that offers the longest renewal holds just the permanences that rule 5 lists for it, in
    the same order. A shorter renewal may set off others.

These are proved too:
- The limit that's judged and reported is shared among a chain's stretches as NOTES.md says. A limit in
  days or weeks, or in a chain of one stretch, is simply measured from the chain's first counted day.
- The status is "permanent" on exactly the days of rule 3. Otherwise it's that of the running
  contracts, counted ones first, with their latest end.
- A period in days or weeks has its exact length, and one in months holds just the days before its
  date comes round.
- Each contract is replayed once, as its exception says, up to the first departure that applies. A
  dossier is refused just for an unknown name, or for one of the five faults in NOTES.md.

The proofs stop at the library's answers. These are only tested:
- Against a day-by-day model, on generated histories in days, weeks and months, around month ends
  and a leap day: which earlier chains stay listed, and that nothing is listed twice as an effect
  or a loss. The model also checks the statuses, chains, permanences, deadlines, renewals and lists above.
- Against the same model and `forecast`: that the longest renewal does the same once it's entered as
  a contract, and against the model, that one on the day for a fresh chain does. The proofs of rules
  5 and 12 add it to paperwork that has already been checked and numbered.
- On generated histories: that a new departure changes no day of permanence up to its own, and ends
  none that has begun with another employer.
- Rules 16 and 17, on generated sheets: that case, leading zeros, spacing and characters that don't show
  never split a person, that near misses stay apart, and that separators and notes change nothing.
- Rule 18, through the command, on names with control characters, direction marks and odd spaces.
- By examples: which problem a refusal names, the rest of reading the files and the options, the wording
  and the exit codes.

That a chain holds the running contract, and none that has yet to begin, is checked on every call.
It isn't proved that a call never panics.
