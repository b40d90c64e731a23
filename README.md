# Temporary contract chains

A library, with a small command, that links fixed-term contracts, extensions and agency placements
into chains. For each person and employer, it reports the status, the day that permanence begins,
the notice deadlines, and the longest renewal that would stay temporary.

NOTES.md has the open questions, and the rules in detail.

## The command

Build it with `stet release -o out/chains`.

    $ out/chains report examples/policy.json examples/contracts.csv --on 2027-01-08 --person Anouk
    ...
    Anouk at Delft: temporary, on a contract to 2027-02-28
      chain: 2 of 3 contracts, 789 of 1095 days
        A1 placement with Flexwerk, 2025-01-01 to 2025-12-31
        A2 contract with Delft, 2026-03-01 to 2027-02-28
      notice for A2 is due by 2027-01-31
      longest temporary renewal: 2027-03-01 to 2027-12-31
        a longer one turns permanent, by total duration

    $ out/chains renew examples/policy.json examples/contracts.csv \
        --person Anouk --employer Delft --start 2027-03-01 --end 2028-02-29
    Anouk at Delft, 2027-03-01 to 2028-02-29: permanent from 2028-01-01
      sets off at Delft: permanent from 2028-01-01, by total duration

With no options, `report` covers everyone as of today. The exit code is 2 for bad input, 3 if the
output couldn't be written, and 141 if its reader left early, as with `| head`.

**The policy** is JSON, as in examples/policy.json. Periods are in days, weeks or months.

| Field | Meaning |
|-|-|
| `limits` | The most `contracts` and the longest `duration` that stay temporary, and whether `gaps_count` toward that duration. |
| `break` | The longest gap that leaves a chain whole. |
| `notice` | Notice is due `period` before the end of a contract that lasts at least `min_contract`. |
| `employers` | Every employer, and those that it `succeeds`, whose chains it takes over. |
| `exceptions` | For each name: `outside` (in no chain), `pause` (holds a chain together, and adds nothing to it) or `counted` (like any contract). |

**The contracts** are CSV, as in examples/contracts.csv, with rows in any order. The columns are
`person`, `id`, `kind`, `employer`, `start`, `end` and `exception`, and others are ignored. The kind
is `contract`, `extension`, `placement` or `departure`. A departure has no start, and its end is the
last day of work. **Only a departure ends permanent employment.**

## The library

The library reads no files and no clock. A day is a number, which `date.day_number()` gives and
`calendar.date(day)` turns back into a date. From a module in src/:

```stet
import time
import ./calendar { Span }
import ./dossier { Contract, Dossier }
import ./policy { Policy }
import ./report

pub fn show(policy_json: Str, start: time.Date, end: time.Date) {
  span = Span { first: start.day_number(), last: end.day_number() }
  file = Dossier { contracts: [Contract { id: "1", employer: "Delft", span }] }
  for standing in report.assess(Policy.parse(policy_json), file, today: span.first) {
    if standing.renewal is :longest(found) {
      Console.print("{standing.employer} can renew to {calendar.date(found.span.last)}")
    }
  }
}
```

`renewal.forecast` says what a proposed contract would set off, `renewal.longest` also answers for
an employer that hasn't hired the person yet, and `sheet.parse` reads dossiers from CSV.

## What's proved, and what's tested

These are proved of each step of the replay, for calls that return:
- A chain is reset exactly when the gap after its contracts, and after any permanent work, has more
  days than the break. Joining chains loses no contract from an open one, and takes none from one
  that was reset.
- A chain's duration equals a count that looks at each day once, however contracts overlap.
- A worker is permanent from the first day of a counted contract on which its chain exceeds either
  limit, until that contract's departure. Nobody becomes permanent before a limit is exceeded.
- Taking in the next contract removes no day of permanence with any employer, and the status is
  "permanent" on exactly those days.

These are only tested:
- Against a day-by-day model, on generated histories: the replay as a whole, including which
  employers' chains are joined, exceptions and departures.
- On the same histories: that the longest renewal stays temporary and one more day wouldn't, and
  that the order of the rows doesn't affect permanence.
- By examples: turning months into days, notice deadlines, reading the files, and the wording.

That a chain holds the running contract, and none that has yet to begin, is checked on every call.
