# Reviews

## 2027-01-08, at 8243add

One bug, in reading names. None was found in the chains, the deadlines or `due`. The cases below use
examples/policy.json, and `--on 2027-01-08` unless they give a date.

### Bug: a Turkish name in capitals is another person, which hides a permanence

    person,id,kind,employer,start,end,exception
    Yılmaz,1,contract,Delft,2025-03-01,2025-08-31,
    Yılmaz,2,contract,Delft,2025-09-01,2026-02-28,
    Yılmaz,3,contract,Delft,2026-03-01,2026-08-31,
    YILMAZ,4,contract,Delft,2026-09-01,2027-02-28,

- **Right answer:** one person, "permanent since 2026-09-01", as when all four rows say `Yılmaz`.
  NOTES.md says that names ignore case, and `YILMAZ` is `Yılmaz` in capitals.
- **What it did:** `report` shows two people, and neither is permanent. `due` says "YILMAZ at Delft: work
  ends; a renewal stays temporary to 2029-08-31". There's no warning, and the exit code is 0.
- `Çelik` and `ÇELİK` are split too, as are `İpek` and `ipek`. With four `Yılmaz` rows, `--person YILMAZ`
  finds nobody. A sheet of personnel numbers, as the README advises, isn't affected.

### For the owner to decide

All but the first are named in README.md or NOTES.md. Each was tried, and could hurt someone.

1. **Two ditto marks swallow a row.** In a hand-written sheet of four contracts, put a lone `"` in the
   `department` of the second and third rows. That's valid CSV for one cell that spans two lines, so the
   rows become one, and a permanent worker is "temporary", with "3 of 3 contracts" and no warning.
2. **A missed notice drops off the list when its contract ends.** For a contract for all of 2026 with no
   notice, `due` says "is overdue" on 2026-12-31, and "nothing is due" on 2027-01-01.
3. **A notice that's dated before its contract counts as given.** For a contract from 2026-03-01 to
   2027-02-28, a notice with the wrong year, 2026-01-05, takes the deadline off `due`.
4. **The day for a fresh chain comes with no warning.** Take three Flexwerk placements from 2026-03-01
   to 2027-01-31, and three signed Gouda contracts from 2027-09-01, the last from 2028-05-01. `due` says
   only "a fresh chain can begin on 2027-08-02". A placement on that day makes the worker permanent at
   Gouda from 2028-05-01, as `renew` shows.
5. **A shorter renewal can set off what the longest doesn't,** though it took a contrived case. With
   `gaps_count` false, take Flexwerk from 2024-02-01 to 2026-12-31, and Delft on 2027-01-31 alone. On
   2026-12-01, `due` offers Flexwerk a renewal to 2027-01-31 with no warning. One to 2027-01-29 makes the
   worker permanent at Delft.
6. **An old permanence with no departure never lapses.** After four Flexwerk placements in 2010 and
   nothing more, a first Delft contract from 2026-09-01 is permanent at once, so `due` lists neither its
   notice nor its end. An office may never hear that someone left an agency.
7. **A backdated pause undoes a permanence.** Delft contracts from 2023-10-01 to 2025-09-30 and from
   2026-03-01 to 2027-02-28 give "permanent since 2026-10-01". Add a `study` row for the gap, and `report`
   says "temporary". Only `renew` warns of it, and SPEC.md says that later paperwork never undoes it.
8. **A far-off contract hides an end of work.** If one Delft contract ends on 2027-02-28 and the next
   begins on 2027-12-01, `due` has no line for the end in February.
9. **One long contract turns permanent by itself,** as one from 2023-06-01 to 2027-05-31 does on
   2026-06-01. NOTES.md says that Dutch law spares it.
10. **A Sunday's deadline goes to the Friday,** where the ticket asks for the nearest open day. With
    `closed_weekends`, 2027-01-31 becomes 2027-01-29. This is the open question in NOTES.md.

### What else was tried

- The 23 given cases, which pass, and the README's library example, which compiles.
- 150 drawn offices of 25 people, through the command: about 4,000 deadlines against a separate
  day-by-day count with closed days, `due` against `report`, and about 1,200 longest renewals and 200
  days for a fresh chain against `renew`. All agreed, and none of those renewals took a permanence away.
- 1,500 drawn sheets with dates at the calendar's ends and periods from 0 to 4,294,967,295, through all
  three commands. Nothing panicked.
- Sheets with a byte-order mark, other separators, line ends and encodings, stray quotes, short rows and
  repeated rows, or read through a link or a pipe. Policies with repeated keys and bad closed days.
  Apart from the cases above, each was read rightly or refused.
- Speed: `due` takes 0.6 s for 2,000 people with ten contracts each. The slowest case took 12 s: 200
  people with 150 weekly placements each, among six employers that all succeed each other, under a limit
  of 999 contracts.

## 2027-01-08, at 060124a

A second review of the same code, so the bug and the list above still stand. It found two small bugs in
reading and printing, and neither gives a wrong date or status. The policy and the day are as above.

### Bug: a small semicolon sheet is refused if a note has commas on several lines

    person;id;kind;employer;start;end;exception;note
    1001;1;contract;Delft;2026-03-01;2027-02-28;;"Parks: Mon, Tue
    Roads: Wed, Thu
    Archive: Fri, Sat"

- **Right answer:** from `due`, a notice on 2027-01-31 and an end of work on 2027-02-28. That's what it
  gives once the note's commas are gone. Semicolon sheets are otherwise read, and README.md says that other
  columns are ignored.
- **What it did:** all three commands exit with 2, and say `the first row has no column "person"`, though
  it has.
- With names like `Vries, J. de` on every row and one such note, sheets of up to 17 rows were refused.
  Those of 18 or more were read.

### Bug, cosmetic: a character that doesn't show is printed as `�`

- **Input:** one contract for `Anouk`, with a left-to-right mark (U+200E) before the name, as pasting can
  leave. Or one for `Eva de Wit`, with a line break in the cell in place of the first space.
- **Right answer:** `Anouk` and `Eva de Wit`. NOTES.md says that in names, characters that don't show are
  ignored, and any run of spaces is one space.
- **What it did:** it printed `�Anouk` and `Eva�de Wit`. `--person Anouk` finds her, but the name as it's
  printed gives "there are no contracts".

### For the owner to decide

Each was tried, and follows from the rules as they're written. The numbers go on from the list above.

11. **A renewal that starts on the Monday can turn permanent by the day that `due` offers.** With
    `gaps_count` false, take Delft from 2026-02-01 to Friday 2027-01-29. `due` says "a renewal stays
    temporary to 2029-01-31", and names no first day. That holds from the Saturday. From Monday 2027-02-01,
    `renew` says "permanent from 2029-01-31", with two days less work, since the new stretch has shorter months.
12. **Two renewals on one list can each be safe, and not both.** Take Delft and Rijswijk, each from
    2026-03-01 to 2027-02-28. `due` offers each a renewal to 2029-02-28, with no warning. Sign both, and the
    worker is permanent with both from 2027-03-01.
13. **A personnel number that loses its leading zero is another person.** Take the `Yılmaz` sheet above, with
    `0123` three times and then `123`, as a spreadsheet may save it. `due` offers a permanent worker a renewal
    to 2029-08-31. README.md advises numbers as the safe choice.
14. **A contract that begins on the day of a departure lasts one day.** Take Delft from 2025-03-01 to
    2026-03-01, a departure on that day, and a contract from that day to 2027-02-28. `report` says "not
    employed" and "left early", and `due` says "nothing is due".
15. **A permanence from a row that's entered late is never on the list.** Enter a fourth contract, from
    2027-01-01, a week after it began. `due` says "nothing is due", and only `report` shows the permanence.
16. **A row that's entered again under another id counts again,** even as `a3` beside `A3` with the same
    employer and days. A third contract becomes a fourth, and its notice and its end leave `due`. `renew`
    also counts a contract twice if it's in the sheet already.
17. **A pause can set off a permanence.** Take Delft for all of 2026 and 2027, and three ten-day Flexwerk
    placements in 2026, from March on. The worker is temporary. A `study` row at Delft from 2027-02-01 takes
    the placements over, and makes them permanent on that day, by the number of contracts.
18. **A repeated option drops the first.** `due --employer Delft --employer Gouda` says "nothing is due"
    when Delft has two lines, and its heading names no employer.

### What else was tried

- 200 drawn offices of 20 people, with drawn successors and many tied dates, changing one thing at a time:
  the order of the rows or of the policy, doubled departures and notices, a shift of 400 years, an unrelated
  employer, closed days, `--on`, `--person`, `--employer` and the release build. Nothing changed that shouldn't.
- 1,600 drawn proposals, many backdated, against `report` once they were entered. All 247 effects agreed.
  None had a loss, so two losses were tried by hand.
- 2,500 valid sheets with four separators, shuffled columns, awkward names, and a sheet inside a note. Seven
  were refused, as in the first bug, and none was misread.
- Near-duplicate columns, other date formats, a sheet that's doubled or cut short, mistyped policies, and
  today's date in other time zones. A cut just before the last row's exception can't be seen, and loses it.
- The library, with empty dossiers, a first hire, an unknown employer and clashing ids.
- Speed of `due`, in the release build: 1.2 s for 2,000 people with 156 weekly placements each, 8.5 s for a
  million rows, and 15 s for 2,000 people among 342 municipalities that all succeed each other. One person
  who starts with 40 of those on the same day, three years running, takes 81 s under a limit of 999
  contracts, and with 80 it was stopped at 100 s. No real worker does that, and with ten it's 0.7 s.
