# Reviews

## 2027-01-08, at 8243add

One bug, in reading names. None was found in the chains, the deadlines or `due`. The cases below use
examples/policy.json, and `--on 2027-01-08` unless they give a date.

### Bug: a Turkish name in capitals is another person, which hides a permanence

    person,id,kind,employer,start,end,exception
    Yılmaz,1,contract,Delft,2025-03-01,2025-08-31,
    Yılmaz,2,contract,Delft,2025-09-01,2026-02-28,
    Yılmaz,3,contract,Delft,2026-03-01,2026-08-31,
    YILMAZ,4,contract,Delft,2026-09-01,2027-02-28,

- **Right answer:** one person, "permanent since 2026-09-01", as when all four rows say `Yılmaz`.
  NOTES.md says that names ignore case, and `YILMAZ` is `Yılmaz` in capitals.
- **What it did:** `report` shows two people, and neither is permanent. `due` says "YILMAZ at Delft: work
  ends; a renewal stays temporary to 2029-08-31". There's no warning, and the exit code is 0.
- `Çelik` and `ÇELİK` are split too, as are `İpek` and `ipek`. With four `Yılmaz` rows, `--person YILMAZ`
  finds nobody. A sheet of personnel numbers, as the README advises, isn't affected.

### For the owner to decide

All but the first are named in README.md or NOTES.md. Each was tried, and could hurt someone.

1. **Two ditto marks swallow a row.** In a hand-written sheet of four contracts, put a lone `"` in the
   `department` of the second and third rows. That's valid CSV for one cell that spans two lines, so the
   rows become one, and a permanent worker is "temporary", with "3 of 3 contracts" and no warning.
2. **A missed notice drops off the list when its contract ends.** For a contract for all of 2026 with no
   notice, `due` says "is overdue" on 2026-12-31, and "nothing is due" on 2027-01-01.
3. **A notice that's dated before its contract counts as given.** For a contract from 2026-03-01 to
   2027-02-28, a notice with the wrong year, 2026-01-05, takes the deadline off `due`.
4. **The day for a fresh chain comes with no warning.** Take three Flexwerk placements from 2026-03-01
   to 2027-01-31, and three signed Gouda contracts from 2027-09-01, the last from 2028-05-01. `due` says
   only "a fresh chain can begin on 2027-08-02". A placement on that day makes the worker permanent at
   Gouda from 2028-05-01, as `renew` shows.
5. **A shorter renewal can set off what the longest doesn't,** though it took a contrived case. With
   `gaps_count` false, take Flexwerk from 2024-02-01 to 2026-12-31, and Delft on 2027-01-31 alone. On
   2026-12-01, `due` offers Flexwerk a renewal to 2027-01-31 with no warning. One to 2027-01-29 makes the
   worker permanent at Delft.
6. **An old permanence with no departure never lapses.** After four Flexwerk placements in 2010 and
   nothing more, a first Delft contract from 2026-09-01 is permanent at once, so `due` lists neither its
   notice nor its end. An office may never hear that someone left an agency.
7. **A backdated pause undoes a permanence.** Delft contracts from 2023-10-01 to 2025-09-30 and from
   2026-03-01 to 2027-02-28 give "permanent since 2026-10-01". Add a `study` row for the gap, and `report`
   says "temporary". Only `renew` warns of it, and SPEC.md says that later paperwork never undoes it.
8. **A far-off contract hides an end of work.** If one Delft contract ends on 2027-02-28 and the next
   begins on 2027-12-01, `due` has no line for the end in February.
9. **One long contract turns permanent by itself,** as one from 2023-06-01 to 2027-05-31 does on
   2026-06-01. NOTES.md says that Dutch law spares it.
10. **A Sunday's deadline goes to the Friday,** where the ticket asks for the nearest open day. With
    `closed_weekends`, 2027-01-31 becomes 2027-01-29. This is the open question in NOTES.md.

### What else was tried

- The 23 given cases, which pass, and the README's library example, which compiles.
- 150 drawn offices of 25 people, through the command: about 4,000 deadlines against a separate
  day-by-day count with closed days, `due` against `report`, and about 1,200 longest renewals and 200
  days for a fresh chain against `renew`. All agreed, and none of those renewals took a permanence away.
- 1,500 drawn sheets with dates at the calendar's ends and periods from 0 to 4,294,967,295, through all
  three commands. Nothing panicked.
- Sheets with a byte-order mark, other separators, line ends and encodings, stray quotes, short rows and
  repeated rows, or read through a link or a pipe. Policies with repeated keys and bad closed days.
  Apart from the cases above, each was read rightly or refused.
- Speed: `due` takes 0.6 s for 2,000 people with ten contracts each. The slowest case took 12 s: 200
  people with 150 weekly placements each, among six employers that all succeed each other, under a limit
  of 999 contracts.
