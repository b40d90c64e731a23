# Notes

## Rules that must always hold

1. A gap resets a chain only when it's longer than the break. A gap of exactly the break doesn't.
2. No day is counted twice, however contracts overlap.
3. A worker becomes permanent on the first day that either limit is exceeded, and no sooner.
4. Temporary paperwork that begins later never undoes or delays permanence while that employment
   continues.
5. The longest renewal that we report stays temporary, and one more day wouldn't.
6. A post under an `outside` or `pause` exception never counts as a contract. (`counted` is how a
   policy says that a name is no exception.)
7. Notice that's given by the deadline that we report leaves the whole notice period. If a contract
   is too short for that, notice is due on its first day.
8. A proposed contract never takes away a day of permanence without `renew` saying so, and every loss
   that it lists is real.
9. An extension alone never brings someone back to an employer that they left.
10. Stretches of whole months that add up to the limit never exceed it, and one more day at the end of
    the last always does. A stretch is an unbroken run of days that count toward the chain's duration.
11. Everything that falls due is on the list, once, and nothing else is.
12. A contract that begins on the day for a fresh chain is alone in its chain, and a renewal that begins
    any sooner isn't.
13. Neither a recorded notice nor a closed day ever changes a chain, a status, a permanence or a renewal.
14. A deadline on an open day never moves. One on a closed day moves to the nearest earlier open day within
    its contract, and stays if there's none. Days late are counted from the unmoved day.
15. `due` names every permanence that a renewal it offers would set off, even after `--until`, and no other.
    They're in the same order as in `report`.
16. Writing some of a person's rows in capitals or in small letters, or with more or fewer leading zeros
    on their number, never changes a chain, a status or a date.
17. A sheet gives the same answers with any of the four separators, whatever a properly quoted cell in an
    ignored column holds.
18. `--person` finds each person, and only that person, by the name that's printed for them.

## Other rules

Counting
- A contract's first and last days are both worked. A gap is the days strictly between two.
- Every contract, extension and placement counts as one, even if it overlaps another.
- The policy has to say whether gaps count toward the duration. There's no default.
- One long contract becomes permanent by itself. Dutch law (7:668a BW) spares a lone contract, and one
  extension of up to three months after it, but those two cases aren't built in.
- A period in months ends the day before its date comes round, or with the month if that lacks the
  date. Six months from 31 August end on the last day of February.
- The duration runs from the chain's first counted contract, and is compared with the limit in days.
- A limit in months is turned into days on the day being judged. Each earlier stretch, in order, takes
  as many of the remaining months as fit whole inside it, and the stretch that holds the day takes the
  rest. Each measures them from its own first day. The limit is the days in all those months.
- A permanence stands even if a later stretch gives the limit more days.
- Only the days of counted contracts are judged. If the duration runs out in a gap, permanence begins
  when the next counted contract does, provided that the limit on that day is exceeded too.
- If both limits are exceeded on the day that permanence begins, the number of contracts is named.
- An exception covers only the row that names it, and not that contract's extensions.

Employers
- Succession goes one way, unless the policy lists both. So two municipalities that hire from one
  agency don't share their chains, and the agency counts only its own placements.
- Each time an employer's contract begins, it joins its own chains and those of its predecessors,
  back to the last gap in all of that work that's longer than the break. Their chains come with all
  that they took over themselves, and with their contracts that begin on the same day.
- So time with a predecessor is no gap, and nor is permanent work. Time with any other employer is.
- A contract that a predecessor starts later is taken over only with the employer's next contract.
- A chain that's taken over late never puts off a date that a running contract had fixed, even if it
  holds a pause that fills what had counted as a gap: rule 4 outranks rule 3. So a report can say
  "permanent, by total duration" beside a chain that's within its days.
- Permanence is with one employer. Moving to a successor doesn't end it, unless a departure is recorded.
- A placement's employer is the agency. Departments play no part.

Departures
- A departure cuts short that employer's running contracts. It cuts a proposed one short too, and `renew`
  says so. It doesn't lengthen a temporary contract that had already run out.
- A rehire continues the chain unless the break has passed.

Reports
- In "N of M days", M is the limit on the last day of the chain's counted contracts.
- Contracts that haven't begun are replayed too, so a permanence may lie in the future.
- A notice is listed until its contract ends, even for an excepted post or a contract that's already
  renewed. There's none if the worker leaves early or is permanent by the end.
- Notices are in order of their deadlines, after any move. One that has been given keeps its place, and
  shows its day and any days that it was late.
- A contract's earliest notice counts, even outside the contract's days. One that's dated after the
  report's day hasn't been given yet. One for a contract that needs no notice shows nothing.
- The longest renewal begins after that employer's last contract or departure, and not before the
  report's date. What it would set off with other employers is listed, and doesn't shorten it.
- The day for a fresh chain is no sooner than a renewal could begin. Predecessors' contracts count from the
  day that they begin, even if that's yet to come. There's no such day if the worker stays permanent with a
  predecessor, or if the calendar ends first. It's given even if the limits allow no temporary contract.
- `renew` lists losses by the permanence's old first day and then by employer's name. It says "sets off
  nothing new" only if nothing is set off or taken away.

The list of what falls due
- Without `--until`, it covers the two months that begin on `--on`, or what's left of the calendar.
- Its notices are those that `report` lists on `--on`, that haven't been given, and whose deadlines are no
  later than `--until`. One before `--on` is overdue.
- Work ends on the latest end of a person's contracts with an employer, excepted posts included. A
  contract that a departure cut short ends on the day of leaving, so its agreed end never hides a rehire's.
- The end of work is left out if they're permanent there on that day, or leave there on or after it.
  Otherwise it comes with the end of the longest renewal, or else with the day for a fresh chain.
- Lines go by date, then by `report`'s order of people and of employers. Then comes a permanence, then
  notices in `report`'s order, and then the end of work.

Input
- In names and ids, any run of spaces, tabs or line breaks is one space, and surrounding spaces and
  characters that don't show are ignored. Those include every other control character, and the private
  U+10FE80 to U+10FEFF, which the command can't print. Employers and exceptions match the policy exactly.
- An accent may be typed as a separate character, and so may the dot of an `İ`.
- A name that looks like an option has to be joined to `--person`, as in `--person=--x`.
- The separator is the one that finds the most of the seven columns in the first row. A tie goes to the first
  of comma, semicolon, tab and bar. The columns' names match exactly, and the first that's missing is named.
- An empty row is skipped. One that has text only in an ignored column isn't empty, and can't be read.
- A notice row can't be read if it has no id, or has a start or an exception.
- A person's paperwork is refused for any of five faults:
  - An id that they have twice.
  - An extension with no earlier contract at its employer or a predecessor.
  - A departure with no contract before it.
  - An extension that begins after a departure from its own employer, unless a contract of any kind, with
    that employer or a predecessor, began strictly between the two days. An excepted post will do, and so
    will an extension that isn't refused itself. The latest such departure is named.
  - A notice that matches none of their contracts in both id and employer.
- Holidays may repeat, in any order. A value of the wrong kind in `closed_weekends` or `holidays`, `null`
  included, or a date that doesn't exist, is refused, and the field is named.
- `due` refuses an employer that the policy lacks, and an `--until` before `--on`.
- A row that can't be read, or a problem in the paperwork of anyone who's asked about, stops the run
  with no report. `due` asks about everyone, even with `--employer`.
