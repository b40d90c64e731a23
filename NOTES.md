# Notes

## Open questions for the owner

None.

## Rules that must always hold

1. A gap resets a chain only when it's longer than the break. A gap of exactly the break doesn't.
2. No day is counted twice, however contracts overlap.
3. A worker becomes permanent on the first day that either limit is exceeded, and no sooner.
4. Temporary paperwork that begins later never undoes or delays permanence while that employment
   continues.
5. The longest renewal that we report stays temporary, and one more day wouldn't.
6. A post under an `outside` or `pause` exception never counts as a contract. (`counted` is how a
   policy says that a name is no exception.)
7. Notice that's given by the deadline that we report leaves the whole notice period. If a contract
   is too short for that, notice is due on its first day.
8. A proposed contract never takes away a day of permanence without `renew` saying so, and every loss
   that it lists is real.
9. An extension alone never brings someone back to an employer that they left.
10. Stretches of whole months that add up to the limit never exceed it, and one more day at the end of
    the last always does. A stretch is an unbroken run of days that count toward the chain's duration.
11. Everything that falls due is on the list, once, and nothing else is.
12. A contract that begins on the day for a fresh chain is alone in its chain, and a renewal that begins
    any sooner isn't.
13. Recording a notice never changes a chain, a status, a permanence or a renewal.
14. A deadline on an open day never moves, and one that moves lands on an open day within its contract.
15. Closed days never change a chain, a status, a permanence or a renewal.
16. `due` names every permanence that a renewal it offers would set off, and no other.
17. Writing some of a person's rows in capitals or in small letters, or with more or fewer leading zeros
    on their number, never changes a chain, a status or a date.
18. A sheet gives the same answers with any of the four separators, whatever a properly quoted cell in an
    ignored column holds.
19. `--person` finds each person, and only that person, by the name that's printed for them.

## Other rules

Counting
- A contract's first and last days are both worked. A gap is the days strictly between two.
- Every contract, extension and placement counts as one, even if it overlaps another.
- The policy has to say whether gaps count toward the duration. There's no default.
- One long contract becomes permanent by itself. Dutch law (7:668a BW) spares a lone contract, and one
  extension of up to three months after it, but those two cases aren't built in.
- A period in months ends the day before its date comes round, or with the month if that lacks the
  date. Six months from 31 August end on the last day of February.
- The duration runs from the chain's first counted contract, and is compared with the limit in days.
- A limit in months is turned into days on the day being judged. Each earlier stretch, in order, takes
  as many of the remaining months as fit whole inside it, and the stretch that holds the day takes the
  rest. Each measures them from its own first day. The limit is the days in all those months.
- A permanence stands even if a later stretch gives the limit more days.
- Only the days of counted contracts are judged. If the duration runs out in a gap, permanence begins
  when the next counted contract does, provided that the limit on that day is exceeded too.
- If both limits are exceeded on the day that permanence begins, the number of contracts is named.
- An exception covers only the row that names it, and not that contract's extensions.

Employers
- Succession goes one way, unless the policy lists both. So two municipalities that hire from one
  agency don't share their chains, and the agency counts only its own placements.
- Each time an employer's contract begins, it joins its own chains and those of its predecessors,
  back to the last gap in all of that work that's longer than the break. Their chains come with all
  that they took over themselves, and with their contracts that begin on the same day.
- So time with a predecessor is no gap, and nor is permanent work. Time with any other employer is.
- A contract that a predecessor starts later is taken over only with the employer's next contract.
- A chain that's taken over late never puts off a date that a running contract had fixed, even if it
  holds a pause that fills what had counted as a gap: rule 4 outranks rule 3. So a report can say
  "permanent, by total duration" beside a chain that's within its days.
- Permanence is with one employer. Moving to a successor doesn't end it, unless a departure is recorded.
- A placement's employer is the agency. Departments play no part.

Departures
- A permanent worker whose departure was never recorded stays permanent after the paperwork's end date.
- A departure cuts short that employer's running contracts, and ends permanence. A contract that
  begins after it is a rehire, which continues the chain unless the break has passed.
- A recorded departure cuts a proposed contract short too, and `renew` says so.
- A departure doesn't lengthen a temporary contract that had already run out.

Reports
- In "N of M days", M is the limit on the last day of the chain's counted contracts.
- Contracts that haven't begun are replayed too, so a permanence may lie in the future.
- A notice is listed until its contract ends, even for an excepted post or a contract that's already
  renewed. There's none if the worker leaves early or is permanent by the end.
- A deadline on a closed day moves to the nearest earlier open day within its contract. If there's none,
  it stays, even if a later day is open (rule 7). The moved day is the deadline in `report` and `due`, and
  orders a report's notices, given or not. Days late are still counted from the unmoved day.
- A notice that has been given keeps its place in the report, with its day and any days that it was late.
  A contract's earliest notice counts, even outside the contract's days. One that's dated after the
  report's day hasn't been given yet. One for a contract that needs no notice shows nothing.
- The longest renewal begins after that employer's last contract or departure, and not before the
  report's date. What it would set off with other employers is listed, and doesn't shorten it.
  Only `renew` says what a contract would take away.
- When no renewal is left, the day for a fresh chain is the first, from that renewal's day on, on which a
  new contract with that employer would be alone in its chain. Predecessors' contracts count from the day
  that they begin, even if that's yet to come. There's no such day if the worker stays permanent with a
  predecessor, or if the calendar ends first.
- A fresh chain has that day even under a policy whose limits allow no temporary contract at all.
- `renew` lists losses last, by the permanence's old first day and then by employer's name. They
  don't affect its verdict or exit code. It says "sets off nothing new" only if nothing is set off or
  taken away.

The list of what falls due
- It covers `--on` through `--until`. Those default to today, and to the last day of the two months that
  begin on `--on`, or of the calendar if that's sooner.
- It has each permanence that begins in those days, and each notice that `report` lists on `--on`, that
  hasn't been given, and whose deadline is no later than `--until`. One before `--on` is overdue.
- Work ends on the latest end of a person's contracts with an employer, excepted posts included. A
  contract that a departure cut short ends on the day of leaving, so its agreed end never hides a rehire's.
- The end of work is left out if they're permanent there on that day, or leave there on or after it.
  Otherwise it comes with the end of the longest renewal, or else with the day for a fresh chain.
- The renewal that's offered is the longest, and it comes with all that `report` says it would set off, in
  the same order, even after `--until`. Nothing is said of a shorter one, or of a fresh chain's contract.
- Lines go by date, then by `report`'s order of people and of employers. Then comes a permanence, then
  notices in `report`'s order, and then the end of work.
- `--employer` only drops other employers' lines, so anyone's faulty paperwork still stops the run, and a
  line that's kept still says what its renewal would set off elsewhere.

Input
- In names and ids, any run of spaces, tabs or line breaks is one space, and surrounding spaces and
  characters that don't show are ignored. Those include every other control character, and the private
  U+10FE80 to U+10FEFF, which the command can't print. Employers and exceptions match the policy exactly.
- An accent may be typed as a separate character, and so may the dot of an `İ`. Other accents on any of the
  four i's count, so `î` isn't `i`.
- A name that looks like an option has to be joined to `--person`, as in `--person=--x`.
- The separator is the one that finds the most of the seven columns in the first row. A tie goes to the first
  of comma, semicolon, tab and bar. The columns' names match exactly, and the first that's missing is named.
- An empty row is skipped. One that has text only in an ignored column isn't empty, and can't be read.
- These are refused: an id that one person has twice, an extension with no earlier contract at its
  employer or a predecessor, and a departure with no contract before it.
- So is an extension that begins after a departure from its own employer, unless a contract of any
  kind, with that employer or a predecessor, began strictly between the two days. An excepted post
  will do, and so will an extension that isn't refused itself. The latest such departure is named.
- A notice row can't be read if it has no id, or has a start or an exception. One that matches none of
  that person's contracts in both id and employer is refused, by every command.
- No day is closed unless the policy's `notice` has `closed_weekends` or `holidays`. Holidays may repeat, in
  any order. Every command refuses a value of the wrong kind there, `null` included, or a date that
  doesn't exist, and names the field.
- `due` refuses an employer that the policy lacks, and an `--until` before `--on`.
- A row that can't be read, or a problem in the paperwork of anyone who's asked about, stops the run
  with no report.
