# Notes

## Open questions for the owner

1. **Do the gaps inside a chain count toward its duration?** The spec doesn't say. Dutch law counts
   them, so the policy has a switch, `gaps_count`, that the office has to set.
2. **What ends permanent employment?** Here, only a recorded departure does. The end date on the
   paperwork doesn't, so a worker whose departure was never recorded stays permanent.
3. **Does one long contract become permanent by itself?** The spec says that permanence begins when
   either limit is exceeded, so here it does. Dutch law (7:668a BW) spares a lone contract, and one
   extension of up to three months after it. Those two cases aren't built in.
4. **Is a training post a gap?** The office chooses for each exception: `outside` treats its time
   as a gap, and `pause` holds the chain together and stops its clock.
5. **Does succession go both ways?** Here it doesn't, unless the policy lists both. So two
   municipalities that hire from one agency don't share their chains.

## Rules that must always hold

1. A gap resets a chain only when it's longer than the break. A gap of exactly the break doesn't.
2. No day is counted twice, however contracts overlap.
3. A worker becomes permanent on the first day that either limit is exceeded, and no sooner.
4. Later temporary paperwork never undoes or delays permanence while that employment continues.
5. The longest renewal that we report stays temporary, and one more day wouldn't.
6. A post under an exception never counts as a contract.
7. Notice that's given by the deadline that we report leaves the whole notice period. If a contract
   is too short for that, notice is due on its first day.
