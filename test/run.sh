#!/bin/sh
# Runs the built program, $PROGRAM, on a large office and on one very long career.
set -eu

cat > policy.json <<'END'
{
  "limits": { "contracts": 3, "duration": "36 months", "gaps_count": true },
  "break": "6 months",
  "notice": { "period": "1 month", "min_contract": "6 months" },
  "employers": { "Delft": { "succeeds": ["Flexwerk"] }, "Flexwerk": {} }
}
END

awk 'BEGIN {
  print "person,id,kind,employer,start,end,exception"
  for (year = 2015; year < 2025; year++)
    for (person = 0; person < 10000; person++)
      printf "p%d,%d,contract,%s,%d-01-01,%d-11-30,\n",
        person, year, year < 2017 ? "Flexwerk" : "Delft", year, year
  for (person = 0; person < 10000; person += 2)
    printf "p%d,2017,notice,Delft,,2017-10-01,\n", person
  for (shift = 0; shift < 2000; shift++) {
    date = sprintf("%d-%02d-%02d", 2015 + int(shift / 240), int(shift / 20) % 12 + 1, shift % 20 + 1)
    printf "daily,%d,placement,Flexwerk,%s,%s,\n", shift, date, date
  }
}' > staff.csv

"$PROGRAM" report policy.json staff.csv --on 2024-01-01 > out
test "$(grep -c 'at Delft: permanent since 2018-01-01$' out)" = 10000
grep -qx 'daily at Flexwerk: permanent since 2015-01-04' out

"$PROGRAM" due policy.json staff.csv --on 2017-11-15 > out
test "$(grep -c '^2017-10-31 p[0-9]*[13579] at Delft: notice for 2017 is overdue$' out)" = 5000
test "$(grep -c '^2018-01-01 .* turns permanent, by the number of contracts$' out)" = 10000
test "$(wc -l < out)" -eq 15001

# With 30 and 31 October closed for a century, that Tuesday's deadlines go back to the Friday.
holidays=$(awk 'BEGIN {
  for (year = 2000; year < 2100; year++) printf "\"%d-10-30\", \"%d-10-31\",", year, year
}')
closed="\"closed_weekends\": true, \"holidays\": [${holidays%,}]"
sed "s/\"min_contract\"/$closed, &/" policy.json > closed.json
"$PROGRAM" due closed.json staff.csv --on 2017-11-15 > moved
sed 's/^2017-10-31 /2017-10-27 /' out | cmp - moved

code=0
"$PROGRAM" report policy.json missing.csv > out 2> err || code=$?
test "$code" = 2
test ! -s out
grep -q 'no such file or folder' err

code=0
"$PROGRAM" report policy.json staff.csv --person p0 > /dev/full 2> err || code=$?
test "$code" = 3
grep -q 'the output is incomplete' err

# The report is far larger than a pipe holds, so the reader leaves before it's all written.
{ "$PROGRAM" report policy.json staff.csv || echo "$?" > code; } | true
test "$(cat code)" = 141
