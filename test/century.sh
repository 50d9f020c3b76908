#!/bin/sh
# Replays a century of daily readings from 20 sources into 50 zones, with a drought every year.
set -eu

awk 'BEGIN {
  printf "{\"trigger_days\": 3, \"recovery_days\": 30, \"notice_days\": 2, \"uses\": [\"lawns\", \"pools\"],"
  printf "\"stages\": [{\"name\": \"watch\", \"bans\": [\"lawns\"]}, {\"name\": \"warning\", \"bans\": [\"pools\"]}],"
  printf "\"sources\": {"
  for (s = 0; s < 20; s++)
    printf "%s\"s%d\": [{\"from\": \"01-01\", \"below\": {\"watch\": 60, \"warning\": 40}}]", s ? "," : "", s
  printf "}, \"zones\": {"
  for (z = 0; z < 50; z++)
    printf "%s\"z%d\": [\"s%d\", \"s%d\", \"s%d\"]", z ? "," : "", z, z % 20, (z + 1) % 20, (z + 7) % 20
  print "}}"
}' > plan.json

awk 'BEGIN {
  split("31 28 31 30 31 30 31 31 30 31 30 31", days)
  for (year = 1927; year < 2027; year++) {
    days[2] = year % 4 ? 28 : 29
    for (month = 1; month <= 12; month++)
      for (day = 1; day <= days[month]; day++)
        for (s = 0; s < 20; s++)
          printf "%d-%02d-%02d reading s%d %d\n", year, month, day, s, month == 7 ? 30 : 80
    for (z = 0; z < 50; z++) {
      printf "%d-07-05 declare z%d warning\n%d-07-06 notice z%d warning\n", year, z, year, z
      printf "%d-09-01 declare z%d watch\n%d-10-05 declare z%d normal\n", year, z, year, z
    }
  }
}' > events

"$PROGRAM" status plan.json events --on 2026-09-15 > out
[ "$(grep -c '^  lawns  BANNED$' out)" = 50 ]
[ "$(grep -c '^  pools  allowed$' out)" = 50 ]
[ "$(grep -c '^  earliest  2026-10-01$' out)" = 50 ]

# Each zone's first step of easing is recommended 30 days after July, in every year.
"$PROGRAM" history plan.json events --through 2026-12-31 > out
[ "$(grep -c -- '-08-30  *watch  *watch  *warning  *warning$' out)" = 5000 ]

# The same century with only the odd days of each month read. With no allowance, each even day is a
# gap. Each run takes under a second, and would take far longer if every gap replayed the zone, or
# every day looked back over its whole recovery period.
awk '$2 != "reading" || substr($1, 9) % 2' events > patchy
ulimit -t 20  # seconds of processor time for each process
"$PROGRAM" gaps plan.json patchy --zone z0 --through 2026-12-31 > out
[ "$(grep -c '^  s[017] ' out)" = $((100 * 179 * 3)) ]
[ "$(grep -c -- '-08-02  1  *1$' out)" = 300 ]

# With an allowance, the 30th odd day after July is September 27.
sed 's/"zones"/"gap_days": {"s0": 31, "s1": 31, "s7": 31}, "zones"/' plan.json > allowed.json
grep ' reading ' patchy > readings
"$PROGRAM" history allowed.json readings --zone z0 --through 2026-12-31 > out
[ "$(grep -c -- '-09-27  *watch  *watch ' out)" = 100 ]

# One reading a month completes a recovery period of 1,199 days in the century's last month.
sed 's/"recovery_days": 30/"recovery_days": 1199/' allowed.json > slow.json
awk 'substr($1, 9) == "01" { print $1, $2, $3, 80 }' readings > monthly
echo '1927-01-01 declare z0 warning' >> monthly
"$PROGRAM" history slow.json monthly --zone z0 --through 2026-12-31 > out
[ "$(awk 'END { print NR, $1, $3 }' out)" = '4 2026-12-01 watch' ]
