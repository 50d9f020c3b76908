#!/bin/sh
# Replays a century of daily readings from 20 sources into 50 zones, with a drought every year.
set -eu

awk 'BEGIN {
  printf "{\"trigger_days\": 3, \"recovery_days\": 30, \"notice_days\": 2, \"uses\": [\"lawns\", \"pools\"],"
  printf "\"stages\": [{\"name\": \"watch\", \"bans\": [\"lawns\"]}, {\"name\": \"warning\", \"bans\": [\"pools\"]}],"
  printf "\"sources\": {"
  for (s = 0; s < 20; s++)
    printf "%s\"s%d\": [{\"from\": \"01-01\", \"below\": {\"watch\": 60, \"warning\": 40}}]", s ? "," : "", s
  printf "}, \"zones\": {"
  for (z = 0; z < 50; z++)
    printf "%s\"z%d\": [\"s%d\", \"s%d\", \"s%d\"]", z ? "," : "", z, z % 20, (z + 1) % 20, (z + 7) % 20
  print "}}"
}' > plan.json

awk 'BEGIN {
  split("31 28 31 30 31 30 31 31 30 31 30 31", days)
  for (year = 1927; year < 2027; year++) {
    days[2] = year % 4 ? 28 : 29
    for (month = 1; month <= 12; month++)
      for (day = 1; day <= days[month]; day++)
        for (s = 0; s < 20; s++)
          printf "%d-%02d-%02d reading s%d %d\n", year, month, day, s, month == 7 ? 30 : 80
    for (z = 0; z < 50; z++) {
      printf "%d-07-05 declare z%d warning\n%d-07-06 notice z%d warning\n", year, z, year, z
      printf "%d-09-01 declare z%d watch\n%d-10-05 declare z%d normal\n", year, z, year, z
    }
  }
}' > events

"$PROGRAM" status plan.json events --on 2026-09-15 > out
[ "$(grep -c '^  lawns  BANNED$' out)" = 50 ]
[ "$(grep -c '^  pools  allowed$' out)" = 50 ]
[ "$(grep -c '^  earliest  2026-10-01$' out)" = 50 ]

# Each zone's first step of easing is recommended 30 days after July, in every year.
"$PROGRAM" history plan.json events --through 2026-12-31 > out
[ "$(grep -c -- '-08-30  *watch  *watch  *warning  *warning$' out)" = 5000 ]
