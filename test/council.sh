#!/bin/sh
# Replays long records of a council's decisions. Each run takes under a second, and would take far
# longer if every notice, or every day of the history, searched the whole record.
set -eu
ulimit -t 10  # seconds of processor time for each process

awk 'BEGIN {
  printf "{\"trigger_days\": 3, \"recovery_days\": 30, \"notice_days\": 2, \"uses\": [\"lawns\", \"pools\"],"
  printf "\"stages\": [{\"name\": \"watch\", \"bans\": [\"lawns\"]}, {\"name\": \"warning\", \"bans\": [\"pools\"]}],"
  printf "\"sources\": {\"lake\": [{\"from\": \"01-01\", \"below\": {\"watch\": 60, \"warning\": 40}}]},"
  printf "\"zones\": {"
  for (z = 0; z < 50; z++) printf "%s\"z%d\": [\"lake\"]", z ? "," : "", z
  print "}}"
}' > plan.json

# Prints the first 28 days of each month, from the given year through 2026.
days_from() {
  awk -v first="$1" 'BEGIN {
    for (year = first; year < 2027; year++)
      for (month = 1; month <= 12; month++)
        for (day = 1; day <= 28; day++) printf "%d-%02d-%02d\n", year, month, day
  }'
}

# Every zone's stage is renewed and announced each week, for a century.
days_from 1927 | awk 'NR % 7 == 1 {
  for (z = 0; z < 50; z++) printf "%s declare z%d warning\n%s notice z%d warning\n", $1, z, $1, z
}' > events
"$PROGRAM" history plan.json events --through 2026-12-31 > out
[ "$(grep -c '^  1927-01-03  *normal  *warning  *warning  *warning$' out)" = 50 ]
[ "$(grep -c '^  [0-9]' out)" = 100 ]

# One zone's council acts every day for four centuries. Whatever it does, and in whatever order the
# lines come, the history ends the same and as quickly. Each pattern has the stages that are
# declared by turns, the stage that's announced, and the last declared and enforceable stages.
days_from 1627 > days
while read -r odd even announced ending; do
  awk -v odd="$odd" -v even="$even" -v announced="$announced" '{
    printf "%s declare z0 %s\n%s notice z0 %s\n", $1, NR % 2 ? odd : even, $1, announced
  }' days > forward
  sort -r forward > backward
  for events in forward backward; do
    "$PROGRAM" history plan.json "$events" --zone z0 --through 2026-12-31 > "$events.out"
    [ "$(awk 'END { print $4, $5 }' "$events.out")" = "$ending" ]
  done
  cmp forward.out backward.out
done <<'PATTERNS'
warning warning warning  warning warning
warning warning watch    warning watch
watch   warning watch    warning watch
normal  warning normal   warning normal
PATTERNS
