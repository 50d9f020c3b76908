#!/bin/sh
# Replays long records of declarations and notices. Each run takes under a second, and would take far
# longer if every notice, or every day of the history, searched the whole record.
set -eu
. "$(dirname "$0")/helpers.sh"
ulimit -t 10  # seconds of processor time for each process

plan > plan.json

# Every zone's stage is renewed and announced each week, for a century. Renewals change nothing, so each
# of the 50 zones has just 2 changes: its first declaration, and the end of that notice on January 3.
days_from 1927 | one_in 7 > weeks
in_every_zone declare warning < weeks > events
in_every_zone notice warning < weeks >> events
"$PROGRAM" history plan.json events --through 2026-12-31 > out
expect_count 50 '^  1927-01-03  *normal  *warning  *warning  *warning$' out
expect_count $((50 * 2)) '^  [0-9]' out

# One zone's council acts every day for four centuries. Whatever it does, and in whatever order the
# lines come, the history ends the same and as quickly. Each pattern has the stages that are declared
# on odd and even days, the stage that's announced, and the last declared and enforceable stages. The
# last day is the 146,097th, so it's odd.
days_from 1627 > days
while read -r odd even announced ending; do
  awk -v odd="$odd" -v even="$even" -v announced="$announced" '{
    printf "%s declare z0 %s\n%s notice z0 %s\n", $1, NR % 2 ? odd : even, $1, announced
  }' days > forward
  sort -r forward > backward
  for events in forward backward; do
    "$PROGRAM" history plan.json "$events" --zone z0 --through 2026-12-31 > "$events.out"
    [ "$(awk 'END { print $4, $5 }' "$events.out")" = "$ending" ]
  done
  cmp forward.out backward.out
done <<'PATTERNS'
warning warning warning  warning warning
warning warning watch    warning watch
warning watch   watch    warning watch
warning normal  normal   warning normal
PATTERNS
