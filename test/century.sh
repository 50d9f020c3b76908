#!/bin/sh
# Replays a century of daily readings from 20 sources into 50 zones, with a drought every year.
set -eu
. "$(dirname "$0")/helpers.sh"

# Every July is dry. The council declares warning then, and takes until October to lift it.
plan > plan.json
days_from 1927 > days
readings '-07-' "$at_warning" < days > daily
{
  grep -- '-07-05$' days | in_every_zone declare warning
  grep -- '-07-06$' days | in_every_zone notice warning
  grep -- '-09-01$' days | in_every_zone declare watch
  grep -- '-10-05$' days | in_every_zone declare normal
} > council

# In September, all 50 zones are at watch, whose 30 days of recovery follow its declaration on the 1st.
"$PROGRAM" status plan.json daily council --on 2026-09-15 > out
expect_count 50 '^  lawns  BANNED$' out
expect_count 50 '^  pools  allowed$' out
expect_count 50 '^  earliest  2026-10-01$' out

# The first step of easing is recommended 30 days after July, in each of 50 zones and 100 years.
"$PROGRAM" history plan.json daily council --through 2026-12-31 > out
expect_count $((50 * 100)) '-08-30  *watch  *watch  *warning  *warning$' out

# The rest have readings missing. Each run takes under a second, and would take far longer if every gap
# replayed the zone, or every day looked back over its whole recovery period.
grep '[13579]$' days | readings '-07-' "$at_warning" > odd_days
ulimit -t 20  # seconds of processor time for each process

# With no allowance, each even day is a gap at each of z0's 3 sources, in each of 100 years. February
# has 14 even days, and the other 11 months have 15. August 2's gaps lose August 1's day of recovery.
"$PROGRAM" gaps plan.json odd_days council --zone z0 --through 2026-12-31 > out
expect_count $((3 * 100 * (14 + 11 * 15))) '^  s[017] ' out
expect_count $((3 * 100)) '-08-02  1  *1$' out

# With an allowance, the zone eases on the 30th odd day after July, September 27, in each of 100 years.
plan allowance=31 > plan.json
"$PROGRAM" history plan.json odd_days --zone z0 --through 2026-12-31 > out
expect_count 100 '-09-27  *watch  *watch ' out

# A reading a month makes 1,200, and the one on the day of the declaration doesn't count. So a recovery
# period of 1,199 days ends in the last month. That's line 4, after two headings and the declaration.
plan allowance=31 recovery_days=1199 > plan.json
grep -- '-01$' days | readings never "$full" > monthly
echo '1927-01-01 declare z0 warning' >> monthly
"$PROGRAM" history plan.json monthly --zone z0 --through 2026-12-31 > out
[ "$(awk 'END { print NR, $1, $3 }' out)" = '4 2026-12-01 watch' ]
