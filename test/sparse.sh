#!/bin/sh
# Every report should be about as quick when days go unread as it is with daily readings. The record is
# a century of 20 sources, each with 365 seasons and an allowance of 31 days, that serve 50 zones.
set -eu
. "$(dirname "$0")/helpers.sh"

plan seasons=365 allowance=31 > plan.json
days_from 1927 > days

# Prints a reading of each source every $1 days. There's an emergency on the dates that match $2.
read_every() { one_in "$1" < days | readings "$2" "$at_emergency"; }
each_july='-07-'
each_tenth_july='0-07-'

# Prints the most processor time that a report may take: twice its time with daily readings, and about
# a second more.
limit_for() (
  "$PROGRAM" "$@" 2026-12-31 plan.json daily > out
  times > used
  awk -F '[ms ]+' 'NR == 2 { print int(2 * (60 * $1 + $2 + 60 * $3 + $4) + 1.5) }' used
)

read_every 1 "$each_tenth_july" > daily
status_limit=$(limit_for status --on)
history_limit=$(limit_for history --through)
gaps_limit=$(limit_for gaps --through)

# Runs a command on the events within its limit, and saves the report under the command's name.
report() {
  (ulimit -t "$1"; "$PROGRAM" "$2" "$3" 2026-12-31 plan.json events > "$2") ||
    { echo "$2 failed, or took more than $1 s"; exit 1; }
}

all_reports() {
  report "$status_limit" status --on
  report "$history_limit" history --through
  report "$gaps_limit" gaps --through
  expect_count 50 '^  no long gaps$' gaps  # one for each zone
}

# With no drought, every trigger is clear for all of the 5,218 weeks that start in the century. Each of
# the 50 zones shows 3 sources, with a trigger for each of 3 stages.
read_every 7 never > events
all_reports
expect_count $((50 * 3 * 3)) 'clear 5,218 days, paused$' status

# Each of the 50 zones has 10 droughts, with 4 changes for each: it tightens once, and eases three times.
read_every 7 "$each_tenth_july" > events
all_reports
expect_count $((50 * 10 * 4)) '^  [0-9]' history

# The length of the gaps makes no difference either, from one day to the whole allowance. Nor does a count
# of recovery days that has to be kept all century: that of a stage that the council never lifts, and
# then also that of a drought every year.
for step in 2 7 32; do
  for dry in never "$each_july"; do
    echo "a reading every $step days, and dry on the dates: $dry"
    read_every "$step" "$dry" > events
    echo 1927-01-01 | in_every_zone declare emergency >> events
    all_reports
    expect_count 50 '^Easing from emergency to warning$' status  # one for each zone
  done
done
