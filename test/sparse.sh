#!/bin/sh
# Every report should be about as quick when days go unread as it is with daily readings. The record is
# a century of 20 sources, each with 365 seasons and an allowance of 31 days, that serve 50 zones.
set -eu

awk 'BEGIN {
  split("31 28 31 30 31 30 31 31 30 31 30 31", days)
  for (year = 1927; year < 2027; year++) {
    days[2] = year % 4 ? 28 : 29
    for (month = 1; month <= 12; month++)
      for (day = 1; day <= days[month]; day++) printf "%d-%02d-%02d\n", year, month, day
  }
}' > days

awk 'NR <= 365 {
  rise = (NR < 183 ? NR : 365 - NR) / 20
  curve = curve sprintf("%s{\"from\": \"%s\", ", NR == 1 ? "" : ",", substr($1, 6))
  curve = curve sprintf("\"below\": {\"watch\": %s, \"warning\": %s, \"emergency\": %s}}", 60 + rise, 45 + rise, 30 + rise)
}
END {
  printf "{\"trigger_days\": 3, \"recovery_days\": 30, \"notice_days\": 2, \"uses\": [\"lawns\"],"
  printf "\"stages\": [{\"name\": \"watch\", \"bans\": [\"lawns\"]},"
  printf "{\"name\": \"warning\", \"bans\": []}, {\"name\": \"emergency\", \"bans\": []}], \"sources\": {"
  for (s = 0; s < 20; s++) print (s ? "," : "") "\"s" s "\": [" curve "]"
  printf "}, \"gap_days\": {"
  for (s = 0; s < 20; s++) printf "%s\"s%d\": 31", s ? "," : "", s
  printf "}, \"zones\": {"
  for (z = 0; z < 50; z++)
    printf "%s\"z%d\": [\"s%d\", \"s%d\", \"s%d\"]", z ? "," : "", z, z % 20, (z + 1) % 20, (z + 7) % 20
  print "}}"
}' days > plan.json

# Prints a reading of each source every so many days. July is dry in each year that matches the pattern.
readings() {
  awk -v step="$1" -v dry="^$2-07" '(NR - 1) % step == 0 {
    storage = $1 ~ dry ? 20 : 80
    for (s = 0; s < 20; s++) print $1, "reading", "s" s, storage
  }' days
}

# Prints the most processor time that a report may take: twice its time with daily readings, and about
# a second more.
limit_for() (
  "$PROGRAM" "$@" 2026-12-31 plan.json daily > out
  times > used
  awk -F '[ms ]+' 'NR == 2 { print int(2 * (60 * $1 + $2 + 60 * $3 + $4) + 1.5) }' used
)

readings 1 '...0' > daily
status_limit=$(limit_for status --on)
history_limit=$(limit_for history --through)
gaps_limit=$(limit_for gaps --through)

# Runs a command on the events within its limit, and saves the report under the command's name.
report() {
  (ulimit -t "$1"; "$PROGRAM" "$2" "$3" 2026-12-31 plan.json events > "$2") ||
    { echo "$2 failed, or took more than $1 s"; exit 1; }
}

all_reports() {
  report "$status_limit" status --on
  report "$history_limit" history --through
  report "$gaps_limit" gaps --through
  [ "$(grep -c '^  no long gaps$' gaps)" = 50 ]
}

# With no drought, each trigger is clear for every week of the century.
readings 7 never > events
all_reports
[ "$(grep -c 'clear 5,218 days, paused$' status)" = 450 ]

# With one every ten years, each zone tightens once and eases three times for each.
readings 7 '...0' > events
all_reports
[ "$(grep -c '^  [0-9]' history)" = 2000 ]

# The length of the gaps makes no difference either, from one day to the whole allowance. Nor does a count
# of recovery days that has to be kept all century: that of a stage that the council never lifts, and
# then also that of a drought every year.
for step in 2 7 32; do
  for dry in never '....'; do
    echo "a reading every $step days, and dry in the years: $dry"
    readings "$step" "$dry" > events
    awk 'BEGIN { for (z = 0; z < 50; z++) print "1927-01-01 declare z" z, "emergency" }' >> events
    all_reports
    [ "$(grep -c '^Easing from emergency to warning$' status)" = 50 ]
  done
done
