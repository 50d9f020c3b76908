# The calendar, the plan and the readings that the scripts of long records share. Each of those
# scripts reads this file in, so it has no #! line and isn't run by itself.

# Prints each date from January 1 of the given year through 2026-12-31.
days_from() {
  awk -v first="$1" 'BEGIN {
    split("31 28 31 30 31 30 31 31 30 31 30 31", days_in)
    for (year = first; year <= 2026; year++) {
      is_leap = year % 4 == 0 && (year % 100 != 0 || year % 400 == 0)
      days_in[2] = is_leap ? 29 : 28
      for (month = 1; month <= 12; month++)
        for (day = 1; day <= days_in[month]; day++) printf "%d-%02d-%02d\n", year, month, day
    }
  }'
}

sources=$(seq -f 's%g' 0 19)
zones=$(seq -f 'z%g' 0 49)

# Prints a plan with those 20 sources and 50 zones. Three sources serve each zone, and z0's are s0, s1
# and s7. An argument such as allowance=31 changes one of the settings on the first line.
plan() (
  recovery_days=30 allowance=0 seasons=1
  eval "$*"
  year=$(seasons_of_year "$seasons" | with_commas)
  cat <<PLAN
{
  "trigger_days": 3, "recovery_days": $recovery_days, "notice_days": 2,
  "uses": ["lawns", "pools"],
  "stages": [
    {"name": "watch", "bans": ["lawns"]},
    {"name": "warning", "bans": ["pools"]},
    {"name": "emergency", "bans": []}
  ],
  "sources": {$(each_source_has "[$year]" | with_commas)},
  "gap_days": {$(each_source_has "$allowance" | with_commas)},
  "zones": {$(sources_of_zones | with_commas)}
}
PLAN
)

# Prints a season for each of the year's first so many days. The thresholds start at 60, 45 and 30, and
# rise by 0.05 a day until midyear, and then fall again.
seasons_of_year() {
  days_from 2026 | awk -v count="$1" 'NR <= count {
    rise = (NR <= 183 ? NR - 1 : 365 - NR) * 0.05
    printf "{\"from\": \"%s\", ", substr($1, 6)
    printf "\"below\": {\"watch\": %s, \"warning\": %s, \"emergency\": %s}}\n", 60 + rise, 45 + rise, 30 + rise
  }'
}

each_source_has() {
  for source in $sources; do printf '"%s": %s\n' "$source" "$1"; done
}

sources_of_zones() {
  for zone in $zones; do
    n=${zone#z}
    printf '"%s": ["s%d", "s%d", "s%d"]\n' "$zone" $((n % 20)) $(((n + 1) % 20)) $(((n + 7) % 20))
  done
}

with_commas() { paste -s -d , -; }

# Storage that's clear of every stage, and that calls for each of these two, in any season.
full=80 at_warning=40 at_emergency=20

# Takes dates, and prints a reading of every source on each. The storage is $2 on a date that matches
# the pattern $1, and otherwise full.
readings() {
  awk -v dry="$1" -v low="$2" -v full="$full" '{
    storage = $1 ~ dry ? low : full
    for (s = 0; s < 20; s++) print $1, "reading", "s" s, storage
  }'
}

# Takes dates, and prints an event for every zone on each, as in `in_every_zone declare warning`.
in_every_zone() {
  awk -v kind="$1" -v stage="$2" '{ for (z = 0; z < 50; z++) print $1, kind, "z" z, stage }'
}

# Takes lines, and prints the first and then one in every so many.
one_in() { awk -v step="$1" '(NR - 1) % step == 0'; }

# Fails unless just $1 lines of the file $3 match the pattern $2.
expect_count() {
  found=$(grep -c -- "$2" "$3" || true)
  [ "$found" = "$1" ] || { echo "expected $1 lines of $3 to match '$2', but found $found"; exit 1; }
}
