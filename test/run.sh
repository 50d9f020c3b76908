#!/bin/sh
# Runs the built program, $PROGRAM, on real files and the real clock.
set -eu

expect_line() {
  grep -qxF -- "$1" out || { echo "expected '$1', but got: $(cat out)"; exit 1; }
}

cat > plan.json <<'PLAN'
{
  "trigger_days": 1, "recovery_days": 2, "notice_days": 0,
  "uses": ["lawns"],
  "stages": [{"name": "watch", "bans": ["lawns"]}],
  "sources": {"lake": [{"from": "01-01", "below": {"watch": 50}}]},
  "zones": {"town": ["lake"]}
}
PLAN

# These lines end as they do on Windows, and the last has no ending.
printf '2020-06-01 reading lake 49\r\n2020-06-01 declare town watch\r\n2020-06-02 notice town watch' > events

"$PROGRAM" status plan.json events --on 2020-06-01 > out
expect_line '  lawns  allowed for now: its ban is declared, but not announced'
"$PROGRAM" status plan.json events --on 2020-06-02 > out
expect_line '  lawns  BANNED'

# Today is the local date. These two time zones never have the same one.
for zone in EAST-14 WEST+12; do
  before=$(TZ=$zone date +%F)
  TZ=$zone "$PROGRAM" status plan.json events > out
  grep -qxF "Zone town on $before" out || expect_line "Zone town on $(TZ=$zone date +%F)"
done

# An unknown time zone is refused, since a guess could give the wrong day's bans.
code=0
TZ=Nowhere/Land "$PROGRAM" status plan.json events > out 2>&1 || code=$?
[ "$code" = 2 ]
expect_line 'drought: the time zone is unknown, so give the date as an option'

# A report that can't be written mustn't look like a success. Here standard output is closed.
for command in status history gaps; do
  code=0
  "$PROGRAM" "$command" plan.json events 2> out >&- || code=$?
  [ "$code" = 3 ]
  expect_line 'drought: the output is incomplete: "standard output": the system reported an error'
done

# And here the disk is full, on a system that has a device for that.
if [ -c /dev/full ]; then
  code=0
  "$PROGRAM" status plan.json events 2> out > /dev/full || code=$?
  [ "$code" = 3 ]
  expect_line 'drought: the output is incomplete: "standard output": the disk is full'
fi
