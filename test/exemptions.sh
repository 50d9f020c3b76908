#!/bin/sh
# Replays long records of exemptions and shortenings. Each run takes under a second, and would take
# far longer if every shortening were compared with every exemption.
set -eu
. "$(dirname "$0")/helpers.sh"
ulimit -t 10  # seconds of processor time for each process

expect_lawns() {
  "$PROGRAM" status plan.json bans events --on "$1" --holder "$2" > out
  grep -qxF "  lawns  $3" out || { echo "expected '$3', but got: $(cat out)"; exit 1; }
}

cat > plan.json <<'PLAN'
{
  "trigger_days": 1, "recovery_days": 2, "notice_days": 0,
  "uses": ["lawns"],
  "stages": [{"name": "watch", "bans": ["lawns"]}],
  "sources": {"lake": [{"from": "01-01", "below": {"watch": 50}}]},
  "zones": {"town": ["lake"]}
}
PLAN
printf '1627-01-01 declare town watch\n1627-01-01 notice town watch\n' > bans

# Each of 200,000 holders has an exemption cut short.
awk 'BEGIN {
  for (h = 0; h < 200000; h++) {
    printf "2027-06-10 exempt town lawns through 2027-07-31 for h%d\n", h
    printf "2027-06-20 shorten town lawns through 2027-06-%d for h%d\n", 20 + h % 10, h
  }
}' > events
expect_lawns 2027-06-25 h199995 'allowed by an exemption through 2027-06-25'
expect_lawns 2027-06-25 h199994 'BANNED'

# For four centuries, one holder gets an open-ended exemption every day, and it's cut to the end of
# that year. The order of the lines makes no difference.
days_from 1627 | awk '{
  print $1, "exempt town lawns through 9999-12-31 for club"
  print $1, "shorten town lawns through", substr($1, 1, 4) "-12-31 for club"
}' > forward
for order in cat 'sort -r'; do
  $order forward > events
  expect_lawns 2026-12-31 club 'allowed by an exemption through 2026-12-31'
  expect_lawns 2027-01-01 club 'BANNED'
done
