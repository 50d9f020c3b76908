// The plans and events that the command's tests run on.
import time
import ../main { Files }

// The plan and the dry June in demo/.
pub const demo_plan: Str = embed "../../demo/plan.json"
pub const demo_readings: Str = embed "../../demo/readings.txt"
pub const demo_council: Str = embed "../../demo/council.txt"

pub const demo: Files = [
  ("plan", demo_plan),
  ("readings", demo_readings),
  ("council", demo_council),
]

pub const demo_status = "status plan readings council"

pub fn record(take plan: Text, take events: Text) -> Files { [("plan", plan), ("events", events)] }

// A plan with three stages and no allowances. The arguments are its sources and zones, as JSON.
pub fn town_plan(sources: Str = lake_source, zones: Str = `"town": ["lake"]`) -> Text {
  """
    \{"trigger_days": 2, "recovery_days": 3, "notice_days": 2,
     "uses": ["taps", "lawns", "pools", "gardens"],
     "stages": [\{"name": "watch", "bans": ["lawns"]}, \{"name": "warning", "bans": ["pools"]},
                \{"name": "emergency", "bans": ["gardens"]}],
     "sources": \{{sources}}, "zones": \{{zones}}}
    """
}

pub const lake_source =
  `"lake": [{"from": "01-01", "below": {"watch": 60, "warning": 45, "emergency": 30}}]`

// The lake may go unread for 2 days and the well for 3. The lake has a stricter season from July 1.
pub const gap_plan = """
  \{"trigger_days": 1, "recovery_days": 3, "notice_days": 1, "gap_days": \{"lake": 2, "well": 3},
   "uses": ["lawns", "pools"],
   "stages": [\{"name": "watch", "bans": ["lawns"]}, \{"name": "warning", "bans": ["pools"]}],
   "sources": \{
     "lake": [\{"from": "01-01", "below": \{"watch": 60, "warning": 40}},
              \{"from": "07-01", "below": \{"watch": 70, "warning": 50}}],
     "well": [\{"from": "01-01", "below": \{"watch": 30, "warning": 20}}]},
   "zones": \{"town": ["lake", "well"], "farms": ["well"]}}
  """

// Each source has a word for each day, from that day of June on. A dash is a missing reading.
pub fn readings_from(june: time.Day, lake: Str, well: Str) -> Text {
  first_day = time.Date { year: 2027, month: 6, day: june }.day_number()
  var lines = ""
  for (source, words) in [("lake", lake), ("well", well)] {
    for index, storage in words.words().list() {
      date = time.Date.from_day_number(first_day + index)
      if storage != "-" { lines.add("{date} reading {source} {storage}\n") }
    }
  }

  lines
}

pub fn patchy_lake() -> Text {
  readings_from(2, "35 45 45 - - - - 45 - - -", "50 50 50 - - 50 50 50 50 50 50")
}

pub const two_zone_plan = """
  \{"trigger_days": 1, "recovery_days": 3, "notice_days": 2, "uses": ["lawns", "pools"],
   "stages": [\{"name": "watch", "bans": ["lawns", "pools"]}],
   "sources": \{"lake": [\{"from": "01-01", "below": \{"watch": 50}}]},
   "zones": \{"north": ["lake"], "south": ["lake"]}}
  """

// Both uses are banned in both zones from June 3. The given lines start at line 6.
pub fn ban_record(lines: [Str]) -> Files {
  bans: [Str] = [
    "2027-06-01 reading lake 40",
    "2027-06-01 declare north watch",
    "2027-06-01 notice north watch",
    "2027-06-01 declare south watch",
    "2027-06-01 notice south watch",
  ]
  record(two_zone_plan, (bans + lines).join("\n"))
}

pub const unnamed = " (not yet named in any exemption in this zone)"

// What `status` prints for one zone of a `ban_record`. `note` follows the holder in the heading.
pub fn ban_page(
  june: time.Day,
  zone: Str = "north",
  holder: Str = "club",
  note: Str = "",
  lawns: Str = "BANNED",
  pools: Str = "BANNED",
) -> Text {
  """
    Zone {zone} on 2027-06-{june}
      recommended  watch
      declared     watch
      enforceable  watch

    Uses for {holder}{note}
      lawns  {lawns}
      pools  {pools}

    Triggers
      lake not read since 2027-06-01, at 40  watch below 50  held 1 day

    Easing from watch to normal
      recovery  0 of 3 days
      earliest  2027-06-{june + 3}
      needs     lake read daily at 50 or more from 2027-06-{june + 1}

    """
}

pub fn through(month_day: Str) -> Text { "allowed by an exemption through 2027-{month_day}" }

pub const club_status = "status plan events --holder club"
pub const club_lawns = "2027-06-10 exempt north lawns through 2027-07-31 for club"
pub const club_shortening = "2027-06-20 shorten north lawns through 2027-06-25 for club"
