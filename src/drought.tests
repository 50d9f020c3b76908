import time
import ./zones { SourceStatus, Status, Trigger }

const demo_plan: [u8] = embed "../demo/plan.json"

fn june(day: time.Day) -> time.Date { time.Date { year: 2027, month: 6, day } }

fn replay_lines(lines: [Str]) -> Map<Text, Zone> {
  replay(Plan.from_json(demo_plan), lines.filter_map(line => events.parse_line(line)))
}

const dry_june: [Str; 6] = [
  "2027-06-01 reading highland 54",
  "2027-06-02 reading highland 53.5",
  "2027-06-02 reading millbrook 80",
  "2027-06-03 declare north watch",
  "2027-06-03 notice north watch",
  "2027-06-04 exempt north lawns through 2027-06-09 for club",
]

test "the recommended, declared and enforceable stages are separate, in any order of events" {
  zones = replay_lines(if each(false, true) { dry_june.reversed() } else { copy dry_june[..] })
  north = zones["north"]
  expect north.status(june(1)) == Status { storage: 0, recommended: 0, declared: 0, enforceable: 0 }
  expect north.status(june(2)) == Status { storage: 2, recommended: 2, declared: 0, enforceable: 0 }
  expect north.status(june(4)) == Status { storage: 2, recommended: 2, declared: 1, enforceable: 0 }
  expect north.status(june(5)) == Status { storage: 2, recommended: 2, declared: 1, enforceable: 1 }
  expect zones["harbor"].status(june(5))
    == Status { storage: 0, recommended: 0, declared: 0, enforceable: 0 }
}

test "bans and exemptions stay in their own zone" {
  harbor_too: [Str] = ["2027-06-05 declare harbor watch", "2027-06-05 notice harbor watch"]
  zones = replay_lines(dry_june[..] + harbor_too)
  lawns = Plan.from_json(demo_plan).uses[1]
  expect zones["north"].rule_on(lawns, none, june(5)) == :banned
  expect zones["harbor"].rule_on(lawns, none, june(4)) == :allowed
  expect zones["north"].rule_on(lawns, "club", june(8)) == :exempt(june(9))
  expect zones["harbor"].rule_on(lawns, "club", june(8)) == :banned
}

test "a zone says how long each trigger has held or been clear" {
  expect replay_lines(dry_june)["north"].sources(june(2))[0] == SourceStatus {
    source: "highland",
    latest: (june(2), 53.5),
    triggers: [
      Trigger { stage: 1, threshold: 70, held_days: 2, clear_days: 0 },
      Trigger { stage: 2, threshold: 55, held_days: 2, clear_days: 0 },
      Trigger { stage: 3, threshold: 35, held_days: 0, clear_days: 2 },
    ],
  }
}

fn refusal(line: Str) -> Text {
  _ = replay_lines(["2027-06-03 declare north watch", line]) catch RefusedEvent(e) {
    return "{e.index}: {e.reason}"
  }

  "accepted"
}

test refusal {
  "2027-06-03 reading lake 5"                        => "1: the plan has no source named lake"
  "2027-06-03 declare south watch"                   => "1: the plan has no zone named south"
  "2027-06-03 notice north severe"                   => "1: the plan has no stage named severe"
  "2027-06-03 exempt north ponds through 2027-06-03" => "1: the plan has no use named ponds"
  "2027-06-03 exempt north lawns through 2027-06-02" => "1: the exemption ends before it starts"
  "2027-06-03 exempt north lawns through 2027-06-03" => "accepted"
  "2027-06-02 notice north watch"                    => "1: watch isn't declared on the date of this notice"
  "2027-06-02 notice north normal"                   => "accepted"
}

// The club's lawns are exempt in the north from June 4 through June 9.
fn shortening(day: time.Day, rest: Str) -> Text {
  line = "{june(day)} shorten {rest}"
  _ = replay_lines([line[..]] + dry_june[..]) catch RefusedEvent(e) {
    return "{e.index}: {e.reason}"
  }

  "accepted"
}

test shortening {
  5, "north lawns through 2027-06-05 for club" => "accepted"
  5, "north lawns through 2027-06-30 for club" => "accepted"
  5, "north lawns through 2027-06-04 for club" => "0: the new last day is before the date of this decision"
  5, "south lawns through 2027-06-05 for club" => "0: the plan has no zone named south"
  5, "north ponds through 2027-06-05 for club" => "0: the plan has no use named ponds"
}

const stray = "0: no exemption with this zone, use and holder includes this date"

test "a shortening needs an exemption with its zone, use and holder, that includes its date" {
  expect shortening(each(4, 9), "north lawns through 2027-06-30 for club") == "accepted"
  expect shortening(each(3, 10), "north lawns through 2027-06-30 for club") == stray
  expect shortening(5, "harbor lawns through 2027-06-30 for club") == stray
  expect shortening(5, "north pools through 2027-06-30 for club") == stray
  expect shortening(5, "north lawns through 2027-06-30{each("", " for Club")}") == stray
}

test "of several faults, a stray shortening is reported after most, but before a notice's" {
  faults: [Str] = [
    "2027-06-01 notice north severe",
    "2027-06-02 shorten north lawns through 2027-06-02",
    "2027-06-03 reading lake 5",
  ]
  count = each(1..=3)
  expect replay_lines(faults[..count]) fails RefusedEvent { index, .. } and index == count - 1
}

// Returns the harbor's recommended stage on each of June's first ten days, as a digit. Its source
// is read at each of `storage` in turn.
fn harbor_advice(storage: [Int], declarations: [(time.Day, Str)]) -> Text {
  var lines = List<Text>()
  for index, level in storage { lines.push("{june(index + 1)} reading millbrook {level}") }
  for (day, stage) in declarations { lines.push("{june(day)} declare harbor {stage}") }
  harbor = replay_lines(lines.map(line => line[..]))["harbor"]
  june(1).through(june(10)).map(date => "{harbor.status(date).recommended}").join("")
}

test "the recommendation follows a council that lowers its stage, but not below the storage stage" {
  expect harbor_advice([], [(2, "emergency"), (3, "normal")]) == "0300000000"
  expect harbor_advice([], [(2, "emergency"), (3, "watch")]) == "0311111111"
  expect harbor_advice([30, 30], [(2, "emergency"), (3, "normal")]) == "0322222222"
  expect harbor_advice([90, 0, 0], [(2, "emergency"), (3, "normal")]) == "0333333333"
}

test "neither rain nor the council hurries a zone out of an emergency that storage called for" {
  storage = [0, 0, 90, 90, 90, 90, 90, 90, 90, 90]
  expect harbor_advice(storage, []) == "0333333322"
  expect harbor_advice(storage, [(2, "emergency"), (3, "normal")]) == "0333333322"
}
