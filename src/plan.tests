import time
import ./samples { invisible_chars }

const demo: [u8] = embed "../demo/plan.json"

// Returns why the demo's plan is refused once one piece of it is replaced.
fn refusal(original: Str, replacement: Str) -> Text {
  _ = Plan.from_json(demo.replace(original, replacement)) catch e { return e.reason }
  "accepted"
}

test "a plan is read" {
  plan = Plan.from_json(demo)
  expect plan.periods == Periods { trigger_days: 2, recovery_days: 7, notice_days: 2 }
  expect plan.stages == ["normal", "watch", "warning", "emergency"]
  expect plan.uses.map(use => use.banned_from) == [none, 1, 1, 2, 2, 3]
  expect plan.zones["north"] == ["highland", "millbrook"]
  expect plan.sources["highland"].on(time.Date { year: 2027, month: 1, day: 7 }).thresholds
    == [60, 45, 30]
}

test "a use that two stages ban is banned from the milder" {
  plan = Plan.from_json(demo.replace(`["gardens"]`, `["gardens", "lawns"]`))
  expect plan.uses[1] == Use { name: "lawns", banned_from: 1 }
}

test refusal {
  `"name": "watch"`, `"name": "normal"`  => "stages: normal is built in, and can't be listed"
  `"name": "watch"`, `"name": "warning"` => "stages: warning is listed twice"
  `"drinking"`, `"hot tubs"`             => `uses: "hot tubs" isn't a single word`
  `"drinking"`, `""`                     => `uses: "" isn't a single word`
  `"highland"`, `"high land"`            => `sources: "high land" isn't a single word`
  `"harbor"`, `"old harbor"`             => `zones: "old harbor" isn't a single word`
  `["gardens"]`, `["garden"]`            => "stage emergency: garden isn't one of the uses"
  `["millbrook"]`, `[]`                  => "zone harbor: the list is empty"
  `["millbrook"]`, `["lake"]`            => "zone harbor: lake isn't one of the sources"
  `"10-01"`, `"04-01"`                   => "source highland: needs at least one season, and no two may start on the same day"
  `"watch": 50, `, ""                    => "source millbrook, season 01-01: watch has no threshold"
  `"watch": 50`, `"wtach": 50`           => "source millbrook, season 01-01: wtach isn't one of the listed stages"
  `37.5`, `50.001`                       => "source millbrook, season 01-01: the threshold for warning is above that of a milder stage"
  `25`, `37.501`                         => "source millbrook, season 01-01: the threshold for emergency is above that of a milder stage"
  `37.5`, `50`                           => "accepted"
  `"notice_days": 2`, `"notice_days": 0` => "accepted"
}

test "no stage, use, source or zone has an invisible character in its name" {
  name = each("warning", "gardens", "millbrook", "harbor")
  for char in invisible_chars() {
    expect refusal(name, "{name}{char}").ends_with("isn't a single word")
  }
}

test "a value that's out of range, or a misspelled field, is named" {
  expect refusal(`"recovery_days": 7`, `"recovery_days": 0`).contains("recovery_days")
  expect refusal(`"trigger_days": 2`, `"trigger_days": 0`).contains("trigger_days")
  expect refusal(`"notice_days": 2`, `"notice_days": -1`).contains("notice_days")
  expect refusal(`"notice_days": 2`, `"notice_days": 2, "notice_dyas": 3`).contains("notice_dyas")
  expect refusal(`"emergency": 25`, `"emergency": -1`).contains("emergency")
  expect refusal(`"10-01"`, `"10-32"`).contains("must be a month and a day")
  expect refusal(`"harbor"`, `"north"`).contains("north")
}

test "a source has the allowance that's listed for it, or else 0" {
  days = each(0, 1, 31)
  plan =
    Plan.from_json(demo.replace(`"zones"`, `"gap_days": {"highland": ` + "{days}" + `}, "zones"`))
  expect plan.allowance("highland") == days and plan.allowance("millbrook") == 0
  expect Plan.from_json(demo).allowance("highland") == 0
}

fn gap_days_refusal(value: Str) -> Text { refusal(`"zones"`, "\"gap_days\": {value}, \"zones\"") }

test "an allowance has to be a whole number from 0 to 31, for one of the sources" {
  expect gap_days_refusal(`{}`) == "accepted"
  expect gap_days_refusal(`{"laek": 0}`) == "gap_days: laek isn't one of the sources"
  for days in ["-1", "32", "1.5", `"2"`, "null", "true"] {
    expect gap_days_refusal(`{"highland": ` + days + `}`).contains("gap_days")
  }

  for value in ["2", "null", "[]", `{"highland": 1, "highland": 2}`] {
    expect gap_days_refusal(value).contains("gap_days")
  }
}
