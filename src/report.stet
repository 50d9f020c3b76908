// Words the library's answers for people to read.
import time
import unicode
import ./easing { Easing }
import ./plan { Plan }
import ./rulings { Ruling }
import ./seasons { Storage }
import ./zones { SourceStatus, Status, Trigger, Zone }

pub fn status(plan: Plan, name: Str, zone: Zone, holder: Text?, date: time.Date) -> Text {
  uses: List<List<Text>> =
    plan.uses.map(use => [use.name, ruling_text(zone.rule_on(use, holder, date), date)])
  var sections: List<Text> = [
    section("Zone {name} on {date}", stage_rows(plan, zone.status(date))),
    section(uses_title(zone, holder, date), uses),
    section("Triggers", zone.sources(date).flat_map(source => trigger_rows(plan, source, date))),
  ]

  if zone.easing(date) is some(step) { sections.push(easing_section(plan, step, date)) }
  sections.join("\n")
}

pub fn history(plan: Plan, name: Str, zone: Zone, date: time.Date) -> Text {
  title = "Zone {name} through {date}"
  changes = zone.history(date)
  if changes.is_empty() { return section(title, [["always {plan.stages[0]}"]]) }

  var rows: List<List<Text>> = [["date", "storage", "recommended", "declared", "enforceable"]]
  for change in changes {
    now = change.status
    var row: List<Text> = ["{change.date}"]
    for stage in [now.storage, now.recommended, now.declared, now.enforceable] {
      row.push(plan.stages[stage])
    }

    rows.push(row)
  }

  section(title, rows)
}

pub fn gaps(name: Str, zone: Zone, date: time.Date) -> Text {
  title = "Gaps in zone {name} through {date}"
  found = zone.gaps(date) else return section(title, [["no readings"]])
  if found.is_empty() { return section(title, [["no long gaps"]]) }

  var rows: List<List<Text>> = [["source", "from", "through", "days", "lost"]]
  for gap in found {
    rows.push([gap.source, "{gap.from}", "{gap.through}", "{gap.days}", "{gap.lost}"])
  }

  section(title, rows)
}

fn stage_rows(plan: Plan, status: Status) -> List<List<Text>> {
  var recommended = plan.stages[status.recommended]
  if status.storage != status.recommended {
    recommended.add(" (storage alone calls for {plan.stages[status.storage]})")
  }

  [
    ["recommended", recommended],
    ["declared", plan.stages[status.declared]],
    ["enforceable", plan.stages[status.enforceable]],
  ]
}

fn uses_title(zone: Zone, holder: Text?, date: time.Date) -> Text {
  match holder {
    some(who) if zone.has_named(who, date) => "Uses for {who}"
    some(who) => "Uses for {who} (not yet named in any exemption in this zone)"
    none => "Uses"
  }
}

fn ruling_text(ruling: Ruling, today: time.Date) -> Text {
  match ruling {
    :allowed => "allowed"
    :exempt(through) => "allowed by an exemption through {through}"
    :awaiting_notice => "allowed for now: its ban is declared, but not announced"
    :notice_running(days_left) => "allowed for now: banned from {date_after(today, days_left)}"
    :banned => "BANNED"
  }
}

// The source and its reading are only named in its first row.
fn trigger_rows(plan: Plan, source: SourceStatus, today: time.Date) -> List<List<Text>> {
  reading = match source.latest {
    some((date, storage)) if date == today => "at {amount(storage)}"
    some((date, storage)) => "not read since {date}, at {amount(storage)}"
    none => "never read"
  }

  source.triggers.map(trigger => [
    if trigger.stage == 1 { "{source.source} {reading}" } else { "" },
    "{plan.stages[trigger.stage]} below {amount(trigger.threshold)}",
    trigger_text(trigger),
  ])
}

fn trigger_text(trigger: Trigger) -> Text {
  if trigger.held_days > 0 { return "held {days(trigger.held_days)}" }
  if trigger.clear_days == 0 { return "unknown" }
  "clear {days(trigger.clear_days)}{paused_if(trigger.is_excused)}"
}

fn paused_if(is_paused: Bool) -> Str {
  if is_paused { ", paused" } else { "" }
}

fn easing_section(plan: Plan, step: Easing, today: time.Date) -> Text {
  period = days(step.days_done + step.days_left)
  var rows: List<List<Text>> = [
    ["recovery", "{step.days_done} of {period}{paused_if(step.is_paused())}"],
  ]
  if step.days_left == 0 {
    rows.push(["needs", "only the council's declaration"])
  } else {
    rows.push(["earliest", date_after(today, step.days_left)])
  }

  for index, need in step.needs {
    label = if index == 0 { "needs" } else { "" }
    rows.push([
      label,
      "{need.source} read daily at {amount(need.minimum)} or more from {need.from}",
    ])
  }

  for index, due in step.due {
    label = if index == 0 { "due" } else { "" }
    rows.push([label, "{due.source} by {date_after(today, due.in_days)}"])
  }

  section("Easing from {plan.stages[step.from]} to {plan.stages[step.from - 1]}", rows)
}

fn section(title: Str, rows: [List<Text>]) -> Text {
  var text = "{title}\n"
  for line in unicode.format_table(rows, []).lines() { text.add("  {line}\n") }
  text
}

fn amount(storage: Storage) -> Text { storage.text().without_trailing_zeros() }

fn days(count: Int) -> Text { count.with_noun("day", "days") }

// The calendar ends with the year 9999, and a period may run past that.
fn date_after(today: time.Date, count: Int) -> Text {
  today.plus_days(count).map(date => "{date}") else "{days(count)} after {today}"
}
