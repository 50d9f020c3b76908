// Compares the library with the model over generated droughts.
import random
import ./drought
import ./events { Event }
import ./model { Model, ModelDay, stage_names }
import ./plan { Plan }
import ./seasons { Amount }

type Period = Int where 1 <= it <= 5
data Drought { seed: u32, trigger_days: Period, recovery_days: Period, notice_days: Period }

const source_names: [Str; 2] = ["lake", "river"]

// The days run over a new year, and the season changes on January 10.
fn date_of(day: Int) -> time.Date {
  time.Date { year: 2027, month: 12, day: 10 }.plus_days(day) else panic("it's in the calendar")
}

fn thresholds_of(day: Int) -> [Int; 3] {
  if day < 31 { [6, 4, 2] } else { [7, 4, 3] }
}

fn Drought.model(self) -> Model {
  Model {
    trigger_days: @trigger_days,
    recovery_days: @recovery_days,
    notice_days: @notice_days - 1,
  }
}

fn Drought.plan(self) -> Plan {
  year = `[{"from": "06-01", "below": {"watch": 6, "warning": 4, "emergency": 2}},`
    + ` {"from": "01-10", "below": {"watch": 7, "warning": 4, "emergency": 3}}]`
  stages = stage_names[1..].map(name => "\{\"name\": \"{name}\", \"bans\": [\"{name}\"]}")
  Plan.from_json("""
    \{"trigger_days": {@trigger_days}, "recovery_days": {@recovery_days},
     "notice_days": {@notice_days - 1}, "uses": ["watch", "warning", "emergency"],
     "stages": [{stages.join(", ")}], "sources": \{"lake": {year}, "river": {year}},
     "zones": \{"town": ["lake", "river"]}}
    """)
}

// Storage keeps its level for days on end, or no recovery period would ever finish.
fn Drought.days(self) -> List<ModelDay> {
  var rng = random.new(@seed), days = List<ModelDay>(), levels = [9, 9], declared = 0
  for day in 0..60 {
    var storage = List<Int?>()
    for edit level in levels {
      if rng.below(7) == 0 { level = rng.below(12) }
      storage.push(if rng.below(25) == 0 { none } else { level })
    }

    declaration: Int? = if rng.below(8) == 0 { rng.below(4) } else { none }
    declared = declaration else declared
    notice: Int? = if rng.below(4) == 0 { rng.below(declared + 1) } else { none }
    days.push(ModelDay { storage, thresholds: thresholds_of(day), declaration, notice })
  }

  days
}

// Returns the days' events in a shuffled order.
fn Drought.events(self, days: [ModelDay]) -> List<Event> {
  var all = List<Event>(), rng = random.new(@seed)
  for index, day in days {
    date = date_of(index)
    for source, reading in day.storage {
      if reading is some(n) {
        all.push(Event { date, kind: :reading(source_names[source], Amount(n)) })
      }
    }

    if day.declaration is some(stage) {
      all.push(Event { date, kind: :declaration("town", stage_names[stage]) })
    }

    if day.notice is some(stage) {
      all.push(Event { date, kind: :notice("town", stage_names[stage]) })
    }
  }

  rng.shuffle(edit all)
  all
}

fn Drought.town(self, all: [Event]) -> Zone { drought.replay(@plan(), all)["town"] }

// The model never sees a later day, so this also shows that later events change no answer.
test "every day's answers, and the history, agree with the model" (sample: Drought) {
  days = sample.days()
  town = sample.town(sample.events(days))
  uses = sample.plan().uses
  var expected = sample.model(), changes = List<Change>()
  var yesterday = Status { storage: 0, recommended: 0, declared: 0, enforceable: 0 }
  for index, day in days {
    date = date_of(index)
    expected.live_through(day)
    status = town.status(date)
    expect status == Status {
      storage: expected.storage,
      recommended: expected.recommended(),
      declared: expected.declared,
      enforceable: [1, 2, 3].count(stage => expected.is_enforceable(stage)),
    }

    for stage in 1..=3 {
      expect (town.rule_on(uses[stage - 1], none, date) is :banned)
        == expected.is_enforceable(stage)
      for source, found in town.sources(date) {
        expect found.triggers[stage - 1].held_days == expected.held[source][stage]
        expect found.triggers[stage - 1].clear_days == expected.clear[source][stage]
      }
    }

    if status != yesterday { changes.push(Change { date, status }) }
    yesterday = status
  }

  expect town.history(date_of(days.size - 1)) == changes
}

type DayCount = Int where 1 <= it <= 60

test "what easing is said to need is enough, and nothing less will do" (
  sample: Drought,
  count: DayCount,
) {
  past = sample.events(sample.days()[..count])
  today = count - 1
  step = sample.town(past).easing(date_of(today)) else return

  var needed = List<Event>()
  for day in today + 1..=today + step.days_left {
    for source in source_names {
      need = step.needs.last_where(each => each.source == source and each.from <= date_of(day))
        else panic("every source has a need on every day")
      needed.push(Event { date: date_of(day), kind: :reading(source, need.minimum) })
    }
  }

  last_day = date_of(today + step.days_left)
  town = sample.town(past + needed)
  expect town.status(last_day).recommended == step.from - 1
  for day in today..today + step.days_left {
    expect town.status(date_of(day)).recommended == step.from
  }

  // Each reading in turn is left out, and then is just too low.
  for index, event in needed {
    :reading(source, minimum) = event.kind else panic("they're all readings")
    var short = copy needed
    short.remove(index)
    expect sample.town(past + short).status(last_day).recommended == step.from
    short.push(Event { date: event.date, kind: :reading(source, minimum - 0.001) })
    expect sample.town(past + short).status(last_day).recommended == step.from
  }
}
