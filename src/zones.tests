// Compares the library with the model over generated droughts.
import random
import ./drought
import ./easing { Due }
import ./events { Event }
import ./model { Model, ModelDay, Permit, SourceDay, ZoneDay, stage_names }
import ./plan { Plan }
import ./seasons { Amount }

type Period = Int where 1 <= it <= 5
type GapDays = Int where 0 <= it <= 4

data Drought {
  seed: u32,
  trigger_days: Period,
  recovery_days: Period,
  notice_days: Period,
  gap_days: [GapDays; 3]? = none,
  has_outages: Bool = false,  // whether sources often go unread for several days
}

const source_names: [Str; 3] = ["lake", "river", "well"]
const zone_names: [Str; 3] = ["town", "port", "hills"]
const zone_sources: List<List<Int>> = [[0, 1], [1], [2, 0]]

// Each use, and the mildest stage that bans it.
const bans: [(Str, Int?); 4] = [("pools", 2), ("taps", none), ("gardens", 3), ("lawns", 1)]
const holders: List<Text?> = [none, "club", "Club"]

// The days run over a new year.
fn date_of(day: Int) -> time.Date {
  time.Date { year: 2027, month: 12, day: 10 }.plus_days(day) else panic("it's in the calendar")
}

// The well's season changes on December 20 and January 25, and the others' on January 10.
table thresholds_of(source: Int, day: Int) -> [Int; 3] {
  2 | 10..=45 => [5, 5, 1]
  2 | _       => [8, 3, 2]
  _ | 0..=30  => [6, 4, 2]
  _ | _       => [7, 4, 3]
}

fn Drought.model(self, zone: Int) -> Model {
  Model {
    zone,
    serving: zone_sources[zone],
    trigger_days: @trigger_days,
    recovery_days: @recovery_days,
    notice_days: @notice_days - 1,
    allowances: if @gap_days is some(days) { [days[0], days[1], days[2]] } else { [0; 3] },
  }
}

fn Drought.plan(self) -> Plan {
  year = `[{"from": "06-01", "below": {"watch": 6, "warning": 4, "emergency": 2}},`
    + ` {"from": "01-10", "below": {"watch": 7, "warning": 4, "emergency": 3}}]`
  well = `[{"from": "01-25", "below": {"emergency": 2, "warning": 3, "watch": 8}},`
    + ` {"from": "12-20", "below": {"watch": 5, "warning": 5, "emergency": 1}}]`
  stages = `[{"name": "watch", "bans": ["lawns"]}, {"name": "warning", "bans": ["pools"]},`
    + ` {"name": "emergency", "bans": ["lawns", "gardens"]}]`
  gap_days = @gap_days.map(
    days => "\"gap_days\": \{\"well\": {days[2]}, \"lake\": {days[0]}, \"river\": {days[1]}},"
  )
  Plan.from_json("""
    \{{gap_days else ""} "trigger_days": {@trigger_days}, "recovery_days": {@recovery_days},
     "notice_days": {@notice_days - 1}, "uses": ["pools", "taps", "gardens", "lawns"],
     "stages": {stages}, "sources": \{"lake": {year}, "river": {year}, "well": {well}},
     "zones": \{"town": ["lake", "river"], "port": ["river"], "hills": ["well", "lake"]}}
    """)
}

// Storage keeps its level for days on end, or no recovery period would ever finish.
fn Drought.days(self) -> List<ModelDay> {
  var rng = random.new(@seed), days = List<ModelDay>(), levels = [9; 3], stages = [0; 3]
  var repaired_on = [0; 3]
  for day in 0..60 {
    var sources = List<SourceDay>(), zones = List<ZoneDay>()
    for source in 0..levels.size {
      if rng.below(7) == 0 { levels[source] = rng.below(12) }
      if @has_outages and rng.below(7) == 0 { repaired_on[source] = day + 1 + rng.below(4) }
      is_missed = day < repaired_on[source] or rng.below(25) == 0
      storage: Int? = if is_missed { none } else { levels[source] }
      sources.push(SourceDay { storage, thresholds: thresholds_of(source, day) })
    }

    for edit declared in stages {
      declaration: Int? = if rng.below(8) == 0 { rng.below(4) } else { none }
      declared = declaration else declared
      notice: Int? = if rng.below(4) == 0 { rng.below(declared + 1) } else { none }
      permit: Permit? = if rng.below(4) == 0 { draw_permit(edit rng) } else { none }
      zones.push(ZoneDay { declaration, notice, permit })
    }

    days.push(ModelDay { sources, zones })
  }

  for zone in 0..zone_names.size { @add_shortenings(edit days, zone, edit rng) }
  days
}

// Each shortening names an exemption whose own line includes its day.
fn Drought.add_shortenings(self, edit days: List<ModelDay>, zone: Int, edit rng: random.Rng) {
  var unshortened = @model(zone)
  for edit day in days {
    unshortened.live_through(day)
    for grant in unshortened.grants {
      if rng.below(8) == 0 {
        day.zones[zone].shortenings.push(Permit { ..grant.line, days_left: 1 + rng.below(6) })
      }
    }
  }
}

fn draw_permit(edit rng: random.Rng) -> Permit {
  Permit {
    use: bans[rng.below(bans.size)].0,
    holder: holders[rng.below(holders.size)],
    days_left: 1 + rng.below(12),
  }
}

// Returns the days' events in a shuffled order. Some of them correct a wrong one that's put
// earlier.
fn Drought.events(self, days: [ModelDay]) -> List<Event> {
  var standing = List<Event>(), all = List<Event>(), rng = random.new(@seed)
  for index, day in days { standing.extend(events_on(index, day)) }
  rng.shuffle(edit standing)
  for event in standing {
    if rng.below(4) == 0 and draw_mistake(event.kind, edit rng) is some(kind) {
      all.insert(rng.below(all.size + 1), Event { date: event.date, kind })
    }

    all.push(event)
  }

  all
}

fn draw_mistake(correct: events.Kind, edit rng: random.Rng) -> events.Kind? {
  match correct {
    :reading(source, _) => :reading(source, Amount(rng.below(12)))
    :declaration(zone, _) => :declaration(zone, stage_names[rng.below(4)])
    else => none
  }
}

fn events_on(index: Int, day: ModelDay) -> List<Event> {
  var kinds = List<events.Kind>()
  for source, name in source_names {
    if day.sources[source].storage is some(n) { kinds.push(:reading(name, Amount(n))) }
  }

  for zone, name in zone_names {
    ZoneDay { declaration, notice, permit, shortenings } = day.zones[zone]
    if declaration is some(stage) { kinds.push(:declaration(name, stage_names[stage])) }
    if notice is some(stage) { kinds.push(:notice(name, stage_names[stage])) }
    if permit is some(granted) {
      kinds.push(
        :exemption(name, granted.use, date_of(index + granted.days_left - 1), granted.holder)
      )
    }

    for shortening in shortenings { kinds.push(shortening_on(index, name, shortening)) }
  }

  kinds.map(kind => Event { date: date_of(index), kind })
}

fn shortening_on(day: Int, zone: Str, shortening: Permit) -> events.Kind {
  :shortening(zone, shortening.use, date_of(day + shortening.days_left - 1), shortening.holder)
}

fn Drought.zone(self, number: Int, all: [Event]) -> Zone {
  drought.replay(@plan(), all)[zone_names[number]]
}

fn expected_status(expected: Model) -> Status {
  Status {
    storage: expected.storage,
    recommended: expected.recommended(),
    declared: expected.declared,
    enforceable: [1, 2, 3].count(stage => expected.is_enforceable(stage)),
  }
}

fn expected_ruling(expected: Model, ban: (Str, Int?), holder: Text?, day: Int) -> Ruling {
  stage = ban.1 else return :allowed
  if expected.declared < stage { return :allowed }

  days_exempt = expected.days_exempt(ban.0, holder)
  if days_exempt > 0 { return :exempt(date_of(day + days_exempt - 1)) }

  age = expected.notice_age[stage] else return :awaiting_notice
  if expected.is_enforceable(stage) { :banned } else { :notice_running(expected.notice_days - age) }
}

fn expect_triggers(found: [SourceStatus], expected: Model, day: ModelDay) {
  expect found.size == expected.serving.size
  for position, source in expected.serving {
    expect found[position].source == source_names[source]
    expect found[position].triggers == [1, 2, 3].map(stage => Trigger {
      stage,
      threshold: Amount(day.sources[source].thresholds[stage - 1]),
      held_days: expected.held[source][stage],
      clear_days: expected.clear[source][stage],
      is_excused: expected.is_excused(source, stage),
    })
  }
}

// Leaves every source unread from tomorrow, and counts the days until this one isn't excused.
fn days_until_due(take future: Model, source: Int, today: Int) -> Int {
  stage = future.leaving()
  var day = today
  while future.is_excused(source, stage) {
    day += 1
    future.live_through(quiet_day([0, 1, 2].map(each => SourceDay {
      storage: none,
      thresholds: thresholds_of(each, day),
    })))
  }

  day - today
}

// A day on which the council does nothing.
fn quiet_day(take sources: List<SourceDay>) -> ModelDay {
  zones = List.filled(zone_names.size, ZoneDay { declaration: none, notice: none, permit: none })
  ModelDay { sources, zones }
}

fn expect_easing(found: Easing?, expected: Model, today: Int) {
  expect (found?.from else 0) == expected.leaving()
  step = found else return
  expect step.days_done == expected.days_done()
  expect step.is_paused() == expected.is_paused(step.from)
  if step.is_paused() {
    unread = expected.serving.filter(source => expected.is_excused(source, step.from))
    expect step.due == unread.map(source => Due {
      source: source_names[source],
      in_days: days_until_due(expected, source, today),
    })
  }
}

// The model never sees a later day or a corrected event, so this also shows that those change no
// answer.
test "every day's answers, and the history, agree with the model" (sample: Drought) {
  days = sample.days()
  city = sample.plan()
  zones = drought.replay(city, sample.events(days))
  for number, name in zone_names {
    zone = zones[name]
    var expected = sample.model(number), changes = List<Change>()
    for index, day in days {
      date = date_of(index)
      yesterday = expected_status(expected)
      expected.live_through(day)
      status = expected_status(expected)
      expect zone.status(date) == status
      expect_triggers(zone.sources(date), expected, day)
      expect_easing(zone.easing(date), expected, index)
      for position, ban in bans {
        for holder in holders {
          expect zone.rule_on(city.uses[position], holder, date)
            == expected_ruling(expected, ban, holder, index)
        }
      }

      if status != yesterday { changes.push(Change { date, status }) }
    }

    expect zone.history(date_of(days.size - 1)) == changes
  }
}

test "many overlapping exemptions are shortened as in the model" (sample: Drought) {
  var days = sample.days(), rng = random.new(sample.seed)
  for edit day in days {
    permit = Permit { ..draw_permit(edit rng), use: "lawns" }
    day.zones[0] = ZoneDay { declaration: 1, notice: 1, permit }
  }

  sample.add_shortenings(edit days, 0, edit rng)
  town = sample.zone(0, sample.events(days))
  lawns = sample.plan().uses[3]
  var expected = sample.model(0)
  for index, day in days {
    expected.live_through(day)
    for holder in holders {
      expect town.rule_on(lawns, holder, date_of(index))
        == expected_ruling(expected, bans[3], holder, index)
    }
  }
}

test "a shortening is refused exactly when the model has nothing for it to apply to" (
  sample: Drought,
  count: DayCount,
  number: ZoneNumber,
) {
  days = sample.days()
  city = sample.plan()
  others = sample.events(days)
  var expected = sample.model(number)
  for day in days[..count] { expected.live_through(day) }

  for (use, _) in bans {
    for holder in holders {
      shortening = Permit { use, holder, days_left: 1 }
      kind = shortening_on(count - 1, zone_names[number], shortening)
      all = others + [Event { date: date_of(count - 1), kind }]
      if expected.grants.any(grant => grant.is_named_by(shortening)) {
        _ = drought.replay(city, all)
      } else {
        refusal = drought.RefusedEvent { index: others.size, reason: :nothing_to_shorten }
        expect drought.replay(city, all) fails drought.RefusedEvent(found) and found == refusal
      }
    }
  }
}

// Returns the model once `count` days have been followed by those left of the step, with every
// source at its threshold, apart from one reading that's just below.
fn Drought.model_after_dip(
  self,
  zone: Int,
  count: Int,
  step: Easing,
  date: time.Date,
  low_source: Str,
) -> Model {
  var expected = @model(zone)
  for day in @days()[..count] { expected.live_through(day) }

  for day in count..count + step.days_left {
    sources = List.filled_by(source_names.size, source => {
      thresholds = thresholds_of(source, day)
      dip = if date_of(day) == date and source_names[source] == low_source { 1 } else { 0 }
      SourceDay { storage: thresholds[step.from - 1] - dip, thresholds }
    })

    expected.live_through(quiet_day(sources))
  }

  expected
}

type DayCount = Int where 1 <= it <= 60
type ZoneNumber = Int where 0 <= it <= 2

fn Drought.expected_gaps(self, zone: Int, days: [ModelDay]) -> List<Gap>? {
  var expected = @model(zone), done_before: List<Int> = [0]
  for day in days {
    expected.live_through(day)
    done_before.push(expected.days_done())
  }

  serving = zone_sources[zone]
  first = try days.find_where(day => serving.any(source => day.sources[source].storage is not none))
  var gaps = List<Gap>()
  for source in serving {
    allowance = expected.allowances[source]
    var from = first
    for end in first..=days.size {
      if end < days.size and days[end].sources[source].storage is none { continue }
      if end - from > allowance {
        gaps.push(Gap {
          source: source_names[source],
          from: date_of(from),
          through: date_of(end - 1),
          days: end - from,
          lost: done_before[from + allowance],
        })
      }

      from = end + 1
    }
  }

  gaps.sorted_by(gap => gap.from)
}

test "the gaps through each day agree with the model" (sample: Drought, number: ZoneNumber) {
  days = sample.days()
  zone = sample.zone(number, sample.events(days))
  for count in 0..=days.size {
    expect zone.gaps(date_of(count - 1)) == sample.expected_gaps(number, days[..count])
  }
}

test "what easing is said to need is enough, and nothing less will do" (
  sample: Drought,
  count: DayCount,
  number: ZoneNumber,
) {
  past = sample.events(sample.days()[..count])
  today = count - 1
  step = sample.zone(number, past).easing(date_of(today)) else return

  var needed = List<Event>()
  for day in today + 1..=today + step.days_left {
    for source in zone_sources[number].map(each => source_names[each]) {
      need = step.needs.last_where(each => each.source == source and each.from <= date_of(day))
        else panic("every source has a need on every day")
      needed.push(Event { date: date_of(day), kind: :reading(source, need.minimum) })
    }
  }

  last_day = date_of(today + step.days_left)
  zone = sample.zone(number, past + needed)
  expect zone.status(last_day).recommended == step.from - 1
  for day in today..today + step.days_left {
    expect zone.status(date_of(day)).recommended == step.from
  }

  // Each reading in turn is left out, and then is just too low.
  for index, event in needed {
    :reading(source, minimum) = event.kind else panic("they're all readings")
    var short = copy needed
    short.remove(index)
    expect sample.zone(number, past + short).status(last_day).recommended == step.from
    short.push(Event { date: event.date, kind: :reading(source, minimum - 0.001) })

    // A stricter stage may have the same threshold, and then the dip may even tighten.
    recommended = sample.zone(number, past + short).status(last_day).recommended
    expect recommended >= step.from
    expect recommended
      == sample.model_after_dip(number, count, step, event.date, source).recommended()
  }
}

test "a dip below a threshold that two stages share triggers the stricter" {
  sample = Drought { seed: 0, trigger_days: 1, recovery_days: 5, notice_days: 1 }
  hills = sample.zone(2, [Event { date: date_of(10), kind: :reading("well", 4.999) }])
  expect hills.status(date_of(10)).recommended == 2
}
