// One supply zone's whole record, and the questions that can be asked of it.
//
// Each answer is as of the end of the given date. Nothing dated later plays a part in it.
pub module

part gaps

import time
import ./advisor { Advisor }
import ./council { Council }
import ./easing { Easing }
import ./gauge { Gauge }
import ./plan { Use }
import ./rulings { Exemption, Question, Ruling }
import ./seasons { Storage }
import ./shortenings { Shortening }
import ./stages { Day, Spell, Stage, always_normal, calendar_start }

pub data Zone {
  advisor: Advisor,
  council: Council,
  exemptions: List<Exemption> = [],
  shortenings: List<Shortening> = [],
}

// Each Stage is a position in the plan's `stages`.
pub data Status {
  storage: Stage,  // what the readings alone call for
  recommended: Stage,
  declared: Stage,
  enforceable: Stage,  // the strictest stage whose bans can be enforced
}

pub const all_normal: Status = Status { storage: 0, recommended: 0, declared: 0, enforceable: 0 }

pub data Change { date: time.Date, status: Status }

pub data SourceStatus {
  source: Text,
  latest: (time.Date, Storage)?,  // the most recent reading, which may be from before today
  triggers: List<Trigger>,        // one for each stage after normal
}

pub data Trigger {
  stage: Stage,
  threshold: Storage,
  held_days: Int,
  clear_days: Int,
  is_excused: Bool = false,  // the source is unread, but `clear_days` is only paused
}

// The storage stage, or the declared one if that's stricter, less one while it stands recovered.
pub spec fn Zone.recommended_on(self, today: Int) -> Int {
  declared = @council.spell_on(today)
  steps = if @advisor.has_recovered(declared, today) { 1 } else { 0 }
  max(@advisor.spell_on(today).stage, declared.stage - steps)
}

// Whether the bans of this stage and each milder one can be enforced, and no others.
pub spec fn Zone.enforces_up_to(self, strictest: Stage, today: Int) -> Bool {
  every stage: Stage {
    if stage > 0 {
      @council.may_enforce(stage, today, @advisor.periods.notice_days) == (stage <= strictest)
    }
  }
}

// Whether this is the day's status. No two statuses are.
pub spec fn Zone.has_status(self, status: Status, today: Int) -> Bool {
  status.storage == @advisor.spell_on(today).stage
    and status.recommended == @recommended_on(today)
    and status.declared == @council.spell_on(today).stage
    and @enforces_up_to(status.enforceable, today)
}

pub fn Zone.status(self, date: time.Date) -> Status {
  spec today = date.day_number()

  claim @has_status(result, today)

  // This follows from the claim above, and is a deliberate cross-check: `enforces_up_to` and
  // `spell_on` each have their own definition of what stands declared.
  claim result.enforceable <= result.declared

  day = date.day_number()
  storage = @storage_spell(day)
  declared = @council.declared(day)
  Status {
    storage: storage.stage,
    recommended: @advisor.recommend(storage, declared, day),
    declared: declared.stage,
    enforceable: @enforceable_stage(declared.stage, day),
  }
}

// The status that a reader of a history takes a day to have had.
pub spec fn status_in(history: [Change], day: Int) -> Status {
  last = history.last() else return all_normal
  if last.date.day_number() <= day {
    last.status
  } else {
    status_in(history[..history.size - 1], day)
  }
}

// Returns each day, up to and including the date, whose status differs from the day before's.
pub fn Zone.history(self, date: time.Date) -> List<Change> {
  claim every day in calendar_start..=date.day_number() { @has_status(status_in(result, day), day) }

  // It's in order, stops at the date, and lists no day on which nothing changed.
  claim every i in 1..result.size {
    result[i - 1].date.day_number() < result[i].date.day_number()
  }

  claim every change in result { change.date.day_number() <= date.day_number() }
  claim every i, change in result {
    change.status != if i == 0 { all_normal } else { result[i - 1].status }
  }

  today = date.day_number()
  spells = @advisor.storage_spells(today)
  turning_days = @council.turning_days(@advisor.periods.notice_days)
  first_day = min(@advisor.first_day(today), turning_days.keys().min() else today)

  prove every day in calendar_start - 1..first_day {
    @council.spell_on(day) == always_normal and @has_status(all_normal, day)
  } by {
    advisor.normal_until_read(@advisor, day)
    council.spell_lasts(@council, calendar_start - 1, day)
  }

  var changes = List<Change>(), declared = always_normal, status = all_normal, count = 0
  for day in first_day..today + 1 {
    invariant declared == @council.spell_on(day - 1) and @has_status(status, day - 1)
    invariant count == @advisor.count_on(declared, day - 1)
    invariant status == (changes.last()?.status else all_normal)
    invariant every change in changes { change.date.day_number() < day }
    invariant every past in calendar_start..day { @has_status(status_in(changes, past), past) }

    yesterday = status

    // The council's record takes a search, so it's only consulted when its answers may change.
    if turning_days.has(day) {
      declared = @council.declared(day)
      status.declared = declared.stage
      status.enforceable = @enforceable_stage(declared.stage, day)
    }

    prove declared == @council.spell_on(day)
    prove @enforces_up_to(status.enforceable, day)
    storage = spell_in(spells, day)
    prove storage == @advisor.spell_on(day)
    status.storage = storage.stage
    count = @advisor.next_count(declared, count, day)
    status.recommended = @advisor.recommend_by_count(storage, declared, count)
    prove @has_status(status, day)
    prove time.Date.from_day_number(day).day_number() == day
    if status != yesterday {
      changes.push(Change { date: time.Date.from_day_number(day), status })
    }
  }

  changes
}

// With no holder, the ruling is for the general public.
pub fn Zone.rule_on(self, use: Use, holder: Text?, date: time.Date) -> Ruling {
  spec asked = Question { use, holder, today: date.day_number() }
  claim (result is :banned)
    == (use.banned_from is some(stage)
      and @council.may_enforce(stage, asked.today, @advisor.periods.notice_days)
      and not rulings.is_exempt(asked, @exemptions, @shortenings))

  // A use that's allowed is given the right reason, and the right date.
  spec is_declared =
    use.banned_from is some(stage) and @council.stays_declared(stage, asked.today, asked.today)
  claim (result is :allowed) == not is_declared
  claim (result is :exempt(_))
    == (is_declared and rulings.is_exempt(asked, @exemptions, @shortenings))
  claim if result is :exempt(through) {
    rulings.is_exempt_through(asked, @exemptions, @shortenings, through.day_number())
  }

  claim if result is :awaiting_notice and use.banned_from is some(stage) {
    not @council.may_enforce(stage, asked.today, 0)
  }

  claim if result is :notice_running(days_left) and use.banned_from is some(stage) {
    0 < days_left <= @advisor.periods.notice_days
      and @council.has_notice_aged(stage, asked.today, @advisor.periods.notice_days - days_left)
  }

  question = Question { use, holder, today: date.day_number() }
  rulings.rule_on(question, @council, @exemptions, @shortenings, @advisor.periods.notice_days)
}

// Whether any exemption so far has named the holder, even one that has since ended.
pub fn Zone.has_named(self, holder: Str, date: time.Date) -> Bool {
  today = date.day_number()
  @exemptions.any(exemption => exemption.holder == holder and exemption.from <= today)
}

// The recovery days that are done toward the next step of easing, or 0 if there's nothing to ease.
pub spec fn Zone.done_on(self, today: Int) -> Int {
  spell = easing.spell_to_leave(@advisor.spell_on(today), @council.spell_on(today))
  min(@advisor.count_on(spell, today), @advisor.periods.recovery_days)
}

// Returns none if there's nothing to ease.
pub fn Zone.easing(self, date: time.Date) -> Easing? {
  spec day = date.day_number()
  spec stricter = max(@advisor.spell_on(day).stage, @council.spell_on(day).stage)
  claim (result is none) == (stricter == 0)

  // It never counts a dip or a missing reading, and never contradicts the recommendation.
  claim if result is some(step) {
    step.from == stricter
      and step.days_done + step.days_left == @advisor.periods.recovery_days
      and @advisor.stayed_clear(step.from, day, step.days_done)
      and @recommended_on(day) == if step.days_left == 0 { step.from - 1 } else { step.from }
  }

  // It counts every day that it may, since storage or the council last moved to that stage.
  claim if result is some(step) {
    spells = [@advisor.spell_on(day), @council.spell_on(day)]
    any latest in spells {
      latest.stage == stricter
        and @advisor.has_done(step.days_done, latest, day)
        and every spell in spells { spell.stage < stricter or spell.since <= latest.since }
    }
  }

  claim if result is some(step) { easing.shows_pause(step, @advisor, day) }
  claim (result?.days_done else 0) == @done_on(day)

  today = date.day_number()
  spec storage = @advisor.spell_on(day)
  spec declared = @council.spell_on(day)
  proof advisor.later_spell_counts_less(@advisor, declared, storage, day)
  easing.next_step(@advisor, @storage_spell(today), @council.declared(today), today)
}

// Whether these are the source's triggers on the date, each with its threshold and its counts.
pub spec fn are_triggers_of(triggers: [Trigger], gauge: Gauge, date: time.Date) -> Bool {
  today = date.day_number()
  thresholds = gauge.seasons.on(date).thresholds
  triggers.size == thresholds.size and every i, trigger in triggers {
    trigger.stage == i + 1
      and trigger.threshold == thresholds[i]
      and trigger.held_days == gauge.held_days_spec(i + 1, today)
      and trigger.clear_days == gauge.clear_days_spec(i + 1, today)
      and trigger.is_excused == gauge.is_excused(i + 1, today)
  }
}

pub fn Zone.sources(self, date: time.Date) -> List<SourceStatus> {
  claim result.size == @advisor.gauges.size and every i, gauge in @advisor.gauges {
    result[i].source == gauge.source and are_triggers_of(result[i].triggers, gauge, date)
  }

  @advisor.gauges.map(gauge => source_status(gauge, date))
}

fn source_status(gauge: Gauge, date: time.Date) -> SourceStatus {
  claim result.source == gauge.source and are_triggers_of(result.triggers, gauge, date)

  today = date.day_number()
  var triggers = List<Trigger>()
  for index, threshold in gauge.seasons.on(date).thresholds {
    stage = index + 1
    triggers.push(Trigger {
      stage,
      threshold,
      held_days: gauge.held_days(stage, today),
      clear_days: gauge.clear_days(stage, today),
      is_excused: gauge.has_excuse(stage, today),
    })
  }

  latest =
    gauge.latest(today).map(((day, reading)) => (time.Date.from_day_number(day), reading.storage))
  SourceStatus { source: gauge.source, latest, triggers }
}

fn spell_in(spells: [Spell], day: Day) -> Spell {
  spells[spells.partition_point(spell => spell.since <= day) - 1]
}

fn Zone.storage_spell(self, today: Day) -> Spell {
  @advisor.storage_spells(today).last() else panic("a zone always has a spell")
}

fn Zone.enforceable_stage(self, declared: Stage, today: Day) -> Stage {
  proved require not @council.stays_declared(declared + 1, today, today)

  claim result <= declared and @enforces_up_to(result, today)

  for stage in reverse 1..=declared {
    if @council.standing(stage, today, @advisor.periods.notice_days) is :enforceable {
      return stage
    }
  }

  0
}
