// One supply zone's whole record, and the questions that can be asked of it.
//
// Each answer is as of the end of the given date. Nothing dated later plays a part in it. The
// questions that are answered with a list each have a file of their own.
pub module

part gaps, history, sources

import time
import ./advisor { Advisor }
import ./council { Council }
import ./easing { Easing }
import ./gauge { Gauge }
import ./plan { Use }
import ./rulings { Exemption, Question, Ruling }
import ./seasons { Storage }
import ./shortenings { Shortening }
import ./stages { Day, Spell, Stage, always_normal, calendar_start }

pub data Zone {
  advisor: Advisor,
  council: Council,
  exemptions: List<Exemption> = [],
  shortenings: List<Shortening> = [],
}

// Each Stage is a position in the plan's `stages`.
pub data Status {
  storage: Stage,  // what the readings alone call for
  recommended: Stage,
  declared: Stage,
  enforceable: Stage,  // the strictest stage whose bans can be enforced
}

pub const all_normal: Status = Status { storage: 0, recommended: 0, declared: 0, enforceable: 0 }

// The storage stage, or the declared one if that's stricter, less one while it stands recovered.
pub spec fn Zone.recommended_on(self, today: Int) -> Int {
  declared = @council.spell_on(today)
  steps = if @advisor.has_recovered(declared, today) { 1 } else { 0 }
  max(@advisor.spell_on(today).stage, declared.stage - steps)
}

// Whether the bans of this stage and each milder one can be enforced, and no others.
pub spec fn Zone.enforces_up_to(self, strictest: Stage, today: Int) -> Bool {
  every stage: Stage {
    if stage > 0 {
      @council.may_enforce(stage, today, @advisor.periods.notice_days) == (stage <= strictest)
    }
  }
}

// Whether this is the day's status. No two statuses are.
pub spec fn Zone.has_status(self, status: Status, today: Int) -> Bool {
  status.storage == @advisor.spell_on(today).stage
    and status.recommended == @recommended_on(today)
    and status.declared == @council.spell_on(today).stage
    and @enforces_up_to(status.enforceable, today)
}

pub fn Zone.status(self, date: time.Date) -> Status {
  spec today = date.day_number()

  claim @has_status(result, today)

  // This follows from the claim above, and is a deliberate cross-check: `enforces_up_to` and
  // `spell_on` each have their own definition of what stands declared.
  claim result.enforceable <= result.declared

  day = date.day_number()
  storage = @storage_spell(day)
  declared = @council.declared(day)
  Status {
    storage: storage.stage,
    recommended: @advisor.recommend(storage, declared, day),
    declared: declared.stage,
    enforceable: @enforceable_stage(declared.stage, day),
  }
}

// With no holder, the ruling is for the general public.
pub fn Zone.rule_on(self, use: Use, holder: Text?, date: time.Date) -> Ruling {
  spec asked = Question { use, holder, today: date.day_number() }
  claim (result is :banned)
    == (use.banned_from is some(stage)
      and @council.may_enforce(stage, asked.today, @advisor.periods.notice_days)
      and not rulings.is_exempt(asked, @exemptions, @shortenings))

  // A use that's allowed is given the right reason, and the right date.
  spec is_declared =
    use.banned_from is some(stage) and @council.stays_declared(stage, asked.today, asked.today)
  claim (result is :allowed) == not is_declared
  claim (result is :exempt(_))
    == (is_declared and rulings.is_exempt(asked, @exemptions, @shortenings))
  claim if result is :exempt(through) {
    rulings.is_exempt_through(asked, @exemptions, @shortenings, through.day_number())
  }

  claim if result is :awaiting_notice and use.banned_from is some(stage) {
    not @council.may_enforce(stage, asked.today, 0)
  }

  claim if result is :notice_running(days_left) and use.banned_from is some(stage) {
    0 < days_left <= @advisor.periods.notice_days
      and @council.has_notice_aged(stage, asked.today, @advisor.periods.notice_days - days_left)
  }

  question = Question { use, holder, today: date.day_number() }
  rulings.rule_on(question, @council, @exemptions, @shortenings, @advisor.periods.notice_days)
}

// Whether any exemption so far has named the holder, even one that has since ended.
pub fn Zone.has_named(self, holder: Str, date: time.Date) -> Bool {
  today = date.day_number()
  @exemptions.any(exemption => exemption.holder == holder and exemption.from <= today)
}

// The recovery days that are done toward the next step of easing, or 0 if there's nothing to ease.
pub spec fn Zone.done_on(self, today: Int) -> Int {
  spell = easing.spell_to_leave(@advisor.spell_on(today), @council.spell_on(today))
  min(@advisor.count_on(spell, today), @advisor.periods.recovery_days)
}

// Returns none if there's nothing to ease.
pub fn Zone.easing(self, date: time.Date) -> Easing? {
  spec day = date.day_number()
  spec stricter = max(@advisor.spell_on(day).stage, @council.spell_on(day).stage)
  claim (result is none) == (stricter == 0)

  // It never counts a dip or a missing reading, and never contradicts the recommendation.
  claim if result is some(step) {
    step.from == stricter
      and step.days_done + step.days_left == @advisor.periods.recovery_days
      and @advisor.stayed_clear(step.from, day, step.days_done)
      and @recommended_on(day) == if step.days_left == 0 { step.from - 1 } else { step.from }
  }

  // It counts every day that it may, since storage or the council last moved to that stage.
  claim if result is some(step) {
    spells = [@advisor.spell_on(day), @council.spell_on(day)]
    any latest in spells {
      latest.stage == stricter
        and @advisor.has_done(step.days_done, latest, day)
        and every spell in spells { spell.stage < stricter or spell.since <= latest.since }
    }
  }

  claim if result is some(step) { easing.shows_pause(step, @advisor, day) }
  claim (result?.days_done else 0) == @done_on(day)

  today = date.day_number()
  spec storage = @advisor.spell_on(day)
  spec declared = @council.spell_on(day)
  proof advisor.later_spell_counts_less(@advisor, declared, storage, day)
  easing.next_step(@advisor, @storage_spell(today), @council.declared(today), today)
}

fn spell_in(spells: [Spell], day: Day) -> Spell {
  spells[spells.partition_point(spell => spell.since <= day) - 1]
}

fn Zone.storage_spell(self, today: Day) -> Spell {
  @advisor.storage_spells(today).last() else panic("a zone always has a spell")
}

fn Zone.enforceable_stage(self, declared: Stage, today: Day) -> Stage {
  proved require not @council.stays_declared(declared + 1, today, today)

  claim result <= declared and @enforces_up_to(result, today)

  for stage in reverse 1..=declared {
    if @council.standing(stage, today, @advisor.periods.notice_days) is :enforceable {
      return stage
    }
  }

  0
}
