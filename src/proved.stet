// Rules that compare several of the library's answers, and the terms that they're stated in.
// They're proved, and never run. The lemmas that only serve their proofs are in lemmas.stet.
part lemmas

import time
import ./advisor { Advisor }
import ./council { Notice }
import ./drought
import ./events { Event }
import ./gauge { Gauge }
import ./plan { Plan, Use }
import ./rulings { Exemption, Question }
import ./shortenings { Shortening }
import ./stages { Day, Spell, Stage, calendar_start }
import ./zones { Zone }

// Whatever day a history runs through, it gives each day the status that `status` does.
pub proof fn history_agrees_with_status(zone: Zone, date: time.Date, through: time.Date) {
  require date.day_number() <= through.day_number()

  claim zones.status_in(zone.history(through), date.day_number()) == zone.status(date)
}

// The uses that are ruled banned are those of the enforceable stage, less any that are exempt.
pub proof fn rulings_agree_with_status(zone: Zone, use: Use, holder: Text?, date: time.Date) {
  require use.banned_from != 0  // No plan bans anything at the normal stage.

  claim (zone.rule_on(use, holder, date) is :banned)
    == (use.banned_from is some(stage)
      and stage <= zone.status(date).enforceable
      and not rulings.is_exempt(
        Question { use, holder, today: date.day_number() },
        zone.exemptions,
        zone.shortenings,
      ))
}

// A source is clear of a stage exactly when it was read at or above that day's thresholds for the
// stage and every stricter one. On any other day when it was read, the trigger holds.
pub proof fn readings_are_judged_by_their_season(gauge: Gauge, stage: Stage, date: time.Date) {
  require stage > 0

  spec day = date.day_number()
  spec thresholds = gauge.seasons.on(date).thresholds
  claim gauge.is_clear(stage, day)
    == (gauge.readings.get(day) is some(reading)
      and every i in stage - 1..thresholds.size { reading.storage >= thresholds[i] })
  claim gauge.holds(stage, day) == (gauge.readings.has(day) and not gauge.is_clear(stage, day))
}

// From one day to the next, the storage stage falls by one exactly when it has recovered, and rises
// only to a stage whose trigger has held for the trigger period.
pub proof fn storage_follows_the_readings(zone: Zone, yesterday: time.Date, date: time.Date) {
  require date.day_number() == yesterday.day_number() + 1

  spec today = date.day_number()
  spec before = zone.status(yesterday).storage
  spec after = zone.status(date).storage
  claim after >= before - 1
  claim (after < before)
    == (before > 0 and zone.advisor.has_recovered(zone.advisor.spell_on(today - 1), today))
  claim if after > before { zone.advisor.calls_for(after, today) }
  claim every stage: Stage {
    if zone.advisor.calls_for(stage, today) { after >= stage }
  }
}

// Low readings on every day of the trigger period always tighten a zone. This is a deliberate
// cross-check of `calls_for`, and so doesn't use it.
pub proof fn a_run_of_low_readings_tightens(zone: Zone, stage: Stage, date: time.Date) {
  spec today = date.day_number()
  spec period = zone.advisor.periods.trigger_days
  claim if any gauge in zone.advisor.gauges {
    every day in today - period + 1..=today { gauge.holds(stage, day) }
  } {
    zone.status(date).storage >= stage and zone.status(date).recommended >= stage
  }

  prove every gauge in zone.advisor.gauges {
    if every day in today - period + 1..=today { gauge.holds(stage, day) } {
      gauge.calls_for(stage, today, period)
    }
  } by {
    a_run_counts_in_full(gauge, stage, today, period)
  }
}

// Only the council changes the declared stage.
pub proof fn declared_follows_the_council(zone: Zone, yesterday: time.Date, date: time.Date) {
  require date.day_number() == yesterday.day_number() + 1

  claim zone.status(date).declared
    == (zone.council.declarations.get(date.day_number()) else zone.status(yesterday).declared)
}

// Whether the spell is a reason to go on recommending the stage.
spec fn holds_up(zone: Zone, spell: Spell, stage: Stage, today: Int) -> Bool {
  spell.stage > stage or spell.stage == stage and not zone.advisor.has_recovered(spell, today)
}

// Rule 1 of NOTES.md.
pub proof fn when_the_recommendation_falls(zone: Zone, yesterday: time.Date, date: time.Date) {
  require date.day_number() == yesterday.day_number() + 1

  spec today = date.day_number()
  spec before = zone.status(yesterday)
  spec after = zone.status(date)

  // It falls exactly when nothing holds it up: no trigger, nor the storage stage, nor the declared.
  claim (after.recommended < before.recommended)
    == (before.recommended > 0
      and not any stage: Stage {
        stage >= before.recommended and zone.advisor.calls_for(stage, today)
      }
      and not holds_up(zone, zone.advisor.spell_on(today - 1), before.recommended, today)
      and not holds_up(zone, zone.council.spell_on(today), before.recommended, today))

  // Unless the council lowers its stage that day, a fall is of one stage, and comes after a full
  // recovery period of counted days, with only paused days between them.
  claim if after.recommended < before.recommended and after.declared >= before.declared {
    after.recommended == before.recommended - 1
      and zone.advisor.stayed_clear(before.recommended, today, zone.advisor.periods.recovery_days)
  }

  // If the council does, the recommendation follows at once, but no lower than the storage stage.
  claim if after.declared < before.declared {
    after.recommended == max(after.storage, after.declared)
  }

  // So nothing that the council does can hurry a zone out of a stage that storage calls for.
  claim if after.recommended < before.storage {
    after.recommended == before.storage - 1
      and zone.advisor.stayed_clear(before.storage, today, zone.advisor.periods.recovery_days)
  }
}

// Rain alone never withdraws a stage in a hurry, or two in quick succession. Unless the council
// lowers its stage, the stage that's left, or a stricter one, was recommended on every day of a
// full recovery period before the fall.
pub proof fn a_recommendation_lasts(
  zone: Zone,
  earlier: time.Date,
  yesterday: time.Date,
  date: time.Date,
) {
  require date.day_number() == yesterday.day_number() + 1
  require 0 < date.day_number() - earlier.day_number() <= zone.advisor.periods.recovery_days

  spec before = zone.status(yesterday)
  spec after = zone.status(date)
  claim if after.recommended < before.recommended and after.declared >= before.declared {
    zone.status(earlier).recommended >= before.recommended
  }

  spells_are_unbroken(zone, earlier.day_number(), yesterday.day_number())
  spec declared = zone.council.spell_on(yesterday.day_number())
  count_was_no_higher(zone, declared, earlier.day_number(), yesterday.day_number())
}

// Excused or not, a missing reading adds to no count, and brings no stage down.
pub proof fn a_missing_reading_eases_nothing(zone: Zone, yesterday: time.Date, date: time.Date) {
  require date.day_number() == yesterday.day_number() + 1
  require any gauge in zone.advisor.gauges { not gauge.readings.has(date.day_number()) }

  spec today = date.day_number()
  spec before = zone.status(yesterday)
  spec after = zone.status(date)
  claim every spell: Spell {
    zone.advisor.count_on(spell, today) <= zone.advisor.count_on(spell, today - 1)
  }

  claim after.storage >= before.storage
  claim after.recommended >= before.recommended or after.declared < before.declared
}

// While the council does nothing, a day that's paused for its stage keeps any advice to ease it.
pub proof fn a_pause_keeps_advice(zone: Zone, yesterday: time.Date, date: time.Date) {
  require date.day_number() == yesterday.day_number() + 1

  spec before = zone.status(yesterday)
  spec after = zone.status(date)
  spec is_paused = zone.advisor.is_paused(before.declared, date.day_number())
  claim if is_paused and after.declared == before.declared {
    (after.recommended < after.declared) == (before.recommended < before.declared)
  }
}

// Whether no source was low that day, and none had gone unread for longer than its allowance.
spec fn is_reassuring(advisor: Advisor, stage: Int, day: Int) -> Bool {
  every gauge in advisor.gauges {
    not gauge.holds(stage, day)
      and gauge.last_read(day) is some(last)
      and day - last <= gauge.allowance
  }
}

spec fn days_fully_read(advisor: Advisor, from: Int, through: Int) -> Int {
  decreases through - from + 1

  if through < from { return 0 }
  is_read = every gauge in advisor.gauges { gauge.readings.has(through) }
  days_fully_read(advisor, from, through - 1) + if is_read { 1 } else { 0 }
}

// Nobody eases on stale or thin evidence. Since any low reading or overlong gap, a recovery of so
// many days takes that many on which every source was really read.
pub proof fn recovery_takes_real_readings(
  advisor: Advisor,
  stage: Stage,
  earlier: Int,
  today: Int,
  days: Size,
) {
  require earlier <= today
  decreases today - earlier

  claim if advisor.stayed_clear(stage, today, days) and not is_reassuring(advisor, stage, earlier) {
    days_fully_read(advisor, earlier + 1, today) >= days
  }

  if earlier < today {
    recovery_takes_real_readings(advisor, stage, earlier, today - 1, days)
    recovery_takes_real_readings(advisor, stage, earlier, today - 1, max(days - 1, 0))
  }
}

// With no allowances, a count is just the days in a row on which every source was read and clear.
pub proof fn no_allowance_means_no_pause(advisor: Advisor, spell: Spell, today: Int) {
  require every gauge in advisor.gauges { gauge.allowance == 0 }
  require spell.since <= today
  decreases today - spell.since

  spec count = advisor.count_on(spell, today)
  claim not advisor.is_paused(spell.stage, today)
  claim every day in today - count + 1..=today { advisor.counts(spell.stage, day) }
  claim count == today - spell.since or not advisor.counts(spell.stage, today - count)

  if spell.since < today { no_allowance_means_no_pause(advisor, spell, today - 1) }
}

// Whether two zones differ only in that the second has this shortening too, wherever it's listed.
spec fn adds(before: Zone, after: Zone, shortening: Shortening) -> Bool {
  identical(after, Zone { ..before, shortenings: after.shortenings }) and every other: Shortening {
    after.shortenings.has(other) == (other == shortening or before.shortenings.has(other))
  }
}

spec fn is_for_others(shortening: Shortening, question: Question) -> Bool {
  shortening.use != question.use.name
    or shortening.holder is not none and shortening.holder != question.holder
}

// Rule 5 of NOTES.md. That a zone gets no other zone's shortenings is a claim of `replay`.
pub proof fn shortening_does_no_harm(
  before: Zone,
  after: Zone,
  shortening: Shortening,
  date: time.Date,
  use: Use,
  holder: Text?,
) {
  require adds(before, after, shortening)

  spec today = date.day_number()
  spec question = Question { use, holder, today }
  spec was = before.rule_on(use, holder, date)
  spec now = after.rule_on(use, holder, date)
  claim if was is :banned { now is :banned }
  claim if now is :exempt(last) {
    was is :exempt(longer) and last.day_number() <= longer.day_number()
  }

  // Nobody loses an exemption before the new last day is out.
  claim if today <= shortening.through and was is :exempt(_) { now is :exempt(_) }

  // A ruling on another use or another holder stands. So does a holder's own exemption when
  // everyone's is shortened.
  claim if is_for_others(shortening, question) { now == was }
  claim every exemption in before.exemptions {
    if exemption.use != shortening.use or exemption.holder != shortening.holder {
      every last: Int {
        exemption.lasts(last, today, after.shortenings)
          == exemption.lasts(last, today, before.shortenings)
      }
    }
  }

  claim after.status(date) == before.status(date)

  a_shortening_only_shortens(before, after, shortening, question)
  if was is :exempt(longer) and now is :exempt(last) {
    ends_no_later(before, after, shortening, question, longer.day_number(), last.day_number())
  }
}

// Rule 6 of NOTES.md, from the events to the answer that the heading goes by.
pub proof fn only_an_exemption_names_a_holder(
  plan: Plan,
  all: [Event],
  name: Text,
  holder: Text,
  date: time.Date,
) {
  claim if drought.replay(plan, all) returns replayed and replayed.get(name) is some(zone) {
    zone.has_named(holder, date) == any event in all {
      event.kind is :exemption(in_zone, _, _, some(named))
        and in_zone == name
        and named == holder
        and event.date.day_number() <= date.day_number()
    }
  }
}

// Nobody is said to be unnamed while an exemption of their own is sparing them a ban.
pub proof fn an_unnamed_holder_is_like_anyone(zone: Zone, use: Use, holder: Text, date: time.Date) {
  require not zone.has_named(holder, date)

  claim (zone.rule_on(use, holder, date) is :banned) == (zone.rule_on(use, none, date) is :banned)
}

// Whether two zones differ only in what's dated after the day.
spec fn agree_through(a: Zone, b: Zone, today: Int) -> Bool {
  same_readings = a.advisor.gauges.size == b.advisor.gauges.size
    and every i, gauge in a.advisor.gauges {
      every day: Int {
        if day <= today {
          gauge.readings.get(day) == b.advisor.gauges[i].readings.get(day)
        }
      }
    }

  same_plan = a.advisor.periods == b.advisor.periods and every i, gauge in a.advisor.gauges {
    b.advisor.gauges.get(i) is some(other)
      and gauge.seasons == other.seasons
      and gauge.allowance == other.allowance
  }

  same_declarations = every day: Day {
    if day <= today {
      a.council.declarations.get(day) == b.council.declarations.get(day)
    }
  }

  same_notices = every notice: Notice {
    if notice.day <= today {
      a.council.notices.has(notice) == b.council.notices.has(notice)
    }
  }

  same_exemptions = every exemption: Exemption {
    if exemption.from <= today { a.exemptions.has(exemption) == b.exemptions.has(exemption) }
  }

  same_shortenings = every shortening: Shortening {
    if shortening.day <= today {
      a.shortenings.has(shortening) == b.shortenings.has(shortening)
    }
  }

  same_plan
    and same_readings
    and same_declarations
    and same_notices
    and same_exemptions
    and same_shortenings
}

// Rule 7 of NOTES.md. Nothing dated later changes a day's stages, whether a use is banned on it,
// the last day that's given for an exemption, or its recovery.
pub proof fn later_events_change_nothing(
  a: Zone,
  b: Zone,
  date: time.Date,
  use: Use,
  holder: Text?,
) {
  require agree_through(a, b, date.day_number())

  claim a.status(date) == b.status(date)
  claim (a.rule_on(use, holder, date) is :banned) == (b.rule_on(use, holder, date) is :banned)
  claim if a.rule_on(use, holder, date) is :exempt(last) {
    b.rule_on(use, holder, date) is :exempt(other) and last.day_number() == other.day_number()
  }

  claim a.done_on(date.day_number()) == b.done_on(date.day_number())
  claim every stage: Stage {
    a.advisor.is_paused(stage, date.day_number()) == b.advisor.is_paused(stage, date.day_number())
  }

  same_spells(a, b, date.day_number())
  same_recovery(a, b, date.day_number())
  same_enforcement(a, b, date.day_number())
  spec question = Question { use, holder, today: date.day_number() }
  same_exemption(a, b, question)
  if a.rule_on(use, holder, date) is :exempt(last)
      and b.rule_on(use, holder, date) is :exempt(other) {
    same_last_day(a, b, question, last.day_number(), other.day_number())
  }
}
