// Rules that compare several of the library's answers. They're proved, and never run.
import time
import ./stages { Day, Spell, Stage }
import ./zones { Zone }

// Whatever day a history runs through, it gives each day the status that `status` does.
pub proof fn history_agrees_with_status(zone: Zone, date: time.Date, through: time.Date) {
  require date.day_number() <= through.day_number()

  claim zones.status_in(zone.history(through), date.day_number()) == zone.status(date)
}

// From one day to the next, the storage stage falls by one exactly when it has recovered, and rises
// only to a stage whose trigger has held for the trigger period.
pub proof fn storage_follows_the_readings(zone: Zone, yesterday: time.Date, date: time.Date) {
  require date.day_number() == yesterday.day_number() + 1

  spec today = date.day_number()
  spec before = zone.status(yesterday).storage
  spec after = zone.status(date).storage
  claim after >= before - 1
  claim (after < before)
    == (before > 0 and zone.advisor.has_recovered(zone.advisor.spell_on(today - 1), today))
  claim if after > before { zone.advisor.calls_for(after, today) }
  claim every stage: Stage {
    if zone.advisor.calls_for(stage, today) { after >= stage }
  }
}

// Only the council changes the declared stage.
pub proof fn declared_follows_the_council(zone: Zone, yesterday: time.Date, date: time.Date) {
  require date.day_number() == yesterday.day_number() + 1

  claim zone.status(date).declared
    == (zone.council.declarations.get(date.day_number()) else zone.status(yesterday).declared)
}

// Whether the spell is a reason to go on recommending the stage.
spec fn holds_up(zone: Zone, spell: Spell, stage: Stage, today: Int) -> Bool {
  spell.stage > stage or spell.stage == stage and not zone.advisor.has_recovered(spell, today)
}

// Rules 1 to 3 of NOTES.md.
pub proof fn when_the_recommendation_falls(zone: Zone, yesterday: time.Date, date: time.Date) {
  require date.day_number() == yesterday.day_number() + 1

  spec today = date.day_number()
  spec before = zone.status(yesterday)
  spec after = zone.status(date)

  // It falls exactly when nothing holds it up: no trigger, nor the storage stage, nor the declared.
  claim (after.recommended < before.recommended)
    == (before.recommended > 0
      and not any stage: Stage {
        stage >= before.recommended and zone.advisor.calls_for(stage, today)
      }
      and not holds_up(zone, zone.advisor.spell_on(today - 1), before.recommended, today)
      and not holds_up(zone, zone.council.spell_on(today), before.recommended, today))

  // Unless the council lowers its stage that day, a fall is of one stage, and comes after a full
  // recovery period with no dip and no missing reading.
  claim if after.recommended < before.recommended and after.declared >= before.declared {
    after.recommended == before.recommended - 1
      and zone.advisor.stayed_clear(before.recommended, today, zone.advisor.periods.recovery_days)
  }

  // If the council does, the recommendation follows at once, but no lower than the storage stage.
  claim if after.declared < before.declared {
    after.recommended == max(after.storage, after.declared)
  }

  // So nothing that the council does can hurry a zone out of a stage that storage calls for.
  claim if after.recommended < before.storage {
    after.recommended == before.storage - 1
      and zone.advisor.stayed_clear(before.storage, today, zone.advisor.periods.recovery_days)
  }
}

// Rain alone never withdraws a stage in a hurry, or two in quick succession. Unless the council
// lowers its stage, the stage that's left, or a stricter one, was recommended on every day of a
// full recovery period before the fall.
pub proof fn a_recommendation_lasts(
  zone: Zone,
  earlier: time.Date,
  yesterday: time.Date,
  date: time.Date,
) {
  require date.day_number() == yesterday.day_number() + 1
  require 0 < date.day_number() - earlier.day_number() <= zone.advisor.periods.recovery_days

  spec before = zone.status(yesterday)
  spec after = zone.status(date)
  claim if after.recommended < before.recommended and after.declared >= before.declared {
    zone.status(earlier).recommended >= before.recommended
  }

  spells_are_unbroken(zone, earlier.day_number(), yesterday.day_number())
}

proof fn spells_are_unbroken(zone: Zone, earlier: Day, today: Day) {
  require earlier <= today
  decreases today - earlier

  spec storage = zone.advisor.spell_on(today)
  spec declared = zone.council.spell_on(today)
  claim if storage.since <= earlier { zone.advisor.spell_on(earlier) == storage }
  claim if declared.since <= earlier { zone.council.spell_on(earlier) == declared }

  if earlier < today { spells_are_unbroken(zone, earlier, today - 1) }
}
