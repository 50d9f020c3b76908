// Where each event belongs. These are the terms of `replay`'s claims, and its code uses none of
// them.
pub module

import ./council { Council, Notice }
import ./events { Event }
import ./gauge { Gauge }
import ./plan { Plan }
import ./rulings { Exemption }
import ./seasons { Storage }
import ./stages { Day }

// What an event, if it's of that kind, records for the source or the zone.
pub spec fn reading_in(event: Event, source: Text, day: Int) -> Storage? {
  :reading(named, storage) = event.kind else return none
  if named == source and event.date.day_number() == day { storage } else { none }
}

pub spec fn declaration_in(plan: Plan, event: Event, zone: Text, day: Int) -> Int? {
  :declaration(named, stage) = event.kind else return none
  if named == zone and event.date.day_number() == day { plan.stages.find(stage) } else { none }
}

pub spec fn notice_in(plan: Plan, event: Event, zone: Text) -> Notice? {
  :notice(named, stage) = event.kind else return none
  if named != zone { return none }
  Notice { day: event.date.day_number(), stage: try plan.stages.find(stage) }
}

pub spec fn exemption_in(event: Event, zone: Text) -> Exemption? {
  :exemption(named, use, through, holder) = event.kind else return none
  if named != zone { return none }
  Exemption { use, holder, from: event.date.day_number(), through: through.day_number() }
}

// Whether the gauge has the source's seasons, and for each day, the last of its readings in the
// list.
pub spec fn is_gauge_of(gauge: Gauge, source: Text, plan: Plan, events: [Event]) -> Bool {
  gauge.source == source and plan.sources.get(source) == gauge.seasons and every day: Int {
    gauge.readings.get(day)?.storage
      == events.filter_map(event => reading_in(event, source, day)).last()
  }
}

// Whether the council has, for each day, the last of the zone's declarations in the list.
pub spec fn has_declarations(council: Council, zone: Text, plan: Plan, events: [Event]) -> Bool {
  every day: Day {
    council.declarations.get(day)
      == events.filter_map(event => declaration_in(plan, event, zone, day)).last()
  }
}
