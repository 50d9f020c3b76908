// Where each event belongs. These are all the terms of the claims in drought.stet and replays.stet,
// whose code uses none of them.
pub module

import ./advisor { Advisor }
import ./council { Council, Notice }
import ./events { Event }
import ./gauge { Gauge }
import ./plan { Plan }
import ./replays { Replay }
import ./rulings { Exemption }
import ./seasons { Storage }
import ./shortenings { Shortening }
import ./stages { Day, calendar_end, calendar_start }
import ./zones { Zone }

// What an event, if it's of that kind, records for the source or the zone.
pub spec fn reading_in(event: Event, source: Text, day: Int) -> Storage? {
  :reading(named, storage) = event.kind else return none
  if named == source and event.date.day_number() == day { storage } else { none }
}

pub spec fn declaration_in(plan: Plan, event: Event, zone: Text, day: Int) -> Int? {
  :declaration(named, stage) = event.kind else return none
  if named == zone and event.date.day_number() == day { plan.stages.find(stage) } else { none }
}

pub spec fn notice_in(plan: Plan, event: Event, zone: Text) -> Notice? {
  :notice(named, stage) = event.kind else return none
  if named != zone { return none }
  Notice { day: event.date.day_number(), stage: try plan.stages.find(stage) }
}

pub spec fn exemption_in(event: Event, zone: Text) -> Exemption? {
  :exemption(named, use, through, holder) = event.kind else return none
  if named != zone { return none }
  Exemption { use, holder, from: event.date.day_number(), through: through.day_number() }
}

pub spec fn shortening_in(event: Event, zone: Text) -> Shortening? {
  :shortening(named, use, through, holder) = event.kind else return none
  if named != zone { return none }
  Shortening { use, holder, day: event.date.day_number(), through: through.day_number() }
}

// The last of the source's readings for the day in the list.
pub spec fn storage_in(events: [Event], source: Text, day: Int) -> Storage? {
  events.filter_map(event => reading_in(event, source, day)).last()
}

// Whether the gauge has the source's seasons, allowance and readings.
pub spec fn is_gauge_of(gauge: Gauge, source: Text, plan: Plan, events: [Event]) -> Bool {
  gauge.source == source
    and plan.sources.get(source) == gauge.seasons
    and gauge.allowance == plan.allowance(source)
    and every day: Int {
      gauge.readings.get(day)?.storage == storage_in(events, source, day)
    }
}

// Whether the advisor has the plan's periods, and a gauge for each source that serves the zone.
pub spec fn is_advisor_of(advisor: Advisor, zone: Text, plan: Plan, events: [Event]) -> Bool {
  advisor.periods == plan.periods
    and plan.zones.get(zone) is some(serving)
    and advisor.gauges.size == serving.size
    and every i, source in serving { is_gauge_of(advisor.gauges[i], source, plan, events) }
}

// Whether the council has, for each day, the last of the zone's declarations in the list.
pub spec fn has_declarations(council: Council, zone: Text, plan: Plan, events: [Event]) -> Bool {
  every day: Day {
    council.declarations.get(day)
      == events.filter_map(event => declaration_in(plan, event, zone, day)).last()
  }
}

// Whether the zone has the declarations, notices, exemptions and shortenings that name it, and no
// others.
pub spec fn has_own_events(zone: Zone, name: Text, plan: Plan, events: [Event]) -> Bool {
  has_declarations(zone.council, name, plan, events)
    and zone.council.notices == events.filter_map(event => notice_in(plan, event, name))
    and zone.exemptions == events.filter_map(event => exemption_in(event, name))
    and zone.shortenings == events.filter_map(event => shortening_in(event, name))
}

// Whether each source has, for each day, the last of its readings in the list.
internal spec fn has_storages(sources: Map<Text, Map<Day, Storage>>, events: [Event]) -> Bool {
  every name, storages in sources {
    every day: Day { storages.get(day) == storage_in(events, name, day) }
  }
}

// Whether it holds the notices that are in `announced`, and the other kinds of event in `events`.
internal spec fn has_filed(state: Replay, plan: Plan, events: [Event], announced: [Event]) -> Bool {
  identical(state.plan, plan)
    and state.zones.keys() == plan.zones.keys()
    and state.sources.keys() == plan.sources.keys()
    and has_storages(state.sources, events)
    and every name, zone in state.zones {
      has_declarations(zone.council, name, plan, events)
        and zone.council.notices == announced.filter_map(event => notice_in(plan, event, name))
        and zone.exemptions == events.filter_map(event => exemption_in(event, name))
        and zone.shortenings == events.filter_map(event => shortening_in(event, name))
    }
}

// The stage that the events leave declared for a zone on a day.
pub spec fn declared_by(plan: Plan, events: [Event], zone: Text, day: Int) -> Int {
  decreases day - calendar_start + 1

  if day < calendar_start { return 0 }
  events.filter_map(event => declaration_in(plan, event, zone, day)).last()
    else declared_by(plan, events, zone, day - 1)
}

// Whether the event names only what the plan has, and has no last day before its own date.
pub spec fn fits(plan: Plan, event: Event) -> Bool {
  match event.kind {
    :reading(source, _) => plan.sources.has(source)
    :declaration(zone, stage) | :notice(zone, stage) =>
      plan.zones.has(zone) and plan.stages.has(stage)
    :exemption(zone, use, through, _) | :shortening(zone, use, through, _) =>
      plan.zones.has(zone) and plan.uses.any(known => known.name == use) and event.date <= through
  }
}

// Whether it's a shortening, and no exemption with its zone, use and holder includes its date.
pub spec fn is_stray(events: [Event], event: Event) -> Bool {
  :shortening(zone, use, _, holder) = event.kind else return false
  not any other in events { grants(other, zone, use, holder, event.date.day_number()) }
}

pub spec fn grants(event: Event, zone: Text, use: Text, holder: Text?, day: Int) -> Bool {
  :exemption(in_zone, of_use, through, to_holder) = event.kind else return false
  in_zone == zone
    and of_use == use
    and to_holder == holder
    and event.date.day_number() <= day <= through.day_number()
}

// Whether it fits, isn't a stray, and announces nothing stricter than what's declared on its date.
pub spec fn is_sound(plan: Plan, events: [Event], event: Event) -> Bool {
  fits(plan, event)
    and not is_stray(events, event)
    and if event.kind is :notice(zone, _) and notice_in(plan, event, zone) is some(notice) {
      notice.stage <= declared_by(plan, events, zone, notice.day)
    }
}

pub proof fn council_agrees(council: Council, zone: Text, plan: Plan, events: [Event], day: Int) {
  require has_declarations(council, zone, plan, events) and day <= calendar_end
  decreases day - calendar_start + 1

  claim council.spell_on(day).stage == declared_by(plan, events, zone, day)

  if day >= calendar_start { council_agrees(council, zone, plan, events, day - 1) }
}
