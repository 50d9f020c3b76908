// The library's way in: replays events against a plan, to give a record for each zone.
pub module

import ./advisor { Advisor }
import ./council { Council, Notice }
import ./events { Event }
import ./filing {
  declaration_in, exemption_in, has_declarations, is_gauge_of, notice_in, reading_in, shortening_in,
  storage_in,
}
import ./gauge { Gauge }
import ./plan { Plan }
import ./rulings { Exemption }
import ./seasons { Storage }
import ./shortenings { Shortening }
import ./stages { Day, Stage }
import ./strays { find_stray }
import ./zones { Zone }

// `index` is the event's position in the list that was replayed.
pub data RefusedEvent { index: Size, reason: Refusal }

pub type Refusal =
  | unknown_source(Text)
  | unknown_zone(Text)
  | unknown_stage(Text)
  | unknown_use(Text)
  | not_declared(stage: Text)
  | ends_before_start
  | ends_before_decision
  | nothing_to_shorten

pub Refusal is Shown {
  fn text(self) -> Text {
    match self {
      :unknown_source(name) => "the plan has no source named {name}"
      :unknown_zone(name) => "the plan has no zone named {name}"
      :unknown_stage(name) => "the plan has no stage named {name}"
      :unknown_use(name) => "the plan has no use named {name}"
      :not_declared(stage) => "{stage} isn't declared on the date of this notice"
      :ends_before_start => "the exemption ends before it starts"
      :ends_before_decision => "the new last day is before the date of this decision"
      :nothing_to_shorten => "no exemption with this zone, use and holder includes this date"
    }
  }
}

// What's gathered for one zone while the events are read.
data Decisions { council: Council, exemptions: List<Exemption>, shortenings: List<Shortening> }

// What's gathered for one source.
type Storages = Map<Day, Storage>

type Replay { plan: read Plan, sources: Map<Text, Storages>, zones: Map<Text, Decisions> }

// Returns each zone by its name, in the plan's order. The events may be in any order, but of two
// readings of a source, or two declarations for a zone, with the same date, the later in the list
// stands.
pub fn replay(plan: Plan, events: [Event]) -> Map<Text, Zone> fails RefusedEvent {
  // It's refused exactly when an event is at fault, and then it names such an event.
  claim succeeds == every event in events { filing.is_sound(plan, events, event) }
  claim if fails RefusedEvent { index, .. } {
    index < events.size and not filing.is_sound(plan, events, events[index])
  }

  claim if succeeds { result.keys() == plan.zones.keys() }

  // A zone has the plan's periods, and the readings of the sources that serve it.
  claim if succeeds {
    every name, zone in result {
      zone.advisor.periods == plan.periods
        and plan.zones.get(name) is some(serving)
        and zone.advisor.gauges.size == serving.size
        and every i, source in serving { is_gauge_of(zone.advisor.gauges[i], source, plan, events) }
    }
  }

  // It has its own declarations, notices, exemptions and shortenings, and nobody else's.
  claim if succeeds {
    every name, zone in result {
      has_declarations(zone.council, name, plan, events)
        and zone.council.notices == events.filter_map(event => notice_in(plan, event, name))
        and zone.exemptions == events.filter_map(event => exemption_in(event, name))
        and zone.shortenings == events.filter_map(event => shortening_in(event, name))
    }
  }

  var state = Replay.new(plan)

  // Of several faulty events, the one that's reported is the first that these three steps find.
  // First come the faults that an event has by itself, apart from those of notices.
  for index, event in events {
    invariant state.has_filed(plan, events[..index], [])
    invariant every done in events[..index] {
      done.kind is :notice(_, _) or filing.fits(plan, done)
    }

    if event.kind is not :notice(_, _) {
      state.apply(event) catch reason { fail RefusedEvent { index, reason } }
    }
  }

  // Strays come next, since a mistyped name in a shortening or its exemption would also make one,
  // and the name is the better thing to report. They don't depend on notices, but moving this step
  // after those would change which line is reported.
  if find_stray(events) is some(index) { fail RefusedEvent { index, reason: :nothing_to_shorten } }

  // Notices go last, since each is checked against the declarations, wherever those are listed.
  for index, event in events {
    invariant state.has_filed(plan, events, events[..index])
    invariant every done in events[..index] { filing.is_sound(plan, events, done) }

    if event.kind is :notice(name, _) {
      proof if state.zones.get(name) is some(zone) {
        filing.council_agrees(zone.council, name, plan, events, event.date.day_number())
      }

      state.apply(event) catch reason { fail RefusedEvent { index, reason } }
    }
  }

  state.finish()
}

// Whether it holds the notices that are in `announced`, and the other kinds of event in `events`.
spec fn Replay.has_filed(self, plan: Plan, events: [Event], announced: [Event]) -> Bool {
  identical(@plan, plan)
    and @zones.keys() == plan.zones.keys()
    and @sources.keys() == plan.sources.keys()
    and (every name, storages in @sources {
      every day: Day { storages.get(day) == storage_in(events, name, day) }
    })
    and every name, zone in @zones {
      has_declarations(zone.council, name, plan, events)
        and zone.council.notices == announced.filter_map(event => notice_in(plan, event, name))
        and zone.exemptions == events.filter_map(event => exemption_in(event, name))
        and zone.shortenings == events.filter_map(event => shortening_in(event, name))
    }
}

fn Replay.new(plan: Plan) -> Replay {
  claim result.has_filed(plan, [], [])

  var sources = Map<Text, Storages>(), zones = Map<Text, Decisions>()
  for name, _ in plan.sources { sources[name] = Map() }

  for name, _ in plan.zones {
    zones[name] = Decisions { council: Council.new(), exemptions: [], shortenings: [] }
  }

  Replay { plan, sources, zones }
}

fn Replay.apply(edit self, event: Event) {
  proved require @zones.keys() == @plan.zones.keys() and @sources.keys() == @plan.sources.keys()

  spec is_premature = event.kind is :notice(name, _)
    and notice_in(old @plan, event, name) is some(notice)
    and (old @zones).get(name) is some(zone)
    and notice.stage > zone.council.spell_on(notice.day).stage
  claim succeeds == (filing.fits(@plan, event) and not is_premature)

  claim identical(@plan, old @plan)
  claim @zones.keys() == (old @zones).keys() and @sources.keys() == (old @sources).keys()
  claim if succeeds {
    every name, storages in @sources {
      (old @sources).get(name) is some(before) and every day: Day {
        storages.get(day) == (reading_in(event, name, day) else before.get(day))
      }
    }
  }

  claim if succeeds {
    every name, zone in @zones {
      (old @zones).get(name) is some(before)
        and zone.council.notices
          == before.council.notices + [event].filter_map(each => notice_in(@plan, each, name))
        and zone.exemptions
          == before.exemptions + [event].filter_map(each => exemption_in(each, name))
        and zone.shortenings
          == before.shortenings + [event].filter_map(each => shortening_in(each, name))
        and every day: Day {
          zone.council.declarations.get(day)
            == (declaration_in(@plan, event, name, day) else before.council.declarations.get(day))
        }
    }
  }

  day = event.date.day_number()
  match event.kind {
    :reading(source, storage) => {
      edit storages = @sources.get(source) else fail Refusal.unknown_source(source)
      storages[day] = storage
    }
    :declaration(zone, name) => {
      stage = @stage_named(name)
      @zone_named(zone).council.declare(day, stage)
    }
    :notice(zone, name) => {
      notice = Notice { day, stage: @stage_named(name) }
      if not @zone_named(zone).council.announce(notice) { fail Refusal.not_declared(name) }
    }
    :exemption(zone, use, through, holder) => {
      @check_use(use)
      if through < event.date { fail Refusal.ends_before_start }
      exemption = Exemption { use, holder, from: day, through: through.day_number() }
      @zone_named(zone).exemptions.push(exemption)
    }
    :shortening(zone, use, through, holder) => {
      @check_use(use)
      if through < event.date { fail Refusal.ends_before_decision }
      shortening = Shortening { use, holder, day, through: through.day_number() }
      @zone_named(zone).shortenings.push(shortening)
    }
  }
}

fn Replay.check_use(self, name: Str) {
  if not @plan.uses.any(known => known.name == name) { fail Refusal.unknown_use(name) }
}

fn Replay.stage_named(self, name: Str) -> Stage {
  @plan.stages.find(name) else fail Refusal.unknown_stage(name)
}

fn Replay.zone_named(self, name: Str) -> edit Decisions fails Refusal {
  @zones.get(name) else fail Refusal.unknown_zone(name)
}

// Whether the zone is made of what was gathered under its name, and under those of its sources.
spec fn Replay.makes(self, name: Text, zone: Zone) -> Bool {
  @zones.get(name) is some(decisions)
    and identical(zone.council, decisions.council)
    and zone.exemptions == decisions.exemptions
    and zone.shortenings == decisions.shortenings
    and zone.advisor.periods == @plan.periods
    and @plan.zones.get(name) is some(serving)
    and zone.advisor.gauges.size == serving.size
    and every i, source in serving {
      @sources.get(source) is some(storages)
        and is_made_of(zone.advisor.gauges[i], source, @plan, storages)
    }
}

fn Replay.finish(take self) -> Map<Text, Zone> {
  claim result.keys() == (old @zones).keys()
  claim every name, zone in result { (old self).makes(name, zone) }

  gauges = gauges_of(@plan, take @sources)
  var zones = Map<Text, Zone>()
  for name, decisions in take @zones {
    serving = @plan.zones[name].map(source => gauges[source])
    zones[name] = Zone {
      advisor: Advisor { gauges: serving, periods: @plan.periods },
      council: decisions.council,
      exemptions: decisions.exemptions,
      shortenings: decisions.shortenings,
    }
  }

  zones
}

spec fn is_made_of(gauge: Gauge, source: Text, plan: Plan, storages: Storages) -> Bool {
  gauge.source == source
    and plan.sources.get(source) == gauge.seasons
    and gauge.allowance == plan.allowance(source)
    and gauge.has_readings(storages)
}

fn gauges_of(plan: Plan, take sources: Map<Text, Storages>) -> Map<Text, Frozen<Gauge>> {
  claim every name, gauge in result {
    (old sources).get(name) is some(storages) and is_made_of(gauge, name, plan, storages)
  }

  var all = Map<Text, Frozen<Gauge>>()
  for name, storages in take sources {
    all[name] = Frozen.of(Gauge.new(name, plan.sources[name], plan.allowance(name), storages))
  }

  all
}
