// The library's way in: replays events against a plan, to give a record for each zone.
pub module

import ./advisor { Advisor }
import ./council { Council, Notice }
import ./events { Event }
import ./gauge { Gauge }
import ./plan { Plan }
import ./rulings { Exemption }
import ./stages { Stage }
import ./zones { Zone }

// `index` is the event's position in the list that was replayed.
pub data RefusedEvent { index: Size, reason: Refusal }

pub type Refusal =
  | unknown_source(Text)
  | unknown_zone(Text)
  | unknown_stage(Text)
  | unknown_use(Text)
  | not_declared(stage: Text)
  | ends_before_start

pub Refusal is Shown {
  fn text(self) -> Text {
    match self {
      :unknown_source(name) => "the plan has no source named {name}"
      :unknown_zone(name) => "the plan has no zone named {name}"
      :unknown_stage(name) => "the plan has no stage named {name}"
      :unknown_use(name) => "the plan has no use named {name}"
      :not_declared(stage) => "{stage} isn't declared on the date of this notice"
      :ends_before_start => "the exemption ends before it starts"
    }
  }
}

// What's gathered for one zone while the events are read.
data Decisions { council: Council, exemptions: List<Exemption> }

type Replay { plan: read Plan, gauges: Map<Text, Gauge>, zones: Map<Text, Decisions> }

// Returns each zone by its name, in the plan's order. The events may be in any order, but of two
// readings of a source, or two declarations for a zone, with the same date, the later in the list
// stands.
pub fn replay(plan: Plan, events: [Event]) -> Map<Text, Zone> fails RefusedEvent {
  var state = Replay { plan, gauges: Map(), zones: Map() }
  for name, seasons in plan.sources { state.gauges[name] = Gauge.new(name, seasons) }
  for name, _ in plan.zones {
    state.zones[name] = Decisions { council: Council.new(), exemptions: [] }
  }

  // Notices go last, since each is checked against the declarations, wherever those are listed.
  for is_notice_pass in [false, true] {
    for index, event in events {
      if (event.kind is :notice(_, _)) != is_notice_pass { continue }
      state.apply(event) catch reason { fail RefusedEvent { index, reason } }
    }
  }

  state.finish()
}

fn Replay.apply(edit self, event: Event) {
  day = event.date.day_number()
  match event.kind {
    :reading(source, storage) => {
      edit gauge = @gauges.get(source) else fail Refusal.unknown_source(source)
      gauge.record(event.date, storage)
    }
    :declaration(zone, name) => {
      stage = @stage_named(name)
      @zone_named(zone).council.declare(day, stage)
    }
    :notice(zone, name) => {
      notice = Notice { day, stage: @stage_named(name) }
      if not @zone_named(zone).council.announce(notice) { fail Refusal.not_declared(name) }
    }
    :exemption(zone, use, through, holder) => {
      if not @plan.uses.any(known => known.name == use) { fail Refusal.unknown_use(use) }
      if through < event.date { fail Refusal.ends_before_start }
      exemption = Exemption { use, holder, from: day, through: through.day_number() }
      @zone_named(zone).exemptions.push(exemption)
    }
  }
}

fn Replay.stage_named(self, name: Str) -> Stage {
  @plan.stages.find(name) else fail Refusal.unknown_stage(name)
}

fn Replay.zone_named(self, name: Str) -> edit Decisions fails Refusal {
  @zones.get(name) else fail Refusal.unknown_zone(name)
}

fn Replay.finish(take self) -> Map<Text, Zone> {
  var gauges = Map<Text, Frozen<Gauge>>()
  for name, gauge in take @gauges { gauges[name] = Frozen.of(gauge) }

  var zones = Map<Text, Zone>()
  for name, decisions in take @zones {
    serving = @plan.zones[name].map(source => gauges[source])
    zones[name] = Zone {
      advisor: Advisor { gauges: serving, periods: @plan.periods },
      council: decisions.council,
      exemptions: decisions.exemptions,
    }
  }

  zones
}
