// A replay that's under way: it files each event under its source or its zone, and then builds the
// zones.
import ./advisor { Advisor }
import ./council { Council, Notice }
import ./drought { Refusal }
import ./events { Event }
import ./filing { declaration_in, exemption_in, notice_in, reading_in, shortening_in }
import ./gauge { Gauge }
import ./plan { Plan }
import ./rulings { Exemption }
import ./seasons { Storage }
import ./shortenings { Shortening }
import ./stages { Day, Stage }
import ./zones { Zone }

// What's gathered for one zone while the events are read.
pub data ZoneEvents { council: Council, exemptions: List<Exemption>, shortenings: List<Shortening> }

// What's gathered for one source.
type Storages = Map<Day, Storage>

pub type Replay {
  pub readonly plan: read Plan,
  pub readonly sources: Map<Text, Storages>,
  pub readonly zones: Map<Text, ZoneEvents>,
}

pub fn Replay.new(plan: Plan) -> Replay {
  claim filing.has_filed(result, plan, [], [])

  var sources = Map<Text, Storages>(), zones = Map<Text, ZoneEvents>()
  for name, _ in plan.sources { sources[name] = Map() }

  for name, _ in plan.zones {
    zones[name] = ZoneEvents { council: Council.new(), exemptions: [], shortenings: [] }
  }

  Replay { plan, sources, zones }
}

pub fn Replay.apply(edit self, event: Event) {
  proved require @zones.keys() == @plan.zones.keys() and @sources.keys() == @plan.sources.keys()

  spec is_premature = event.kind is :notice(name, _)
    and notice_in(old @plan, event, name) is some(notice)
    and (old @zones).get(name) is some(zone)
    and notice.stage > zone.council.spell_on(notice.day).stage
  claim succeeds == (filing.fits(@plan, event) and not is_premature)

  claim identical(@plan, old @plan)
  claim @zones.keys() == (old @zones).keys() and @sources.keys() == (old @sources).keys()
  claim if succeeds {
    every name, storages in @sources {
      (old @sources).get(name) is some(before) and every day: Day {
        storages.get(day) == (reading_in(event, name, day) else before.get(day))
      }
    }
  }

  claim if succeeds {
    every name, zone in @zones {
      (old @zones).get(name) is some(before)
        and zone.council.notices
          == before.council.notices + [event].filter_map(each => notice_in(@plan, each, name))
        and zone.exemptions
          == before.exemptions + [event].filter_map(each => exemption_in(each, name))
        and zone.shortenings
          == before.shortenings + [event].filter_map(each => shortening_in(each, name))
        and every day: Day {
          zone.council.declarations.get(day)
            == (declaration_in(@plan, event, name, day) else before.council.declarations.get(day))
        }
    }
  }

  day = event.date.day_number()
  match event.kind {
    :reading(source, storage) => {
      edit storages = @sources.get(source) else fail Refusal.unknown_source(source)
      storages[day] = storage
    }
    :declaration(zone, name) => {
      stage = @stage_named(name)
      @zone_named(zone).council.declare(day, stage)
    }
    :notice(zone, name) => {
      notice = Notice { day, stage: @stage_named(name) }
      if not @zone_named(zone).council.announce(notice) { fail Refusal.not_declared(name) }
    }
    :exemption(zone, use, through, holder) => {
      @check_use(use)
      if through < event.date { fail Refusal.ends_before_start }
      exemption = Exemption { use, holder, from: day, through: through.day_number() }
      @zone_named(zone).exemptions.push(exemption)
    }
    :shortening(zone, use, through, holder) => {
      @check_use(use)
      if through < event.date { fail Refusal.ends_before_decision }
      shortening = Shortening { use, holder, day, through: through.day_number() }
      @zone_named(zone).shortenings.push(shortening)
    }
  }
}

fn Replay.check_use(self, name: Str) {
  if not @plan.uses.any(known => known.name == name) { fail Refusal.unknown_use(name) }
}

fn Replay.stage_named(self, name: Str) -> Stage {
  @plan.stages.find(name) else fail Refusal.unknown_stage(name)
}

fn Replay.zone_named(self, name: Str) -> edit ZoneEvents fails Refusal {
  @zones.get(name) else fail Refusal.unknown_zone(name)
}

// `events` are those that were applied, which only the claims need.
pub fn Replay.finish(take self, events: ProofOnly<List<Event>>) -> Map<Text, Zone> {
  proved require filing.has_filed(self, @plan, events, events)

  claim result.keys() == (old @zones).keys()
  claim every name, zone in result { filing.is_advisor_of(zone.advisor, name, old @plan, events) }
  claim every name, zone in result { filing.has_own_events(zone, name, old @plan, events) }

  gauges = gauges_of(@plan, take @sources, events)
  var zones = Map<Text, Zone>()
  for name, gathered in take @zones {
    zones[name] = Zone {
      advisor: advisor_of(@plan, name, gauges, events),
      council: gathered.council,
      exemptions: gathered.exemptions,
      shortenings: gathered.shortenings,
    }
  }

  zones
}

fn advisor_of(
  plan: Plan,
  zone: Text,
  gauges: Map<Text, Frozen<Gauge>>,
  events: ProofOnly<List<Event>>,
) -> Advisor {
  proved require every name, gauge in gauges { filing.is_gauge_of(gauge, name, plan, events) }

  claim filing.is_advisor_of(result, zone, plan, events)

  Advisor { gauges: plan.zones[zone].map(source => gauges[source]), periods: plan.periods }
}

fn gauges_of(
  plan: Plan,
  take sources: Map<Text, Storages>,
  events: ProofOnly<List<Event>>,
) -> Map<Text, Frozen<Gauge>> {
  proved require filing.has_storages(sources, events)

  claim every name, gauge in result { filing.is_gauge_of(gauge, name, plan, events) }

  var all = Map<Text, Frozen<Gauge>>()
  for name, storages in take sources {
    all[name] = Frozen.of(Gauge.new(name, plan.sources[name], plan.allowance(name), storages))
  }

  all
}
