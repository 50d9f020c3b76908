// The library's way in: replays events against a plan, to give a record for each zone.
pub module

import ./events { Event }
import ./filing
import ./plan { Plan }
import ./replays { Replay }
import ./strays { find_stray }
import ./zones { Zone }

// `index` is the event's position in the list that was replayed.
pub data RefusedEvent { index: Size, reason: Refusal }

pub type Refusal =
  | unknown_source(Text)
  | unknown_zone(Text)
  | unknown_stage(Text)
  | unknown_use(Text)
  | not_declared(stage: Text)
  | ends_before_start
  | ends_before_decision
  | nothing_to_shorten

pub Refusal is Shown {
  fn text(self) -> Text {
    match self {
      :unknown_source(name) => "the plan has no source named {name}"
      :unknown_zone(name) => "the plan has no zone named {name}"
      :unknown_stage(name) => "the plan has no stage named {name}"
      :unknown_use(name) => "the plan has no use named {name}"
      :not_declared(stage) => "{stage} isn't declared on the date of this notice"
      :ends_before_start => "the exemption ends before it starts"
      :ends_before_decision => "the new last day is before the date of this decision"
      :nothing_to_shorten => "no exemption with this zone, use and holder includes this date"
    }
  }
}

// Returns each zone by its name, in the plan's order. The events may be in any order, but of two
// readings of a source, or two declarations for a zone, with the same date, the later in the list
// stands.
pub fn replay(plan: Plan, events: [Event]) -> Map<Text, Zone> fails RefusedEvent {
  // It's refused exactly when an event is at fault, and then it names such an event.
  claim succeeds == every event in events { filing.is_sound(plan, events, event) }
  claim if fails RefusedEvent { index, .. } {
    index < events.size and not filing.is_sound(plan, events, events[index])
  }

  claim if succeeds { result.keys() == plan.zones.keys() }

  // A zone has the plan's periods, and the readings of the sources that serve it.
  claim if succeeds {
    every name, zone in result { filing.is_advisor_of(zone.advisor, name, plan, events) }
  }

  // It has its own declarations, notices, exemptions and shortenings, and nobody else's.
  claim if succeeds {
    every name, zone in result { filing.has_own_events(zone, name, plan, events) }
  }

  var state = Replay.new(plan)

  // Of several faulty events, the one that's reported is the first that these three steps find.
  // First come the faults that an event has by itself, apart from those of notices.
  for index, event in events {
    invariant filing.has_filed(state, plan, events[..index], [])
    invariant every done in events[..index] {
      done.kind is :notice(_, _) or filing.fits(plan, done)
    }

    if event.kind is not :notice(_, _) {
      state.apply(event) catch reason { fail RefusedEvent { index, reason } }
    }
  }

  // Strays come next, since a mistyped name in a shortening or its exemption would also make one,
  // and the name is the better thing to report. They don't depend on notices, but moving this step
  // after those would change which line is reported.
  if find_stray(events) is some(index) { fail RefusedEvent { index, reason: :nothing_to_shorten } }

  // Notices go last, since each is checked against the declarations, wherever those are listed.
  for index, event in events {
    invariant filing.has_filed(state, plan, events, events[..index])
    invariant every done in events[..index] { filing.is_sound(plan, events, done) }

    if event.kind is :notice(name, _) {
      proof if state.zones.get(name) is some(zone) {
        filing.council_agrees(zone.council, name, plan, events, event.date.day_number())
      }

      state.apply(event) catch reason { fail RefusedEvent { index, reason } }
    }
  }

  state.finish(proof_only(events))
}
