// The drought plan: its stages and bans, its sources and their thresholds, and its zones.
pub module

import json { Json }
import ./seasons { MonthDay, Season, Seasons, Storage }
import ./stages { Stage }

pub type Days = Int where it >= 1

// The stage at which nothing is banned. Every plan has it, before the stages that it lists.
pub const normal = "normal"

// A plan as its planners write it, which `Plan.new` checks.
pub data Draft {
  trigger_days: Days,   // how long a trigger has to hold before its stage is recommended
  recovery_days: Days,  // how long every trigger has to stay clear before easing is recommended
  notice_days: Size,    // how long after its notice a ban becomes enforceable
  uses: List<Text>,
  stages: List<DraftStage>,  // from the mildest to the strictest
  sources: Map<Text, List<DraftSeason>>,
  zones: Map<Text, List<Text>>,  // the sources that serve each zone
}

// A stage also keeps the bans of the stages before it.
pub data DraftStage { name: Text, bans: List<Text> }

// `below` has a threshold for each stage, by the stage's name.
pub data DraftSeason { from: MonthDay, below: Map<Text, Storage> }

pub Draft is Json

pub data InvalidPlan { reason: Text }

pub InvalidPlan is Shown {
  fn text(self) -> Text { @reason }
}

pub data Periods { trigger_days: Days, recovery_days: Days, notice_days: Size }

// `banned_from` is the mildest stage that bans the use, if any does.
pub data Use { name: Text, banned_from: Stage? }

pub type Plan {
  pub readonly periods: Periods,
  pub readonly stages: List<Text>,  // each Stage's name, starting with normal
  pub readonly uses: List<Use>,
  pub readonly sources: Map<Text, Seasons>,
  pub readonly zones: Map<Text, List<Text>>,
}

pub fn Plan.from_json(source: [u8]) -> Plan fails InvalidPlan {
  // A misspelled field is refused, so that a rule can't go missing unnoticed.
  Plan.new(json.decode_strict<Draft>(source) catch e { refuse(e.public_message()) })
}

pub fn Plan.new(draft: Draft) -> Plan fails InvalidPlan {
  listed_stages = draft.stages.map(stage => stage.name)
  if listed_stages.has(normal) { refuse("stages: {normal} is built in, and can't be listed") }
  check_names("stages", listed_stages)
  check_names("uses", draft.uses)
  check_names("sources", draft.sources.keys())
  check_names("zones", draft.zones.keys())

  for stage in draft.stages {
    if stage.bans.first_where(ban => not draft.uses.has(ban)) is some(unknown) {
      refuse("stage {stage.name}: {unknown} isn't one of the uses")
    }
  }

  for zone, serving in draft.zones {
    check_names("zone {zone}", serving)
    if serving.first_where(source => not draft.sources.has(source)) is some(unknown) {
      refuse("zone {zone}: {unknown} isn't one of the sources")
    }
  }

  var sources = Map<Text, Seasons>()
  for name, drafts in draft.sources {
    sources[name] = Seasons.of(drafts.map(season => check_season(name, season, listed_stages)))
      else refuse("source {name}: needs at least one season, and no two may start on the same day")
  }

  var stages: List<Text> = [normal]
  stages.extend(listed_stages)
  Plan {
    periods: Periods {
      trigger_days: draft.trigger_days,
      recovery_days: draft.recovery_days,
      notice_days: draft.notice_days,
    },
    stages,
    uses: draft.uses.map(name => Use { name, banned_from: first_ban(draft.stages, name) }),
    sources,
    zones: draft.zones,
  }
}

fn first_ban(stages: [DraftStage], use: Str) -> Stage? {
  (try stages.find_where(stage => stage.bans.has(use))) + 1
}

fn refuse(take reason: Text) -> never { fail InvalidPlan { reason } }

// A name has to be one word, or no line of an event file could refer to it.
fn check_names(place: Str, names: [Text]) {
  if names.is_empty() { refuse("{place}: the list is empty") }
  var seen = Set<Text>()
  for name in names {
    if name.is_empty() or name.chars.any(char => char.is_space() or char.is_unsafe_to_print()) {
      refuse("{place}: {json.quote(name)} isn't a single word")
    }

    if seen.has(name) { refuse("{place}: {name} is listed twice") }
    seen.add(name)
  }
}

fn check_season(source: Str, draft: DraftSeason, stages: [Text]) -> Season {
  place = "source {source}, season {draft.from}"
  for stage, _ in draft.below {
    if not stages.has(stage) { refuse("{place}: {stage} isn't one of the listed stages") }
  }

  var thresholds = List<Storage>()
  for stage in stages {
    threshold = draft.below.get(stage) else refuse("{place}: {stage} has no threshold")
    if thresholds.last() is some(milder) and threshold > milder {
      refuse("{place}: the threshold for {stage} is above that of a milder stage")
    }

    thresholds.push(threshold)
  }

  Season { start: draft.from, thresholds }
}
