// The drought plan: its stages and bans, its sources and their thresholds, and its zones.
pub module

import json { Json }
import ./seasons { MonthDay, Season, Seasons, Storage }
import ./spelling { is_word }
import ./stages { Allowance, Stage }

pub type Days = Int where it >= 1

// The stage at which nothing is banned. Every plan has it, before the stages that it lists.
pub const normal = "normal"

// A plan as its planners write it, which `Plan.new` checks.
pub data Draft {
  trigger_days: Days,   // how long a trigger has to hold before its stage is recommended
  recovery_days: Days,  // how long every trigger has to stay clear before easing is recommended
  notice_days: Size,    // how long after its notice a ban becomes enforceable
  uses: List<Text>,
  stages: List<DraftStage>,  // from the mildest to the strictest
  sources: Map<Text, List<DraftSeason>>,
  zones: Map<Text, List<Text>>,            // the sources that serve each zone
  gap_days: Map<Text, Allowance> = Map(),  // by source
}

// A stage also keeps the bans of the stages before it.
pub data DraftStage { name: Text, bans: List<Text> }

// `below` has a threshold for each stage, by the stage's name.
pub data DraftSeason { from: MonthDay, below: Map<Text, Storage> }

pub Draft is Json

pub data InvalidPlan { reason: Text }

pub InvalidPlan is Shown {
  fn text(self) -> Text { @reason }
}

pub data Periods { trigger_days: Days, recovery_days: Days, notice_days: Size }

// `banned_from` is the mildest stage that bans the use, if any does.
pub data Use { name: Text, banned_from: Stage? }

pub type Plan {
  pub readonly periods: Periods,
  pub readonly stages: List<Text>,  // each Stage's name, starting with normal
  pub readonly uses: List<Use>,
  pub readonly sources: Map<Text, Seasons>,
  pub readonly zones: Map<Text, List<Text>>,
  pub readonly gap_days: Map<Text, Allowance>,
}

pub fn Plan.allowance(self, source: Str) -> Allowance { @gap_days.get(source) else 0 }

pub fn Plan.from_json(source: [u8]) -> Plan fails InvalidPlan {
  // A misspelled field is refused, so that a rule can't go missing unnoticed.
  Plan.new(json.decode_strict<Draft>(source) catch e { refuse(e.public_message()) })
}

// Whether the season is the drafted one, with each stage's threshold in that stage's place.
pub spec fn is_drafted(season: Season, draft: DraftSeason, stages: [Text]) -> Bool {
  season.start == draft.from
    and season.thresholds.size == stages.size
    and every i, stage in stages { draft.below.get(stage) == season.thresholds[i] }
}

// Whether a source has the drafted seasons, and no others.
pub spec fn are_drafted(seasons: Seasons, drafts: [DraftSeason], stages: [Text]) -> Bool {
  (every draft in drafts {
    any season in seasons.in_order { is_drafted(season, draft, stages) }
  })
    and every season in seasons.in_order {
      any draft in drafts { is_drafted(season, draft, stages) }
    }
}

pub fn Plan.new(draft: Draft) -> Plan fails InvalidPlan {
  spec stage_names = draft.stages.map(stage => stage.name)
  claim if succeeds {
    result.periods.trigger_days == draft.trigger_days
      and result.periods.recovery_days == draft.recovery_days
      and result.periods.notice_days == draft.notice_days
  }

  claim if succeeds {
    result.stages.size > 0 and result.stages[0] == normal and result.stages[1..] == stage_names
  }

  claim if succeeds { identical(result.zones, draft.zones) }
  claim if succeeds {
    every name, _ in draft.sources { result.allowance(name) == (draft.gap_days.get(name) else 0) }
  }

  claim if succeeds {
    every name, drafts in draft.sources {
      result.sources.get(name) is some(seasons) and are_drafted(seasons, drafts, stage_names)
    }
  }

  // A use is banned at a stage exactly when that stage or a milder one lists it, and no ban is
  // lost.
  claim if succeeds { result.uses.map(use => use.name) == draft.uses }
  claim if succeeds {
    every use in result.uses {
      every stage in 0..result.stages.size {
        (use.banned_from is some(first) and first <= stage)
          == any i in 0..stage { draft.stages[i].bans.has(use.name) }
      }
    }
  }

  claim if succeeds {
    every stage in draft.stages {
      every ban in stage.bans { draft.uses.has(ban) }
    }
  }

  listed_stages = draft.stages.map(stage => stage.name)
  if listed_stages.has(normal) { refuse("stages: {normal} is built in, and can't be listed") }
  check_names("stages", listed_stages)
  check_names("uses", draft.uses)
  check_names("sources", draft.sources.keys())
  check_names("zones", draft.zones.keys())

  for stage in draft.stages {
    if stage.bans.first_where(ban => not draft.uses.has(ban)) is some(unknown) {
      refuse("stage {stage.name}: {unknown} isn't one of the uses")
    }
  }

  for zone, serving in draft.zones {
    check_names("zone {zone}", serving)
    if serving.first_where(source => not draft.sources.has(source)) is some(unknown) {
      refuse("zone {zone}: {unknown} isn't one of the sources")
    }
  }

  for source, _ in draft.gap_days {
    if not draft.sources.has(source) { refuse("gap_days: {source} isn't one of the sources") }
  }

  var sources = Map<Text, Seasons>()
  for name, drafts in draft.sources { sources[name] = check_seasons(name, drafts, listed_stages) }

  var stages: List<Text> = [normal]
  stages.extend(listed_stages)
  Plan {
    periods: Periods {
      trigger_days: draft.trigger_days,
      recovery_days: draft.recovery_days,
      notice_days: draft.notice_days,
    },
    stages,
    uses: draft.uses.map(name => Use { name, banned_from: first_ban(draft.stages, name) }),
    sources,
    zones: draft.zones,
    gap_days: draft.gap_days,
  }
}

fn first_ban(stages: [DraftStage], use: Str) -> Stage? {
  (try stages.find_where(stage => stage.bans.has(use))) + 1
}

fn refuse(take reason: Text) -> never { fail InvalidPlan { reason } }

// A name has to be one word, or no line of an event file could refer to it.
fn check_names(place: Str, names: [Text]) {
  if names.is_empty() { refuse("{place}: the list is empty") }
  var seen = Set<Text>()
  for name in names {
    if not is_word(name) { refuse("{place}: {json.quote(name)} isn't a single word") }
    if seen.has(name) { refuse("{place}: {name} is listed twice") }
    seen.add(name)
  }
}

fn check_seasons(source: Str, drafts: [DraftSeason], stages: [Text]) -> Seasons {
  claim if succeeds { are_drafted(result, drafts, stages) }

  Seasons.of(drafts.map(draft => check_season(source, draft, stages)))
    else refuse("source {source}: needs at least one season, and no two may start on the same day")
}

fn check_season(source: Str, draft: DraftSeason, stages: [Text]) -> Season {
  claim if succeeds { is_drafted(result, draft, stages) }
  claim if succeeds {
    every i in 1..stages.size { result.thresholds[i] <= result.thresholds[i - 1] }
  }

  place = "source {source}, season {draft.from}"
  for stage, _ in draft.below {
    if not stages.has(stage) { refuse("{place}: {stage} isn't one of the listed stages") }
  }

  var thresholds = List<Storage>()
  for stage in stages {
    threshold = draft.below.get(stage) else refuse("{place}: {stage} has no threshold")
    if thresholds.last() is some(milder) and threshold > milder {
      refuse("{place}: the threshold for {stage} is above that of a milder stage")
    }

    thresholds.push(threshold)
  }

  Season { start: draft.from, thresholds }
}
