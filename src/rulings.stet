// Decides whether someone may use water in a given way.
pub module

import time
import ./council { Council }
import ./plan { Use }
import ./shortenings { Cutoffs, Shortening }
import ./stages { Day }

// With no holder, an exemption is for everyone in its zone. Its dates are those of its own line.
pub data Exemption { use: Text, holder: Text?, from: Day, through: Day }

// A use is allowed in every case but `banned`.
pub type Ruling =
  | allowed
  | exempt(through: time.Date)
  | awaiting_notice                 // its ban is declared, but not announced
  | notice_running(days_left: Int)  // its ban is announced, but can't be enforced yet
  | banned

// With no holder, the question is about the general public.
pub data Question { use: Use, holder: Text?, today: Day }

pub spec fn applies_to(shortening: Shortening, exemption: Exemption) -> Bool {
  shortening.use == exemption.use
    and shortening.holder == exemption.holder
    and exemption.from <= shortening.day <= exemption.through
}

// Whether it lasts at least through that day, going by what's been decided by today.
pub spec fn Exemption.lasts(self, last: Int, today: Int, shortenings: [Shortening]) -> Bool {
  last <= @through and every shortening in shortenings {
    if shortening.day <= today and applies_to(shortening, self) { last <= shortening.through }
  }
}

pub spec fn Exemption.covers(self, question: Question, shortenings: [Shortening]) -> Bool {
  @use == question.use.name
    and @from <= question.today
    and @lasts(question.today, question.today, shortenings)
    and (@holder is none or @holder == question.holder)
}

pub spec fn is_exempt(
  question: Question,
  exemptions: [Exemption],
  shortenings: [Shortening],
) -> Bool {
  any exemption in exemptions { exemption.covers(question, shortenings) }
}

// Whether the longest-lasting exemption that covers the question ends on that day.
pub spec fn is_exempt_through(
  question: Question,
  exemptions: [Exemption],
  shortenings: [Shortening],
  last: Int,
) -> Bool {
  (any exemption in exemptions {
    exemption.covers(question, shortenings) and exemption.lasts(last, question.today, shortenings)
  })
    and every exemption in exemptions {
      if exemption.covers(question, shortenings) {
        not exemption.lasts(last + 1, question.today, shortenings)
      }
    }
}

// The council, the exemptions and their shortenings are those of the zone that's asked about.
pub fn rule_on(
  question: Question,
  council: Council,
  exemptions: [Exemption],
  shortenings: [Shortening],
  notice_days: Size,
) -> Ruling {
  claim (result is :banned)
    == (question.use.banned_from is some(stage)
      and council.may_enforce(stage, question.today, notice_days)
      and not is_exempt(question, exemptions, shortenings))
  claim if result is :exempt(_) { is_exempt(question, exemptions, shortenings) }

  // Nobody is held to a ban that isn't in force today, or to one that was never announced.
  claim if result is :banned and question.use.banned_from is some(stage) {
    council.stays_declared(stage, question.today, question.today)
      and any notice in council.notices { notice.stage >= stage and notice.day <= question.today }
  }

  stage = question.use.banned_from else return :allowed
  without_exemption: Ruling = match council.standing(stage, question.today, notice_days) {
    :not_declared => return :allowed
    :not_announced => :awaiting_notice
    :notice_running(days_left) => :notice_running(days_left)
    :enforceable => :banned
  }

  through = exempt_through(question, exemptions, shortenings) else return without_exemption
  :exempt(time.Date.from_day_number(through))
}

// Returns the last day of the longest-lasting exemption that applies today.
fn exempt_through(question: Question, exemptions: [Exemption], shortenings: [Shortening]) -> Day? {
  claim (result is not none) == is_exempt(question, exemptions, shortenings)
  claim if result is some(last) { is_exempt_through(question, exemptions, shortenings, last) }

  general = Cutoffs.new(shortenings, question.use.name, none, question.today)
  personal = Cutoffs.new(shortenings, question.use.name, question.holder, question.today)
  var last: Day? = none
  for at, exemption in exemptions {
    invariant (last is not none) == is_exempt(question, exemptions[..at], shortenings)
    invariant if last is some(day) {
      is_exempt_through(question, exemptions[..at], shortenings, day)
    }

    if exemption.use != question.use.name { continue }
    if exemption.holder is not none and exemption.holder != question.holder { continue }
    if not (exemption.from <= question.today <= exemption.through) { continue }

    cutoffs = if exemption.holder is none { general } else { personal }
    through = min(exemption.through, cutoffs.earliest_since(exemption.from) else exemption.through)
    prove every day: Int {
      exemption.lasts(day, question.today, shortenings)
        == (cutoffs.allows(exemption.from, day) and day <= exemption.through)
    }

    if question.today <= through { last = max(through, last else through) }
  }

  last
}
