// Decides whether someone may use water in a given way.
pub module

import time
import ./council { Council }
import ./plan { Use }
import ./stages { Day }

// With no holder, an exemption is for everyone in its zone.
pub data Exemption { use: Text, holder: Text?, from: Day, through: Day }

// A use is allowed in every case but `banned`.
pub type Ruling =
  | allowed
  | exempt(through: time.Date)
  | awaiting_notice                 // its ban is declared, but not announced
  | notice_running(days_left: Int)  // its ban is announced, but can't be enforced yet
  | banned

// With no holder, the question is about the general public.
pub data Question { use: Use, holder: Text?, today: Day }

pub spec fn Exemption.covers(self, question: Question) -> Bool {
  @use == question.use.name
    and @from <= question.today <= @through
    and (@holder is none or @holder == question.holder)
}

pub spec fn is_exempt(question: Question, exemptions: [Exemption]) -> Bool {
  any exemption in exemptions { exemption.covers(question) }
}

// Whether the longest-lasting exemption that covers the question ends on that day.
pub spec fn is_exempt_through(question: Question, exemptions: [Exemption], last: Int) -> Bool {
  (any exemption in exemptions { exemption.covers(question) and exemption.through == last })
    and every exemption in exemptions {
      if exemption.covers(question) { exemption.through <= last }
    }
}

// The council and the exemptions are those of the zone that's asked about.
pub fn rule_on(
  question: Question,
  council: Council,
  exemptions: [Exemption],
  notice_days: Size,
) -> Ruling {
  claim (result is :banned)
    == (question.use.banned_from is some(stage)
      and council.may_enforce(stage, question.today, notice_days)
      and not is_exempt(question, exemptions))
  claim if result is :exempt(_) { is_exempt(question, exemptions) }

  // Nobody is held to a ban that isn't in force today, or to one that was never announced.
  claim if result is :banned and question.use.banned_from is some(stage) {
    council.stays_declared(stage, question.today, question.today)
      and any notice in council.notices { notice.stage >= stage and notice.day <= question.today }
  }

  stage = question.use.banned_from else return :allowed
  without_exemption: Ruling = match council.standing(stage, question.today, notice_days) {
    :not_declared => return :allowed
    :not_announced => :awaiting_notice
    :notice_running(days_left) => :notice_running(days_left)
    :enforceable => :banned
  }

  through = exempt_through(question, exemptions) else return without_exemption
  :exempt(time.Date.from_day_number(through))
}

// Returns the last day of the longest-lasting exemption that applies today.
fn exempt_through(question: Question, exemptions: [Exemption]) -> Day? {
  claim (result is not none) == is_exempt(question, exemptions)
  claim if result is some(last) { is_exempt_through(question, exemptions, last) }

  var last: Day? = none
  for exemption in exemptions {
    if exemption.use != question.use.name { continue }
    if exemption.holder is not none and exemption.holder != question.holder { continue }
    if exemption.from <= question.today <= exemption.through {
      last = max(exemption.through, last else exemption.through)
    }
  }

  last
}
