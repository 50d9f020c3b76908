// A *shortening* is a decision to end exemptions early. This finds the last days that they set.
pub module

import ./stages { Day }

// `day` is the date of the decision. With no holder, it's only for exemptions that have none.
pub data Shortening { use: Text, holder: Text?, day: Day, through: Day }

// An exemption that starts by `day` lasts no later than `through`.
data Cutoff { day: Day, through: Day }

// What's been decided so far for one use and holder. It's searched by halves, so that many
// exemptions and many shortenings stay quick.
pub type Cutoffs { steps: List<Cutoff> }
  claim every i in 0..@steps.size, j in i..@steps.size {
    @steps[i].day <= @steps[j].day and @steps[i].through <= @steps[j].through
  }

// Whether an exemption that starts on one day may last through the other.
pub spec fn Cutoffs.allows(self, from: Int, last: Int) -> Bool { all_allow(@steps, from, last) }

spec fn all_allow(steps: [Cutoff], from: Int, last: Int) -> Bool {
  every step in steps { step.day < from or last <= step.through }
}

pub fn Cutoffs.new(shortenings: [Shortening], use: Str, holder: Text?, today: Day) -> Cutoffs {
  claim every from: Int, last: Int {
    result.allows(from, last) == every shortening in shortenings {
      if shortening.use == use and shortening.holder == holder and from <= shortening.day <= today {
        last <= shortening.through
      }
    }
  }

  var steps = List<Cutoff>()
  for shortening in shortenings {
    if shortening.use == use and shortening.holder == holder and shortening.day <= today {
      steps.push(Cutoff { day: shortening.day, through: shortening.through })
    }
  }

  Cutoffs.of(steps)
}

fn Cutoffs.of(take steps: List<Cutoff>) -> Cutoffs {
  claim every from: Int, last: Int {
    result.allows(from, last) == all_allow(old steps, from, last)
  }

  steps.sort_by(step => step.day)
  spec by_day = steps

  // What started by one shortening's date also started by those of the later ones.
  for i in reverse 1..steps.size {
    invariant every j, step in steps {
      step.day == by_day[j].day
        and step.through <= by_day[j].through
        and any k in j..by_day.size { by_day[k].through == step.through }
    }

    invariant every j in max(i - 1, 0)..steps.size, k in j..steps.size {
      steps[j].through <= steps[k].through
    }

    steps[i - 1].through = min(steps[i - 1].through, steps[i].through)
  }

  Cutoffs { steps }
}

// Returns the earliest last day that was set on the given day or since.
pub fn Cutoffs.earliest_since(self, from: Day) -> Day? {
  claim every last: Int { @allows(from, last) == (last <= (result else last)) }

  @steps.get(@steps.partition_point(step => step.day < from))?.through
}
