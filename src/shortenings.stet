// Decisions to end exemptions early, and the last days that they set.
pub module

import ./stages { Day }

// `day` is the date of the decision. With no holder, it's only for exemptions that have none.
pub data Shortening { use: Text, holder: Text?, day: Day, through: Day }

// An exemption that starts by `day` lasts no later than `through`.
data Cutoff { day: Day, through: Day }

// What's been decided so far for one use and holder. It's searched by halves, so that many
// exemptions and many decisions stay quick.
pub type Cutoffs { steps: List<Cutoff> }

pub fn Cutoffs.new(shortenings: [Shortening], use: Str, holder: Text?, today: Day) -> Cutoffs {
  var steps = List<Cutoff>()
  for cut in shortenings {
    if cut.use == use and cut.holder == holder and cut.day <= today {
      steps.push(Cutoff { day: cut.day, through: cut.through })
    }
  }

  steps.sort_by(step => step.day)

  // What started by one decision's date also started by those of the later ones.
  for i in reverse 1..steps.size {
    steps[i - 1].through = min(steps[i - 1].through, steps[i].through)
  }

  Cutoffs { steps }
}

// Returns the earliest last day that was set on the given day or since.
pub fn Cutoffs.earliest_since(self, from: Day) -> Day? {
  @steps.get(@steps.partition_point(step => step.day < from))?.through
}
