// The terms that the other modules share.
pub module

import time

// Stage 0 is normal supply, and each higher number is stricter.
pub type Stage = Size

pub type Day = time.DayNumber

// For how many days in a row a source may go unread without restarting recovery.
pub type Allowance = Int where 0 <= it <= 31

// A stage, and the day on which the zone reached it.
pub data Spell { stage: Stage, since: Day }

pub const calendar_start: Day = time.Date { year: 0, month: 1, day: 1 }.day_number()
pub const calendar_end: Day = time.Date { year: 9999, month: 12, day: 31 }.day_number()

// Every zone starts out like this.
pub const always_normal: Spell = Spell { stage: 0, since: calendar_start }
