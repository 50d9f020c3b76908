// The terms that the other modules share.
import time

// Stage 0 is normal supply, and each higher number is stricter.
pub type Stage = Size

pub type Day = time.DayNumber
