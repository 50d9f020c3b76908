# Notes

## Rules that must always hold
1. **Easing.** Easing is recommended one stage at a time, and only after a full recovery period of
   counted days, with only paused days between them. For a stage, a day *counts* if every source is
   read and clear, so a day with a missing reading never does. It's *paused* if every source is clear
   or excused, and at least one is excused. Any other day restarts the count, and so does a change of
   stage. A stage has *recovered* while its count is at least the recovery period. The storage stage
   falls, by one, exactly when it has recovered. The recommendation falls below a stage exactly when
   all these hold:
   - No trigger calls for that stage or a stricter one today.
   - Yesterday's storage stage is milder, or is that stage and has recovered.
   - Today's declared stage is milder, or is that stage and has recovered.

   On a day when the council lowers its stage, the recommendation is the stricter of the new stage and
   the storage stage. Only then can it fall by several stages, with no recovery period, or with a
   reading missing, and only out of stages that storage wasn't calling for.
2. **Excuses.** An unread source is *excused* for a stage exactly when its latest reading is at most its
   allowance days old, and is at or above the stage's threshold for the reading's day and every day
   since, today included. A source that's never been read isn't excused.
3. **Tightening.** Once a trigger has held long enough, its stage is recommended that day, however big
   the jump. The storage stage rises no sooner, and for no other reason.
4. **Enforcement.** Only the council changes the declared stage. Nobody is held to a ban that hasn't
   been both declared and announced, with the full notice, or to one that has been lifted. Every other
   declared ban is enforceable. This goes by the plan that's given, which has no dates: a notice
   announces whatever that plan bans at its stage.
5. **Exemptions.** An exemption covers its holder, its use and its dates, and nothing else. Its last day
   is the earliest of its own and those of the shortenings that apply to it. One *applies* if it has
   the same zone, use and holder, or neither has a holder, and the exemption's own line includes its
   date. So a shortening never makes an exemption last longer or allows a use that would have been
   banned, and it changes no other exemption and no stage.
6. **Holders.** No holder with an invisible character, which is one of Unicode's default-ignorable ones,
   is accepted in a line or an option. A holder's heading has its note exactly when no exemption in that
   zone has named them by that day. One that has ended still names its holder, and one with no `for`
   names nobody.
7. **A day's answer.** Nothing dated later changes a day's answer, even a gap that goes on to outgrow
   its allowance, or a shortening. The history gives each day the same stages as that day's status.

## Other rules
Plans and events:
- A threshold is for one source. To go by combined storage, enter the total as a source of its own.
- A stricter stage's threshold may equal a milder one's, but can't be above it.
- A season that starts on February 29 starts on March 1 in other years.
- Of two readings of a source, or two declarations for a zone, with the same date, the one that's
  listed later stands.
- Lines of events end with LF or CR LF. One is refused if it has another kind of line break inside it,
  such as a lone CR. A file may start with a byte order mark.
- A holder, or a name in the plan, is refused if it has any kind of space, a control character or an
  invisible one. `café` with é as one character isn't the same holder as with an e and a separate accent.
- An option that's given twice is wrong, even with the same value. Today is the local time zone's date.
- One faulty event stops the whole replay, even if it's dated after the day that's asked about. Of
  several, a shortening that applies to nothing is reported before a faulty notice, and after any other.

Stages:
- To leave a stage, the triggers for that stage and every stricter one have to be clear. A milder
  stage's trigger may still hold.
- The recommendation follows a council that lowers its stage early, even if that day's reading is low
  but hasn't yet held for the trigger period. It can then fall two days running, if the storage stage
  recovers the day after the council acts.
- The day on which a stage is reached or declared isn't one of its recovery days. It can still be
  shown as paused.
- A dip, or a missing reading that isn't excused, withdraws advice to ease that the council hasn't yet
  acted on, until there's been another full recovery period. A paused day keeps the advice.

Missing readings:
- Missing readings pause a trigger that holds for any length of time, whatever the allowance. With a
  trigger period of 2 days, two low readings a year apart, and none between, tighten a zone.
- An answer is as of the end of its day. Until that day's readings are entered they're missing, so
  recovery shows as paused if they're excused, and otherwise as restarted. Entering a reading late
  repairs the count.
- In `status`, a trigger's clear days end with `, paused` while its source is excused, and so does the
  `recovery` row on a day that's paused for the stage being left. Each unread source is then listed as
  `due`, by the first day on which it wouldn't be excused.
- A gap's `lost` is the recovery days that were done on the day before it outgrew its allowance.
- `gaps` goes by the allowance alone. A run within the allowance isn't listed even if a new season made
  it restart the count, and a longer one has a `lost` of 0 if the season had already restarted it.
- In `gaps`, a source that starts late, or is never read, has a run from the zone's first reading.
- Runs that outgrow their allowances on the same day each show the whole count as `lost`.
- A reading that's due after 9999-12-31 is shown as so many days after the report's date. No season
  starts after that day.

Notices and exemptions:
- A notice that comes before its declaration is refused.
- Declaring the same stage again, or repeating a notice, restarts nothing.
- A notice of a milder stage than the declared one announces just the milder bans, and lifts none.
- An exemption runs from its own date through its last, across changes of stage.
- A `shorten` line is refused if its last day is before its own date, or if it applies to no exemption.
  It's accepted for one that an earlier shortening has already ended, if that one's own line still runs.
