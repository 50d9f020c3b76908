# Notes

## Open questions for the owner
1. **Which triggers does "every trigger" mean?** To leave a stage, the triggers for that stage and
   every stricter one have to be clear, at every source that serves the zone. A milder stage's
   trigger may still hold. Otherwise a zone would stay in an emergency until the whole drought ended.
   So on the demo's plan, a week of millbrook at 26 eases emergency to warning, while the watch and
   warning triggers hold. Read literally, the spec would wait for a week at 50.
2. **Does a missing reading pause recovery, or restart it?** It restarts it, since nobody can say that
   storage stayed clear that day. So a source needs daily readings for its zones ever to ease.
3. **Is a threshold for one source, or for a zone's combined storage?** For one source, and any one
   source can tighten a zone. To go by combined storage, enter the total as a source of its own.
4. **May a notice come before its declaration?** No, it's refused. Otherwise a notice of something
   that never happened could make a ban enforceable a year later, with no warning.
5. **What's recommended when the council is stricter than storage calls for?** The declared stage,
   until it has had a recovery period of its own, and then the one stage below it.
6. **Does the recommendation follow a council that lowers its own stage early?** Yes, that day, as far
   as the storage stage. So with no readings, declaring emergency and then normal a day later takes
   the recommendation from emergency to normal. That easing is the council's act, and not advice.
   It does so even if that day's reading is low, but hasn't yet held for the trigger period. It can
   also fall two days running, if the storage stage recovers the day after the council acts. The
   alternative is to go on recommending the lifted stage, with a recovery period for each step down.
7. **How long may missing readings pause a trigger?** For any time. With a trigger period of 2 days,
   two low readings a year apart, and none between, tighten a zone. The alternative is to restart the
   count after a gap of some length, which would let a faulty gauge put off tightening.
8. **Should a missing reading withdraw advice to ease?** It does, until the council has acted. So the
   recommendation goes back up with no trigger, as it does each morning until the day's readings are
   entered. The alternative is to keep the advice until a trigger holds again.

## Rules that must always hold
1. Easing is recommended one stage at a time. The storage stage never falls by more than one stage in
   a day, and nor does the recommendation, except on a day when the council lowers the declared
   stage. On that day the recommendation is the stricter of the new stage and the storage stage.
2. Easing is recommended only after every trigger has stayed clear for the full recovery period. A
   stage has *recovered* when that period has passed since the day it was reached or declared, and
   every source was clear of it on each of the period's days, ending today. The storage stage falls
   exactly when it has recovered. The recommendation falls below a stage exactly when all these hold:
   - No trigger calls for that stage or a stricter one today.
   - Yesterday's storage stage is milder, or is that stage and has recovered.
   - Today's declared stage is milder, or is that stage and has recovered.

   So it falls with no recovery period only on a day when the council lowers the declared stage, and
   then only out of stages that storage wasn't calling for.
3. A day with a missing reading never counts toward recovery.
4. Once a trigger has held long enough, its stage is recommended that day, however big the jump. The
   storage stage rises no sooner, and for no other reason.
5. Nobody is held to a ban that hasn't been both declared and announced, with the full notice, or
   to one that has been lifted. Every other declared ban is enforceable.
6. An exemption covers its holder, its use and its dates, and nothing else.
7. Only the council changes the declared stage, and nothing dated later changes a day's answer.
8. The history gives each day the same stages as that day's status.

## Other rules
- An answer is as of the end of its day. Until that day's readings are entered they're missing, so
  recovery shows as restarted. Entering a reading late repairs the count.
- Of two readings of a source, or two declarations for a zone, with the same date, the one that's
  listed later stands.
- The day on which a stage is reached or declared isn't one of its recovery days.
- Declaring the same stage again, or repeating a notice, restarts nothing.
- A dip or a missing reading withdraws advice to ease that the council hasn't yet acted on, until
  there's been another full recovery period. The storage stage only rises by a trigger.
- A notice of a milder stage than the declared one announces just the milder bans, and lifts none.
- While a stricter stage waits for its notice, the bans that were enforceable stay so.
- An exemption runs from its own date through its last, across changes of stage. It's ended early
  by changing its line. A holder is one word, and is matched exactly, including its case. A holder
  with any kind of space or control character is refused, in a line of events or in `--holder`.
- A line of events is refused if it has another kind of line break inside it, such as a lone CR.
- A stricter stage's threshold may equal a milder one's, but can't be above it.
- A season that starts on February 29 starts on March 1 in other years.
- One faulty event stops the whole replay, even if it's dated after the day that's asked about.
