// What `status` and `history` show while a source goes unread.
import server/scenarios { write_file }
import ../main { printed, with_files }
import ./records { demo, demo_status, gap_plan, patchy_lake, readings_from, record }

test "a source that wasn't read is never shown as clear" with scenarios {
  with_files(demo, () => {
    page = printed("{demo_status} --zone harbor --on 2027-06-19")
    expect page.count("  unknown\n") == 3 and not page.contains("clear")
  })
}

const demo_gap_plan: [u8] = embed "../../demo/gap-plan.json"

test "an allowance pauses the demo's recovery, as README.md shows" with scenarios {
  with_files(demo, () => {
    write_file("plan", demo_gap_plan)
    expect printed("{demo_status} --zone north --on 2027-06-19").ends_with("""
      Easing from warning to watch
        recovery  2 of 7 days, paused
        earliest  2027-06-24
        needs     highland read daily at 55 or more from 2027-06-20
                  millbrook read daily at 37.5 or more from 2027-06-20
        due       millbrook by 2027-06-21

      """)
  })
}

test "history eases across short gaps" with scenarios {
  lines = readings_from(2, "35 65 65 - - 65 65 65 65 65", "50 50 50 - - 50 50 - 50 50")
  with_files(record(gap_plan, lines), () => {
    expect printed("history plan events --through 2027-06-12 --zone town") == """
      Zone town through 2027-06-12
        date        storage  recommended  declared  enforceable
        2027-06-02  warning  warning      normal    normal
        2027-06-07  watch    watch        normal    normal
        2027-06-11  normal   normal       normal    normal

      """
  })
}

test "status shows a pause, and when each unread source is due" with scenarios {
  with_files(record(gap_plan, patchy_lake()), () => {
    expect printed("status plan events --on 2027-06-06 --zone town") == """
      Zone town on 2027-06-06
        recommended  warning
        declared     normal
        enforceable  normal

      Uses
        lawns  allowed
        pools  allowed

      Triggers
        lake not read since 2027-06-04, at 45  watch below 60    held 3 days
                                               warning below 40  clear 2 days, paused
        well not read since 2027-06-04, at 50  watch below 30    clear 3 days, paused
                                               warning below 20  clear 3 days, paused

      Easing from warning to watch
        recovery  2 of 3 days, paused
        earliest  2027-06-07
        needs     lake read daily at 40 or more from 2027-06-07
                  well read daily at 20 or more from 2027-06-07
        due       lake by 2027-06-07
                  well by 2027-06-08

      """
  })
}

test "status restarts the counts once a gap outgrows its allowance" with scenarios {
  with_files(record(gap_plan, patchy_lake()), () => {
    expect printed("status plan events --on 2027-06-06 --zone town")
      .contains("warning below 40  clear 2 days, paused\n")
    expect printed("status plan events --on 2027-06-07 --zone town") == """
      Zone town on 2027-06-07
        recommended  warning
        declared     normal
        enforceable  normal

      Uses
        lawns  allowed
        pools  allowed

      Triggers
        lake not read since 2027-06-04, at 45  watch below 60    held 3 days
                                               warning below 40  unknown
        well at 50                             watch below 30    clear 4 days
                                               warning below 20  clear 4 days

      Easing from warning to watch
        recovery  0 of 3 days
        earliest  2027-06-10
        needs     lake read daily at 40 or more from 2027-06-08
                  well read daily at 20 or more from 2027-06-08

      """
  })
}

test "a new season brings the due date forward, and ends the pause" with scenarios {
  lines = readings_from(27, "55 65 65 - - 75 75 75", "50 50 50 50 50 50 50 50")
  with_files(record(gap_plan, lines), () => {
    expect printed("status plan events --on 2027-06-30 --zone town") == """
      Zone town on 2027-06-30
        recommended  watch
        declared     normal
        enforceable  normal

      Uses
        lawns  allowed
        pools  allowed

      Triggers
        lake not read since 2027-06-29, at 65  watch below 60    clear 2 days, paused
                                               warning below 40  clear 3 days, paused
        well at 50                             watch below 30    clear 4 days
                                               warning below 20  clear 4 days

      Easing from watch to normal
        recovery  2 of 3 days, paused
        earliest  2027-07-01
        needs     lake read daily at 70 or more from 2027-07-01
                  well read daily at 30 or more from 2027-07-01
        due       lake by 2027-07-01

      """
    expect printed("history plan events --through 2027-07-04 --zone town") == """
      Zone town through 2027-07-04
        date        storage  recommended  declared  enforceable
        2027-06-27  watch    watch        normal    normal
        2027-07-04  normal   normal       normal    normal

      """
  })
}

test "a pause keeps advice to ease" with scenarios {
  council = "2027-06-01 declare town warning\n2027-06-01 notice town warning\n"
  with_files(record(gap_plan, council + readings_from(2, "65 65 65 65", "50 50 50 -")), () => {
    expect printed("status plan events --on 2027-06-05 --zone town") == """
      Zone town on 2027-06-05
        recommended  watch (storage alone calls for normal)
        declared     warning
        enforceable  warning

      Uses
        lawns  BANNED
        pools  BANNED

      Triggers
        lake at 65                             watch below 60    clear 4 days
                                               warning below 40  clear 4 days
        well not read since 2027-06-04, at 50  watch below 30    clear 3 days, paused
                                               warning below 20  clear 3 days, paused

      Easing from warning to watch
        recovery  3 of 3 days, paused
        needs     only the council's declaration
        due       well by 2027-06-08

      """
  })
}

test "the day of a declaration is paused too, with a count of 0" with scenarios {
  lines = "2027-06-03 declare town watch\n" + readings_from(2, "65 65", "50 -")
  with_files(record(gap_plan, lines), () => {
    page = printed("status plan events --on 2027-06-03 --zone town")
    expect page.contains("recovery  0 of 3 days, paused\n")
    expect page.ends_with("due       well by 2027-06-06\n")
  })
}

test "a reading may be due past the end of the calendar" with scenarios {
  with_files(record(gap_plan, "9999-12-29 reading well 25\n9999-12-30 reading well 50\n"), () => {
    expect printed("status plan events --on 9999-12-31 --zone farms")
      .ends_with("due       well by 3 days after 9999-12-31\n")
  })
}
