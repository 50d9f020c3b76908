// The `status` and `history` reports.
import server/scenarios { run_command, write_file }
import ../main { printed, with_files }
import ./records { demo, demo_status }

test "status shows a zone's stages, uses and triggers, and what easing needs" with scenarios {
  with_files(demo, () => {
    expect printed("{demo_status} --zone north --on 2027-06-15") == """
      Zone north on 2027-06-15
        recommended  warning
        declared     warning
        enforceable  watch

      Uses
        drinking     allowed
        lawns        BANNED
        fountains    BANNED
        car-washing  allowed for now: banned from 2027-06-16
        pools        allowed for now: banned from 2027-06-16
        gardens      allowed

      Triggers
        highland at 54   watch below 70      held 12 days
                         warning below 55    held 1 day
                         emergency below 35  clear 15 days
        millbrook at 52  watch below 50      clear 15 days
                         warning below 37.5  clear 15 days
                         emergency below 25  clear 15 days

      Easing from warning to watch
        recovery  0 of 7 days
        earliest  2027-06-22
        needs     highland read daily at 55 or more from 2027-06-16
                  millbrook read daily at 37.5 or more from 2027-06-16

      """
  })
}

test "status says why a use is allowed, and when a reading is missing" with scenarios {
  with_files(demo, () => {
    expect printed("{demo_status} --on 2027-06-13")
      .contains("allowed for now: its ban is declared, but not announced")
    expect printed("{demo_status} --on 2027-06-13 --holder bowling-club")
      .contains("lawns        allowed by an exemption through 2027-07-31")
    expect printed("{demo_status} --on 2027-06-13 --holder bowling-club")
      .contains("Uses for bowling-club\n")
    expect printed("{demo_status} --on 2027-06-14")
      .contains("pools        allowed for now: banned from 2027-06-16")
    expect printed("{demo_status} --on 2027-06-19")
      .contains("millbrook not read since 2027-06-18, at 58")
    expect printed("{demo_status} --on 2027-05-31").contains("highland never read")
  })
}

test "easing is recommended a full period after the missing reading" with scenarios {
  with_files(demo, () => {
    expect printed("{demo_status} --zone north --on 2027-06-25").contains("recommended  warning\n")
    expect printed("{demo_status} --zone north --on 2027-06-25").contains("recovery  6 of 7 days")
    expect printed("{demo_status} --zone north --on 2027-06-26").contains("recommended  watch\n")
    expect printed("{demo_status} --zone north --on 2027-06-26")
      .contains("only the council's declaration")
    expect not printed("{demo_status} --zone harbor --on 2027-06-26").contains("Easing")
  })
}

test "status shows when the recommendation is held up by the declared stage" with scenarios {
  with_files(demo, () => {
    write_file("extra", "2027-06-20 declare harbor emergency\n")
    expect printed("{demo_status} extra --zone harbor --on 2027-06-30")
      .contains("recommended  warning (storage alone calls for normal)\n")
  })
}

test "status dates what easing needs from each change of season" with scenarios {
  with_files(demo, () => {
    expect printed("{demo_status} --zone north --on 2027-09-28").ends_with("""
      Easing from watch to normal
        recovery  0 of 7 days
        earliest  2027-10-05
        needs     highland read daily at 70 or more from 2027-09-29
                  highland read daily at 60 or more from 2027-10-01
                  millbrook read daily at 50 or more from 2027-09-29

      """)
  })
}

test "a period may run past the end of the calendar" with scenarios {
  with_files(demo, () => {
    expect printed("{demo_status} --zone north --on 9999-12-30")
      .contains("earliest  7 days after 9999-12-30")
  })
}

test "with no options, a report is for every zone, today" with scenarios {
  with_files(demo, () => {
    expect printed(demo_status).lines().filter(line => line.starts_with("Zone "))
      == ["Zone north on 2027-03-01", "Zone harbor on 2027-03-01"]
    expect run_command("history plan readings").stdout.starts_with("Zone north through 2027-03-01")
  })
}

test "history lists the days when a stage changed" with scenarios {
  with_files(demo, () => {
    expect run_command("history plan readings council --through 2027-06-30").stdout == """
      Zone north through 2027-06-30
        date        storage  recommended  declared  enforceable
        2027-06-05  watch    watch        normal    normal
        2027-06-06  watch    watch        watch     normal
        2027-06-09  watch    watch        watch     watch
        2027-06-11  warning  warning      watch     watch
        2027-06-12  warning  warning      warning   watch
        2027-06-16  warning  warning      warning   warning
        2027-06-26  watch    watch        warning   warning
        2027-06-28  watch    watch        watch     watch

      Zone harbor through 2027-06-30
        always normal

      """
  })
}

test "each stage is printed under its own heading" with scenarios {
  with_files(demo, () => {
    write_file("extra", "2027-06-20 declare harbor emergency\n2027-06-21 notice harbor watch\n")
    expect printed("{demo_status} extra --zone harbor --on 2027-06-30").starts_with("""
      Zone harbor on 2027-06-30
        recommended  warning (storage alone calls for normal)
        declared     emergency
        enforceable  watch

      """)
    expect run_command("history plan readings extra --zone harbor --through 2027-06-30").stdout
      == """
        Zone harbor through 2027-06-30
          date        storage  recommended  declared   enforceable
          2027-06-20  normal   emergency    emergency  normal
          2027-06-23  normal   emergency    emergency  watch
          2027-06-27  normal   warning      emergency  watch

        """
  })
}

test "a later file corrects an earlier one" with scenarios {
  with_files(demo, () => {
    write_file("extra", "2027-06-15 reading highland 80\n2027-06-28 declare north emergency\n")
    expect printed("{demo_status} extra --on 2027-06-15").contains("highland at 80")
    expect printed("{demo_status} extra --on 2027-06-28").contains("declared     emergency")
  })
}
