// The `status` and `history` reports.
import server/scenarios { run_command, write_file }
import ../main { printed, with_files }
import ./records { demo, demo_status, record, town_plan }

test "status shows a zone's stages, uses and triggers, and what easing needs" with scenarios {
  with_files(demo, () => {
    expect printed("{demo_status} --zone north --on 2027-06-15") == """
      Zone north on 2027-06-15
        recommended  warning
        declared     warning
        enforceable  watch

      Uses
        drinking     allowed
        lawns        BANNED
        fountains    BANNED
        car-washing  allowed for now: banned from 2027-06-16
        pools        allowed for now: banned from 2027-06-16
        gardens      allowed

      Triggers
        highland at 54   watch below 70      held 12 days
                         warning below 55    held 1 day
                         emergency below 35  clear 15 days
        millbrook at 52  watch below 50      clear 15 days
                         warning below 37.5  clear 15 days
                         emergency below 25  clear 15 days

      Easing from warning to watch
        recovery  0 of 7 days
        earliest  2027-06-22
        needs     highland read daily at 55 or more from 2027-06-16
                  millbrook read daily at 37.5 or more from 2027-06-16

      """
  })
}

test "status says why a use is allowed, and when a reading is missing" with scenarios {
  with_files(demo, () => {
    expect printed("{demo_status} --on 2027-06-13")
      .contains("allowed for now: its ban is declared, but not announced")
    expect printed("{demo_status} --on 2027-06-13 --holder bowling-club")
      .contains("lawns        allowed by an exemption through 2027-07-31")
    expect printed("{demo_status} --on 2027-06-13 --holder bowling-club")
      .contains("Uses for bowling-club\n")
    expect printed("{demo_status} --on 2027-06-14")
      .contains("pools        allowed for now: banned from 2027-06-16")
    expect printed("{demo_status} --on 2027-06-19")
      .contains("millbrook not read since 2027-06-18, at 58")
    expect printed("{demo_status} --on 2027-05-31").contains("highland never read")
  })
}

test "a milder notice announces just its own bans, and the older ones stay" with scenarios {
  events = """
    2027-06-01 declare town watch
    2027-06-01 notice town watch
    2027-06-05 declare town emergency
    2027-06-06 notice town warning

    """
  with_files(record(town_plan(), events), () => {
    expect printed("status plan events --on 2027-06-07") == """
      Zone town on 2027-06-07
        recommended  emergency (storage alone calls for normal)
        declared     emergency
        enforceable  watch

      Uses
        taps     allowed
        lawns    BANNED
        pools    allowed for now: banned from 2027-06-08
        gardens  allowed for now: its ban is declared, but not announced

      Triggers
        lake never read  watch below 60      unknown
                         warning below 45    unknown
                         emergency below 30  unknown

      Easing from emergency to warning
        recovery  0 of 3 days
        earliest  2027-06-10
        needs     lake read daily at 30 or more from 2027-06-08

      """
  })
}

test "easing is recommended a full period after the missing reading" with scenarios {
  with_files(demo, () => {
    expect printed("{demo_status} --zone north --on 2027-06-25").contains("recommended  warning\n")
    expect printed("{demo_status} --zone north --on 2027-06-25").contains("recovery  6 of 7 days")
    expect printed("{demo_status} --zone north --on 2027-06-26").contains("recommended  watch\n")
    expect printed("{demo_status} --zone north --on 2027-06-26")
      .contains("only the council's declaration")
    expect not printed("{demo_status} --zone harbor --on 2027-06-26").contains("Easing")
  })
}

test "status shows when the recommendation is held up by the declared stage" with scenarios {
  with_files(demo, () => {
    write_file("extra", "2027-06-20 declare harbor emergency\n")
    expect printed("{demo_status} extra --zone harbor --on 2027-06-30")
      .contains("recommended  warning (storage alone calls for normal)\n")
  })
}

test "status dates what easing needs from each change of season" with scenarios {
  with_files(demo, () => {
    expect printed("{demo_status} --zone north --on 2027-09-28").ends_with("""
      Easing from watch to normal
        recovery  0 of 7 days
        earliest  2027-10-05
        needs     highland read daily at 70 or more from 2027-09-29
                  highland read daily at 60 or more from 2027-10-01
                  millbrook read daily at 50 or more from 2027-09-29

      """)
  })
}

test "a season from February 29 starts on March 1 in other years" with scenarios {
  lake = `"lake": [{"from": "02-29", "below": {"watch": 70.5, "warning": 45, "emergency": 30}},`
    + ` {"from": "10-01", "below": {"watch": 60, "warning": 45, "emergency": 30}}]`
  events = """
    2027-02-25 reading lake 55
    2027-02-26 reading lake 55
    2027-02-27 reading lake 65

    """
  with_files(record(town_plan(lake), events), () => {
    expect printed("status plan events --on 2027-02-27") == """
      Zone town on 2027-02-27
        recommended  watch
        declared     normal
        enforceable  normal

      Uses
        taps     allowed
        lawns    allowed
        pools    allowed
        gardens  allowed

      Triggers
        lake at 65  watch below 60      clear 1 day
                    warning below 45    clear 3 days
                    emergency below 30  clear 3 days

      Easing from watch to normal
        recovery  1 of 3 days
        earliest  2027-03-01
        needs     lake read daily at 60 or more from 2027-02-28
                  lake read daily at 70.5 or more from 2027-03-01

      """
  })
}

test "a period may run past the end of the calendar" with scenarios {
  with_files(demo, () => {
    expect printed("{demo_status} --zone north --on 9999-12-30")
      .contains("earliest  7 days after 9999-12-30")
  })
}

test "with no options, a report is for every zone, today" with scenarios {
  with_files(demo, () => {
    expect printed(demo_status).lines().filter(line => line.starts_with("Zone "))
      == ["Zone north on 2027-03-01", "Zone harbor on 2027-03-01"]
    expect run_command("history plan readings").stdout.starts_with("Zone north through 2027-03-01")
  })
}

test "history lists the days when a stage changed" with scenarios {
  with_files(demo, () => {
    expect run_command("history plan readings council --through 2027-06-30").stdout == """
      Zone north through 2027-06-30
        date        storage  recommended  declared  enforceable
        2027-06-05  watch    watch        normal    normal
        2027-06-06  watch    watch        watch     normal
        2027-06-09  watch    watch        watch     watch
        2027-06-11  warning  warning      watch     watch
        2027-06-12  warning  warning      warning   watch
        2027-06-16  warning  warning      warning   warning
        2027-06-26  watch    watch        warning   warning
        2027-06-28  watch    watch        watch     watch

      Zone harbor through 2027-06-30
        always normal

      """
  })
}

test "a missing reading pauses a trigger, and each step of easing takes its own period"
    with scenarios {
  events = """
    2027-06-01 reading lake 29
    2027-06-02 reading lake 60
    2027-06-03 reading lake 29.999
    2027-06-05 reading lake 29
    2027-06-06 reading lake 60
    2027-06-07 reading lake 60
    2027-06-08 reading lake 60
    2027-06-09 reading lake 60
    2027-06-10 reading lake 60
    2027-06-11 reading lake 60
    2027-06-12 reading lake 60
    2027-06-13 reading lake 60
    2027-06-14 reading lake 60

    """
  with_files(record(town_plan(), events), () => {
    expect printed("history plan events --through 2027-06-15") == """
      Zone town through 2027-06-15
        date        storage    recommended  declared  enforceable
        2027-06-05  emergency  emergency    normal    normal
        2027-06-08  warning    warning      normal    normal
        2027-06-11  watch      watch        normal    normal
        2027-06-14  normal     normal       normal    normal

      """
  })
}

test "a lifted ban needs a new notice, and repeating one restarts nothing" with scenarios {
  events = """
    2027-06-01 declare town warning
    2027-06-01 notice town warning
    2027-06-05 declare town watch
    2027-06-06 declare town warning
    2027-06-08 notice town warning
    2027-06-09 declare town warning
    2027-06-09 notice town warning

    """
  with_files(record(town_plan(), events), () => {
    expect printed("history plan events --through 2027-06-12") == """
      Zone town through 2027-06-12
        date        storage  recommended  declared  enforceable
        2027-06-01  normal   warning      warning   normal
        2027-06-03  normal   warning      warning   warning
        2027-06-05  normal   watch        watch     watch
        2027-06-06  normal   warning      warning   watch
        2027-06-10  normal   warning      warning   warning

      """
  })
}

test "the recommendation follows the council down, as far as the storage stage" with scenarios {
  events = """
    2027-06-01 reading lake 50
    2027-06-02 reading lake 50
    2027-06-03 reading lake 50
    2027-06-04 reading lake 50
    2027-06-05 reading lake 50
    2027-06-06 reading lake 50
    2027-06-07 reading lake 50
    2027-06-08 reading lake 50
    2027-06-03 declare town emergency
    2027-06-08 declare town normal

    """
  with_files(record(town_plan(), events), () => {
    expect printed("history plan events --through 2027-06-08") == """
      Zone town through 2027-06-08
        date        storage  recommended  declared   enforceable
        2027-06-02  watch    watch        normal     normal
        2027-06-03  watch    emergency    emergency  normal
        2027-06-06  watch    warning      emergency  normal
        2027-06-08  watch    watch        normal     normal

      """
  })
}

test "each stage is printed under its own heading" with scenarios {
  with_files(demo, () => {
    write_file("extra", "2027-06-20 declare harbor emergency\n2027-06-21 notice harbor watch\n")
    expect printed("{demo_status} extra --zone harbor --on 2027-06-30").starts_with("""
      Zone harbor on 2027-06-30
        recommended  warning (storage alone calls for normal)
        declared     emergency
        enforceable  watch

      """)
    expect run_command("history plan readings extra --zone harbor --through 2027-06-30").stdout
      == """
        Zone harbor through 2027-06-30
          date        storage  recommended  declared   enforceable
          2027-06-20  normal   emergency    emergency  normal
          2027-06-23  normal   emergency    emergency  watch
          2027-06-27  normal   warning      emergency  watch

        """
  })
}

test "a later file corrects an earlier one" with scenarios {
  with_files(demo, () => {
    write_file("extra", "2027-06-15 reading highland 80\n2027-06-28 declare north emergency\n")
    expect printed("{demo_status} extra --on 2027-06-15").contains("highland at 80")
    expect printed("{demo_status} extra --on 2027-06-28").contains("declared     emergency")
  })
}

test "history goes by the corrections in a later file" with scenarios {
  events = """
    2027-06-01 reading lake 20
    2027-06-02 reading lake 20
    2027-06-03 reading lake 70
    2027-06-02 declare town emergency

    """
  with_files(record(town_plan(), events), () => {
    write_file("fixes", "2027-06-02 reading lake 50\n2027-06-02 declare town watch\n")
    expect printed("history plan events fixes --through 2027-06-03") == """
      Zone town through 2027-06-03
        date        storage  recommended  declared  enforceable
        2027-06-02  watch    watch        watch     normal

      """
  })
}
