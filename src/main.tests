// These tests, and those in command/, run the real main on a simulated machine.
import server/scenarios { CommandResult, run_command, start_command, write_file }
import ./command/records {
  ban_record, demo, demo_plan, demo_readings, demo_status, gap_plan, gap_record, patchy_lake,
  readings_from, two_zone_plan,
}

// Each file's name and contents.
pub type Files = List<(Text, Text)>

pub fn with_files(files: Files, scene: fn()) {
  disk = files.map(((name, contents)) => (name[..], contents.bytes))
  scenarios.run(main, autostart: false, files: disk, scene)
}

// Runs a command that should succeed.
pub fn printed(command: Str) -> Text {
  result = run_command(command)
  expect result.exit_code == 0 and result.stderr == ""
  result.stdout
}

pub fn refused(exit_code: u8, message: Str) -> CommandResult {
  CommandResult { exit_code, stderr: "drought: {message}\n" }
}

// Whether `--holder` accepts the text. This is far quicker than running the command.
pub fn is_holder(text: Str) -> Bool { Holder.of(text) is not none }

test "status shows a zone's stages, uses and triggers, and what easing needs" with scenarios {
  with_files(demo, () => {
    expect printed("{demo_status} --zone north --on 2027-06-15") == """
      Zone north on 2027-06-15
        recommended  warning
        declared     warning
        enforceable  watch

      Uses
        drinking     allowed
        lawns        BANNED
        fountains    BANNED
        car-washing  allowed for now: banned from 2027-06-16
        pools        allowed for now: banned from 2027-06-16
        gardens      allowed

      Triggers
        highland at 54   watch below 70      held 12 days
                         warning below 55    held 1 day
                         emergency below 35  clear 15 days
        millbrook at 52  watch below 50      clear 15 days
                         warning below 37.5  clear 15 days
                         emergency below 25  clear 15 days

      Easing from warning to watch
        recovery  0 of 7 days
        earliest  2027-06-22
        needs     highland read daily at 55 or more from 2027-06-16
                  millbrook read daily at 37.5 or more from 2027-06-16

      """
  })
}

test "status says why a use is allowed, and when a reading is missing" with scenarios {
  with_files(demo, () => {
    expect printed("{demo_status} --on 2027-06-13")
      .contains("allowed for now: its ban is declared, but not announced")
    expect printed("{demo_status} --on 2027-06-13 --holder bowling-club")
      .contains("lawns        allowed by an exemption through 2027-07-31")
    expect printed("{demo_status} --on 2027-06-13 --holder bowling-club")
      .contains("Uses for bowling-club\n")
    expect printed("{demo_status} --on 2027-06-14")
      .contains("pools        allowed for now: banned from 2027-06-16")
    expect printed("{demo_status} --on 2027-06-19")
      .contains("millbrook not read since 2027-06-18, at 58")
    expect printed("{demo_status} --on 2027-05-31").contains("highland never read")
  })
}

test "easing is recommended a full period after the missing reading" with scenarios {
  with_files(demo, () => {
    expect printed("{demo_status} --zone north --on 2027-06-25").contains("recommended  warning\n")
    expect printed("{demo_status} --zone north --on 2027-06-25").contains("recovery  6 of 7 days")
    expect printed("{demo_status} --zone north --on 2027-06-26").contains("recommended  watch\n")
    expect printed("{demo_status} --zone north --on 2027-06-26")
      .contains("only the council's declaration")
    expect not printed("{demo_status} --zone harbor --on 2027-06-26").contains("Easing")
  })
}

test "status shows when the recommendation is held up by the declared stage" with scenarios {
  with_files(demo, () => {
    write_file("extra", "2027-06-20 declare harbor emergency\n")
    expect printed("{demo_status} extra --zone harbor --on 2027-06-30")
      .contains("recommended  warning (storage alone calls for normal)\n")
  })
}

test "status dates what easing needs from each change of season" with scenarios {
  with_files(demo, () => {
    expect printed("{demo_status} --zone north --on 2027-09-28").ends_with("""
      Easing from watch to normal
        recovery  0 of 7 days
        earliest  2027-10-05
        needs     highland read daily at 70 or more from 2027-09-29
                  highland read daily at 60 or more from 2027-10-01
                  millbrook read daily at 50 or more from 2027-09-29

      """)
  })
}

test "a period may run past the end of the calendar" with scenarios {
  with_files(demo, () => {
    expect printed("{demo_status} --zone north --on 9999-12-30")
      .contains("earliest  7 days after 9999-12-30")
  })
}

test "with no options, a report is for every zone, today" with scenarios {
  with_files(demo, () => {
    expect printed(demo_status).lines().filter(line => line.starts_with("Zone "))
      == ["Zone north on 2027-03-01", "Zone harbor on 2027-03-01"]
    expect run_command("history plan readings").stdout.starts_with("Zone north through 2027-03-01")
  })
}

test "history lists the days when a stage changed" with scenarios {
  with_files(demo, () => {
    expect run_command("history plan readings council --through 2027-06-30").stdout == """
      Zone north through 2027-06-30
        date        storage  recommended  declared  enforceable
        2027-06-05  watch    watch        normal    normal
        2027-06-06  watch    watch        watch     normal
        2027-06-09  watch    watch        watch     watch
        2027-06-11  warning  warning      watch     watch
        2027-06-12  warning  warning      warning   watch
        2027-06-16  warning  warning      warning   warning
        2027-06-26  watch    watch        warning   warning
        2027-06-28  watch    watch        watch     watch

      Zone harbor through 2027-06-30
        always normal

      """
  })
}

test "each stage is printed under its own heading" with scenarios {
  with_files(demo, () => {
    write_file("extra", "2027-06-20 declare harbor emergency\n2027-06-21 notice harbor watch\n")
    expect printed("{demo_status} extra --zone harbor --on 2027-06-30").starts_with("""
      Zone harbor on 2027-06-30
        recommended  warning (storage alone calls for normal)
        declared     emergency
        enforceable  watch

      """)
    expect run_command("history plan readings extra --zone harbor --through 2027-06-30").stdout
      == """
        Zone harbor through 2027-06-30
          date        storage  recommended  declared   enforceable
          2027-06-20  normal   emergency    emergency  normal
          2027-06-23  normal   emergency    emergency  watch
          2027-06-27  normal   warning      emergency  watch

        """
  })
}

test "a source that wasn't read is never shown as clear" with scenarios {
  with_files(demo, () => {
    page = printed("{demo_status} --zone harbor --on 2027-06-19")
    expect page.count("  unknown\n") == 3 and not page.contains("clear")
  })
}

test "a later file corrects an earlier one" with scenarios {
  with_files(demo, () => {
    write_file("extra", "2027-06-15 reading highland 80\n2027-06-28 declare north emergency\n")
    expect printed("{demo_status} extra --on 2027-06-15").contains("highland at 80")
    expect printed("{demo_status} extra --on 2027-06-28").contains("declared     emergency")
  })
}

test "a mistake in the plan or the events is placed, and nothing is reported" with scenarios {
  with_files(demo, () => {
    write_file("bad", "# A comment\n\n2027-06-01 reading highland\n")
    expect run_command("status plan readings bad")
      == refused(1, "bad:3: expected DATE reading SOURCE STORAGE")
    write_file("bad", "\n2027-06-11 notice north warning\n")
    expect run_command("status plan readings bad council")
      == refused(1, "bad:2: warning isn't declared on the date of this notice")
    expect run_command("status plan readings council bad")
      == refused(1, "bad:2: warning isn't declared on the date of this notice")
    write_file("bad", demo_plan.replace(`["millbrook"]`, `["lake"]`))
    expect run_command("status bad readings")
      == refused(1, "bad: zone harbor: lake isn't one of the sources")
  })
}

test "a wrong command line or a missing file exits with 2" with scenarios {
  with_files(demo, () => {
    expect run_command("status plan x") == refused(2, `"x": no such file or folder`)
    expect run_command("status x readings") == refused(2, `"x": no such file or folder`)
    expect run_command("status plan readings --zone south")
      == refused(2, "the plan has no zone named south")
    expect run_command("status plan").exit_code == 2
    expect run_command("status plan readings --on 2027-02-30").exit_code == 2
  })
}

test "a reader that goes away ends the tool with 141" with scenarios {
  with_files(demo, () => {
    process = start_command("status plan readings")
    process.close_output()
    expect process.wait_for_exit(1m) == 141
  })
}

test "a file whose lines end in CR alone isn't taken for one long comment" with scenarios {
  with_files(demo, () => {
    write_file("mac", demo_readings.replace("\n", "\r"))
    expect run_command("history plan mac --zone north --through 2027-06-30")
      == refused(1, "mac:1: lines must end with LF or CR LF")
  })
}

test "history eases across short gaps" with scenarios {
  lines = readings_from(2, "35 65 65 - - 65 65 65 65 65", "50 50 50 - - 50 50 - 50 50")
  with_files(gap_record(lines), () => {
    expect printed("history plan events --through 2027-06-12 --zone town") == """
      Zone town through 2027-06-12
        date        storage  recommended  declared  enforceable
        2027-06-02  warning  warning      normal    normal
        2027-06-07  watch    watch        normal    normal
        2027-06-11  normal   normal       normal    normal

      """
  })
}

test "status restarts the counts once a gap outgrows its allowance" with scenarios {
  with_files(gap_record(patchy_lake()), () => {
    expect printed("status plan events --on 2027-06-06 --zone town")
      .contains("warning below 40  clear 2 days, paused\n")
    expect printed("status plan events --on 2027-06-07 --zone town") == """
      Zone town on 2027-06-07
        recommended  warning
        declared     normal
        enforceable  normal

      Uses
        lawns  allowed
        pools  allowed

      Triggers
        lake not read since 2027-06-04, at 45  watch below 60    held 3 days
                                               warning below 40  unknown
        well at 50                             watch below 30    clear 4 days
                                               warning below 20  clear 4 days

      Easing from warning to watch
        recovery  0 of 3 days
        earliest  2027-06-10
        needs     lake read daily at 40 or more from 2027-06-08
                  well read daily at 20 or more from 2027-06-08

      """
  })
}

test "an allowance for an unknown source is a mistake in the plan" with scenarios {
  with_files(gap_record(readings_from(2, "35", "50")), () => {
    write_file("plan", gap_plan.replace(`{"lake": 2, "well": 3}`, `{"laek": 2}`))
    expect run_command("history plan events --through 2027-06-12")
      == refused(1, "plan: gap_days: laek isn't one of the sources")
  })
}

test "status shows a pause, and when each unread source is due" with scenarios {
  with_files(gap_record(patchy_lake()), () => {
    expect printed("status plan events --on 2027-06-06 --zone town") == """
      Zone town on 2027-06-06
        recommended  warning
        declared     normal
        enforceable  normal

      Uses
        lawns  allowed
        pools  allowed

      Triggers
        lake not read since 2027-06-04, at 45  watch below 60    held 3 days
                                               warning below 40  clear 2 days, paused
        well not read since 2027-06-04, at 50  watch below 30    clear 3 days, paused
                                               warning below 20  clear 3 days, paused

      Easing from warning to watch
        recovery  2 of 3 days, paused
        earliest  2027-06-07
        needs     lake read daily at 40 or more from 2027-06-07
                  well read daily at 20 or more from 2027-06-07
        due       lake by 2027-06-07
                  well by 2027-06-08

      """
  })
}

test "a new season brings the due date forward, and ends the pause" with scenarios {
  with_files(
    gap_record(readings_from(27, "55 65 65 - - 75 75 75", "50 50 50 50 50 50 50 50")),
    () => {
      expect printed("status plan events --on 2027-06-30 --zone town") == """
        Zone town on 2027-06-30
          recommended  watch
          declared     normal
          enforceable  normal

        Uses
          lawns  allowed
          pools  allowed

        Triggers
          lake not read since 2027-06-29, at 65  watch below 60    clear 2 days, paused
                                                 warning below 40  clear 3 days, paused
          well at 50                             watch below 30    clear 4 days
                                                 warning below 20  clear 4 days

        Easing from watch to normal
          recovery  2 of 3 days, paused
          earliest  2027-07-01
          needs     lake read daily at 70 or more from 2027-07-01
                    well read daily at 30 or more from 2027-07-01
          due       lake by 2027-07-01

        """
      expect printed("history plan events --through 2027-07-04 --zone town") == """
        Zone town through 2027-07-04
          date        storage  recommended  declared  enforceable
          2027-06-27  watch    watch        normal    normal
          2027-07-04  normal   normal       normal    normal

        """
    },
  )
}

test "a pause keeps advice to ease" with scenarios {
  council = "2027-06-01 declare town warning\n2027-06-01 notice town warning\n"
  with_files(gap_record(council + readings_from(2, "65 65 65 65", "50 50 50 -")), () => {
    expect printed("status plan events --on 2027-06-05 --zone town") == """
      Zone town on 2027-06-05
        recommended  watch (storage alone calls for normal)
        declared     warning
        enforceable  warning

      Uses
        lawns  BANNED
        pools  BANNED

      Triggers
        lake at 65                             watch below 60    clear 4 days
                                               warning below 40  clear 4 days
        well not read since 2027-06-04, at 50  watch below 30    clear 3 days, paused
                                               warning below 20  clear 3 days, paused

      Easing from warning to watch
        recovery  3 of 3 days, paused
        needs     only the council's declaration
        due       well by 2027-06-08

      """
  })
}

test "the day of a declaration is paused too, with a count of 0" with scenarios {
  with_files(
    gap_record("2027-06-03 declare town watch\n" + readings_from(2, "65 65", "50 -")),
    () => {
      page = printed("status plan events --on 2027-06-03 --zone town")
      expect page.contains("recovery  0 of 3 days, paused\n")
      expect page.ends_with("due       well by 2027-06-06\n")
    },
  )
}

test "a reading may be due past the end of the calendar" with scenarios {
  with_files(gap_record("9999-12-29 reading well 25\n9999-12-30 reading well 50\n"), () => {
    expect printed("status plan events --on 9999-12-31 --zone farms")
      .ends_with("due       well by 3 days after 9999-12-31\n")
  })
}

test "gaps lists each run that outgrew its allowance" with scenarios {
  with_files(gap_record(patchy_lake()), () => {
    expect printed("gaps plan events --through 2027-06-12") == """
      Gaps in zone town through 2027-06-12
        source  from        through     days  lost
        lake    2027-06-05  2027-06-08  4     2
        lake    2027-06-10  2027-06-12  3     1

      Gaps in zone farms through 2027-06-12
        no long gaps

      """
  })
}

test "gaps starts from each zone's own first reading" with scenarios {
  with_files(gap_record(readings_from(2, "65 65 65 65", "- - - - 50")), () => {
    expect printed("gaps plan events --through 2027-06-05") == """
      Gaps in zone town through 2027-06-05
        source  from        through     days  lost
        well    2027-06-02  2027-06-05  4     0

      Gaps in zone farms through 2027-06-05
        no readings

      """
    expect printed("gaps plan events --zone town")
      == "Gaps in zone town through 2027-03-01\n  no readings\n"
  })
}

test "a gap loses nothing more once a new season has restarted the count" with scenarios {
  with_files(gap_record(readings_from(27, "55 65 65 - - -", "50 50 50 50 50 50")), () => {
    expect printed("gaps plan events --zone town --through 2027-07-01").ends_with("no long gaps\n")
    expect printed("gaps plan events --zone town --through 2027-07-02")
      .ends_with("  lake    2027-06-30  2027-07-02  3     0\n")
  })
}

test "with no allowance, one unread day is a gap, even the calendar's first" with scenarios {
  with_files(demo, () => {
    expect printed("gaps plan readings council --zone north --through 2027-06-30")
      .ends_with("lost\n  millbrook  2027-06-19  2027-06-19  1     2\n")
    write_file("early", "0000-01-01 reading highland 10\n")
    expect printed("gaps plan early --zone north --through 0000-01-01")
      .ends_with("lost\n  millbrook  0000-01-01  0000-01-01  1     0\n")
  })
}

test "gaps fails as history does" with scenarios {
  with_files(demo, () => {
    write_file("bad", "2027-06-01 reading lake 5\n")
    expect run_command("gaps plan bad") == refused(1, "bad:1: the plan has no source named lake")
    expect run_command("gaps plan x") == refused(2, `"x": no such file or folder`)
    expect run_command("gaps plan readings --zone south")
      == refused(2, "the plan has no zone named south")
    expect run_command("gaps plan").exit_code == 2
    expect run_command("gaps plan readings --on 2027-06-01").exit_code == 2
  })
}

test "an invisible character in a plan's name is refused" with scenarios {
  with_files(ban_record([]), () => {
    write_file("plan", two_zone_plan.replace("south", "sou\u{2060}th"))
    write_file("events", "2027-06-01 reading lake 40\n")
    expect run_command("history plan events --through 2027-06-23")
      == refused(1, "plan: zones: \"sou\u{2060}th\" isn't a single word")
  })
}

test "an option that's given twice is named and refused, even with the same value" with scenarios {
  cases: [(Str, Str, Str, Str)] = [
    ("status", "--on", "2027-06-23", "2027-06-24"),
    ("status", "--zone", "north", "south"),
    ("status", "--holder", "club", "golf"),
    ("history", "--through", "2027-06-23", "2027-06-24"),
    ("history --through 2027-06-23", "--zone", "north", "south"),
    ("gaps", "--through", "2027-06-23", "2027-06-24"),
    ("gaps", "--zone", "north", "south"),
  ]
  with_files(ban_record([]), () => {
    for (command, option, first, other) in cases {
      for again in ["{option} {other}", "{option} {first}", "{option}={other}"] {
        result = run_command("{command} {option} {first} plan events {again}")
        expect result.exit_code == 2 and result.stdout == ""
        expect result.stderr.contains("{option} was given twice")
      }
    }
  })
}
