// The `gaps` report.
import server/scenarios { write_file }
import ../main { printed, with_files }
import ./records { demo, gap_plan, lake_source, patchy_lake, readings_from, record, town_plan }

test "gaps lists each run that outgrew its allowance" with scenarios {
  with_files(record(gap_plan, patchy_lake()), () => {
    expect printed("gaps plan events --through 2027-06-12") == """
      Gaps in zone town through 2027-06-12
        source  from        through     days  lost
        lake    2027-06-05  2027-06-08  4     2
        lake    2027-06-10  2027-06-12  3     1

      Gaps in zone farms through 2027-06-12
        no long gaps

      """
  })
}

test "gaps starts from each zone's own first reading" with scenarios {
  with_files(record(gap_plan, readings_from(2, "65 65 65 65", "- - - - 50")), () => {
    expect printed("gaps plan events --through 2027-06-05") == """
      Gaps in zone town through 2027-06-05
        source  from        through     days  lost
        well    2027-06-02  2027-06-05  4     0

      Gaps in zone farms through 2027-06-05
        no readings

      """
    expect printed("gaps plan events --zone town")
      == "Gaps in zone town through 2027-03-01\n  no readings\n"
  })
}

test "gaps lists runs by their first days, whatever the order of the sources" with scenarios {
  well = `"well": [{"from": "01-01", "below": {"watch": 30, "warning": 20, "emergency": 10}}]`
  plan = town_plan("{lake_source}, {well}", `"town": ["lake", "well"], "farms": ["well"]`)
  events = readings_from(2, "65 - 65 65", "- - - - 50")
  with_files(record(plan, events), () => {
    expect printed("gaps plan events --through 2027-06-05") == """
      Gaps in zone town through 2027-06-05
        source  from        through     days  lost
        well    2027-06-02  2027-06-05  4     0
        lake    2027-06-03  2027-06-03  1     0

      Gaps in zone farms through 2027-06-05
        no readings

      """
  })
}

test "a gap loses nothing more once a new season has restarted the count" with scenarios {
  with_files(record(gap_plan, readings_from(27, "55 65 65 - - -", "50 50 50 50 50 50")), () => {
    expect printed("gaps plan events --zone town --through 2027-07-01").ends_with("no long gaps\n")
    expect printed("gaps plan events --zone town --through 2027-07-02")
      .ends_with("  lake    2027-06-30  2027-07-02  3     0\n")
  })
}

test "with no allowance, one unread day is a gap, even the calendar's first" with scenarios {
  with_files(demo, () => {
    expect printed("gaps plan readings council --zone north --through 2027-06-30")
      .ends_with("lost\n  millbrook  2027-06-19  2027-06-19  1     2\n")
    write_file("early", "0000-01-01 reading highland 10\n")
    expect printed("gaps plan early --zone north --through 0000-01-01")
      .ends_with("lost\n  millbrook  0000-01-01  0000-01-01  1     0\n")
  })
}
