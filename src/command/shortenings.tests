// What a `shorten` line does to exemptions, and when it's refused.
import server/scenarios { run_command, write_file }
import ../main { printed, refused, with_files }
import ./records { ban_page, ban_record, club_lawns, club_shortening, club_status, through }

test "status shows an exemption's new last day, from the date of the decision" with scenarios {
  with_files(ban_record([club_lawns, club_shortening]), () => {
    expect printed("{club_status} --zone north --on 2027-06-19")
      == ban_page(19, lawns: through("07-31"))
    expect printed("{club_status} --zone north --on 2027-06-20")
      == ban_page(20, lawns: through("06-25"))
    expect printed("{club_status} --zone north --on 2027-06-25")
      == ban_page(25, lawns: through("06-25"))
  })
}

test "a shortening ends the exemption of its own use and zone" with scenarios {
  lines: [Str] = [
    club_lawns,
    "2027-06-10 exempt north pools through 2027-07-31 for club",
    "2027-06-10 exempt south lawns through 2027-07-31 for club",
    club_shortening,
  ]
  with_files(ban_record(lines), () => {
    north = ban_page(26, pools: through("07-31"))
    south = ban_page(26, zone: "south", lawns: through("07-31"))
    expect printed("{club_status} --on 2027-06-26") == "{north}\n{south}"
  })
}

test "a holder's exemption and everyone's are shortened separately" with scenarios {
  lines: [Str] = [
    "2027-06-10 exempt north lawns through 2027-07-31",
    "2027-06-10 exempt north lawns through 2027-06-30 for club",
    "2027-06-10 exempt north pools through 2027-07-31",
    "2027-06-10 exempt north pools through 2027-07-31 for club",
    "2027-06-20 shorten north lawns through 2027-06-20",
    "2027-06-20 shorten north pools through 2027-06-20 for club",
  ]
  with_files(ban_record(lines), () => {
    expect printed("{club_status} --zone north --on 2027-06-21")
      == ban_page(21, lawns: through("06-30"), pools: through("07-31"))
  })
}

test "the earliest last day stands, in any order of lines" with scenarios {
  lines: [Str] = [
    "2027-06-21 shorten north lawns through 2027-06-23 for club",
    "2027-06-22 shorten north lawns through 2027-06-28 for club",
    club_lawns,
    "2027-06-20 exempt north lawns through 2027-08-31 for club",
    club_shortening,
    "2027-06-10 exempt north pools through 2027-06-30 for club",
    "2027-06-15 shorten north pools through 2027-07-31 for club",
  ]
  with_files(ban_record(if each(false, true) { lines.reversed() } else { copy lines }), () => {
    expect printed("{club_status} --zone north --on 2027-06-22")
      == ban_page(22, lawns: through("06-23"), pools: through("06-30"))
  })
}

test "a shortening leaves a later exemption alone, and revives no ended one" with scenarios {
  lines: [Str] = [
    club_lawns,
    club_shortening,
    "2027-06-21 exempt north lawns through 2027-07-10 for club",
    "2027-06-20 shorten north pools through 2027-06-22 for club",
    "2027-06-20 exempt north pools through 2027-07-31 for club",
    "2027-06-24 shorten north pools through 2027-06-30 for club",
  ]
  with_files(ban_record(lines), () => {
    expect printed("{club_status} --zone north --on 2027-06-26")
      == ban_page(26, lawns: through("07-10"))
  })
}

test "a shortening may be in an earlier file, and changes no history or gap" with scenarios {
  with_files(ban_record([club_lawns]), () => {
    write_file("earlier", club_shortening)
    expect printed("status plan earlier events --on 2027-06-26 --holder club --zone north")
      == ban_page(26)
    command = each("history", "gaps")
    expect printed("{command} plan earlier events --through 2027-06-30")
      == printed("{command} plan events --through 2027-06-30")
  })
}

test "a shortening can't end before its own date" with scenarios {
  backward = "2027-06-20 shorten north lawns through 2027-06-19 for club"
  with_files(ban_record([club_lawns, backward]), () => {
    expect run_command("status plan events --on 2027-06-26")
      == refused(1, "events:7: the new last day is before the date of this decision")
  })
}

const stray_message = "no exemption with this zone, use and holder includes this date"

test "a misspelled holder is refused, even if everyone is exempt" with scenarios {
  lines: [Str] = [
    club_lawns,
    "2027-06-10 exempt north lawns through 2027-07-31",
    "2027-06-20 shorten north lawns through 2027-06-25 for clubb",
  ]
  with_files(ban_record(lines), () => {
    expect run_command("status plan events --on 2027-06-26")
      == refused(1, "events:8: {stray_message}")
  })
}

test "a shortening that falls between two exemptions is refused" with scenarios {
  lines: [Str] = [
    "2027-06-10 exempt north lawns through 2027-06-19 for club",
    "2027-06-21 exempt north lawns through 2027-07-31 for club",
    club_shortening,
  ]
  with_files(ban_record(lines), () => {
    expect run_command("{each("history", "gaps")} plan events --through 2027-06-26")
      == refused(1, "events:8: {stray_message}")
  })
}
