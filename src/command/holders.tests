// How a holder's name is matched, which names are refused, and the note in the heading.
import server/scenarios { run_command, write_file }
import ../main { is_holder, printed, refused, with_files }
import ../samples { invisible_chars }
import ./records {
  ban_page, ban_record, club_lawns, club_shortening, club_status, demo, demo_status, through,
  two_zone_plan, unnamed,
}

test "a holder is matched exactly, including its case" with scenarios {
  with_files(demo, () => {
    write_file("extra", "2027-06-20 exempt north pools through 2027-06-20 for Lido\n")
    options = "extra --zone north --on 2027-06-20 --holder"
    expect printed("{demo_status} {options} Lido").contains("pools        allowed by an exemption")
    expect printed("{demo_status} {options} {each("lido", "Lid", "Lidos")}")
      .contains("pools        BANNED")
  })
}

test "a file may start with a byte order mark, and a holder may have an accent" with scenarios {
  with_files(ban_record([]), () => {
    write_file("plan", "\u{feff}{two_zone_plan}")
    write_file("marked", "\u{feff}2027-06-10 exempt north lawns through 2027-07-31 for café\n")
    expect printed("status plan events marked --on 2027-06-10 --zone north --holder café")
      == ban_page(10, holder: "café", lawns: through("07-31"))
  })
}

test "a stray space in a holder's name doesn't quietly cost them their exemption" with scenarios {
  with_files(demo, () => {
    write_file("pasted", "2027-06-20 exempt north pools through 2027-06-30 for lido\u{a0}\n")
    expect run_command("status plan council pasted --on 2027-06-20 --holder lido")
      == refused(1, "pasted:1: the holder has a hidden space or a control character in it")
  })
}

test "an invisible character in a line's holder is refused" with scenarios {
  hidden = each("\u{200b}", "\u{feff}", "\u{2060}", "\u{200c}", "\u{ad}")
  with_files(ban_record(["{each(club_lawns, club_shortening)}{hidden}"]), () => {
    expect run_command("status plan events --on 2027-06-23 --holder club")
      == refused(1, "events:6: the holder has a hidden space or a control character in it")
  })
}

test "--holder has to be a name that an exemption could have" with scenarios {
  with_files(demo, () => {
    result = run_command("status plan council --on 2027-06-20 --holder bowling-club\u{a0}")
    expect result.exit_code == 2 and result.stdout == ""
    expect result.stderr.contains("--holder") and result.stderr.contains("must be a single word")
  })
}

test "an invisible character in --holder is refused" with scenarios {
  with_files(ban_record([club_lawns]), () => {
    result = run_command("status plan events --on 2027-06-23 --holder cl\u{ad}ub")
    expect result.exit_code == 2 and result.stdout == ""
    expect result.stderr.contains("--holder") and result.stderr.contains("must be a single word")
  })
}

test "--holder can't hold any invisible character" {
  for char in invisible_chars() { expect not is_holder("club{char}") }
}

test "a mistyped holder is pointed out, even beside an exemption for everyone" with scenarios {
  with_files(ban_record([club_lawns, "2027-06-10 exempt north pools through 2027-06-30"]), () => {
    expect printed("status plan events --on 2027-06-23 --zone north --holder Club")
      == ban_page(23, holder: "Club", note: unnamed, pools: through("06-30"))
  })
}

test "a holder whose accent is typed another way is pointed out" with scenarios {
  line = "2027-06-10 exempt north lawns through 2027-07-31 for caf\u{e9}"
  with_files(ban_record([line]), () => {
    expect printed("status plan events --on 2027-06-23 --zone north --holder cafe\u{301}")
      == ban_page(23, holder: "cafe\u{301}", note: unnamed)
  })
}

test "an ended exemption names its holder, and a later one doesn't yet" with scenarios {
  lines: [Str] = [
    "2027-06-10 exempt north lawns through 2027-06-12 for club",
    "2027-06-24 exempt south lawns through 2027-07-31 for club",
  ]
  with_files(ban_record(lines), () => {
    north = ban_page(23)
    south = ban_page(23, zone: "south", note: unnamed)
    expect printed("{club_status} --on 2027-06-23") == "{north}\n{south}"
  })
}

type JuneDay = Int where 20 <= it <= 23
type ZoneName = north | south
type UseName = lawns | pools

table Grantee  | suffix: Str {
  everyone     | ""
  club         | " for club"
  capital_club | " for Club"
}

data Granted {
  zone: ZoneName,
  use: UseName,
  to: Grantee,
  from: JuneDay,
  lasts: Bool,
  is_shortened: Bool,
}

fn Granted.lines(self) -> Text {
  date = "2027-06-{@from}"
  last = if @lasts { "2027-07-31" } else { date }
  grant = "{date} exempt {@zone.name} {@use.name} through {last}{@to.suffix}\n"
  shortening = "{date} shorten {@zone.name} {@use.name} through {date}{@to.suffix}\n"
  if @is_shortened { shortening + grant } else { grant }
}

test "a heading has its note exactly when the zone hasn't named the holder by that day" (
  grants: List<Granted>,
  june: JuneDay,
) with scenarios {
  set_time_limit(120s)
  with_files(ban_record([grants.map(grant => grant.lines()).join("")]), () => {
    page = printed("{club_status} --on 2027-06-{june}")
    headings = page.lines().filter(line => line.starts_with("Uses"))
    for index, zone in ZoneName.all {
      is_named =
        grants.any(grant => grant.zone == zone and grant.to is :club and grant.from <= june)
      expect headings[index] == "Uses for club{if is_named { "" } else { unnamed }}"
    }

    expect printed("status plan events --on 2027-06-{june}").count("\nUses\n") == 2
  })
}
