import ./council { Notice }

const lawns = Use { name: "lawns", banned_from: 1 }

// Stage 2 is declared on day 10, announced on day 11, enforceable from day 13 and lifted on day 40.
fn ask(use: Use, take holder: Text?, today: Day, shortenings: [Shortening] = []) -> Ruling {
  var council = Council.new()
  council.declare(10, 2)
  council.declare(40, 0)
  expect council.announce(Notice { day: 11, stage: 2 })
  exemptions = [
    Exemption { use: "lawns", holder: "club", from: 20, through: 25 },
    Exemption { use: "lawns", holder: "club", from: 22, through: 23 },
    Exemption { use: "lawns", holder: none, from: 30, through: 50 },
  ]

  rule_on(Question { use, holder, today }, council, exemptions, shortenings, 2)
}

test "a use stays allowed until its ban is enforceable" {
  expect ask(lawns, none, 9) == :allowed
  expect ask(lawns, none, 10) == :awaiting_notice
  expect ask(lawns, none, 12) == :notice_running(1)
  expect ask(lawns, none, 13) == :banned
  expect ask(lawns, none, 40) == :allowed
}

test "a use that the declared stage doesn't ban is allowed" {
  expect ask(Use { name: "gardens", banned_from: 3 }, none, 15) == :allowed
  expect ask(Use { name: "drinking", banned_from: none }, none, 15) == :allowed
}

test "an exemption covers its holder, its use and its dates, and nothing else" {
  expect ask(lawns, "club", each(20, 22, 25)) == :exempt(time.Date.from_day_number(25))
  expect ask(lawns, "club", each(19, 26)) == :banned
  expect ask(lawns, "school", 22) == :banned
  expect ask(lawns, none, 22) == :banned
  expect ask(Use { name: "pools", banned_from: 2 }, "club", 22) == :banned
}

test "an exemption with no holder is for everyone" {
  expect ask(lawns, none, 30) == :exempt(time.Date.from_day_number(50))
  expect ask(lawns, "school", 30) == :exempt(time.Date.from_day_number(50))
}

fn exempt(through: Day) -> Ruling { :exempt(time.Date.from_day_number(through)) }

fn club_shortening(day: Day, through: Day) -> Shortening {
  Shortening { use: "lawns", holder: "club", day, through }
}

test "a shortened exemption shows its new last day from the decision on, and ends after it" {
  shortenings = [club_shortening(23, 24)]
  expect ask(lawns, "club", 22, shortenings) == exempt(25)
  expect ask(lawns, "club", each(23, 24), shortenings) == exempt(24)
  expect ask(lawns, "club", 25, shortenings) == :banned
}

test "the earliest last day stands, and a later one extends nothing" {
  expect ask(lawns, "club", 23, [club_shortening(22, 23), club_shortening(23, 24)]) == exempt(23)
  expect ask(lawns, "club", 23, [club_shortening(23, 23), club_shortening(20, 24)]) == exempt(23)
  expect ask(lawns, "club", 23, [club_shortening(23, 29)]) == exempt(25)
  expect ask(lawns, "club", 26, [club_shortening(23, 29)]) == :banned
}

test "a shortening ends each exemption that has started, and none that starts later" {
  expect ask(lawns, "club", 23, [club_shortening(22, 22)]) == :banned
  expect ask(lawns, "club", 21, [club_shortening(20, 20)]) == :banned
  expect ask(lawns, "club", 22, [club_shortening(20, 20)]) == exempt(23)
}

test "a shortening is for its own use and holder alone" {
  other = Shortening { use: "lawns", holder: each(none, "school"), day: 22, through: 22 }
  expect ask(lawns, "club", 23, [other]) == exempt(25)
  expect ask(lawns, "club", 23, [Shortening { ..club_shortening(22, 22), use: "pools" }])
    == exempt(25)
  expect ask(lawns, "club", 31, [club_shortening(30, 30)]) == exempt(50)
  expect ask(lawns, "club", 31, [Shortening { ..club_shortening(30, 30), holder: none }]) == :banned
}
