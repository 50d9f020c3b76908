// Each list has a day and a stage for each declaration or notice.
fn council_of(declarations: [(Day, Stage)], notices: [(Day, Stage)]) -> Council {
  var council = Council.new()
  for (day, stage) in declarations { council.declare(day, stage) }
  for (day, stage) in notices { expect council.announce(Notice { day, stage }) }
  council
}

test "a ban is enforceable once it's declared, announced and the notice has run" {
  council = council_of([(10, 1)], [(12, 1)])
  expect council.standing(1, 9, 2) == :not_declared
  expect council.standing(1, 11, 2) == :not_announced
  expect council.standing(1, 12, 2) == :notice_running(2)
  expect council.standing(1, 13, 2) == :notice_running(1)
  expect council.standing(1, 14, 2) == :enforceable
  expect council.standing(1, 12, 0) == :enforceable
  expect council.standing(2, 14, 2) == :not_declared
}

test "tightening needs a new notice, and the milder bans stay enforceable meanwhile" {
  council = council_of([(10, 1), (20, 3)], [(10, 1), (21, 2)])
  expect council.standing(1, 20, 2) == :enforceable
  expect council.standing(2, 20, 2) == :not_announced
  expect council.standing(2, 23, 2) == :enforceable
  expect council.standing(3, 23, 2) == :not_announced
}

test "easing lifts a ban that day, and bringing it back needs a new notice" {
  council = council_of([(21, 2), (10, 2), (20, 1)], [(10, 2)])
  expect council.standing(2, 19, 2) == :enforceable
  expect council.standing(2, 20, 2) == :not_declared
  expect council.standing(2, 30, 2) == :not_announced
  expect council.standing(1, each(20, 30), 2) == :enforceable
}

test "a reminder or a renewal doesn't restart anything" {
  council = council_of([(10, 1), (20, 1)], [(20, 1), (10, 1)])
  expect council.standing(1, 20, 2) == :enforceable
  expect council.declared(25) == Spell { stage: 1, since: 10 }
}

test "the latest declaration stands, and a second on the same day corrects the first" {
  council = council_of([(30, 1), (10, 1), (20, 3), (20, 2)], [])
  expect council.declared(9).stage == 0
  expect council.declared(29) == Spell { stage: 2, since: 20 }
  expect council.declared(30) == Spell { stage: 1, since: 30 }
}

test "a notice of a stage that isn't declared is refused" {
  var council = council_of([(10, 1)], [])
  expect not council.announce(each(Notice { day: 9, stage: 1 }, Notice { day: 10, stage: 2 }))
  expect council.notices.is_empty()
}

test "declaring normal in a zone that's always been normal changes nothing" {
  expect council_of([(10, 0)], []).declared(20) == always_normal
  expect council_of([(5, 1), (10, 0)], []).declared(20) == Spell { stage: 0, since: 10 }
}

test "two councils are equal if their records are, whatever was corrected on the way" {
  council = council_of([(10, 1), (20, 2)], [])
  expect council == council_of([(20, 3), (10, 1), (20, 2)], [])
  expect council != council_of([(10, 1), (20, 3)], [])
  expect council != council_of([(10, 1), (20, 2)], [(10, 1)])
}
