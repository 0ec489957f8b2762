fn stamp(side: Side, seq: Int, minute: Int) -> Stamp {
  Stamp { side, seq, at: Moment.epoch() + 1m * minute, is_trusted: true, reading: 0 }
}

expect Address.read(" Ann@Example.COM ") == Address.read("ann@example.com")

test "on one service, the numbers settle a tie in time" {
  expect stamp(:landing, 1, 0).is_before(stamp(:landing, 2, 0))
  expect not stamp(:landing, 2, 0).is_before(stamp(:landing, 1, 0))
}

test "on one service, there's no order if the numbers and the times disagree" {
  (first, second) = (stamp(:mailer, 1, 60), stamp(:mailer, 2, 0))
  expect not first.is_before(second) and not second.is_before(first)
}

test "across services, events have to be more than five minutes apart" {
  expect not stamp(:mailer, 9, 0).is_before(stamp(:landing, 1, 5))
  expect stamp(:mailer, 9, 0).is_before(stamp(:landing, 1, 6))
}

test "nothing is before an event whose time can't be trusted" (side: Side) {
  expect not stamp(side, 1, 0).is_before(Stamp { ..stamp(:landing, 2, 60), is_trusted: false })
}

test "an event that turns up late isn't before one that was already known" {
  expect not Stamp { ..stamp(:mailer, 1, 0), reading: 1 }.is_before(stamp(:landing, 1, 60))
}

test "two events are never each before the other" (a: Stamp, b: Stamp) {
  expect not (a.is_before(b) and b.is_before(a))
}
