import ./samples {
  Jumble, all_from_market, arrival, day, departure, describe, from_market, jumbles_now, part_trip,
  reported_stays, trip, whole_trip,
}

// The stays of a flock from the croft, as of day 99.
fn stays_after(reports: [Report]) -> Text { describe(reported_stays(["croft"], reports, day(99))) }

expect stays_after([]) == "croft ..99"

test "departures are joined to arrivals, in whatever order they're reported" {
  reports = trip("M1 croft hill", 1, 2) + trip("M2 hill croft", 5, 6) + trip("M3 croft hill", 8, 9)
  expected = "croft ..1, croft 6..8, hill 2..5, hill 9..99"
  expect stays_after(reports) == expected and stays_after(reports.reversed()) == expected
  expect stays_after(reports + all_from_market(reports)) == expected
}

test "a missing arrival leaves the flock possibly there, from when it set out" {
  sent = [departure("M1 croft hill", day(1))]
  expect stays_after(sent) == "croft ..1, hill 1..99 no_arrival"
  expect stays_after(sent + trip("M2 hill croft", 5, 6))
    == "croft ..1, croft 6..99, hill 1..5 no_arrival"
}

test "a missing departure leaves the flock possibly there, until it arrived" {
  expect stays_after([arrival("M1 croft hill", day(2))]) == "croft ..2 no_departure, hill 2..99"
}

test "if a whole move is missing, the flock is possible at both its ends" {
  expect stays_after(trip("M2 hill mart", 5, 6))
    == "croft ..99 no_departure, hill ..5 no_arrival, mart 6..99"
  expect stays_after(whole_trip("M1 croft hill", 1, 2) + trip("M3 croft mart", 8, 9))
    == "croft ..1, croft 1..8 no_arrival, hill 2..99 no_departure, mart 9..99"
}

test "a flock that leaves again with no return is possible only since it last left" {
  outings =
    whole_trip("M1 croft hill", 1, 2) + trip("M2 hill croft", 3, 4) + trip("M3 croft hill", 5, 6)
  expect stays_after(outings + trip("M5 croft mart", 8, 9)).contains("croft 5..8 no_arrival")
}

test "if an earlier move may have left sheep behind, a later lot is possible since then" {
  expect stays_after(trip("M1 croft hill", 1, 2) + trip("M3 croft mart", 8, 9))
    == "croft ..1, croft 1..8 rest_unsaid, hill 2..99 no_departure, mart 9..99"

  halves = trip("M2 mart hill", 3, 4, animals: 20) + trip("M3 mart park", 8, 9, animals: 20)
  expect stays_after(whole_trip("M1 croft mart", 1, 2) + halves)
    == "croft ..1, hill 4..99, mart 2..3, mart 3..8 shortfall, park 9..99"
}

test "where the registers give different times, the stay covers both" {
  expect stays_after(trip("M1 croft hill", 1, 3) + trip("M1 croft hill", 2, 4))
    == "croft ..2, hill 3..99"
}

test "if one of them dates an arrival after the move out, the flock may still be there" {
  late = from_market(arrival("M1 croft mart", day(5)))
  expect stays_after(trip("M1 croft mart", 1, 2) + trip("M2 mart croft", 3, 4) + [late])
    .contains("mart 2..99 unclear_order")
}

test "if a flock arrives before it departs, neither stay is sure" {
  expect stays_after(trip("M1 croft hill", 5, 3)) == "croft ..5 disputed, hill 3..99 disputed"
}

test "where the registers name different holdings, both are possible" {
  expect stays_after(trip("M1 croft hill", 1, 2) + trip("M1 croft mart", 1, 2))
    == "croft ..1, hill 2..99 disputed, mart 2..99 disputed"
  expect describe(reported_stays(["croft", "hill"], [], day(99)))
    == "croft ..99 disputed, hill ..99 disputed"
}

test "a move doesn't empty a holding if its reports disagree on where it started" {
  either = [departure("M2 croft mart", day(3)), from_market(arrival("M2 hill mart", day(4)))]
  expect stays_after(part_trip("M1 croft hill", 1, 2) + either)
    == "croft ..99 disputed, hill 2..99 disputed, mart 3..99 no_arrival, mart 4..99 disputed"
}

test "such a move casts no doubt on other holdings, or on earlier stays" {
  lots =
    trip("M1 croft hill", 1, 2) + part_trip("M2 hill croft", 3, 4) + part_trip("M3 hill park", 5, 6)
  expect stays_after(lots + trip("M4 croft mart", 7, 8) + trip("M4 hill mart", 7, 8))
    == "croft ..1, croft 4..99 disputed, hill 2..99 disputed, "
      + "mart 8..99 disputed, mart 8..99 disputed, park 6..99"
}

test "a round trip on one document is disputed, and lacks no departure" {
  expect stays_after(trip("M1 croft mart", 1, 2) + trip("M1 mart croft", 3, 4))
    .starts_with("croft ..99 disputed")
}

test "sheep that were left behind keep the flock on its holding" {
  lambs = Report { ..departure("M1 croft mart", day(1)), some_stayed: true }
  expect stays_after([lambs, arrival("M1 croft mart", day(2))]) == "croft ..99, mart 2..99"
}

test "another lot's departure doesn't account for sheep whose arrival is missing" {
  lambs = part_trip("M1 croft mart", 1, 2)
  expect stays_after(lambs + [departure("M2 croft mart", day(3))] + trip("M3 mart hill", 4, 5))
    == "croft ..3, hill 5..99, mart 2..4, mart 3..99 no_arrival"
}

// The lambs go to the hill, and are back on day 5.
fn lambs_return() -> List<Report> {
  part_trip("M1 croft hill", 1, 2) + trip("M2 hill croft", 4, 5)
}

test "a lot whose departure is missing may have left before another came back" {
  crossed = lambs_return() + [arrival("M3 croft hill", day(6))]
  expect stays_after(crossed)
    == "croft ..6 no_departure, croft 5..99 no_departure, hill 2..4, hill 6..99"
  expect stays_after(crossed + trip("M4 croft mart", 8, 9)).contains("croft 5..8 no_departure")

  homeless = reported_stays([], crossed, day(99))
  expect describe(homeless).contains("croft 5..99 no_departure")
}

test "so may one that left at the very instant that the other came" {
  expect stays_after(lambs_return() + trip("M3 croft hill", 5, 6))
    == "croft ..5, croft 5..99 no_departure, hill 2..4, hill 6..99"
}

test "but lots that are reported to leave together have both gone" {
  expect stays_after(lambs_return() + trip("M3 croft hill", 6, 7))
    == "croft ..6, croft 5..6, hill 2..4, hill 7..99"
}

test "a lot that came after a reported departure stays, wherever that move is said to have ended" {
  diverted = [departure("M3 croft mart", day(3)), arrival("M3 croft park", day(6))]
  expect stays_after(lambs_return() + diverted)
    == "croft ..3, croft 5..99, hill 2..4, mart 3..99 no_arrival, park 6..99 disputed"
}

test "and the only lot on a holding has gone once it arrives elsewhere" {
  expect stays_after(part_trip("M1 croft mart", 1, 2) + [arrival("M2 mart hill", day(4))])
    == "croft ..99, hill 4..99, mart 2..4 no_departure"
}

test "a slow lot whose departure is missing may have been overtaken" {
  lambs = lambs_return() + trip("M4 croft mart", 6, 7) + trip("M5 mart croft", 8, 9)
  expect stays_after(lambs + [arrival("M3 croft hill", day(10))]).contains("croft 9..99")
}

test "a lot that may have missed a departure could still account for it" {
  late = Report { ..departure("M1 croft hill", day(1)), some_stayed: true }
  onward = trip("M3 hill mart", 3, each(3, 4))
  expect stays_after([late] + part_trip("M2 croft hill", each(2, 3), 3) + onward)
    .contains("hill 1..99 no_arrival")
}

test "a lot whose arrival is missing stays possible after any departure that another shares" {
  lambs = part_trip("M1 croft hill", 1, 2) + [departure("M2 hill croft", day(4))]
  expect stays_after(lambs + [arrival("M3 croft mart", day(6))] + trip("M4 croft hill", 8, 9))
    .contains("croft 4..99 no_arrival")
}

test "sheep that came after a departure can't account for it" {
  late = Report { ..departure("M1 croft hill", day(1)), some_stayed: true }
  later = each(part_trip("M3 croft hill", 2, 8), trip("M3 hill croft", 8, 9))
  expect stays_after([late] + trip("M2 hill mart", 4, 5) + later).contains("hill 1..4 no_arrival")
}

test "lots that meet elsewhere, or later, don't keep a flock on a holding" {
  elsewhere = lambs_return() + trip("M3 croft mart", 6, 7) + [arrival("M4 mart hill", day(9))]
  expect stays_after(elsewhere).contains("mart 7..9 no_departure")

  visit = trip("M1 croft hill", 1, 2) + [arrival("M2 hill croft", day(4))]
  later =
    part_trip("M3 croft hill", 5, 6) + trip("M4 croft hill", 7, 8) + trip("M5 hill mart", 9, 10)
  expect stays_after(visit + later).contains("hill 2..4 no_departure")
}

test "a date in the future can't end a stay, or put off its start" {
  expect stays_after(trip("M1 croft hill", 1, 20_000)) == "croft ..1, hill 1..99 no_arrival"
  expect stays_after(trip("M1 croft hill", 20_000, 20_000))
    == "croft ..99 no_departure, hill ..99 no_arrival"
}

test "moves at the same instant can't make a flock vanish" {
  expect stays_after(trip("M1 croft mart", 1, 1) + trip("M2 mart croft", 1, 1))
    == "croft ..1, croft 1..99 unclear_order, mart ..1 no_arrival, mart 1..99 unclear_order"
}

test "nor can a flock's return hide the home that it set out from" {
  out = arrival("M1 croft mart", day(3))
  back = departure("M2 mart croft", day(3))
  other = each(Report { ..out, at: day(4) }, Report { ..back, at: day(2) })
  stays = reported_stays([], [out, back, from_market(other)], day(99))
  expect describe(stays).starts_with("croft ..")
}

test "however jumbled the reports, the flock is somewhere now, and wherever it was seen" (
  jumbles: List<Jumble>,
) {
  now = jumbles_now
  reports = jumbles.map(jumble => jumble.report())
  stays = reported_stays([], reports, now)
  expect reports.is_empty() or stays.any(stay => stay.end == now)
  expect stays.all(stay => stay.start <= stay.end <= now)
  for report in reports.filter(report => report.at <= now) {
    place = if report.event is :arrival { report.to } else { report.from }
    expect stays.any(stay => stay.holding == place and stay.start <= report.at <= stay.end)
  }
}
