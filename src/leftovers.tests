import ./moves { Animals, Report }
import ./reconstruction { reconstruct }
import ./samples {
  all_from_market, all_went, arrival, day, day_of, departure, flock, from_market, holding, october,
  saying, some_went, went,
}

// The added stays and the shortfalls of a flock from the croft, as of day 99.
fn left_by(reports: [Report], homes: [Str] = ["croft"]) -> Text {
  first_holdings = homes.map(name => holding(name))
  history = moves.join(reports)
  traffic = counts.traffic_of(history, day(99))
  later = later_lots.find(first_holdings, traffic)
  reported = reconstruct(flock("A"), first_holdings, history, later, day(99))
  found = find(flock("A"), first_holdings, traffic, later, reported, day(99))
  added = found.stays.map(stay => "{stay.holding} {day_of(stay.start)}..{day_of(stay.end)}")
  short = found.shortfalls.map(short => "{short.sheep} on {short.holding} after {short.document}")
  (added + short).join(", ")
}

fn to_the_hill() -> List<Report> { all_went("M1 croft hill", 1, 200) }

test "a move counts once, in whatever order and however often it's reported" {
  reports = to_the_hill() + went("M2 hill croft", 5, 100)
  for told in [reports, reports.reversed(), reports + all_from_market(reports)] {
    expect left_by(told) == "hill 5..99, 100 on hill after M2"
  }
}

test "where the counts of a move in differ, the smallest is taken" {
  miscounted = from_market(arrival("M1 croft hill", october(1, 9), 50))
  expect left_by(to_the_hill() + [miscounted] + went("M2 hill croft", 5, 40))
    == "hill 5..99, 10 on hill after M2"
}

test "lots that came apart are added up, and so are those that left" {
  lots = some_went("M1 croft hill", 1, 100) + all_went("M2 croft hill", 2, 100)
  expect left_by(lots + went("M4 hill croft", 5, 100)) == "hill 5..99, 100 on hill after M4"
  expect left_by(lots + some_went("M3 hill mart", 4, 80) + went("M4 hill croft", 5, 100)) == ""
}

test "a move that says that some stayed has no shortfall" {
  expect left_by(to_the_hill() + some_went("M2 hill croft", 5, 5)) == ""
}

test "a later move can make up part of a shortfall" {
  some_stayed = each(none, true)
  expect left_by(
    to_the_hill() + went("M2 hill croft", 5, 5) + saying(some_stayed, went("M3 hill mart", 7, 95))
  ) == "hill 5..99, 100 on hill after M3"
}

test "only a move that would take the flock off ends the added time" {
  short = to_the_hill() + went("M2 hill croft", 5, 5)
  expect left_by(short + some_went("M3 hill mart", 7, 190)) == "hill 5..99"
  expect left_by(short + went("M3 hill mart", 7, 190)) == "hill 5..7"
  expect left_by(short + all_went("M3 hill mart", 7, 5)) == "hill 5..7, 190 on hill after M3"
}

test "sheep that come while some are unaccounted for join the same count" {
  again = to_the_hill() + went("M2 hill croft", 5, 50) + went("M3 croft hill", 7, 50)
  expect left_by(again + went("M4 hill croft", 9, 50)) == "hill 5..99, 150 on hill after M4"
  expect left_by(again + went("M4 hill croft", 9, 175)) == "hill 5..9"
}

test "the count starts again once the flock has been clear" {
  summer = to_the_hill() + went("M2 hill croft", 5, 185) + some_went("M3 croft hill", 7, 20)
  expect left_by(summer + went("M4 hill croft", 9, 18)) == ""
  expect left_by(summer + went("M4 hill croft", 9, 17)) == "hill 9..99, 3 on hill after M4"
}

test "a shortfall that was believed can be made up, but not by the sheep of a later visit" {
  believed = to_the_hill() + all_went("M2 hill croft", 5, 100)
  expect left_by(believed + went("M3 hill croft", 7, 100)) == ""
  expect left_by(believed + went("M3 croft hill", 7, 100) + went("M4 hill croft", 9, 100))
    == "100 on hill after M2"
}

test "a first holding has no count until the flock has been clear of it" {
  lambs = some_went("M1 croft mart", 1, 50) + went("M2 mart croft", 2, 50)
  expect left_by(lambs + went("M3 croft hill", 5, 10)) == "croft 5..99"
  expect left_by(lambs + all_went("M3 croft hill", 5, 10)) == ""

  back = to_the_hill() + went("M2 hill croft", 3, 200)
  expect left_by(back + went("M3 croft mart", 5, 10)) == "croft 5..99, 190 on croft after M3"
}

test "lots that leave together are counted together" {
  (first, second) =
    each<(Bool?, Bool?)>((none, none), (true, none), (none, true), (true, false), (false, true))
  together =
    saying(first, went("M2 hill croft", 5, 100)) + saying(second, went("M3 hill mart", 5, 100))
  expect left_by(to_the_hill() + together) == ""
}

test "a day trip with one time for both moves has no shortfall" {
  home = to_the_hill() + went("M2 hill croft", 3, 200)
  outing = ["M3 croft mart", "M4 mart croft"].flat_map(route => [
    departure(route, day(5), 200),
    arrival(route, day(5), 200),
  ])
  expect left_by(home + outing) == ""
}

test "a move that's dated in the future neither leaves a shortfall nor makes one up" {
  expect left_by(to_the_hill() + went("M2 hill croft", 200, 5)) == ""
  expect left_by(to_the_hill() + went("M2 hill croft", 5, 5) + went("M3 hill croft", 200, 195))
    == "hill 5..99, 195 on hill after M2"
}

test "sheep count wherever they may have been sent, and against neither of two origins" {
  sent = to_the_hill() + went("M1 croft park", 1, 200)
  expect left_by(sent + went("M2 park croft", 5, 5)) == "park 5..99, 195 on park after M2"

  either = went("M3 hill mart", 7, 195) + went("M3 croft mart", 7, 195)
  expect left_by(to_the_hill() + went("M2 hill croft", 5, 5) + either)
    == "hill 5..99, 195 on hill after M2"
}

test "the largest counts that a register can give are added exactly" {
  most = Int.max_value()
  lots = some_went("M1 croft hill", 1, most) + all_went("M2 croft hill", 2, most)
  expect left_by(lots + went("M3 hill croft", 5, 0))
    == "hill 5..99, 18446744073709551614 on hill after M3"
}

test "after a sale that doesn't give some_stayed, a first holding is possible until a move takes it off" {
  lambs = all_from_market(went("M1 croft mart", 1, 10))
  expect left_by(lambs) == "croft 1..99"
  expect left_by(lambs + all_from_market(went("M2 croft mart", 3, 500))) == "croft 1..99"
  expect left_by(lambs + some_went("M2 croft hill", 3, 10)) == "croft 1..99"
  expect left_by(lambs + went("M2 croft hill", 3, 10)) == "croft 1..99"
  expect left_by(lambs + all_went("M2 croft hill", 3, 10)) == "croft 1..3"
  expect left_by(lambs + all_from_market(all_went("M2 croft mart", 3, 10))) == "croft 1..3"
}

test "a report from the farm register changes nothing, but one that gives some_stayed is enough" {
  lambs = all_from_market(went("M1 croft mart", 1, 10))
  expect left_by(lambs + [arrival("M1 croft mart", october(1, 9), 10)]) == "croft 1..99"
  expect left_by(lambs + saying(each(true, false), lambs)) == ""
}

test "the counts judge a sale from any other holding, or one that the flock has been clear of" {
  expect left_by(to_the_hill() + all_from_market(went("M2 hill mart", 5, 200))) == ""

  back = to_the_hill() + went("M2 hill croft", 3, 200)
  expect left_by(back + all_from_market(went("M3 croft mart", 5, 200))) == ""
  expect left_by(back + all_from_market(went("M3 croft mart", 5, 10)))
    == "croft 5..99, 190 on croft after M3"
}

test "if the registers name different first holdings, the rule holds on each" {
  lambs =
    all_from_market(went("M1 croft mart", 1, 10)) + all_from_market(went("M2 hill mart", 2, 10))
  expect left_by(lambs, ["croft", "hill"]) == "croft 1..99, hill 2..99"
}

test "if neither names one, it holds wherever the flock may have been from the beginning" {
  expect left_by(
    all_from_market(went("M1 croft mart", 1, 10)) + all_from_market(went("M2 mart hill", 2, 10)),
    [],
  ) == "croft 1..99"

  lambs = some_went("M1 croft mart", 1, 5) + all_went("M2 park croft", 2, 50)
  expect left_by(lambs + went("M3 croft hill", 5, 10), []) == "croft 5..99, 35 on croft after M3"
}

test "a move that says that none stayed is believed there, though a lot may have crossed it" {
  lambs = all_from_market(went("M1 croft mart", 1, 10)) + went("M3 mart croft", 4, 10)
  ewes = Report { ..arrival("M2 croft hill", day(5), 200), some_stayed: false }
  expect left_by(lambs + [ewes]) == "croft 1..5"
}

fn unarrived(route: Str, on: Int, animals: Animals) -> List<Report> {
  some_went(route, on, animals)[..1]
}

test "sheep that may have stayed at home could account for a move off, as an earlier lot" {
  away = went("M1 croft hill", 1, 50) + unarrived("M2 hill croft", 3, 10)
  expect left_by(away + all_went("M3 croft mart", 5, 10)) == "croft 3..99, croft 1..5"
}

test "a lot whose arrival is missing isn't its own earlier lot, if it leaves in two at once" {
  both = went("M2 hill mart", 5, 20) + went("M3 hill park", 5, 20)
  expect left_by(unarrived("M1 croft hill", 1, 40) + both) == ""
}

test "a move off that takes over a tenth more than were sent shows another lot too" {
  sent = unarrived("M1 croft hill", 1, 20)
  expect left_by(sent + went("M2 hill mart", 5, 22)) == ""
  expect left_by(sent + went("M2 hill mart", 5, 23)) == "hill 1..99"

  overtaken = [arrival("M1 croft hill", day(6), 3)] + all_went("M2 croft hill", 3, 1)
  expect left_by(overtaken + unarrived("M3 hill croft", 5, 1)) == "croft 5..99"
}

test "so do sheep that an earlier visit left, if they're enough for it" {
  visits = to_the_hill()
    + went("M2 hill croft", 3, 190)
    + went("M3 croft hill", 5, 190)
    + went("M4 hill croft", 7, 190)
  (lot, expected) = each((10, "hill 9..99"), (11, ""))
  expect left_by(visits + unarrived("M5 croft hill", 9, lot) + went("M6 hill mart", 11, lot))
    == expected
}
