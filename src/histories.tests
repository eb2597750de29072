import ./samples {
  Jumble, Place, day, describe, holding, jumbles_now, part_trip, reported_stays, trip,
}

test "each stay says what puts the flock there" {
  few = trip("M2 hill park", 20, 21, animals: 5)
  reports = trip("M1 croft hill", 1, 10) + few + trip("M3 shore mart", 30, 31)
  found = samples.history("A", holding("croft"), reports, day(99)).stays
  by_basis = found.group_by(stay => stay.basis)
  expect describe(by_basis[:first_holding]) == "croft ..1"
  expect describe(by_basis[:move(samples.document("M1"))]) == "hill 1..10 overlong, hill 10..20"
  expect describe(by_basis[:left_behind])
    == "croft 1..10 overlong, croft 1..99 rest_unsaid, hill 20..99 shortfall"
  expect describe(by_basis[:turned_up]) == "shore ..30 no_arrival"
}

test "lots that overtake each other on the road are only possible between their departures" {
  sale = part_trip("M1 croft mart", 1, 1)
    + trip("M2 mart hill", 2, 8, animals: 10)
    + part_trip("M3 mart hill", 3, 7, animals: 10)
    + trip("M4 mart hill", 4, 6, animals: 10)
    + trip("M5 mart hill", 5, 5, animals: 10)
  found = samples.history("A", holding("croft"), sale, day(99)).stays
  possible = found.filter(stay => stay.doubt is not none)
  expect possible.all(stay => stay.holding == holding("mart") and stay.doubt == :shortfall)
  expect possible.map(stay => stay.start).min() == day(2)
  expect possible.map(stay => stay.end).max() == day(5)
}

test "a flock that's listed on a holding with no arrival may have been there at any time" {
  var history = samples.history("A", holding("croft"), [], day(99))
  for name in ["croft", "hill"] { history.add_listing(holding(name)) }
  expect describe(history.stays) == "croft ..99, hill ..99 no_arrival"
}

// A flock that's listed on a holding is possible there at all times if it has no stay there. So an
// added stay on any other holding would shorten the list.
test "however jumbled the reports, time is only added where the flock already has a stay" (
  jumbles: List<Jumble>,
  home: Place?,
) {
  now = jumbles_now
  reports = jumbles.map(jumble => jumble.report())
  history = samples.history("A", home.map(place => holding(place.name)), reports, now)
  homes: List<Str> = if home is some(place) { [place.name] } else { [] }
  reported = reported_stays(homes, reports, now)
  for stay in history.stays {
    expect stay.start <= stay.end <= now and reported.any(other => other.holding == stay.holding)
  }
}

test "and it's on its first holding at all times, until a move off it says that none stayed" (
  jumbles: List<Jumble>,
  home: Place,
) {
  first = holding(home.name)
  reports = jumbles.map(jumble => jumble.report())
  emptying =
    reports.filter(report => report.some_stayed == false).map(report => copy report.document)
  cleared = reports.filter(report => report.from == first and emptying.has(report.document))
  found = samples.history("A", first, reports, jumbles_now).stays
  for on in -1..=16 {
    if cleared.all(report => day(on) <= report.at) {
      expect found.any(stay => stay.holding == first and stay.start <= day(on) <= stay.end)
    }
  }
}
