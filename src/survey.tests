import ./samples { Jumble, Place, day, flock, holding, jumbles_now }

// A flock that's listed on a holding is possible there at all times if it has no stay there. So an
// added stay on any other holding would shorten the list.
test "however jumbled the reports, time is only added where the flock already has a stay" (
  jumbles: List<Jumble>,
  home: Place?,
) {
  now = jumbles_now
  first = home.map(place => holding(place.name))
  history = samples.history("A", first, jumbles.map(jumble => jumble.report()), now)
  first_holdings: List<Holding> = if first is some(name) { [name] } else { [] }
  reported = stays.reconstruct(flock("A"), first_holdings, history.moves, now)
  for stay in history.stays {
    expect stay.start <= stay.end <= now and reported.any(other => other.holding == stay.holding)
  }
}

test "and it's on its first holding at all times, until a move off it says that none stayed" (
  jumbles: List<Jumble>,
  home: Place,
) {
  first = holding(home.name)
  reports = jumbles.map(jumble => jumble.report())
  emptying =
    reports.filter(report => report.some_stayed == false).map(report => copy report.document)
  cleared = reports.filter(report => report.from == first and emptying.has(report.document))
  found = samples.history("A", first, reports, jumbles_now).stays
  for on in -1..=16 {
    if cleared.all(report => day(on) <= report.at) {
      expect found.any(stay => stay.holding == first and stay.start <= day(on) <= stay.end)
    }
  }
}
