// One flock's moves, a day apart, with any counts and from either register. The model keeps a
// ledger for each holding, by the rules' own words, and has to agree with the program on every day.
import ./moves { Report }
import ./samples { Place, arrival, day, departure, from_market, holding }

type Few = Int where 0 <= it <= 22

data Trip {
  origin: Few,  // This chooses among the holdings where the flock is, or may be.
  to: Place,
  sent: Few,
  received: Few?,  // This is none if it's the number that were sent.
  some_stayed: Bool?,
  is_market_only: Bool,
}

type Trips = List<Trip> where it.size <= 12

data Page {
  has_count: Bool = true,
  came: Int = 0,
  left: Int = 0,
  is_recorded: Bool = false,
  is_possible: Bool = false,
  missing: Int? = none,  // The shortfall of the present count.
}

data Ledger { pages: List<Page>, reports: List<Report> = [], written_off: List<(Place, Int)> = [] }

fn Ledger.leave(edit self, place: Place, animals: Int, trip: Trip) {
  edit page = @pages[Int(place)]
  page.left += animals
  is_short = page.has_count and 10 * (page.came - page.left) > page.came
  missing: Int? = if is_short { page.came - page.left } else { none }
  if trip.some_stayed == true {
    if page.missing is some(before) and page.came - page.left < before { page.missing = missing }
    return
  }

  if is_short or (page.missing is some(before) and page.came - page.left < before) {
    page.missing = missing
  }

  page.is_recorded = false
  page.is_possible = trip.some_stayed is none and (is_short or not page.has_count)
  if not page.is_possible {
    if page.missing is some(sheep) { @written_off.push((place, sheep)) }
    page = Page {}
  }
}

fn Ledger.enter(edit self, number: Int, trip: Trip) {
  origins = Place.all.filter(place => {
    @pages[Int(place)].is_recorded or @pages[Int(place)].is_possible
  })

  from = origins[trip.origin % origins.size]
  if from == trip.to { return }

  route = "M{number} {from.name} {trip.to.name}"
  received = trip.received else trip.sent
  for plain in [
    departure(route, day(number), trip.sent),
    arrival(route, day(number) + 1h, received),
  ] {
    report = Report { ..plain, some_stayed: trip.some_stayed }
    @reports.push(if trip.is_market_only { from_market(report) } else { report })
  }

  @leave(from, max(trip.sent, received), trip)
  @pages[Int(trip.to)].came += min(trip.sent, received)
  @pages[Int(trip.to)].is_recorded = true
}

test "a flock is just where its ledger has it, with just its shortfalls" (trips: Trips) {
  var ledger = Ledger { pages: [Page { has_count: false, is_recorded: true }, Page {}, Page {}] }
  var noons = List<List<Page>>()
  for number, trip in trips {
    ledger.enter(number, trip)
    noons.push(copy ledger.pages)
  }

  found = samples.history("A", holding("croft"), ledger.reports, day(99))
  for place in Place.all {
    here = found.stays.filter(stay => stay.holding == holding(place.name))
    for number, pages in noons {
      then = here.filter(stay => stay.start <= day(number) + 12h <= stay.end)
      page = pages[Int(place)]
      expect (not then.is_empty()) == (page.is_recorded or page.is_possible)
      expect page.is_recorded or then.all(stay => stay.doubt is not none)
    }

    var missing = ledger.written_off.filter(((on, _)) => on == place).map(((_, sheep)) => sheep)
    if ledger.pages[Int(place)].missing is some(sheep) { missing.push(sheep) }
    shown = found.shortfalls.filter(shortfall => shortfall.holding == holding(place.name))
    expect shown.map(shortfall => "{shortfall.sheep}") == missing.map(sheep => "{sheep}")
  }
}
