// Short ways to write reports in tests. Times are in days from 1 October 2026.
import ./moves { Animals, Document, Event, Flock, Holding, Report }
import ./registers { Record }
import ./stays { Stay }
import ./survey { History }

pub fn day(number: Int) -> Moment { Moment.from_seconds(1_790_812_800) + 24h * number }

pub fn flock(name: Str) -> Flock { Flock.of(name) else panic("a test's names are valid") }
pub fn holding(name: Str) -> Holding { Holding.of(name) else panic("a test's names are valid") }
pub fn document(name: Str) -> Document { Document.of(name) else panic("a test's names are valid") }

// Reads a route such as "M1 croft mart", which is a document and the holdings that it joins.
fn report(event: Event, route: Str, at: Moment, animals: Animals) -> Report {
  [number, from, to] = route.words().list() else panic("a route has three words")
  Report {
    register: :farm,
    document: document(number),
    event,
    from: holding(from),
    to: holding(to),
    at,
    animals,
  }
}

pub fn departure(route: Str, at: Moment, animals: Animals = 40) -> Report {
  report(:departure, route, at, animals)
}

pub fn arrival(route: Str, at: Moment, animals: Animals = 40) -> Report {
  report(:arrival, route, at, animals)
}

pub fn from_market(take original: Report) -> Report { Report { ..original, register: :market } }

pub fn history(name: Str, home: Holding?, reports: [Report], now: Moment) -> History {
  History(flock(name), [Record { flock: flock(name), first_holding: home, reports }], now)
}

// No lot that's still on that holding, and would get the same label, came earlier. Sheep that no
// report puts there only count if none are surely there.
pub fn is_lot_to_show(shown: Stay, is_recorded: Bool, all: [Stay]) -> Bool {
  var here = all.filter(
    stay => (stay.flock, stay.holding, stay.end) == (shown.flock, shown.holding, shown.end)
  )
  if is_recorded { here.retain(stay => stay.doubt is none) }
  if here.any(stay => stay.doubt is none) {
    here.retain(stay => stay.basis is :first_holding | :move(_))
  }

  here.has(shown) and here.all(stay => shown.start <= stay.start)
}
