// Short ways to write reports and stays in tests. A date is a day of October 2026, and carries on
// past either end of it, so 0 is 30 September.
import time
import ./counts
import ./histories { History }
import ./later_lots
import ./moves { Animals, Document, Event, Flock, Holding, Register, Report }
import ./reconstruction
import ./registers { Record }
import ./stays { Doubt, Stay }

pub fn day(date: Int) -> Moment { Moment.from_seconds(1_790_726_400) + 24h * date }
pub fn october(date: Int, hour: Int) -> Moment { day(date) + 1h * hour }

// This is empty for the start of a stay that has no beginning.
pub fn day_of(at: Moment) -> Text {
  if at == stays.dawn { "" } else { "{time.days_between(time.date(day(0)), time.date(at))}" }
}

pub fn flock(name: Str) -> Flock { Flock.of(name) else panic("a test's names are valid") }
pub fn holding(name: Str) -> Holding { Holding.of(name) else panic("a test's names are valid") }
pub fn document(name: Str) -> Document { Document.of(name) else panic("a test's names are valid") }

// ## Reports

// Reads a route such as "M1 croft mart", which is a document and the holdings that it joins.
fn report(event: Event, route: Str, at: Moment, animals: Animals) -> Report {
  [number, from, to] = route.words().list() else panic("a route has three words")
  Report {
    register: :farm,
    document: document(number),
    event,
    from: holding(from),
    to: holding(to),
    at,
    animals,
  }
}

pub fn departure(route: Str, at: Moment, animals: Animals = 40) -> Report {
  report(:departure, route, at, animals)
}

pub fn arrival(route: Str, at: Moment, animals: Animals = 40) -> Report {
  report(:arrival, route, at, animals)
}

pub fn from_market(take original: Report) -> Report { Report { ..original, register: :market } }

pub fn all_from_market(reports: [Report]) -> List<Report> {
  reports.map(original => from_market(original))
}

pub fn saying(some_stayed: Bool?, reports: [Report]) -> List<Report> {
  reports.map(original => Report { ..original, some_stayed })
}

pub fn none_stayed(reports: [Report]) -> List<Report> { saying(false, reports) }
pub fn part_of_flock(reports: [Report]) -> List<Report> { saying(true, reports) }

pub fn years_ago(years: Int, reports: [Report]) -> List<Report> {
  reports.map(report => Report { ..report, at: report.at - 24h * 365 * years })
}

// ## Moves
//
// The farm register reports both ends. Of each three, the first doesn't give `some_stayed`.

// From midnight on one date to midnight on another, so that moves can tie or overlap.
pub fn trip(route: Str, left: Int, came: Int, animals: Animals = 40) -> List<Report> {
  [departure(route, day(left), animals), arrival(route, day(came), animals)]
}

pub fn whole_trip(route: Str, left: Int, came: Int, animals: Animals = 40) -> List<Report> {
  none_stayed(trip(route, left, came, animals))
}

pub fn part_trip(route: Str, left: Int, came: Int, animals: Animals = 40) -> List<Report> {
  part_of_flock(trip(route, left, came, animals))
}

// From 08:00 to 09:00 on one date.
pub fn went(route: Str, date: Int, animals: Animals = 40) -> List<Report> {
  [departure(route, october(date, 8), animals), arrival(route, october(date, 9), animals)]
}

pub fn all_went(route: Str, date: Int, animals: Animals = 40) -> List<Report> {
  none_stayed(went(route, date, animals))
}

pub fn some_went(route: Str, date: Int, animals: Animals = 40) -> List<Report> {
  part_of_flock(went(route, date, animals))
}

// ## Jumbled reports

pub type Place = croft | hill | mart
pub type Small = Int where 0 <= it <= 5

// Any report at all. It has few choices, so that several of them tie and contradict each other.
pub data Jumble {
  register: Register,
  number: Small,
  event: Event,
  from: Place,
  to: Place,
  when: Small,
  animals: Animals,
  some_stayed: Bool?,
}

pub fn Jumble.report(self) -> Report {
  plain = arrival("M{@number} {@from.name} {@to.name}", day(4 * @when), @animals)
  Report { ..plain, register: @register, event: @event, some_stayed: @some_stayed }
}

// The last of a jumble's dates is after this.
pub const jumbles_now = day(16)

// ## Stays

pub fn stay(name: Str, place: Str, start: Int, end: Int, doubt: Doubt? = none) -> Stay {
  Stay { flock: flock(name), holding: holding(place), start: day(start), end: day(end), doubt }
}

pub fn describe(all: [Stay]) -> Text {
  all
    .map(stay => {
      doubt = if stay.doubt is some(why) { " {why.name}" } else { "" }
      "{stay.holding} {day_of(stay.start)}..{day_of(stay.end)}{doubt}"
    })
    .sorted()
    .join(", ")
}

// Flock A's stays as its history first has them, before any possible time is added.
pub fn reported_stays(homes: [Str], reports: [Report], now: Moment) -> List<Stay> {
  first_holdings = homes.map(name => holding(name))
  joined = moves.join(reports)
  later = later_lots.find(first_holdings, counts.traffic_of(joined, now))
  reconstruction.reconstruct(flock("A"), first_holdings, joined, later, now)
}

pub fn history(name: Str, home: Holding?, reports: [Report], now: Moment) -> History {
  History(flock(name), [Record { flock: flock(name), first_holding: home, reports }], now)
}

// No lot that's still on that holding, and would get the same label, came earlier. Sheep that no
// report puts there only count if none are surely there.
pub fn is_lot_to_show(shown: Stay, is_recorded: Bool, all: [Stay]) -> Bool {
  var here = all.filter(
    stay => (stay.flock, stay.holding, stay.end) == (shown.flock, shown.holding, shown.end)
  )
  if is_recorded { here.retain(stay => stay.doubt is none) }
  if here.any(stay => stay.doubt is none) {
    here.retain(stay => stay.basis is :first_holding | :move(_))
  }

  here.has(shown) and here.all(stay => shown.start <= stay.start)
}
