// Counts one flock's sheep on and off each holding. Two questions are asked of the counts:
//
// - later_lots.stet asks whether enough were left for a move. The stays depend on that, so it comes
//   before them. Its count never starts again, since even a few sheep can make up a move.
// - tallies.stet asks whether too many were left to drop the holding. It comes after the stays, and
//   its count starts again whenever they agree that the flock is clear.
import ./legs { Span, legs_of }
import ./moves { Document, Holding, Move }
import ./stays { Stay }

// ## What each move counts for

pub data Arrival { holding: Holding, at: Moment, span: Span, animals: i128 }

// What a move's reports say of the rest of the flock.
pub type Rest = some_stayed | none_stayed | unsaid

pub data Departure {
  holding: Holding,
  document: Document,
  at: Moment,
  span: Span,
  animals: i128,
  rest: Rest,
}

// If the reports name different destinations, the sheep count once on each.
fn arrivals_by(move: Move, now: Moment) -> List<Arrival> {
  animals = move.reports.map(report => report.animals).min() else panic("a move has reports")
  var legs = legs_of(move, now).sorted_by(leg => (Text(leg.to), leg.there_from()))
  legs.dedup_by(leg => copy leg.to)
  legs.map(leg => Arrival { holding: leg.to, at: leg.there_from(), span: leg.span, animals })
}

fn rest_after(move: Move) -> Rest {
  if move.reports.any(report => report.says_some_stayed()) { return :some_stayed }
  if move.reports.any(report => report.some_stayed == false) { :none_stayed } else { :unsaid }
}

// A move that may have started on either of two holdings accounts for the sheep of neither.
fn departure_by(move: Move, now: Moment) -> Departure? {
  leg = try legs_of(move, now).first_where(leg => not leg.is_origin_disputed)
  Departure {
    holding: leg.from,
    document: move.document,
    at: leg.gone_by(),
    span: leg.span,
    animals: move.reports.map(report => report.animals).max() else panic("a move has reports"),
    rest: rest_after(move),
  }
}

// All that moves have brought to one holding and taken off it. The departures are in order.
pub data Traffic { holding: Holding, arrivals: List<Arrival>, departures: List<Departure> }

// Only holdings that sheep have left have anything to count.
pub fn traffic_of(history: [Move], now: Moment) -> Map<Holding, Traffic> {
  made = history.filter(move => move.reports.any(report => report.is_dated(now)))
  arrivals = made.flat_map(move => arrivals_by(move, now)).group_by(arrival => arrival.holding)

  // Of lots that leave together, one that says `some_stayed` wasn't the last.
  departures = made
    .filter_map(move => departure_by(move, now))
    .sorted_by(departure => (departure.at, departure.rest is not :some_stayed))
    .group_by(departure => departure.holding)

  var traffic = Map<Holding, Traffic>()
  for holding, going in departures {
    traffic[holding] = Traffic {
      holding,
      arrivals: arrivals.get(holding) else [],
      departures: going,
    }
  }

  traffic
}

// Why a holding is taken to be the flock's first, and so to have sheep that no move brought.
pub type Home = named | presumed

// If no register names a first holding, it's any that the flock may have been on from the
// beginning. `known` has its stays there, once they've been worked out. They show that in more
// cases than the traffic does, such as where the first move off has a disputed origin.
pub fn Traffic.home(self, first_holdings: [Holding], known: [Stay]) -> Home? {
  if first_holdings.has(@holding) { return :named }
  if not first_holdings.is_empty() { return none }

  left_first = @departures.first() is some(first) and @arrivals.all(came => first.at < came.at)
  if left_first or known.any(stay => stay.start == stays.dawn) { :presumed } else { none }
}

// ## The count on one holding

// How many have come and gone so far, as the holding's departures are taken in order.
pub data Count {
  home: Home?,                     // This is none once the sheep that no move brought have gone.
  expected: List<Arrival>,         // The arrivals that are yet to be counted.
  last_came: Moment = stays.dawn,  // When the latest of the other arrivals was.
  came: i128 = 0,
  left: i128 = 0,
}

pub fn Count.remaining(self) -> i128 { @came - @left }

// Whether more than a tenth of those that came haven't left.
pub fn Count.is_short(self) -> Bool { 10 * @remaining() > @came }

// Whether over a tenth more have left than came.
pub fn Count.is_overdrawn(self) -> Bool { -10 * @remaining() > @came }

// This is above 0 if more than a tenth of those that came, or are yet to, haven't left.
pub spec fn Count.excess(self) -> Int {
  9 * (@came + @expected.sum(arrival => arrival.animals)) - 10 * @left
}

// Counts in the sheep that came before the departure. Where the times allow either order, they came
// first only if the holding had no others. So on a day trip with one time for both moves, the sheep
// left their home before they came to it, and came to the market before they left it.
pub fn Count.receive(edit self, departure: Departure) {
  claim @excess() == (old self).excess() and @home == old @home and @left == old @left
  claim every arrival in @expected { (old @expected).has(arrival) and departure.at <= arrival.at }
  claim (old self).expects_any_by(departure.at) or @came == old @came

  @count_in(departure, is_tie_before: false)
  if @home is none and @remaining() <= 0 { @count_in(departure, is_tie_before: true) }
}

fn Count.count_in(edit self, departure: Departure, is_tie_before: Bool) {
  come = @expected.filter(arrival => arrival.is_before(departure, is_tie_before))
  @expected.retain(arrival => not arrival.is_before(departure, is_tie_before))
  @came += come.sum(arrival => arrival.animals)
  @last_came = come.map(arrival => arrival.at).max() else @last_came
}

fn Arrival.is_before(self, departure: Departure, is_tie_before: Bool) -> Bool {
  @at < departure.at or (@at == departure.at and (is_tie_before or @span.precedes(departure.span)))
}

pub fn Count.expects_any_by(self, at: Moment) -> Bool { @expected.any(arrival => arrival.at <= at) }
