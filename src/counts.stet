// Counts one flock's sheep on and off each holding, to find those that its papers leave behind.
// It says which later moves they can make up, and adds possible stays to the reported ones.
import ./later_lots { LaterLots }
import ./moves { Document, Flock, Holding, Move }
import ./stays { Span, Stay }

// Sheep that were still unaccounted for on a holding after a move off it.
pub data Shortfall { holding: Holding, sheep: i128, document: Document, at: Moment }

// ## What each move counts for

pub data Arrival { holding: Holding, at: Moment, span: Span, animals: i128 }

// What a move's reports say of the rest of the flock.
pub type Rest = some_stayed | none_stayed | unsaid

pub data Departure {
  holding: Holding,
  document: Document,
  at: Moment,
  span: Span,
  animals: i128,
  rest: Rest,
}

// If the reports name different destinations, the sheep count once on each.
fn arrivals_by(move: Move, now: Moment) -> List<Arrival> {
  animals = move.reports.map(report => report.animals).min() else panic("a move has reports")
  var legs = stays.legs_of(move, now).sorted_by(leg => (Text(leg.to), leg.there_from()))
  legs.dedup_by(leg => copy leg.to)
  legs.map(leg => Arrival { holding: leg.to, at: leg.there_from(), span: leg.span, animals })
}

fn rest_after(move: Move) -> Rest {
  if move.reports.any(report => report.says_some_stayed()) { return :some_stayed }
  if move.reports.any(report => report.some_stayed == false) { :none_stayed } else { :unsaid }
}

// A move that may have started on either of two holdings accounts for the sheep of neither.
fn departure_by(move: Move, now: Moment) -> Departure? {
  leg = try stays.legs_of(move, now).first_where(leg => not leg.is_origin_disputed)
  Departure {
    holding: leg.from,
    document: move.document,
    at: leg.gone_by(),
    span: leg.span,
    animals: move.reports.map(report => report.animals).max() else panic("a move has reports"),
    rest: rest_after(move),
  }
}

// All that moves have brought to one holding and taken off it. The departures are in order.
pub data Traffic { arrivals: List<Arrival>, departures: List<Departure> }

// Only holdings that sheep have left have anything to count.
pub fn traffic_of(history: [Move], now: Moment) -> Map<Holding, Traffic> {
  made = history.filter(move => move.reports.any(report => report.at <= now))
  arrivals = made.flat_map(move => arrivals_by(move, now)).group_by(arrival => arrival.holding)

  // Of lots that leave together, one that says `some_stayed` wasn't the last.
  departures = made
    .filter_map(move => departure_by(move, now))
    .sorted_by(departure => (departure.at, departure.rest is not :some_stayed))
    .group_by(departure => departure.holding)

  var traffic = Map<Holding, Traffic>()
  for holding, going in departures {
    traffic[holding] = Traffic { arrivals: arrivals.get(holding) else [], departures: going }
  }

  traffic
}

// Why a holding is taken to be the flock's first, and so to have sheep that no move brought.
pub type Home = named | presumed

// If no register names a first holding, it's any that the flock may have been on from the
// beginning. `known` has its stays there, once they've been worked out. They show that in more
// cases than the traffic does, such as where the first move off has a disputed origin.
pub fn Traffic.home(self, holding: Holding, first_holdings: [Holding], known: [Stay]) -> Home? {
  if first_holdings.has(holding) { return :named }
  if not first_holdings.is_empty() { return none }

  left_first = @departures.first() is some(first) and @arrivals.all(came => first.at < came.at)
  if left_first or known.any(stay => stay.start == stays.dawn) { :presumed } else { none }
}

// ## The count on one holding

// How many have come and gone so far, as the holding's departures are taken in order.
pub data Count {
  home: Home?,                     // This is none once the sheep that no move brought have gone.
  expected: List<Arrival>,         // The arrivals that are yet to be counted.
  last_came: Moment = stays.dawn,  // When the latest of the other arrivals was.
  came: i128 = 0,
  left: i128 = 0,
}

pub fn Count.remaining(self) -> i128 { @came - @left }

// Whether more than a tenth of those that came haven't left.
fn Count.is_short(self) -> Bool { 10 * @remaining() > @came }

// Whether over a tenth more have left than came.
fn Count.is_overdrawn(self) -> Bool { -10 * @remaining() > @came }

// This is above 0 if more than a tenth of those that came, or are yet to, haven't left.
spec fn Count.excess(self) -> Int {
  9 * (@came + @expected.sum(arrival => arrival.animals)) - 10 * @left
}

// Counts in the sheep that came before the departure. Where the times allow either order, they came
// first only if the holding had no others. So on a day trip with one time for both moves, the sheep
// left their home before they came to it, and came to the market before they left it.
pub fn Count.receive(edit self, departure: Departure) {
  claim @excess() == (old self).excess() and @home == old @home and @left == old @left
  claim every arrival in @expected { (old @expected).has(arrival) and departure.at <= arrival.at }
  claim (old self).expects_any_by(departure.at) or @came == old @came

  @count_in(departure, is_tie_before: false)
  if @home is none and @remaining() <= 0 { @count_in(departure, is_tie_before: true) }
}

fn Count.count_in(edit self, departure: Departure, is_tie_before: Bool) {
  come = @expected.filter(arrival => arrival.is_before(departure, is_tie_before))
  @expected.retain(arrival => not arrival.is_before(departure, is_tie_before))
  @came += come.sum(arrival => arrival.animals)
  @last_came = come.map(arrival => arrival.at).max() else @last_came
}

fn Arrival.is_before(self, departure: Departure, is_tie_before: Bool) -> Bool {
  @at < departure.at or (@at == departure.at and (is_tie_before or @span.precedes(departure.span)))
}

fn Count.expects_any_by(self, at: Moment) -> Bool { @expected.any(arrival => arrival.at <= at) }

// ## Sheep that are missing

data Tally {
  count: Count,
  is_clear: Bool = false,  // The count is kept until more come, so its shortfall can be made up.
  shortfall: Shortfall? = none,  // This belongs to the present count.
  earlier_shortfalls: List<Shortfall> = [],
}

spec fn Tally.hides_nothing(self) -> Bool {
  @count.home != :named and if @is_clear and @count.is_short() { @shortfall is not none }
}

// Sheep only drop out of the tally if they're few, or their shortfall is kept.
spec fn Tally.carries_on(self, before: Tally, left: Int) -> Bool {
  @hides_nothing()
    and @earlier_shortfalls.size >= before.earlier_shortfalls.size
    and (@earlier_shortfalls.size > 0 or @count.excess() >= before.count.excess() - 10 * left)
}

fn Tally.start_again(edit self) {
  if @shortfall.take() is some(shortfall) { @earlier_shortfalls.push(shortfall) }
  (@count.came, @count.left) = (0, 0)
  @is_clear = false
}

fn Tally.receive(edit self, departure: Departure) {
  claim if (old self).hides_nothing() { @carries_on(old self, 0) }
  claim every arrival in @count.expected {
    (old @count.expected).has(arrival) and departure.at <= arrival.at
  }

  if @is_clear and (@shortfall is none or @count.expects_any_by(departure.at)) { @start_again() }
  @count.receive(departure)
}

fn Tally.send(edit self, departure: Departure) {
  claim if (old self).hides_nothing() {
    @carries_on(old self, departure.animals)
      and if @count.is_short() and departure.rest is not :some_stayed { @shortfall is not none }
  }

  claim every arrival in @count.expected {
    (old @count.expected).has(arrival) and departure.at <= arrival.at
  }

  @receive(departure)
  @count.left += departure.animals
  if @count.home == :named { return }

  Departure { holding, document, at, rest, .. } = departure
  sheep = @count.remaining()
  makes_some_up = @shortfall is some(earlier) and sheep < earlier.sheep
  if @count.is_short() {
    if makes_some_up or rest is not :some_stayed {
      @shortfall = Shortfall { holding, sheep, document, at }
    }
  } else if makes_some_up {
    @shortfall = none
  }
}

// Why the flock may still be there after a move that would take it off.
fn Tally.doubt_after(self, departure: Departure) -> stays.Doubt? {
  if departure.rest is not :unsaid { return none }
  if @count.home is not none { return :rest_unsaid }
  if @count.is_short() and not @is_clear { :shortfall } else { none }
}

// Sheep whose arrival is missing may have come after an earlier lot left at `at`, so they go on.
fn unarrived_after(at: Moment, flock: Flock, reported: [Stay], now: Moment) -> List<Stay> {
  reported
    .filter(stay => stay.doubt is some(:no_arrival) and stay.basis is :move(_) and stay.end == at)
    .map(stay => Stay { ..stay, flock, end: now })
}

pub data Leftovers { stays: List<Stay> = [], shortfalls: List<Shortfall> = [] }

spec fn ends_with_exit(arrivals: [Arrival], departures: [Departure]) -> Bool {
  departures.last() is some(last)
    and last.rest is not :some_stayed
    and every arrival in arrivals { arrival.at < last.at }
}

// `reported` has the flock's stays on this holding, and the departures are in order.
fn leftovers_on(
  flock: Flock,
  home: Home?,
  arrivals: [Arrival],
  departures: [Departure],
  later: LaterLots,
  reported: [Stay],
  now: Moment,
) -> Leftovers {
  claim every stay in result.stays { stay.flock == flock and stay.doubt is not none }

  // A holding isn't dropped without a word. If the last move would take the flock off, but more
  // than a tenth of all the sheep that ever came haven't left, there's a shortfall to show.
  spec came = arrivals.sum(arrival => arrival.animals)
  claim if home != :named
      and ends_with_exit(arrivals, departures)
      and 10 * (came - departures.sum(departure => departure.animals)) > came {
    result.shortfalls.size > 0
  }

  var tally = Tally { count: Count { home, expected: arrivals } }
  var added = List<Stay>(), open: Stay? = none
  for done, departure in departures {
    invariant if home != :named {
      tally.hides_nothing()
        and (tally.earlier_shortfalls.size > 0
          or tally.count.excess() >= 9 * came - 10 * departures[..done].sum(gone => gone.animals))
        and if ends_with_exit(arrivals, departures[..done]) {
          tally.count.expected.is_empty()
            and if tally.count.is_short() { tally.shortfall is not none }
        }
    }

    invariant every arrival in tally.count.expected { arrivals.has(arrival) }

    tally.send(departure)
    if departure.rest is :some_stayed { continue }

    had_leftovers = open is some(stay) and stay.start < departure.at
    is_later_lot = later.has(departure.document)
    if had_leftovers or is_later_lot or tally.count.is_overdrawn() {
      added.append(unarrived_after(departure.at, flock, reported, now))
    }

    if tally.doubt_after(departure) is some(doubt) {
      open = open else Stay {
        flock,
        holding: departure.holding,
        start: departure.at,
        end: now,
        doubt,
        basis: :left_behind,
      }
    } else {
      if open.take() is some(stay) and stay.start < departure.at {
        added.push(Stay { ..stay, end: departure.at })
      }

      // A lot that may have missed this departure is still to be accounted for.
      is_still_there =
        reported.any(stay => stay.start <= tally.count.last_came and departure.at < stay.end)
      if not is_still_there { (tally.is_clear, tally.count.home) = (true, none) }
    }
  }

  if open is some(stay) { added.push(stay) }
  tally.start_again()
  Leftovers { stays: added, shortfalls: tally.earlier_shortfalls }
}

// `reported` has the stays that `stays.reconstruct` made of the same moves and later lots.
pub fn leftovers(
  flock: Flock,
  first_holdings: [Holding],
  traffic: Map<Holding, Traffic>,
  later: LaterLots,
  reported: [Stay],
  now: Moment,
) -> Leftovers {
  claim every stay in result.stays { stay.flock == flock and stay.doubt is not none }

  // A flock that's been nowhere gets no stay, which History needs to keep every flock somewhere.
  claim reported.size > 0 or result.stays.size == 0

  var found = Leftovers {}
  for holding, reported_here in reported.group_by(stay => stay.holding) {
    moved = traffic.get(holding) else continue
    here = leftovers_on(
      flock,
      moved.home(holding, first_holdings, reported_here),
      moved.arrivals,
      moved.departures,
      later,
      reported_here,
      now,
    )
    found.stays.append(here.stays)
    found.shortfalls.append(here.shortfalls)
  }

  found
}
