// Counts one flock's sheep on and off each holding, to find those that its papers leave behind.
// It says which later moves they can make up, and adds possible stays to the reported ones.
import ./moves { Document, Flock, Holding, Move }
import ./stays { LaterLots, Span, Stay }

// Sheep that were still unaccounted for on a holding after a move off it.
pub data Shortfall { holding: Holding, sheep: i128, document: Document, at: Moment }

// ## What each move counts for

data Arrival { holding: Holding, at: Moment, span: Span, animals: i128 }

// What a move's reports say of the rest of the flock.
type Rest = some_stayed | none_stayed | unsaid

data Departure {
  holding: Holding,
  document: Document,
  at: Moment,
  span: Span,
  animals: i128,
  rest: Rest,
}

// If the reports name different destinations, the sheep count once on each.
fn arrivals_by(move: Move, now: Moment) -> List<Arrival> {
  animals = move.reports.map(report => report.animals).min() else panic("a move has reports")
  var legs = stays.legs_of(move, now).sorted_by(leg => (Text(leg.to), leg.there_from()))
  legs.dedup_by(leg => copy leg.to)
  legs.map(leg => Arrival { holding: leg.to, at: leg.there_from(), span: leg.span, animals })
}

fn rest_after(move: Move) -> Rest {
  if move.reports.any(report => report.says_some_stayed()) { return :some_stayed }
  if move.reports.any(report => report.some_stayed == false) { :none_stayed } else { :unsaid }
}

// A move that may have started on either of two holdings accounts for the sheep of neither.
fn departure_by(move: Move, now: Moment) -> Departure? {
  leg = try stays.legs_of(move, now).first_where(leg => not leg.is_origin_disputed)
  Departure {
    holding: leg.from,
    document: move.document,
    at: leg.gone_by(),
    span: leg.span,
    animals: move.reports.map(report => report.animals).max() else panic("a move has reports"),
    rest: rest_after(move),
  }
}

// Each holding's departures are in order.
data Traffic { arrivals: Map<Holding, List<Arrival>>, departures: Map<Holding, List<Departure>> }

fn traffic_of(history: [Move], now: Moment) -> Traffic {
  made = history.filter(move => move.reports.any(report => report.at <= now))
  arrivals = made.flat_map(move => arrivals_by(move, now)).group_by(arrival => arrival.holding)

  // Of lots that leave together, one that says `some_stayed` wasn't the last.
  departures = made
    .filter_map(move => departure_by(move, now))
    .sorted_by(departure => (departure.at, departure.rest is not :some_stayed))
    .group_by(departure => departure.holding)
  Traffic { arrivals, departures }
}

// ## Lots that leave later

fn came_before(departure: Departure, arrivals: [Arrival], is_tie_before: Bool) -> i128 {
  arrivals.sum(arrival => if arrival.is_before(departure, is_tie_before) {
    arrival.animals
  } else {
    0
  })
}

// Unlike a tally, this never starts again. Sheep that were too few to keep the flock on the
// holding, or were said not to have stayed, can still make up a later move.
fn add_later_lots(
  edit found: LaterLots,
  is_first: Bool,
  arrivals: [Arrival],
  departures: [Departure],
) {
  var left: i128 = 0   // How many of the sheep that moves brought have gone.
  var spare: i128 = 0  // How many are still there, of those that the last exit left behind.
  var is_uncounted = is_first, last_exit: Moment? = none
  for together in departures.chunks_by(departure => departure.at) {
    going = together.sum(departure => departure.animals)
    for departure in together {
      is_later = last_exit is some(exit) and exit < departure.span.earliest
      if is_later and is_uncounted {
        found[departure.document] = :rest_unsaid
      } else if is_later and 0 < spare and going <= spare {
        found[departure.document] = :shortfall
      }
    }

    last = together[together.size - 1]
    has_sheep = is_uncounted or came_before(last, arrivals, is_tie_before: false) > left
    came = came_before(last, arrivals, is_tie_before: not has_sheep)
    left = min(left + going, came)
    spare = if last.rest is :some_stayed { spare - going } else { came - left }
    if last.rest is not :some_stayed { last_exit = last.at }
    if together.any(departure => departure.rest is :none_stayed) { is_uncounted = false }
  }
}

pub fn later_lots(first_holdings: [Holding], history: [Move], now: Moment) -> LaterLots {
  traffic = traffic_of(history, now)
  var found: LaterLots = Map()
  for holding, departures in traffic.departures {
    arrivals = traffic.arrivals.get(holding) else []
    is_first = first_holdings.has(holding)
      or (first_holdings.is_empty() and arrivals.all(arrival => departures[0].at < arrival.at))
    add_later_lots(edit found, is_first, arrivals, departures)
  }

  found
}

// ## The count on one holding

type Phase =
  | uncounted       // It's the flock's first holding, and the flock has never been clear of it.
  | partly_counted  // No register names a first holding, and it may be this one.
  | counting
  | clear  // The last count is kept until more sheep come, so its shortfall can be made up.

data Count { came: i128 = 0, left: i128 = 0 }

fn Count.remaining(self) -> i128 { @came - @left }

// Whether more than a tenth of those that came haven't left.
fn Count.is_short(self) -> Bool { 10 * @remaining() > @came }

// Whether over a tenth more have left than came.
fn Count.is_overdrawn(self) -> Bool { -10 * @remaining() > @came }

data Tally {
  phase: Phase,
  expected: List<Arrival>,         // The arrivals that are yet to be counted.
  last_came: Moment = stays.dawn,  // When the latest of the other arrivals was.
  count: Count = Count {},
  shortfall: Shortfall? = none,  // This belongs to the present count.
  earlier_shortfalls: List<Shortfall> = [],
}

// This is above 0 if more than a tenth of the present count, and of the sheep to come, haven't
// left.
spec fn Tally.excess(self) -> Int {
  9 * (@count.came + @expected.sum(arrival => arrival.animals)) - 10 * @count.left
}

spec fn Tally.hides_nothing(self) -> Bool {
  @phase is not :uncounted and if @phase is :clear and @count.is_short() { @shortfall is not none }
}

// Sheep only drop out of the tally if they're few, or their shortfall is kept.
spec fn Tally.carries_on(self, before: Tally, left: Int) -> Bool {
  @hides_nothing()
    and @earlier_shortfalls.size >= before.earlier_shortfalls.size
    and (@earlier_shortfalls.size > 0 or @excess() >= before.excess() - 10 * left)
}

fn Tally.start_again(edit self) {
  if @shortfall.take() is some(shortfall) { @earlier_shortfalls.push(shortfall) }
  @count = Count {}
  @phase = :counting
}

// Counts the sheep that came before the departure. `is_tie_before` says what to make of those that
// came at its very instant, if the times allow either order.
fn Tally.receive(edit self, departure: Departure, is_tie_before: Bool) {
  claim if (old self).hides_nothing() { @carries_on(old self, 0) }
  claim every arrival in @expected { (old @expected).has(arrival) and departure.at <= arrival.at }

  come = @expected.filter(arrival => arrival.is_before(departure, is_tie_before))
  @expected.retain(arrival => not arrival.is_before(departure, is_tie_before))
  if @phase is :clear and (@shortfall is none or not come.is_empty()) { @start_again() }
  @count.came += come.sum(arrival => arrival.animals)
  @last_came = come.map(arrival => arrival.at).max() else @last_came
}

fn Arrival.is_before(self, departure: Departure, is_tie_before: Bool) -> Bool {
  @at < departure.at or (@at == departure.at and (is_tie_before or @span.precedes(departure.span)))
}

// Whether the holding has sheep that no move brought.
fn Tally.has_first_sheep(self) -> Bool { @phase is :uncounted | :partly_counted }

fn Tally.has_sheep(self) -> Bool {
  @has_first_sheep() or (@phase is :counting and @count.remaining() > 0)
}

fn Tally.send(edit self, departure: Departure) {
  claim if (old self).hides_nothing() {
    @carries_on(old self, departure.animals)
      and if @count.is_short() and departure.rest is not :some_stayed { @shortfall is not none }
  }

  claim every arrival in @expected { (old @expected).has(arrival) and departure.at <= arrival.at }

  // On a day trip with one time for both moves, the sheep left their home before they came to it,
  // and came to the market before they left it.
  @receive(departure, is_tie_before: false)
  if not @has_sheep() { @receive(departure, is_tie_before: true) }

  @count.left += departure.animals
  if @phase is :uncounted { return }

  Departure { holding, document, at, rest, .. } = departure
  sheep = @count.remaining()
  makes_some_up = @shortfall is some(earlier) and sheep < earlier.sheep
  if @count.is_short() {
    if makes_some_up or rest is not :some_stayed {
      @shortfall = Shortfall { holding, sheep, document, at }
    }
  } else if makes_some_up {
    @shortfall = none
  }
}

// Why the flock may still be there after a move that would take it off.
fn Tally.doubt_after(self, departure: Departure) -> stays.Doubt? {
  if departure.rest is not :unsaid { return none }
  if @has_first_sheep() { return :rest_unsaid }
  if @phase is :counting and @count.is_short() { :shortfall } else { none }
}

// Sheep whose arrival is missing may have come after an earlier lot left at `at`, so they go on.
fn unarrived_after(at: Moment, flock: Flock, reported: [Stay], now: Moment) -> List<Stay> {
  reported
    .filter(stay => stay.doubt is some(:no_arrival) and stay.basis is :move(_) and stay.end == at)
    .map(stay => Stay { ..stay, flock, end: now })
}

// `reported` has the flock's stays on this holding.
fn first_phase(holding: Holding, first_holdings: [Holding], reported: [Stay]) -> Phase {
  if first_holdings.has(holding) { return :uncounted }
  may_be_first = first_holdings.is_empty() and reported.any(stay => stay.start == stays.dawn)
  if may_be_first { :partly_counted } else { :counting }
}

pub data Leftovers { stays: List<Stay> = [], shortfalls: List<Shortfall> = [] }

spec fn ends_with_exit(arrivals: [Arrival], departures: [Departure]) -> Bool {
  departures.last() is some(last)
    and last.rest is not :some_stayed
    and every arrival in arrivals { arrival.at < last.at }
}

// `reported` has the flock's stays on this holding, and the departures are in order.
fn leftovers_on(
  flock: Flock,
  phase: Phase,
  arrivals: [Arrival],
  departures: [Departure],
  later: LaterLots,
  reported: [Stay],
  now: Moment,
) -> Leftovers {
  claim every stay in result.stays { stay.flock == flock and stay.doubt is not none }

  // A holding isn't dropped without a word. If the last move would take the flock off, but more
  // than a tenth of all the sheep that ever came haven't left, there's a shortfall to show.
  spec came = arrivals.sum(arrival => arrival.animals)
  claim if phase is :counting | :partly_counted
      and ends_with_exit(arrivals, departures)
      and 10 * (came - departures.sum(departure => departure.animals)) > came {
    result.shortfalls.size > 0
  }

  var tally = Tally { phase, expected: arrivals }
  var added = List<Stay>(), open: Stay? = none
  for done, departure in departures {
    invariant if phase is :counting | :partly_counted {
      tally.hides_nothing()
        and (tally.earlier_shortfalls.size > 0
          or tally.excess() >= 9 * came - 10 * departures[..done].sum(gone => gone.animals))
        and if ends_with_exit(arrivals, departures[..done]) {
          tally.expected.is_empty() and if tally.count.is_short() { tally.shortfall is not none }
        }
    }

    invariant every arrival in tally.expected { arrivals.has(arrival) }

    tally.send(departure)
    if departure.rest is :some_stayed { continue }

    had_leftovers = open is some(stay) and stay.start < departure.at
    is_later_lot = later.has(departure.document)
    if had_leftovers or is_later_lot or tally.count.is_overdrawn() {
      added.append(unarrived_after(departure.at, flock, reported, now))
    }

    if tally.doubt_after(departure) is some(doubt) {
      open = open else Stay {
        flock,
        holding: departure.holding,
        start: departure.at,
        end: now,
        doubt,
        basis: :left_behind,
      }
    } else {
      if open.take() is some(stay) and stay.start < departure.at {
        added.push(Stay { ..stay, end: departure.at })
      }

      // A lot that may have missed this departure is still to be accounted for.
      is_still_there =
        reported.any(stay => stay.start <= tally.last_came and departure.at < stay.end)
      if not is_still_there { tally.phase = :clear }
    }
  }

  if open is some(stay) { added.push(stay) }
  tally.start_again()
  Leftovers { stays: added, shortfalls: tally.earlier_shortfalls }
}

// `reported` has the stays that `stays.reconstruct` made of the same moves and later lots.
pub fn leftovers(
  flock: Flock,
  first_holdings: [Holding],
  history: [Move],
  later: LaterLots,
  reported: [Stay],
  now: Moment,
) -> Leftovers {
  claim every stay in result.stays { stay.flock == flock and stay.doubt is not none }

  // A flock that's been nowhere gets no stay, which History needs to keep every flock somewhere.
  claim reported.size > 0 or result.stays.size == 0

  Traffic { arrivals, departures } = traffic_of(history, now)
  var found = Leftovers {}
  for holding, reported_here in reported.group_by(stay => stay.holding) {
    here = leftovers_on(
      flock,
      first_phase(holding, first_holdings, reported_here),
      arrivals.get(holding) else [],
      departures.get(holding) else [],
      later,
      reported_here,
      now,
    )
    found.stays.append(here.stays)
    found.shortfalls.append(here.shortfalls)
  }

  found
}
