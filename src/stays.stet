// Reconstructs where one flock has grazed, from its moves. Wherever the reports leave room, a stay
// is made as long as it could have been, since a stay that's too short could clear the flock.
import ./later_lots { LaterLots }
import ./moves { Document, Flock, Holding, Move, Report }

// Where a stay starts if nothing says when the flock came. It's before any date that can be read.
pub const dawn: Moment = Moment.from_seconds(-100_000_000_000)

// Why a stay is only possible.
pub type Doubt =
  | no_arrival
  | no_departure
  | disputed
  | unclear_order
  | shortfall
  | rest_unsaid
  | overlong

// What puts the flock on the holding.
pub type Basis =
  | first_holding
  | move(Document)
  | left_behind  // Some may not have gone by a move off it.
  | turned_up    // No move brought it.

// Both ends are included. A stay that hasn't ended has `now` as its end.
pub data Stay {
  flock: Flock,
  holding: Holding,
  start: Moment,
  end: Moment,
  doubt: Doubt? = none,
  basis: Basis = :turned_up,
}

// Whether these sheep were on the holding at that moment, and didn't leave then.
pub fn Stay.goes_on_after(self, holding: Holding, at: Moment) -> Bool {
  @holding == holding and @start <= at < @end
}

// Of a flock's lots on one holding that get the same label, the one to show is the earliest. But
// sheep that no report puts there give way to a lot that's surely there.
pub fn Stay.precedence(self, has_sure_lot: Bool) -> (Bool, Moment, Bool) {
  (has_sure_lot and @basis is :left_behind | :turned_up, @start, @doubt is not none)
}

// ## What the stays have to say, in terms of the reports alone

pub spec fn never_arrived(move: Move, now: Moment) -> Bool {
  every report in move.reports { report.event is :departure or report.at > now }
}

// Every report agrees that no sheep were left on the holding, and one of them has this time.
pub spec fn takes_all_off(move: Move, holding: Holding, at: Moment, now: Moment) -> Bool {
  at <= now
    and (every report in move.reports { report.from == holding and report.some_stayed != true })
    and any report in move.reports { report.at == at }
}

// No report has the move under way before this time.
spec fn is_no_sooner_than(move: Move, at: Moment) -> Bool {
  every report in move.reports { at <= report.at }
}

// The stay is where the sheep were sent, and lasts until now, or until a later move takes them
// off again. It covers their arrival. With none it's only possible, and starts when they had left.
pub spec fn receives(stay: Stay, move: Move, sent: Report, history: [Move], now: Moment) -> Bool {
  stay.holding == sent.to
    and stay.basis == :move(move.document)
    and (stay.end == now or any exit in history {
      takes_all_off(exit, sent.to, stay.end, now)
        and if sent.at <= now { is_no_sooner_than(exit, sent.at) }
    })
    and (if sent.at <= now { sent.at <= stay.end })
    and (if sent.at <= now and sent.event is :arrival { stay.start <= sent.at })
    and if never_arrived(move, now) {
      stay.doubt == :no_arrival and if sent.at <= now { stay.start <= sent.at }
    }
}

pub spec fn account_for(stays: [Stay], history: [Move], now: Moment) -> Bool {
  every move in history {
    every sent in move.reports {
      any stay in stays { receives(stay, move, sent, history, now) }
    }
  }
}

spec fn shows_departure(move: Move, holding: Holding, at: Moment) -> Bool {
  any report in move.reports {
    report.event is :departure and report.from == holding and report.at == at
  }
}

spec fn shows_arrival(move: Move, holding: Holding, at: Moment) -> Bool {
  (every report in move.reports { report.to == holding })
    and any report in move.reports { report.event is :arrival and report.at == at }
}

// The registers show how the stay began, and how it ended if it has.
spec fn is_vouched_for(
  stay: Stay,
  first_holdings: [Holding],
  history: [Move],
  now: Moment,
) -> Bool {
  is_first = first_holdings.size > 0 and every first in first_holdings { first == stay.holding }
  ((is_first and stay.start == dawn)
      or any move in history { shows_arrival(move, stay.holding, stay.start) })
    and (stay.end == now or any move in history { shows_departure(move, stay.holding, stay.end) })
}

// No report has the move setting out after `left`, or arriving before `came`, and that's over a
// week.
pub spec fn is_long_on_the_road(move: Move, left: Report, came: Report, now: Moment) -> Bool {
  left.event is :departure
    and came.event is :arrival
    and left.at + 24h * 7 < came.at <= now
    and every report in move.reports {
      if report.event is :arrival {
        came.at <= report.at
      } else {
        report.at <= left.at or now < report.at
      }
    }
}

spec fn spans(stays: [Stay], holding: Holding, start: Moment, end: Moment) -> Bool {
  any stay in stays {
    stay.holding == holding and stay.start <= start and end <= stay.end
  }
}

// The flock may have been at either end of such a move for all that time.
pub spec fn bridge(stays: [Stay], move: Move, now: Moment) -> Bool {
  every left in move.reports {
    every came in move.reports {
      if is_long_on_the_road(move, left, came, now) {
        every report in move.reports {
          spans(stays, report.from, left.at, came.at) and spans(stays, report.to, left.at, came.at)
        }
      }
    }
  }
}

pub proof fn still_bridge(some_stays: [Stay], all: [Stay], move: Move, now: Moment) {
  require bridge(some_stays, move, now), every stay in some_stays { all.has(stay) }
  claim bridge(all, move, now)
}

// Every stay is kept as it was, and any other is only possible.
pub spec fn only_adds_to(stays: [Stay], before: [Stay]) -> Bool {
  (every stay in before { stays.has(stay) })
    and every stay in stays { before.has(stay) or stay.doubt is not none }
}

// A flock that has been anywhere is somewhere now.
pub spec fn is_somewhere(stays: [Stay], now: Moment) -> Bool {
  stays.size == 0 or any stay in stays { stay.end == now }
}

// ## Working them out

// The first and last times that are reported for a move.
pub data Span { earliest: Moment, latest: Moment }

// Two moves at the same instant could be in either order, so neither precedes the other.
pub fn Span.precedes(self, other: Span) -> Bool {
  @latest <= other.earliest and @earliest < other.latest
}

// A move from one holding to another. If a move's reports name different holdings, it has a leg for
// each version, and all of them are followed. They share the move's times, since it happened once.
pub data Leg {
  document: Document,
  from: Holding,
  to: Holding,
  span: Span,
  departed: Moment?,
  arrived: Moment?,
  some_stayed: Bool,
  is_disputed: Bool,
  is_origin_disputed: Bool,
}

pub fn Leg.gone_by(self) -> Moment { @departed else @span.latest }

fn Leg.arrives_first(self) -> Bool {
  @arrived is some(at) and at < @gone_by() and @departed is not none
}

pub fn Leg.there_from(self) -> Moment { @arrived else @span.earliest }

fn leg_of(move: Move, from: Holding, to: Holding, now: Moment) -> Leg {
  claim is_drawn_from(result, move, now)
  claim every sent in move.reports {
    if sent.from == from and sent.to == to { follows(result, move, sent, now) }
  }

  on_route = move.reports.filter(report => report.from == from and report.to == to)

  // A time in the future is a mistake, so it shows neither a departure nor an arrival.
  dated = move.reports.filter(report => report.at <= now)
  has_arrived = on_route.any(report => report.event is :arrival and report.at <= now)
  times = dated.map(report => report.at)
  Leg {
    document: move.document,
    from,
    to,
    span: Span { earliest: times.min() else dawn, latest: times.max() else now },
    departed: moves.times_of(:departure, dated).max(),
    arrived: if has_arrived { moves.times_of(:arrival, dated).min() } else { none },
    some_stayed: move.reports.any(report => report.says_some_stayed()),
    is_disputed: on_route.size < move.reports.size,
    is_origin_disputed: move.reports.any(report => report.from != from),
  }
}

spec fn follows(leg: Leg, move: Move, sent: Report, now: Moment) -> Bool {
  leg.to == sent.to
    and leg.document == move.document
    and (if sent.at <= now { sent.at <= leg.span.latest })
    and (if sent.at <= now and sent.event is :arrival { leg.there_from() <= sent.at })
    and if never_arrived(move, now) {
      leg.arrived is none and if sent.at <= now { leg.span.earliest <= sent.at }
    }
}

// The leg says nothing that the move's reports don't.
spec fn is_drawn_from(leg: Leg, move: Move, now: Moment) -> Bool {
  (if leg.empties(leg.from) and leg.gone_by() != now {
    takes_all_off(move, leg.from, leg.gone_by(), now)
      and leg.span.earliest <= leg.gone_by()
      and is_no_sooner_than(move, leg.span.earliest)
  })
    and (if leg.departed is some(at) and not leg.is_origin_disputed {
      shows_departure(move, leg.from, at)
    })
    and if leg.arrived is some(at) and not leg.is_disputed { shows_arrival(move, leg.to, at) }
}

pub fn legs_of(move: Move, now: Moment) -> List<Leg> {
  claim every sent in move.reports {
    any leg in result { follows(leg, move, sent, now) }
  }

  claim every leg in result { is_drawn_from(leg, move, now) }

  var legs = List<Leg>()
  for report in move.reports {
    leg = leg_of(move, report.from, report.to, now)
    legs.push_unique(leg)
  }

  legs
}

// A move that may have started on either of two holdings mustn't clear them both.
fn Leg.empties(self, holding: Holding) -> Bool {
  @from == holding and not @some_stayed and not @is_origin_disputed
}

// Returns the first leg after `span` that takes the flock off the holding. Of several at one time,
// it's one that the reports vouch for, if there is one.
fn exit_after(span: Span, holding: Holding, legs: [Leg]) -> Leg? {
  claim if result is some(leg) {
    legs.has(leg) and span.precedes(leg.span) and leg.empties(holding)
  }

  legs
    .filter(leg => span.precedes(leg.span) and leg.empties(holding))
    .min_by(leg => (leg.gone_by(), leg.departed is none, leg.arrives_first()))
}

// How a flock came to be on a holding, and the leg that seems to have taken it off again.
data Entrance {
  holding: Holding,
  basis: Basis,
  sent_by: Moment? = none,  // The latest that the move that brought it can have set out.
  span: Span,
  start: Moment,
  doubt: Doubt?,
  exit: Leg?,
}

fn first_kept(holding: Holding, is_disputed: Bool, legs: [Leg]) -> Entrance {
  span = Span { earliest: dawn, latest: dawn }
  doubt: Doubt? = if is_disputed { :disputed } else { none }
  exit = exit_after(span, holding, legs)
  Entrance { holding, basis: :first_holding, span, start: dawn, doubt, exit }
}

fn Leg.entrance(self, legs: [Leg]) -> Entrance {
  doubt: Doubt? = if @arrived is none {
    :no_arrival
  } else if @is_disputed or @arrives_first() {
    :disputed
  } else {
    none
  }

  exit = exit_after(@span, @to, legs)
  Entrance {
    holding: @to,
    basis: :move(@document),
    sent_by: @gone_by(),
    span: @span,
    start: @there_from(),
    doubt,
    exit,
  }
}

// This is none if no move shows the sheep coming.
fn Entrance.document(self) -> read Document? {
  if @basis is :move(document) { document } else { none }
}

fn Entrance.could_leave_by(self, leg: Leg) -> Bool {
  @holding == leg.from
    and max(@start, @span.earliest) <= leg.gone_by()
    and (@exit is not some(exit) or leg.gone_by() <= exit.gone_by())
}

// Whether another lot of the flock could account for this one's exit.
fn Entrance.shares_exit(self, entrances: [Entrance]) -> Bool {
  @exit is some(exit)
    and entrances.any(other => other.document() != @document() and other.could_leave_by(exit))
}

// Whether the leg could have set out before these sheep came, for all that its reports say.
fn Entrance.may_have_missed(self, leg: Leg) -> Bool {
  @basis is :move(_) and (leg.departed is none or leg.span.earliest == @span.latest)
}

// While each exit has just one lot to take, it must have taken that one. Once two lots have shared
// an exit there's a lot to spare, which may have been on the road while these sheep came. They then
// stay until an exit that they can't have missed.
fn Entrance.allow_for_crossing(self, shared_exits: [Leg], legs: [Leg]) -> Entrance {
  exit = @exit else return self
  may_have_crossed = @may_have_missed(exit)
    and shared_exits.any(leg => leg.from == @holding and leg.gone_by() <= exit.gone_by())
  if not may_have_crossed { return self }

  sure_exit = exit_after(@span, @holding, legs.filter(leg => not @may_have_missed(leg)))
  Entrance { ..self, exit: sure_exit, doubt: @doubt else :no_departure }
}

fn Entrance.stay(self, flock: Flock, entrances: [Entrance], now: Moment) -> Stay {
  open = Stay { flock, holding: @holding, start: @start, end: now, doubt: @doubt, basis: @basis }
  exit = @exit else return open

  // Sheep whose arrival is missing may have come after another lot of their flock had left.
  if @doubt is :no_arrival and @basis is :move(_) and @shares_exit(entrances) { return open }

  doubt: Doubt? = if exit.departed is none {
    :no_departure
  } else if exit.arrives_first() {
    :disputed
  } else {
    none
  }

  Stay { ..open, end: exit.gone_by(), doubt: @doubt else doubt }
}

// Whether these sheep were still on the holding for the leg to take them off it. If the leg could
// have arrived by the time they set out, they may instead be its own sheep coming back.
fn Entrance.explains(self, leg: Leg) -> Bool {
  @holding == leg.from
    and @span.precedes(leg.span)
    and (@sent_by is not some(sent) or sent < leg.there_from())
    and (@exit is not some(exit) or leg.gone_by() <= exit.gone_by())
}

// For a leg that starts where the flock isn't known to have arrived. It could have been there ever
// since it last left.
fn Leg.entrance_before(self, legs: [Leg]) -> Entrance {
  earlier_exits = legs.filter(leg => leg.span.precedes(@span) and leg.empties(@from))
  start = earlier_exits.map(leg => leg.gone_by()).max() else dawn
  exit: Leg? = if @some_stayed { exit_after(@span, @from, legs) } else { self }
  Entrance { holding: @from, basis: :turned_up, span: @span, start, doubt: :no_arrival, exit }
}

// For a leg that takes such sheep. They've been there since the move that left them.
fn Leg.entrance_of_rest(self, doubt: Doubt, legs: [Leg]) -> Entrance {
  claim result.holding == @from and result.doubt == doubt
  claim if result.exit is some(exit) { exit.from == @from and (exit == self or legs.has(exit)) }

  exits = legs.filter(leg => leg.empties(@from))
  start = exits.map(leg => leg.gone_by()).filter(at => at < @gone_by()).max() else dawn
  next = exits.filter(leg => @gone_by() <= leg.gone_by()).min_by(leg => leg.gone_by())
  exit: Leg? = if @some_stayed { next } else { self }
  Entrance { holding: @from, basis: :left_behind, span: @span, start, doubt, exit }
}

// `first_holdings` has where each register says that the flock was first kept.
pub fn reconstruct(
  flock: Flock,
  first_holdings: [Holding],
  history: [Move],
  now: Moment,
  later: LaterLots = Map(),
) -> List<Stay> {
  claim every stay in result { stay.flock == flock }

  // A flock is on its first holding from the beginning, even if it has never moved.
  claim every first in first_holdings {
    any stay in result { stay.holding == first and stay.start == dawn }
  }

  // Wherever sheep were sent, the flock stays until they're reported to have been taken off again.
  claim account_for(result, history, now)

  // No set of reports makes a flock vanish.
  claim is_somewhere(result, now)

  // A stay is only free of doubt if the registers show both its ends.
  claim every stay in result {
    if stay.doubt is none { is_vouched_for(stay, first_holdings, history, now) }
  }

  legs = history.flat_map(move => legs_of(move, now))
  prove every move in history {
    every sent in move.reports {
      any leg in legs { follows(leg, move, sent, now) }
    }
  }

  prove every leg in legs {
    any move in history { is_drawn_from(leg, move, now) }
  }

  is_disputed = first_holdings.any(holding => holding != first_holdings[0])
  reported = first_holdings.map(holding => first_kept(holding, is_disputed, legs))
    + legs.map(leg => leg.entrance(legs))
  unexplained = legs.filter(leg => not reported.any(entrance => entrance.explains(leg)))
  apparent = reported + unexplained.map(leg => match later.get(leg.document) {
    some(supply) => leg.entrance_of_rest(supply.doubt, legs)
    none => leg.entrance_before(legs)
  })

  shared_exits = apparent.filter(lot => lot.shares_exit(apparent)).filter_map(lot => lot.exit)
  entrances = apparent.map(entrance => entrance.allow_for_crossing(shared_exits, legs))
  prove every entrance in entrances {
    if entrance.exit is some(exit) { legs.has(exit) and exit.from == entrance.holding }
  }

  strays = unexplained.filter(leg => later.get(leg.document) != :enough_left)
  stays = entrances.map(entrance => entrance.stay(flock, entrances, now).doubted_by(strays, legs))
  prove every at, leg in legs { begins(leg, stays[first_holdings.size + at], legs, now) }
  prove every at, first in first_holdings { stays[at].holding == first and stays[at].start == dawn }
  proof some_leg_is_last(legs)

  stays
}

// No leg follows the last one, so the stay that it begins doesn't end.
proof fn some_leg_is_last(legs: [Leg]) {
  claim legs.size == 0 or any leg in legs {
    every other in legs {
      other.span.latest < leg.span.latest
        or (other.span.latest == leg.span.latest and other.span.earliest <= leg.span.earliest)
    }
  }

  if legs.size > 0 { some_leg_is_last(legs[..legs.size - 1]) }
}

spec fn begins(leg: Leg, stay: Stay, legs: [Leg], now: Moment) -> Bool {
  stay.holding == leg.to
    and stay.basis == :move(leg.document)
    and (stay.end == now or any exit in legs {
      leg.span.precedes(exit.span) and exit.empties(leg.to) and stay.end == exit.gone_by()
    })
    and stay.start == leg.there_from()
    and if leg.arrived is none { stay.doubt == :no_arrival }
}

// The flock may have left during a stay: by a move that can't be put before or after its coming,
// by one whose origin is disputed, or without a report if it turned up elsewhere.
fn Stay.doubted_by(self, strays: [Leg], legs: [Leg]) -> Stay {
  claim result == Stay { ..self, doubt: @doubt else result.doubt }

  if @doubt is not none { return self }
  if legs.any(leg => leg.empties(@holding) and @start <= leg.gone_by() < @end) {
    return Stay { ..self, doubt: :unclear_order }
  }

  may_have_left = legs.any(
    leg => leg.is_origin_disputed and leg.from == @holding and @start <= leg.gone_by() <= @end
  )
  if may_have_left { return Stay { ..self, doubt: :disputed } }

  has_strayed = strays.any(leg => @start < leg.gone_by() < @end)
  if has_strayed { Stay { ..self, doubt: :no_departure } } else { self }
}

// Either date of a move that takes too long may be a slip, so the flock is possible at both its
// ends.
pub fn in_transit(flock: Flock, move: Move, now: Moment) -> List<Stay> {
  claim bridge(result, move, now)
  claim every stay in result { stay.flock == flock and stay.doubt is not none }

  (start, end) = move.overlong_journey(now) else return []
  holdings = Set.of(move.reports.flat_map(report => [report.from, report.to]))
  bridging = holdings.map(holding => {
    is_destination = move.reports.any(report => report.to == holding)
    basis: Basis = if is_destination { :move(move.document) } else { :left_behind }
    Stay { flock, holding, start, end, doubt: :overlong, basis }
  })

  prove every report in move.reports { holdings.has(report.from) and holdings.has(report.to) }
  prove every holding in holdings { spans(bridging, holding, start, end) }
  bridging
}

// A register lists the flock on this holding. If no move puts it there, it may have been there at
// any time.
pub fn add_listing(edit stays: List<Stay>, flock: Flock, holding: Holding, now: Moment) {
  claim any stay in stays { stay.holding == holding }
  claim every stay in old stays { stays.has(stay) }
  claim every stay in stays {
    (old stays).has(stay)
      or (stay.flock == flock and stay.start == dawn and stay.end == now and stay.doubt is not none)
  }

  if not stays.any(stay => stay.holding == holding) {
    stays.push(Stay {
      flock,
      holding,
      start: dawn,
      end: now,
      doubt: :no_arrival,
      basis: :turned_up,
    })
  }
}
