// Reconstructs where one flock has grazed, from its moves. Wherever the reports leave room, a stay
// is made as long as it could have been, since a stay that's too short could clear the flock.
import ./later_lots { LaterLots }
import ./legs { Leg, Span, follows, is_drawn_from, legs_of }
import ./moves {
  Document, Flock, Holding, Move, Report, is_no_sooner_than, never_arrived, shows_arrival,
  shows_departure, takes_all_off,
}
import ./stays { Basis, Doubt, Stay, dawn, is_somewhere }

// ## What the stays have to say, in terms of the reports alone

// The stay is where the sheep were sent, and lasts until now, or until a later move takes them
// off again. It covers their arrival. With none it's only possible, and starts when they had left.
pub spec fn receives(stay: Stay, move: Move, sent: Report, history: [Move], now: Moment) -> Bool {
  stay.holding == sent.to
    and stay.basis == :move(move.document)
    and (stay.end == now or any exit in history {
      takes_all_off(exit, sent.to, stay.end, now)
        and if sent.at <= now { is_no_sooner_than(exit, sent.at) }
    })
    and (if sent.at <= now { sent.at <= stay.end })
    and (if sent.at <= now and sent.event is :arrival { stay.start <= sent.at })
    and if never_arrived(move, now) {
      stay.doubt == :no_arrival and if sent.at <= now { stay.start <= sent.at }
    }
}

pub spec fn account_for(stays: [Stay], history: [Move], now: Moment) -> Bool {
  every move in history {
    every sent in move.reports {
      any stay in stays { receives(stay, move, sent, history, now) }
    }
  }
}

// The registers show how the stay began, and how it ended if it has.
spec fn is_vouched_for(
  stay: Stay,
  first_holdings: [Holding],
  history: [Move],
  now: Moment,
) -> Bool {
  is_first = first_holdings.size > 0 and every first in first_holdings { first == stay.holding }
  ((is_first and stay.start == dawn)
      or any move in history { shows_arrival(move, stay.holding, stay.start) })
    and (stay.end == now or any move in history { shows_departure(move, stay.holding, stay.end) })
}

// ## Working them out

// Returns the first leg after `span` that takes the flock off the holding. Of several at one time,
// it's one that the reports vouch for, if there is one.
fn exit_after(span: Span, holding: Holding, legs: [Leg]) -> Leg? {
  claim if result is some(leg) {
    legs.has(leg) and span.precedes(leg.span) and leg.empties(holding)
  }

  legs
    .filter(leg => span.precedes(leg.span) and leg.empties(holding))
    .min_by(leg => (leg.gone_by(), leg.departed is none, leg.arrives_first()))
}

// How a flock came to be on a holding, and the leg that seems to have taken it off again.
data Entrance {
  holding: Holding,
  basis: Basis,
  sent_by: Moment? = none,  // The latest that the move that brought it can have set out.
  span: Span,
  start: Moment,
  doubt: Doubt?,
  exit: Leg?,
}

fn first_kept(holding: Holding, is_disputed: Bool, legs: [Leg]) -> Entrance {
  span = Span { earliest: dawn, latest: dawn }
  doubt: Doubt? = if is_disputed { :disputed } else { none }
  exit = exit_after(span, holding, legs)
  Entrance { holding, basis: :first_holding, span, start: dawn, doubt, exit }
}

fn brought_by(leg: Leg, legs: [Leg]) -> Entrance {
  doubt: Doubt? = if leg.arrived is none {
    :no_arrival
  } else if leg.is_disputed or leg.arrives_first() {
    :disputed
  } else {
    none
  }

  exit = exit_after(leg.span, leg.to, legs)
  Entrance {
    holding: leg.to,
    basis: :move(leg.document),
    sent_by: leg.gone_by(),
    span: leg.span,
    start: leg.there_from(),
    doubt,
    exit,
  }
}

// This is none if no move shows the sheep coming.
fn Entrance.document(self) -> read Document? {
  if @basis is :move(document) { document } else { none }
}

fn Entrance.could_leave_by(self, leg: Leg) -> Bool {
  @holding == leg.from
    and max(@start, @span.earliest) <= leg.gone_by()
    and (@exit is not some(exit) or leg.gone_by() <= exit.gone_by())
}

// Whether another lot of the flock could account for this one's exit.
fn Entrance.shares_exit(self, entrances: [Entrance]) -> Bool {
  @exit is some(exit)
    and entrances.any(other => other.document() != @document() and other.could_leave_by(exit))
}

// Whether the leg could have set out before these sheep came, for all that its reports say.
fn Entrance.may_have_missed(self, leg: Leg) -> Bool {
  @basis is :move(_) and (leg.departed is none or leg.span.earliest == @span.latest)
}

// While each exit has just one lot to take, it must have taken that one. Once two lots have shared
// an exit there's a lot to spare, which may have been on the road while these sheep came. They then
// stay until an exit that they can't have missed.
fn Entrance.allow_for_crossing(self, shared_exits: [Leg], legs: [Leg]) -> Entrance {
  exit = @exit else return self
  may_have_crossed = @may_have_missed(exit)
    and shared_exits.any(leg => leg.from == @holding and leg.gone_by() <= exit.gone_by())
  if not may_have_crossed { return self }

  sure_exit = exit_after(@span, @holding, legs.filter(leg => not @may_have_missed(leg)))
  Entrance { ..self, exit: sure_exit, doubt: @doubt else :no_departure }
}

fn Entrance.stay(self, flock: Flock, entrances: [Entrance], now: Moment) -> Stay {
  open = Stay { flock, holding: @holding, start: @start, end: now, doubt: @doubt, basis: @basis }
  exit = @exit else return open

  // Sheep whose arrival is missing may have come after another lot of their flock had left.
  if @doubt is :no_arrival and @basis is :move(_) and @shares_exit(entrances) { return open }

  doubt: Doubt? = if exit.departed is none {
    :no_departure
  } else if exit.arrives_first() {
    :disputed
  } else {
    none
  }

  Stay { ..open, end: exit.gone_by(), doubt: @doubt else doubt }
}

// Whether these sheep were still on the holding for the leg to take them off it. If the leg could
// have arrived by the time they set out, they may instead be its own sheep coming back.
fn Entrance.explains(self, leg: Leg) -> Bool {
  @holding == leg.from
    and @span.precedes(leg.span)
    and (@sent_by is not some(sent) or sent < leg.there_from())
    and (@exit is not some(exit) or leg.gone_by() <= exit.gone_by())
}

// Sheep that no move brought could have been there ever since the flock last left.
fn turned_up_for(leg: Leg, legs: [Leg]) -> Entrance {
  earlier_exits = legs.filter(other => other.span.precedes(leg.span) and other.empties(leg.from))
  start = earlier_exits.map(other => other.gone_by()).max() else dawn
  exit: Leg? = if leg.some_stayed { exit_after(leg.span, leg.from, legs) } else { leg }
  Entrance { holding: leg.from, basis: :turned_up, span: leg.span, start, doubt: :no_arrival, exit }
}

// A later lot has been there since the move that left it.
fn left_behind_for(leg: Leg, doubt: Doubt, legs: [Leg]) -> Entrance {
  claim result.holding == leg.from and result.doubt == doubt
  claim if result.exit is some(exit) { exit.from == leg.from and (exit == leg or legs.has(exit)) }

  exits = legs.filter(other => other.empties(leg.from))
  start = exits.map(other => other.gone_by()).filter(at => at < leg.gone_by()).max() else dawn
  next = exits.filter(other => leg.gone_by() <= other.gone_by()).min_by(other => other.gone_by())
  exit: Leg? = if leg.some_stayed { next } else { leg }
  Entrance { holding: leg.from, basis: :left_behind, span: leg.span, start, doubt, exit }
}

// For a leg that starts where no reported stay has the flock.
fn entrance_before(leg: Leg, later: LaterLots, legs: [Leg]) -> Entrance {
  match later.get(leg.document) {
    some(supply) => left_behind_for(leg, supply.doubt, legs)
    none => turned_up_for(leg, legs)
  }
}

// `first_holdings` has where each register says that the flock was first kept, and `later` has the
// later lots of the same moves.
pub fn reconstruct(
  flock: Flock,
  first_holdings: [Holding],
  history: [Move],
  later: LaterLots,
  now: Moment,
) -> List<Stay> {
  claim every stay in result { stay.flock == flock }

  // A flock is on its first holding from the beginning, even if it has never moved.
  claim every first in first_holdings {
    any stay in result { stay.holding == first and stay.start == dawn }
  }

  // Wherever sheep were sent, the flock stays until they're reported to have been taken off again.
  claim account_for(result, history, now)

  // No set of reports makes a flock vanish.
  claim is_somewhere(result, now)

  // A stay is only free of doubt if the registers show both its ends.
  claim every stay in result {
    if stay.doubt is none { is_vouched_for(stay, first_holdings, history, now) }
  }

  legs = history.flat_map(move => legs_of(move, now))
  prove every move in history {
    every sent in move.reports {
      any leg in legs { follows(leg, move, sent, now) }
    }
  }

  prove every leg in legs {
    any move in history { is_drawn_from(leg, move, now) }
  }

  is_disputed = first_holdings.any(holding => holding != first_holdings[0])
  reported = first_holdings.map(holding => first_kept(holding, is_disputed, legs))
    + legs.map(leg => brought_by(leg, legs))
  unexplained = legs.filter(leg => not reported.any(entrance => entrance.explains(leg)))
  apparent = reported + unexplained.map(leg => entrance_before(leg, later, legs))
  shared_exits = apparent.filter(lot => lot.shares_exit(apparent)).filter_map(lot => lot.exit)
  entrances = apparent.map(entrance => entrance.allow_for_crossing(shared_exits, legs))
  prove every entrance in entrances {
    if entrance.exit is some(exit) { legs.has(exit) and exit.from == entrance.holding }
  }

  // Unless enough were left for them, their sheep may have come unreported from any other holding.
  unsupplied = unexplained.filter(leg => later.get(leg.document) != :enough_left)
  stays = entrances.map(
    entrance => allow_for_leaving(entrance.stay(flock, entrances, now), unsupplied, legs)
  )
  prove every at, leg in legs { begins(leg, stays[first_holdings.size + at], legs, now) }
  prove every at, first in first_holdings { stays[at].holding == first and stays[at].start == dawn }
  proof some_leg_is_last(legs)

  stays
}

// No leg follows the last one, so the stay that it begins doesn't end.
proof fn some_leg_is_last(legs: [Leg]) {
  claim legs.size == 0 or any leg in legs {
    every other in legs {
      other.span.latest < leg.span.latest
        or (other.span.latest == leg.span.latest and other.span.earliest <= leg.span.earliest)
    }
  }

  if legs.size > 0 { some_leg_is_last(legs[..legs.size - 1]) }
}

spec fn begins(leg: Leg, stay: Stay, legs: [Leg], now: Moment) -> Bool {
  stay.holding == leg.to
    and stay.basis == :move(leg.document)
    and (stay.end == now or any exit in legs {
      leg.span.precedes(exit.span) and exit.empties(leg.to) and stay.end == exit.gone_by()
    })
    and stay.start == leg.there_from()
    and if leg.arrived is none { stay.doubt == :no_arrival }
}

// The flock may have left during a stay: by a move that can't be put before or after its coming,
// by one whose origin is disputed, or without a report if it turned up elsewhere.
fn allow_for_leaving(stay: Stay, unsupplied: [Leg], legs: [Leg]) -> Stay {
  claim result == Stay { ..stay, doubt: stay.doubt else result.doubt }

  if stay.doubt is not none { return stay }
  if legs.any(leg => leg.empties(stay.holding) and stay.start <= leg.gone_by() < stay.end) {
    return Stay { ..stay, doubt: :unclear_order }
  }

  may_have_left = legs.any(
    leg => leg.is_origin_disputed
      and leg.from == stay.holding
      and stay.start <= leg.gone_by() <= stay.end
  )
  if may_have_left { return Stay { ..stay, doubt: :disputed } }

  turned_up_elsewhere = unsupplied.any(leg => stay.start < leg.gone_by() < stay.end)
  if turned_up_elsewhere { Stay { ..stay, doubt: :no_departure } } else { stay }
}
