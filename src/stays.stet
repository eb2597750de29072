// A stay is a time that a flock spent, or may have spent, on one holding. histories.stet gives the
// steps by which they're worked out.
import ./moves { Document, Flock, Holding }

// Where a stay starts if nothing says when the flock came. It's before any date that can be read.
pub const dawn: Moment = Moment.from_seconds(-100_000_000_000)

// Why a stay is only possible.
pub type Doubt =
  | no_arrival
  | no_departure
  | disputed
  | unclear_order
  | shortfall
  | rest_unsaid
  | overlong

// What puts the flock on the holding.
pub type Basis =
  | first_holding
  | move(Document)
  | left_behind  // Some may not have gone by a move off it.
  | turned_up    // No move brought it.

// Both ends are included. A stay that hasn't ended has `now` as its end.
pub data Stay {
  flock: Flock,
  holding: Holding,
  start: Moment,
  end: Moment,
  doubt: Doubt? = none,
  basis: Basis = :turned_up,
}

// Whether these sheep were on the holding at that moment, and didn't leave then.
pub fn Stay.goes_on_after(self, holding: Holding, at: Moment) -> Bool {
  @holding == holding and @start <= at < @end
}

// Every stay is kept as it was, and any other is only possible.
pub spec fn only_adds_to(stays: [Stay], before: [Stay]) -> Bool {
  (every stay in before { stays.has(stay) })
    and every stay in stays { before.has(stay) or stay.doubt is not none }
}

// A flock that has been anywhere is somewhere now.
pub spec fn is_somewhere(stays: [Stay], now: Moment) -> Bool {
  stays.size == 0 or any stay in stays { stay.end == now }
}
