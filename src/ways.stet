// Works out how the sheep of each stay could have brought the complaint from the rest of their
// flock. Where reports are missing or disagree, every reading is kept.
import ./legs { Span, legs_of }
import ./moves { Document, Flock, Holding, Move }
import ./stays { Doubt, Stay }

// One reading of a move: it set out from this holding, at some time within `left`. It has a doubt
// if that isn't when the reports date it.
pub data Passage { document: Document, from: Holding, left: Span, doubt: Doubt? = none }

// How the complaint gets from one stay to another.
pub type Way =
  | contact
  | mixing  // They're lots of one flock, on one holding.
  | move(Passage)
  | unreported  // The flock turned up with no move to bring it.

pub fn Way.doubt(self) -> Doubt? {
  if self is :move(passage) { passage.doubt } else { none }
}

// The sheep of one stay. Contact and mixing can reach any lot, so `ways_in` leaves them out.
pub data Lot { stay: Stay, ways_in: List<Way> = [] }

pub fn Lot.place(self) -> (Flock, Holding) { (@stay.flock, @stay.holding) }

// `own` has all the stays of the move's flock.
fn passages_from(from: Holding, move: Move, own: [Stay], now: Moment) -> List<Passage> {
  leg = legs_of(move, now).first() else panic("a move has reports")
  left = Span { earliest: leg.span.earliest, latest: leg.gone_by() }
  as_dated = Passage { document: move.document, from, left }
  var passages: List<Passage> = [as_dated]

  // A move that took the last of the flock can't have set out before they came.
  if leg.departed is none and own.any(stay => stay.goes_on_after(from, left.latest)) {
    sooner = Span { ..left, earliest: stays.dawn }
    passages.push(Passage { ..as_dated, left: sooner, doubt: :no_departure })
  }

  if move.overlong_journey(now) is some((_, came)) {
    passages.push(Passage { ..as_dated, left: Span { ..left, latest: came }, doubt: :overlong })
  }

  passages
}

fn passages_of(move: Move, own: [Stay], now: Moment) -> List<Passage> {
  origins = Set.of(move.reports.map(report => copy report.from))
  origins.keys().flat_map(from => passages_from(from, move, own, now))
}

// Whether the sheep came with no move to bring them. On the flock's named first holding, any that
// may have been left behind account for them.
fn came_unreported(stay: Stay, own: [Stay]) -> Bool {
  if stay.basis is not :turned_up { return false }

  is_home = own.any(other => other.basis is :first_holding and other.holding == stay.holding)
  may_have_stayed = own.any(other => {
    other.basis is :first_holding | :left_behind
      and other.doubt != :overlong
      and other.goes_on_after(stay.holding, stay.start)
  })

  not (is_home and may_have_stayed)
}

fn is_left_by_unreported(stay: Stay, own: [Stay]) -> Bool {
  stay.basis is :left_behind and own.any(other => {
    other.holding == stay.holding
      and other.start < stay.start <= other.end
      and came_unreported(other, own)
  })
}

fn ways_into(stay: Stay, own: [Stay], history: [Move], now: Moment) -> List<Way> {
  if stay.basis is :move(document) {
    move = history.first_where(move => move.document == document) else panic("the move is known")
    return passages_of(move, own, now).map(passage => Way.move(passage))
  }

  if came_unreported(stay, own) or is_left_by_unreported(stay, own) { [:unreported] } else { [] }
}

// `own` has all of one flock's stays, and `history` the moves that they were made from.
pub fn lots_of(own: [Stay], history: [Move], now: Moment) -> List<Lot> {
  claim every stay in own {
    any lot in result { lot.stay == stay }
  }

  claim every lot in result { own.has(lot.stay) }

  own.map(stay => Lot { stay, ways_in: ways_into(stay, own, history, now) })
}
