// Decides which of one flock's sheep were slaughtered.
import ./moves { Holding, Move }
import ./stays { Stay }

// Whether the move that began the stay is reported to have got there.
fn has_arrived(stay: Stay, history: [Move], now: Moment) -> Bool {
  stay.basis is :move(document) and history.any(move => {
    move.document == document
      and move.reports.any(
        report => report.event is :arrival and report.to == stay.holding and report.at <= now
      )
  })
}

fn has_move_off(holding: Holding, history: [Move]) -> Bool {
  history.any(move => move.reports.any(report => report.from == holding))
}

// Whether the stay's sheep were slaughtered as soon as it began. That takes a reported arrival,
// since one that can't be found never clears a flock.
pub fn is_slaughtered(
  stay: Stay,
  abattoirs: [Holding],
  first_holdings: [Holding],
  history: [Move],
  now: Moment,
) -> Bool {
  abattoirs.has(stay.holding)
    and not first_holdings.has(stay.holding)
    and not has_move_off(stay.holding, history)
    and has_arrived(stay, history, now)
}
