// Works out one flock's history from the registers' records of it. `History.new` has the steps.
import ./counts
import ./later_lots
import ./leftovers
import ./moves { Flock, Holding, Move }
import ./reconstruction { reconstruct }
import ./registers { Record }
import ./slaughter
import ./slow_moves
import ./stays { Stay }
import ./tallies { Shortfall }
import ./ways { Lot }

// All that the registers' records say about one flock.
pub type History {
  pub readonly flock: Flock,
  pub readonly now: Moment,
  first_holdings: List<Holding>,
  pub readonly moves: List<Move>,
  pub readonly stays: List<Stay>,
  pub readonly shortfalls: List<Shortfall>,
}
  claim moves.has_each_document_once(@moves)
  claim every stay in @stays { stay.flock == @flock }
  claim reconstruction.account_for(@stays, @moves, @now)
  claim stays.is_somewhere(@stays, @now)
  claim every move in @moves { slow_moves.bridge(@stays, move, @now) }

pub spec fn History.includes(self, record: Record) -> Bool {
  every report in record.reports {
    any move in @moves {
      move.document == report.document and move.reports.has(report)
    }
  }
}

pub fn History.new(flock: Flock, records: [Record], now: Moment) -> History {
  claim result.flock == flock and result.now == now
  claim every record in records { result.includes(record) }
  claim result.first_holdings == records.filter_map(record => record.first_holding)

  // The counts and the slow moves only add possible time to what the reports show.
  claim stays.only_adds_to(
    result.stays,
    reconstruct(
      flock,
      result.first_holdings,
      result.moves,
      later_lots.find(result.first_holdings, counts.traffic_of(result.moves, now)),
      now,
    ),
  )

  // First the reports are joined into moves.
  reports = moves.in_order(records.flat_map(record => copy record.reports))
  joined = moves.join(reports)
  first_holdings = records.filter_map(record => record.first_holding)

  // The moves show the stays, once the counts have said which of them took sheep that had waited.
  traffic = counts.traffic_of(joined, now)
  later = later_lots.find(first_holdings, traffic)
  reported = reconstruct(flock, first_holdings, joined, later, now)

  // Then possible time is added, for sheep that were left behind or were too long on the road.
  left_behind = leftovers.find(flock, first_holdings, traffic, later, reported, now)
  in_transit = joined.flat_map(move => slow_moves.in_transit(flock, move, now))
  prove every move in joined {
    every stay in slow_moves.in_transit(flock, move, now) { in_transit.has(stay) }
  }

  all = reported + left_behind.stays + in_transit
  prove every move in joined { slow_moves.bridge(all, move, now) } by {
    slow_moves.still_bridge(slow_moves.in_transit(flock, move, now), all, move, now)
  }

  History {
    flock,
    now,
    first_holdings,
    moves: joined,
    stays: all,
    shortfalls: left_behind.shortfalls,
  }
}

// A register lists the flock on this holding. If no move puts it there, it may have been there at
// any time.
pub fn History.add_listing(edit self, holding: Holding) {
  claim @flock == old @flock and @now == old @now and @moves == old @moves
  claim any stay in @stays { stay.holding == holding }
  claim every stay in old @stays { @stays.has(stay) }
  claim every stay in @stays {
    (old @stays).has(stay)
      or (stay.start == stays.dawn and stay.end == @now and stay.doubt is not none)
  }

  if @stays.any(stay => stay.holding == holding) { return }

  @stays.push(Stay {
    flock: @flock,
    holding,
    start: stays.dawn,
    end: @now,
    doubt: :no_arrival,
    basis: :turned_up,
  })
}

pub spec fn History.ends_in_slaughter(self, stay: Stay, abattoirs: [Holding]) -> Bool {
  slaughter.ends_in_slaughter(stay, abattoirs, @first_holdings, @moves, @now)
}

fn History.is_slaughtered(self, stay: Stay, abattoirs: [Holding]) -> Bool {
  claim result == @ends_in_slaughter(stay, abattoirs)

  slaughter.is_slaughtered(stay, abattoirs, @first_holdings, @moves, @now)
}

// The stays that its sheep were alive for.
pub fn History.living(self, abattoirs: [Holding]) -> List<Stay> {
  claim every stay in result { @stays.has(stay) and not @ends_in_slaughter(stay, abattoirs) }
  claim every stay in @stays { result.has(stay) or @ends_in_slaughter(stay, abattoirs) }
  claim if abattoirs.is_empty() { result == @stays }

  // An arrival that can't be found clears nobody, even at an abattoir.
  claim every move in @moves {
    every sent in move.reports {
      if moves.never_arrived(move, @now) {
        any stay in result { reconstruction.receives(stay, move, sent, @moves, @now) }
      }
    }
  }

  @stays.filter(stay => not @is_slaughtered(stay, abattoirs))
}

pub fn History.lots(self) -> List<Lot> { ways.lots_of(@stays, @moves, @now) }

pub fn History.living_lots(self, abattoirs: [Holding]) -> List<Lot> {
  @lots().filter(lot => not @is_slaughtered(lot.stay, abattoirs))
}
