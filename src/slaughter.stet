// Decides which of one flock's sheep were slaughtered.
import ./carrying
import ./contacts
import ./lists { Entry }
import ./moves { Holding, Move }
import ./plans { Limits }
import ./stays { Stay }
import ./survey { Survey }

// The stay's sheep got to a named abattoir, where their flock wasn't first kept or ever moved off.
pub spec fn ends_in_slaughter(
  stay: Stay,
  abattoirs: [Holding],
  first_holdings: [Holding],
  history: [Move],
  now: Moment,
) -> Bool {
  abattoirs.has(stay.holding)
    and (every first in first_holdings { first != stay.holding })
    and (every move in history {
      every report in move.reports { report.from != stay.holding }
    })
    and any move in history {
      stay.basis == :move(move.document) and any report in move.reports {
        report.event is :arrival and report.to == stay.holding and report.at <= now
      }
    }
}

// Whether the move that began the stay is reported to have got there.
fn began_with_arrival(stay: Stay, history: [Move], now: Moment) -> Bool {
  stay.basis is :move(document) and history.any(move => {
    move.document == document
      and moves.has_arrived(move.reports.filter(report => report.to == stay.holding), now)
  })
}

fn has_move_off(holding: Holding, history: [Move]) -> Bool {
  history.any(move => move.reports.any(report => report.from == holding))
}

// Whether the stay's sheep were slaughtered as soon as it began. That takes a reported arrival,
// since one that can't be found never clears a flock.
pub fn is_slaughtered(
  stay: Stay,
  abattoirs: [Holding],
  first_holdings: [Holding],
  history: [Move],
  now: Moment,
) -> Bool {
  claim result == ends_in_slaughter(stay, abattoirs, first_holdings, history, now)

  abattoirs.has(stay.holding)
    and not first_holdings.has(stay.holding)
    and not has_move_off(stay.holding, history)
    and began_with_arrival(stay, history, now)
}

// No slaughtered sheep are on the list, or at either end of a contact in its chains.
pub proof fn none_are_listed(found: Survey) {
  claim if lists.make_list(found.inquiry, found.grazing(), found.now) returns list {
    every entry in list {
      every finding in entry.findings {
        found.is_alive(finding.stay) and every contact in finding.chain {
          found.is_alive(contact.source) and found.is_alive(contact.target)
        }
      }
    }
  }

  if found.grazing() returns grazing { contacts.chains_keep_to(grazing, found.inquiry) }
}

// Nor do any carry the complaint in a plan, or have a part in its chains.
pub proof fn none_are_planned(found: Survey, list: [Entry], limits: Limits) {
  claim if plans.make_plan(found.inquiry, list, found.lots(), found.now, limits) returns plan {
    every visit in plan.visits + plan.no_time_for + plan.off_island {
      every carrier in visit.carriers {
        found.is_alive(carrier.lot.stay) and every link in carrier.chain {
          found.is_alive(link.source.stay) and found.is_alive(link.target.stay)
        }
      }
    }
  }

  if found.lots() returns lots { carrying.chains_keep_to(lots, found.inquiry) }
}
