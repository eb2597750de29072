// Sorts the list's holdings into a plan for a limited number of visits.
import ./carrying { Carrier }
import ./moves { Holding }
import ./visits { Visit }
import ./stays

pub type VisitCount = Int where it >= 1

// How many visits there's time for, where the veterinarian has been, and where they can't go.
pub data Limits { visits: VisitCount, seen: List<Holding> = [], off_island: List<Holding> = [] }

// A holding on which the complaint is carried now. Its best carrier comes first.
pub data Stop { holding: Holding, carriers: List<Carrier> }

pub fn Stop.is_recorded(self) -> Bool { @carriers.any(carrier => carrier.is_recorded()) }

pub data Plan {
  visits: List<Stop>,
  no_time_for: List<Stop>,
  off_island: List<Stop>,
  seen: List<Visit>,
  name_only: List<Visit>,
  not_listed: List<Holding>,  // The names in the limits that aren't on the list.
}

// Recorded chains come first, then those with fewer contacts, and then the earlier last contact.
fn urgency(carrier: Carrier) -> (Bool, Int, Moment) {
  (
    not carrier.is_recorded(),
    carrier.chain.count(link => link.way is :contact),
    carrier.chain.last()?.onset.caught else stays.dawn,
  )
}

// Each of the holdings has to have a carrier.
fn best_first(list: [Visit], by_holding: Map<Holding, List<Carrier>>) -> List<Stop> {
  stops = list.map(visit => Stop {
    holding: visit.holding,
    carriers: by_holding[visit.holding].sorted_by(
      carrier => (urgency(carrier), Text(carrier.lot.stay.flock))
    ),
  })

  stops.sorted_by(stop => (urgency(stop.carriers[0]), Text(stop.holding)))
}

fn by_name(list: [Visit]) -> List<Visit> { list.sorted_by(visit => Text(visit.holding)) }

fn not_listed(list: [Visit], limits: Limits) -> List<Holding> {
  Set.of(limits.seen + limits.off_island)
    .keys()
    .filter(name => not list.any(visit => visit.holding == name))
    .sorted_by(name => Text(name))
}

pub fn Plan.new(list: [Visit], carriers: [Carrier], limits: Limits) -> Plan {
  by_holding = carriers.group_by(carrier => carrier.lot.stay.holding)
  seen = list.filter(visit => limits.seen.has(visit.holding))
  unseen = list.filter(visit => not limits.seen.has(visit.holding))
  name_only = unseen.filter(visit => not by_holding.has(visit.holding))
  carried = unseen.filter(visit => by_holding.has(visit.holding))
  far = carried.filter(visit => limits.off_island.has(visit.holding))
  near = carried.filter(visit => not limits.off_island.has(visit.holding))

  var ranked = best_first(near, by_holding)
  no_time_for = ranked.split_off(min(limits.visits, ranked.size))
  Plan {
    visits: ranked,
    no_time_for,
    off_island: best_first(far, by_holding),
    seen: by_name(seen),
    name_only: by_name(name_only),
    not_listed: not_listed(list, limits),
  }
}
