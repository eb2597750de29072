// Sorts the list's holdings into a plan for a limited number of visits.
import ./carrying { Carrier, Link }
import ./contacts { Inquiry }
import ./lists { Entry }
import ./moves { Holding }
import ./stays
import ./ways { Lot }

pub type VisitCount = Int where it >= 1

// How many visits there's time for, where the veterinarian has been, and where they can't go.
pub data Limits { visits: VisitCount, seen: List<Holding> = [], off_island: List<Holding> = [] }

// A holding that's worth a visit, as the complaint is carried there now. Its best carrier is first.
pub data Visit { holding: Holding, carriers: List<Carrier> }

pub fn Visit.is_recorded(self) -> Bool { @carriers.any(carrier => carrier.is_recorded()) }

pub data Plan {
  visits: List<Visit>,
  no_time_for: List<Visit>,
  off_island: List<Visit>,
  seen: List<Entry>,
  name_only: List<Entry>,
  not_listed: List<Holding>,  // The names in the limits that aren't on the list.
}

spec fn times_listed(list: [Entry], holding: Holding) -> Int {
  list.count(entry => entry.holding == holding)
}

spec fn times_among(visits: [Visit], holding: Holding) -> Int {
  visits.count(visit => visit.holding == holding)
}

spec fn Plan.times_given(self, holding: Holding) -> Int {
  times_among(@visits, holding)
    + times_among(@no_time_for, holding)
    + times_among(@off_island, holding)
    + times_listed(@seen, holding)
    + times_listed(@name_only, holding)
}

// `here` has just the carriers that are on the holding, and there are some.
spec fn are_all_on(here: [Carrier], holding: Holding, carriers: [Carrier]) -> Bool {
  here.size > 0
    and (every carrier in here {
      carriers.has(carrier) and carrier.lot.stay.holding == holding
    })
    and every carrier in carriers {
      if carrier.lot.stay.holding == holding { here.has(carrier) }
    }
}

spec fn show_carriers(visits: [Visit], carriers: [Carrier]) -> Bool {
  every visit in visits { are_all_on(visit.carriers, visit.holding, carriers) }
}

// Recorded chains come first, then those with fewer contacts, and then the earlier last contact.
fn urgency(carrier: Carrier) -> (Bool, Int, Moment) {
  (
    not carrier.is_recorded(),
    carrier.chain.count(link => link.way is :contact),
    carrier.chain.last()?.onset.caught else stays.dawn,
  )
}

// Each of the holdings has to have a carrier.
fn best_first(list: [Entry], by_holding: Map<Holding, List<Carrier>>) -> List<Visit> {
  claim every holding: Holding { times_among(result, holding) == times_listed(list, holding) }
  claim every visit in result {
    by_holding.get(visit.holding) is some(here) and is_permutation(visit.carriers, here)
  }

  visits = list.map(entry => Visit {
    holding: entry.holding,
    carriers: by_holding[entry.holding].sorted_by(
      carrier => (urgency(carrier), Text(carrier.lot.stay.flock))
    ),
  })

  visits.sorted_by(visit => (urgency(visit.carriers[0]), Text(visit.holding)))
}

fn by_name(list: [Entry]) -> List<Entry> {
  claim every holding: Holding { times_listed(result, holding) == times_listed(list, holding) }
  claim every entry in result { list.has(entry) }

  list.sorted_by(entry => Text(entry.holding))
}

// Returns the entries for these holdings, and then the rest.
fn partition(list: [Entry], holdings: Set<Holding>) -> (List<Entry>, List<Entry>) {
  claim every holding: Holding {
    times_listed(result.0, holding) + times_listed(result.1, holding) == times_listed(list, holding)
  }

  claim every entry in result.1 { not holdings.has(entry.holding) }

  (
    list.filter(entry => holdings.has(entry.holding)),
    list.filter(entry => not holdings.has(entry.holding)),
  )
}

fn not_listed(list: [Entry], limits: Limits) -> List<Holding> {
  Set.of(limits.seen + limits.off_island)
    .keys()
    .filter(name => not list.any(entry => entry.holding == name))
    .sorted_by(name => Text(name))
}

fn Plan.new(list: [Entry], carriers: [Carrier], limits: Limits) -> Plan {
  claim every holding: Holding { result.times_given(holding) == times_listed(list, holding) }
  claim every entry in result.name_only {
    every carrier in carriers { carrier.lot.stay.holding != entry.holding }
  }

  claim show_carriers(result.visits, carriers)
    and show_carriers(result.no_time_for, carriers)
    and show_carriers(result.off_island, carriers)

  // No visit is wasted.
  claim result.visits.size == min(limits.visits, result.visits.size + result.no_time_for.size)

  by_holding = carriers.group_by(carrier => carrier.lot.stay.holding)
  prove every carrier in carriers { by_holding[carrier.lot.stay.holding].has(carrier) }
  prove every holding, here in by_holding { are_all_on(here, holding, carriers) }

  (seen, unseen) = partition(list, Set.of(limits.seen))
  (carried, name_only) = partition(unseen, Set.of(by_holding.keys()))
  (far, near) = partition(carried, Set.of(limits.off_island))

  var ranked = best_first(near, by_holding)
  spec all = ranked
  prove show_carriers(all, carriers)
  no_time_for = ranked.split_off(min(limits.visits, ranked.size))
  prove all == ranked + no_time_for
  prove every holding: Holding {
    times_among(ranked, holding) + times_among(no_time_for, holding) == times_among(all, holding)
  }

  Plan {
    visits: ranked,
    no_time_for,
    off_island: best_first(far, by_holding),
    seen: by_name(seen),
    name_only: by_name(name_only),
    not_listed: not_listed(list, limits),
  }
}

// `list` and `lots` have to be made from the same stays.
pub fn make_plan(
  inquiry: Inquiry,
  list: [Entry],
  lots: [Lot],
  now: Moment,
  limits: Limits,
) -> Plan {
  // A holding is in the plan just as often as it's on the list, which has none twice.
  claim every holding: Holding { result.times_given(holding) == times_listed(list, holding) }

  // If any chain leads to sheep that may be on a holding now, it isn't linked by name only.
  claim every lot in lots {
    every chain: List<Link> {
      if lot.stay.end == now and carrying.is_chain(chain, inquiry, :possible, lots, lot) {
        every entry in result.name_only { entry.holding != lot.stay.holding }
      }
    }
  }

  // Every chain runs forward, from the affected flock to sheep that may be on its holding now.
  claim every visit in result.visits + result.no_time_for + result.off_island {
    every carrier in visit.carriers {
      carrier.lot.stay.holding == visit.holding and carrier.is_founded(inquiry, lots, now)
    }
  }

  Plan(list, carrying.carriers(inquiry, lots, now), limits)
}
