// Turns the contacts into a list of holdings to visit.
import ./contacts { Contact, Inquiry, Spread }
import ./here_since
import ./moves { Flock, Holding }
import ./stays { Stay }

// A flock to look at: the stay that it hasn't left, and how the complaint could have reached it.
pub data Finding { stay: Stay, chain: List<Contact> }

spec fn is_sure(chain: [Contact]) -> Bool {
  every contact in chain {
    contact.source.doubt is none and contact.target.doubt is none
  }
}

pub spec fn is_beyond_doubt(stay: Stay, chain: [Contact]) -> Bool {
  stay.doubt is none and is_sure(chain)
}

// Whether it rests only on stays that the registers vouch for. Otherwise it's possible.
pub fn Finding.is_recorded(self) -> Bool {
  claim result == is_beyond_doubt(@stay, @chain)

  @stay.doubt is none
    and @chain.all(contact => contact.source.doubt is none and contact.target.doubt is none)
}

// A holding on the list. Its best-founded finding comes first.
pub data Entry { holding: Holding, findings: List<Finding> }

pub fn Entry.is_recorded(self) -> Bool {
  claim result == any finding in @findings { is_beyond_doubt(finding.stay, finding.chain) }

  @findings.any(finding => finding.is_recorded())
}

// The flock may be there now, and its chain runs forward to it from the affected flock.
spec fn is_founded(finding: Finding, inquiry: Inquiry, grazing: [Stay], now: Moment) -> Bool {
  grazing.has(finding.stay)
    and finding.stay.end == now
    and contacts.is_chain(finding.chain, inquiry, grazing, finding.stay.flock)
}

// The finding is for the stay's flock and holding, and is recorded if this stay and chain are.
spec fn stands_for(finding: Finding, stay: Stay, chain: [Contact]) -> Bool {
  finding.stay.flock == stay.flock
    and finding.stay.holding == stay.holding
    and if is_beyond_doubt(stay, chain) { is_beyond_doubt(finding.stay, finding.chain) }
}

pub spec fn is_listed(list: [Entry], stay: Stay, chain: [Contact]) -> Bool {
  any entry in list {
    any finding in entry.findings { stands_for(finding, stay, chain) }
  }
}

// A flock that any chain leads to is listed wherever it may be now.
pub spec fn misses_nobody(list: [Entry], inquiry: Inquiry, grazing: [Stay], now: Moment) -> Bool {
  every stay in grazing {
    every chain: List<Contact> {
      if stay.end == now and contacts.is_chain(chain, inquiry, grazing, stay.flock) {
        is_listed(list, stay, chain)
      }
    }
  }
}

// No holding is listed without a flock that may be on it, nor any flock without its chain.
pub spec fn is_justified(list: [Entry], inquiry: Inquiry, grazing: [Stay], now: Moment) -> Bool {
  every entry in list {
    entry.findings.size > 0 and every finding in entry.findings {
      finding.stay.holding == entry.holding and is_founded(finding, inquiry, grazing, now)
    }
  }
}

fn findings(inquiry: Inquiry, grazing: [Stay], now: Moment) -> List<Finding> {
  claim every finding in result { is_founded(finding, inquiry, grazing, now) }

  // A flock that was reached is looked for wherever it may be now, however doubtful that is.
  claim every stay in grazing {
    every chain: List<Contact> {
      if stay.end == now and contacts.is_chain(chain, inquiry, grazing, stay.flock) {
        any finding in result { stands_for(finding, stay, chain) }
      }
    }
  }

  everything = contacts.follow(inquiry, grazing)

  // A possible chain that comes sooner mustn't hide a recorded one, so those get their own search.
  recorded = contacts.follow(inquiry, grazing.filter(stay => stay.doubt is none))
  prove is_sure_part(recorded.grazing, grazing)
  grazing
    .filter(stay => stay.end == now)
    .filter_map(stay => finding_for(stay, recorded, everything))
}

spec fn is_sure_part(sure: [Stay], grazing: [Stay]) -> Bool {
  (every stay in sure { grazing.has(stay) and stay.doubt is none }) and every stay in grazing {
    if stay.doubt is none { sure.has(stay) }
  }
}

proof fn sure_chains(
  chain: [Contact],
  inquiry: Inquiry,
  sure: [Stay],
  grazing: [Stay],
  flock: Flock,
) {
  claim if is_sure_part(sure, grazing) {
    contacts.is_chain(chain, inquiry, sure, flock)
      == (is_sure(chain) and contacts.is_chain(chain, inquiry, grazing, flock))
  }
}

fn finding_for(stay: Stay, recorded: Spread, everything: Spread) -> Finding? {
  spec inquiry = everything.inquiry
  spec is_pair = recorded.inquiry == inquiry
    and is_sure_part(recorded.grazing, everything.grazing)
    and recorded.is_exhaustive()
    and everything.is_exhaustive()
  claim if is_pair and result is some(finding) {
    finding.stay == stay
      and contacts.is_chain(finding.chain, inquiry, everything.grazing, stay.flock)
  }

  claim every chain: List<Contact> {
    if is_pair and contacts.is_chain(chain, inquiry, everything.grazing, stay.flock) {
      result is some(finding) and stands_for(finding, stay, chain)
    }
  } by {
    sure_chains(chain, inquiry, recorded.grazing, everything.grazing, stay.flock)
  }

  best = try (recorded.chain_to(stay.flock) else everything.chain_to(stay.flock))
  Finding { stay, chain: best }
}

spec fn has_recorded_first(found: [Finding]) -> Bool {
  every j in 0..found.size {
    every i in 0..j { found[i].is_recorded() or not found[j].is_recorded() }
  }
}

// Time is short, so recorded contacts come first, then short chains, and then early ones.
fn rank(found: [Finding], since: Moment) -> List<Finding> {
  claim is_permutation(result, found) and has_recorded_first(result)

  found.sorted_by(
    finding => (
      not finding.is_recorded(),
      finding.chain.size,
      finding.chain.last()?.at else since,
      "{finding.stay.flock}",
    )
  )
}

fn best_of(lots: [Finding]) -> Finding {
  proved require lots.size > 0
  claim lots.has(result)
  claim result.is_recorded() or every lot in lots { not lot.is_recorded() }

  ranked = here_since.best_first(lots, lot => lot.stay)
  ranked.first_where(lot => lot.is_recorded()) else ranked[0]
}

// A flock has several stays on a holding if it came in several lots.
fn best_of_each_flock(found: [Finding]) -> List<Finding> {
  claim every kept in result { found.has(kept) }
  claim every j in 0..result.size {
    every i in 0..j { result[i].stay.flock != result[j].stay.flock }
  }

  claim every finding in found {
    any kept in result {
      kept.stay.flock == finding.stay.flock and if finding.is_recorded() { kept.is_recorded() }
    }
  }

  by_flock = found.group_by(finding => finding.stay.flock)
  prove every finding in found { by_flock[finding.stay.flock].has(finding) }
  prove every flock, lots in by_flock {
    lots.size > 0 and every lot in lots { lot.stay.flock == flock }
  }

  by_flock.map((_, lots) => best_of(lots))
}

spec fn has_each_holding_once(list: [Entry]) -> Bool {
  every j in 0..list.size {
    every i in 0..j { list[i].holding != list[j].holding }
  }
}

fn group(ranked: [Finding]) -> List<Entry> {
  claim has_each_holding_once(result)
  claim every finding in ranked { is_listed(result, finding.stay, finding.chain) }
  claim every entry in result {
    entry.findings.size > 0 and every finding in entry.findings {
      ranked.has(finding) and finding.stay.holding == entry.holding
    }
  }

  by_holding = ranked.group_by(finding => finding.stay.holding)
  prove every finding in ranked { by_holding[finding.stay.holding].has(finding) }
  by_holding.map((holding, found) => Entry { holding, findings: best_of_each_flock(found) })
}

pub fn make_list(inquiry: Inquiry, grazing: [Stay], now: Moment) -> List<Entry> {
  claim misses_nobody(result, inquiry, grazing, now)
  claim is_justified(result, inquiry, grazing, now)
  claim has_each_holding_once(result)

  found = findings(inquiry, grazing, now)
  list = group(rank(found, inquiry.since))
  list
}

// Adding stays loses no flock or holding from the list, and leaves a recorded one recorded.
pub proof fn more_stays_only_add(inquiry: Inquiry, before: [Stay], after: [Stay], now: Moment) {
  require every stay in before { after.has(stay) }
  claim if make_list(inquiry, before, now) returns shorter
      and make_list(inquiry, after, now) returns longer {
    every entry in shorter {
      every finding in entry.findings { is_listed(longer, finding.stay, finding.chain) }
    }
  }

  prove every chain: List<Contact> {
    every flock: Flock {
      if contacts.is_chain(chain, inquiry, before, flock) {
        contacts.is_chain(chain, inquiry, after, flock)
      }
    }
  }
}
