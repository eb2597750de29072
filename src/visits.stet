// Turns the contacts into a list of holdings to visit.
import ./contacts { Contact, Inquiry, Spread }
import ./moves { Holding }
import ./stays { Stay }

// A flock to look at: the stay that it hasn't left, and how the complaint could have reached it.
pub data Finding { stay: Stay, chain: List<Contact> }

// Whether it rests only on stays that the registers vouch for. Otherwise it's possible.
pub fn Finding.is_recorded(self) -> Bool {
  @stay.doubt is none
    and @chain.all(contact => contact.source.doubt is none and contact.target.doubt is none)
}

// The best-founded finding comes first.
pub data Visit { holding: Holding, findings: List<Finding> }

pub fn Visit.is_recorded(self) -> Bool { @findings.any(finding => finding.is_recorded()) }

fn findings(everything: Spread, grazing: [Stay], now: Moment) -> List<Finding> {
  // A flock that was reached is looked for wherever it may be now, however doubtful that is.
  claim every stay in grazing {
    if stay.end == now and everything.exposed_at(stay.flock) is not none {
      any finding in result { finding.stay == stay }
    }
  }

  // A possible chain that comes sooner mustn't hide a recorded one, so those get their own search.
  recorded = contacts.follow(everything.inquiry, grazing.filter(stay => stay.doubt is none))
  grazing.filter(stay => stay.end == now).filter_map(stay => {
    chain = try (recorded.chain_to(stay.flock) else everything.chain_to(stay.flock))
    Finding { stay, chain }
  })
}

// Time is short, so recorded contacts come first, then short chains, and then early ones.
pub fn plan(inquiry: Inquiry, grazing: [Stay], now: Moment) -> List<Visit> {
  ranked = findings(contacts.follow(inquiry, grazing), grazing, now).sorted_by(
    finding => (
      not finding.is_recorded(),
      finding.chain.size,
      finding.chain.last()?.at else inquiry.since,
      "{finding.stay.flock}",
    )
  )

  ranked.group_by(finding => finding.stay.holding).map((holding, found) => {
    // A flock has several stays on a holding if it came in several lots.
    by_flock = found.group_by(finding => finding.stay.flock)
    Visit { holding, findings: by_flock.map((_, lots) => copy lots[0]) }
  })
}
