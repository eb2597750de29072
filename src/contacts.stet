// Follows contacts forward in time from the affected flock.
import ./moves { Flock, Holding }
import ./stays { Stay }

// What the veterinarian asked. `window` is how long ground stays a risk after a flock has left it.
pub data Inquiry { flock: Flock, since: Moment, window: Duration }

// At `at`, the flock of `source` was a risk to its ground, and the flock of `target` stood on it.
pub data Contact { source: Stay, target: Stay, at: Moment }

// What it means to share ground, for a source flock that may have had the complaint from `exposed`.
// It has to be exposed before it leaves. One stay can end at the instant that the next begins, and
// what it meets on the new ground mustn't go back to the old.
pub spec fn shares_ground(
  source: Stay,
  exposed: Moment,
  target: Stay,
  window: Duration,
  at: Moment,
) -> Bool {
  source.holding == target.holding
    and exposed < source.end
    and exposed <= at
    and source.start <= at <= source.end + window
    and target.start <= at <= target.end
}

// Returns the first moment at which the two stays share ground.
pub fn first_meeting(source: Stay, exposed: Moment, target: Stay, window: Duration) -> Moment? {
  claim if result is some(first) { shares_ground(source, exposed, target, window, first) }
  claim every at: Moment {
    if shares_ground(source, exposed, target, window, at) { result is some(first) and first <= at }
  }

  at = max(exposed, max(source.start, target.start))
  is_in_time = exposed < source.end and at <= source.end + window and at <= target.end
  if is_in_time and source.holding == target.holding { at } else { none }
}

// The time for which some sheep were a risk to their ground, before the window.
pub data Risk { from: Moment, until: Moment }

// Whoever meets the other on the same ground meets this one too, and no later.
pub fn Risk.covers(self, other: Risk) -> Bool { @from <= other.from and other.until <= @until }

// Each contact starts from the flock that the one before it reached, and comes no earlier than it.
spec fn runs_forward(chain: [Contact], window: Duration) -> Bool {
  every i in 1..chain.size {
    leads_on(chain[i - 1].target.flock, chain[i - 1].at, chain[i], window)
  }
}

spec fn leads_on(flock: Flock, exposed: Moment, contact: Contact, window: Duration) -> Bool {
  contact.source.flock == flock
    and shares_ground(contact.source, exposed, contact.target, window, contact.at)
}

// The contacts run forward from the affected flock to this one, and are between the given stays.
pub spec fn is_chain(chain: [Contact], inquiry: Inquiry, grazing: [Stay], flock: Flock) -> Bool {
  opaque
  if chain.is_empty() { return flock == inquiry.flock }
  leads_on(inquiry.flock, inquiry.since, chain[0], inquiry.window)
    and runs_forward(chain, inquiry.window)
    and chain[chain.size - 1].target.flock == flock
    and every contact in chain { is_among(contact, grazing) }
}

spec fn is_among(contact: Contact, grazing: [Stay]) -> Bool {
  grazing.has(contact.source) and grazing.has(contact.target)
}

pub proof fn chains_keep_to(grazing: [Stay], inquiry: Inquiry) {
  claim every chain: List<Contact> {
    every flock: Flock {
      if is_chain(chain, inquiry, grazing, flock) {
        every contact in chain { is_among(contact, grazing) }
      }
    }
  }
}

// A flock may have had the complaint from `at`. `cause` is none only for the affected flock.
data Exposure { flock: Flock, at: Moment, cause: Cause? }

// `earlier` is the position of the source flock's own exposure.
data Cause { earlier: Size, contact: Contact }

spec fn is_sound(exposures: [Exposure], position: Int, inquiry: Inquiry) -> Bool {
  exposure = exposures[position]
  cause =
    exposure.cause else return exposure.flock == inquiry.flock and exposure.at == inquiry.since
  cause.earlier < position
    and cause.contact.target.flock == exposure.flock
    and cause.contact.at == exposure.at
    and leads_on(
      exposures[cause.earlier].flock,
      exposures[cause.earlier].at,
      cause.contact,
      inquiry.window,
    )
}

// An exposure is never changed, so that the chains through it stay true. If an earlier one is found
// for its flock, that's added too, and `earliest` points to it.
pub type Spread {
  pub readonly inquiry: Inquiry,
  pub readonly grazing: ProofOnly<List<Stay>>,
  exposures: List<Exposure>,
  earliest: Map<Flock, Size>,
}
  claim every position in 0..@exposures.size { is_sound(@exposures, position, @inquiry) }
  claim every exposure in @exposures { @inquiry.since <= exposure.at }
  claim every exposure in @exposures {
    if exposure.cause is some(cause) { is_among(cause.contact, @grazing) }
  }
  claim every flock, position in @earliest {
    position < @exposures.size and @exposures[position].flock == flock
  }

// The flocks that were reached, including the affected one.
pub fn Spread.flocks(self) -> List<Flock> { @earliest.keys() }

pub fn Spread.exposed_at(self, flock: Flock) -> Moment? { @exposures[try @earliest.get(flock)].at }

// Returns the contacts that lead from the affected flock to this one, or none if it wasn't reached.
pub fn Spread.chain_to(self, flock: Flock) -> List<Contact>? {
  claim (result is none) == (@exposed_at(flock) is none)
  claim if result is some(chain) { is_chain(chain, @inquiry, @grazing, flock) }

  var position = try @earliest.get(flock)
  var backward = List<Contact>()
  while @exposures[position].cause is some(cause) {
    invariant if backward.is_empty() {
      @exposures[position].flock == flock
    } else {
      backward[0].target.flock == flock
        and leads_on(
          @exposures[position].flock,
          @exposures[position].at,
          backward[backward.size - 1],
          @inquiry.window,
        )
    }

    invariant every contact in backward { is_among(contact, @grazing) }
    invariant every i in 1..backward.size {
      leads_on(backward[i].target.flock, backward[i].at, backward[i - 1], @inquiry.window)
    }

    backward.push(cause.contact)
    position = cause.earlier
  }

  backward.reversed()
}

spec fn Spread.has_reached(self, flock: Flock, by: Moment) -> Bool {
  @earliest.get(flock) is some(position)
    and position < @exposures.size
    and @exposures[position].at <= by
}

// Every flock that shared ground with this stay was reached, no later than when it did so.
spec fn Spread.has_followed(self, source: Stay, exposed: Moment, targets: [Stay]) -> Bool {
  every target in targets {
    if first_meeting(source, exposed, target, @inquiry.window) is some(at) {
      @has_reached(target.flock, at)
    }
  }
}

spec fn Spread.has_traced(self, risk: Risk, neighbors: [Stay]) -> Bool {
  every target in neighbors {
    at = max(risk.from, target.start)
    if at <= risk.until + @inquiry.window and at <= target.end { @has_reached(target.flock, at) }
  }
}

// The risks on each holding that have been traced to every flock that met them.
type Traced = Map<Holding, List<Risk>>

spec fn Spread.bears_out(self, traced: Traced, by_holding: Map<Holding, List<Stay>>) -> Bool {
  every holding, risks in traced {
    by_holding.has(holding) and every risk in risks { @has_traced(risk, by_holding[holding]) }
  }
}

// The search has only gone on: a flock's exposure is the same one, or a new one that's earlier.
spec fn Spread.extends(self, before: Spread) -> Bool {
  @inquiry == before.inquiry
    and @grazing == before.grazing
    and @exposures.size >= before.exposures.size
    and (every i in 0..before.exposures.size { @exposures[i] == before.exposures[i] })
    and (every flock, position in before.earliest {
      position < before.exposures.size and @has_reached(flock, before.exposures[position].at)
    })
    and every flock, position in @earliest {
      position >= before.exposures.size or before.earliest.get(flock) == position
    }
}

// Any pair of stays on a holding may be compared, and the registers go back for years. So no time
// may be spent on a stay that was over before the inquiry's start.
spec fn Spread.may_compare(self, stay: Stay) -> Bool {
  @grazing.has(stay) and @inquiry.since <= stay.end
}

fn Spread.meet(edit self, earlier: Size, source: Stay, target: Stay) {
  proved require earlier < @exposures.size and @exposures[earlier].flock == source.flock
  proved require @may_compare(source) and @may_compare(target)
  claim @extends(old self)
  claim if first_meeting(source, @exposures[earlier].at, target, @inquiry.window) is some(at) {
    @has_reached(target.flock, at)
  }

  at = first_meeting(source, @exposures[earlier].at, target, @inquiry.window) else return
  if @exposed_at(target.flock) is some(known) and known <= at { return }

  cause = Cause { earlier, contact: Contact { source, target, at } }
  @earliest[target.flock] = @exposures.size
  @exposures.push(Exposure { flock: target.flock, at, cause })
}

fn Spread.follow_ground(edit self, earlier: Size, source: Stay, neighbors: [Stay]) {
  proved require earlier < @exposures.size and @exposures[earlier].flock == source.flock
  proved require @may_compare(source) and every target in neighbors { @may_compare(target) }
  claim @extends(old self)
  claim @has_followed(source, @exposures[earlier].at, neighbors)

  for at, target in neighbors {
    invariant @has_followed(source, @exposures[earlier].at, neighbors[..at])

    @meet(earlier, source, target)
  }
}

// Lots that never leave pile up on a holding, but once one has been followed, few add to its risk.
fn Spread.follow_new_risk(
  edit self,
  earlier: Size,
  source: Stay,
  by_holding: Map<Holding, List<Stay>>,
  edit traced: Traced,
) {
  proved require earlier < @exposures.size and @exposures[earlier].flock == source.flock
  proved require @may_compare(source) and by_holding.has(source.holding)
  proved require every target in by_holding[source.holding] {
    @may_compare(target) and target.holding == source.holding
  }

  proved require @bears_out(traced, by_holding)
  claim @extends(old self) and @bears_out(traced, by_holding)
  claim @has_followed(source, @exposures[earlier].at, by_holding[source.holding])

  exposed = @exposures[earlier].at
  if source.end <= exposed { return }

  risk = Risk { from: max(exposed, source.start), until: source.end }
  if traced.get(source.holding) is some(risks) and risks.any(known => known.covers(risk)) { return }

  @follow_ground(earlier, source, by_holding[source.holding])
  traced.get_or_insert(source.holding, []).push(risk)
}

// `own` has the stays of the exposure's flock.
fn Spread.follow_exposure(
  edit self,
  earlier: Size,
  own: [Stay],
  by_holding: Map<Holding, List<Stay>>,
  edit traced: Traced,
) {
  proved require earlier < @exposures.size and @bears_out(traced, by_holding)
  proved require every source in own {
    source.flock == @exposures[earlier].flock
      and by_holding.has(source.holding)
      and @may_compare(source)
      and every target in by_holding[source.holding] {
        @may_compare(target) and target.holding == source.holding
      }
  }

  claim @extends(old self) and @bears_out(traced, by_holding)
  claim every source in own {
    @has_followed(source, @exposures[earlier].at, by_holding[source.holding])
  }

  for at, source in own {
    invariant every done in own[..at] {
      @has_followed(done, @exposures[earlier].at, by_holding[done.holding])
    }

    @follow_new_risk(earlier, source, by_holding, edit traced)
  }
}

// Whoever a chain leads to has been reached, however long it is.
pub spec fn Spread.is_exhaustive(self) -> Bool {
  every chain: List<Contact> {
    every flock: Flock {
      if is_chain(chain, @inquiry, @grazing, flock) { @exposed_at(flock) is not none }
    }
  }
}

// Finds every flock that a chain of contacts reaches, and the earliest that one does.
pub fn follow(inquiry: Inquiry, grazing: [Stay]) -> Spread {
  claim result.inquiry == inquiry and result.grazing == grazing
  claim result.exposed_at(inquiry.flock) is some(exposed) and exposed <= inquiry.since

  // Nobody is missed: whoever shared ground with a flock that was reached has been reached by then.
  claim every source in grazing {
    every target in grazing {
      every at: Moment {
        if result.exposed_at(source.flock) is some(exposed)
            and shares_ground(source, exposed, target, inquiry.window, at) {
          result.exposed_at(target.flock) is some(reached) and reached <= at
        }
      }
    }
  }

  claim result.is_exhaustive()

  recent = grazing.filter(stay => inquiry.since <= stay.end)
  by_flock = recent.group_by(stay => stay.flock)
  by_holding = recent.group_by(stay => stay.holding)
  var spread = Spread {
    inquiry,
    grazing: proof_only(grazing),
    exposures: [Exposure { flock: inquiry.flock, at: inquiry.since, cause: none }],
    earliest: Map.of_pairs([(inquiry.flock, 0)]),
  }

  // The exposures are the queue too, so those with short chains are followed first.
  var next = 0, traced: Traced = Map()
  while next < spread.exposures.size {
    invariant spread.inquiry == inquiry and spread.has_reached(inquiry.flock, inquiry.since)
    invariant spread.bears_out(traced, by_holding)
    invariant every source in recent {
      spread.is_done_with(source, next, by_holding[source.holding])
    }

    spec before = spread
    flock = spread.exposures[next].flock
    if spread.earliest.get(flock) == next and by_flock.get(flock) is some(own) {
      prove every source in recent {
        if source.flock == flock { own.has(source) }
      }

      spread.follow_exposure(next, own, by_holding, edit traced)
    }

    prove spread.extends(before)

    prove every source in recent {
      spread.is_done_with(source, next + 1, by_holding[source.holding])
    } by {
      stays_done(before, spread, source, next, by_holding[source.holding])
    }

    next += 1
  }

  prove every source in recent {
    every target in recent {
      if source.holding == target.holding { by_holding[source.holding].has(target) }
    }
  }

  prove spread.is_closed()
  prove every chain: List<Contact> {
    every flock: Flock {
      if is_chain(chain, inquiry, grazing, flock) { spread.exposed_at(flock) is not none }
    }
  } by {
    follows_chain(spread, chain, flock, chain.size)
  }

  spread
}

// Following any stay again would reach nobody new, and nobody sooner.
spec fn Spread.is_closed(self) -> Bool {
  every source in @grazing {
    every target in @grazing {
      if @exposed_at(source.flock) is some(exposed)
          and first_meeting(source, exposed, target, @inquiry.window) is some(first) {
        @has_reached(target.flock, first)
      }
    }
  }
}

proof fn follows_chain(spread: Spread, chain: [Contact], flock: Flock, links: Size) {
  require spread.is_closed(), spread.has_reached(spread.inquiry.flock, spread.inquiry.since)
  claim if 0 < links <= chain.size and is_chain(chain, spread.inquiry, spread.grazing, flock) {
    spread.has_reached(chain[links - 1].target.flock, chain[links - 1].at)
  }

  // The last contact's source was reached in time, so its target was too.
  if 0 < links <= chain.size and is_chain(chain, spread.inquiry, spread.grazing, flock) {
    follows_chain(spread, chain, flock, links - 1)
    contact = chain[links - 1]
    exposed = if links == 1 { spread.inquiry.since } else { chain[links - 2].at }
    prove is_among(contact, spread.grazing) and spread.has_reached(contact.source.flock, exposed)
    prove shares_ground(contact.source, exposed, contact.target, spread.inquiry.window, contact.at)
  }
}

// If the stay's flock has had its turn in the queue, the stay has been followed.
spec fn Spread.is_done_with(self, source: Stay, next: Int, neighbors: [Stay]) -> Bool {
  if @earliest.get(source.flock) is some(position) and position < next {
    @has_followed(source, @exposures[position].at, neighbors)
  }
}

proof fn stays_done(before: Spread, after: Spread, source: Stay, next: Size, neighbors: [Stay]) {
  require next < before.exposures.size,
    after.extends(before),
    before.is_done_with(source, next, neighbors)
  require if before.earliest.get(source.flock) == next {
    after.has_followed(source, before.exposures[next].at, neighbors)
  }

  claim after.is_done_with(source, next + 1, neighbors)
}
