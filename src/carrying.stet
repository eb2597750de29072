// Follows the complaint from lot to lot, to find where sheep could really have carried it.
import ./contacts { Inquiry, Risk }
import ./here_since
import ./moves { Flock, Holding }
import ./ways { Lot, Way }

// A flock has carried the complaint on a holding since `at`, from a contact at `caught`.
pub data Onset { at: Moment, caught: Moment } where caught <= at

// One step of a chain. The onset is the target's.
pub data Link { source: Lot, way: Way, target: Lot, onset: Onset }

// Which chains a search follows: only those that the registers vouch for, or all.
pub type Scope = recorded | possible

// ## What a chain is

// What it means for a link to carry the complaint on, if its source's onset is `before`.
spec fn carries(before: Onset, link: Link, window: Duration) -> Bool {
  from = link.source.stay
  to = link.target.stay
  Onset { at, caught } = link.onset
  carried = max(before.at, from.start)
  is_same_flock = from.flock == to.flock and caught == before.caught
  before.at <= at <= to.end and carried <= from.end and match link.way {
    :contact => contacts.shares_ground(from, before.caught, to, window, at) and caught == at
    :mixing => {
      is_same_flock
        and from.holding == to.holding
        and max(carried, to.start) <= min(from.end, to.end)
    }
    :move(passage) => {
      is_same_flock
        and passage.from == from.holding
        and carried <= passage.left.latest
        and passage.left.earliest <= from.end
        and max(carried, to.start) <= at
    }
    :unreported => is_same_flock and max(carried, to.start) <= at
  }
}

spec fn is_in_scope(lot: Lot, inquiry: Inquiry, scope: Scope) -> Bool {
  inquiry.since <= lot.stay.end and if scope is :recorded { lot.stay.doubt is none }
}

spec fn is_way_into(lot: Lot, way: Way, scope: Scope) -> Bool {
  (way is :contact | :mixing or lot.ways_in.has(way))
    and if scope is :recorded and way is :move(passage) { passage.doubt is none }
}

spec fn onset_after(chain: [Link], since: Moment) -> Onset {
  if chain.is_empty() { Onset { at: since, caught: since } } else { chain[chain.size - 1].onset }
}

spec fn leads_on(lot: Lot, onset: Onset, link: Link, window: Duration) -> Bool {
  link.source == lot and carries(onset, link, window)
}

spec fn is_among(link: Link, inquiry: Inquiry, scope: Scope, lots: [Lot]) -> Bool {
  lots.has(link.source)
    and is_in_scope(link.source, inquiry, scope)
    and is_way_into(link.target, link.way, scope)
}

// The links run forward from the affected flock to this lot, and are between the given lots.
pub spec fn is_chain(chain: [Link], inquiry: Inquiry, scope: Scope, lots: [Lot], lot: Lot) -> Bool {
  opaque
  if not is_in_scope(lot, inquiry, scope) { return false }
  if chain.is_empty() { return lot.stay.flock == inquiry.flock }
  chain[0].source.stay.flock == inquiry.flock
    and carries(onset_after([], inquiry.since), chain[0], inquiry.window)
    and (every i in 1..chain.size {
      leads_on(chain[i - 1].target, chain[i - 1].onset, chain[i], inquiry.window)
    })
    and chain[chain.size - 1].target == lot
    and every link in chain { is_among(link, inquiry, scope, lots) }
}

pub proof fn chains_keep_to(lots: [Lot], inquiry: Inquiry) {
  claim every chain: List<Link> {
    every lot in lots {
      if is_chain(chain, inquiry, :possible, lots, lot) {
        every link in chain { lots.has(link.source) and lots.has(link.target) }
      }
    }
  }
}

// Whatever the other onset would carry on, this one does too. At one instant, sheep that have only
// just caught it can do less than those that brought it with them.
spec fn Onset.is_as_early_as(self, other: Onset) -> Bool {
  @at <= other.at and if other.caught < other.at { @caught < other.at }
}

// ## The search

// Returns the target's earliest onset by this way, given the source's.
fn pass_on(source: Lot, onset: Onset, way: Way, target: Lot, window: Duration) -> Onset? {
  claim if result is some(first) {
    carries(onset, Link { source, way, target, onset: first }, window)
  }

  claim every later: Onset {
    every after: Onset {
      if onset.is_as_early_as(later)
          and carries(later, Link { source, way, target, onset: after }, window) {
        result is some(first) and first.is_as_early_as(after)
      }
    }
  }

  from = source.stay
  to = target.stay
  carried = max(onset.at, from.start)
  at = max(carried, to.start)
  if carried > from.end or at > to.end { return none }
  if way is not :contact and from.flock != to.flock { return none }

  match way {
    :contact => {
      is_met = contacts.first_meeting(from, onset.caught, to, window) is not none
      if is_met and at <= from.end + window { Onset { at, caught: at } } else { none }
    }
    :mixing => if from.holding == to.holding and at <= from.end { onset } else { none }
    :move(passage) => {
      is_aboard = passage.from == from.holding
        and carried <= passage.left.latest
        and passage.left.earliest <= from.end
      if is_aboard { Onset { ..onset, at } } else { none }
    }
    :unreported => Onset { ..onset, at }
  }
}

fn Scope.has_lot(self, lot: Lot) -> Bool { self is :possible or lot.stay.doubt is none }
fn Scope.has_way(self, way: Way) -> Bool { self is :possible or way.doubt() is none }

// One way that the complaint reached the lot at position `lot`. `cause` is none only for the
// affected flock.
data Step { lot: Size, onset: Onset, contacts: Int, cause: Cause? }

// `earlier` is the position of the source lot's own step.
data Cause { earlier: Size, way: Way }

fn Step.order(self) -> (Moment, Moment, Int) { (@onset.at, @onset.caught, @contacts) }

// A step that's waiting to be followed.
data Waiting { order: (Moment, Moment, Int), position: Size }

fn is_sooner(a: Waiting, b: Waiting) -> Bool { (a.order, a.position) < (b.order, b.position) }

spec fn is_sound(step: Step, steps: [Step], inquiry: Inquiry, scope: Scope, lots: [Lot]) -> Bool {
  if step.lot >= lots.size or not is_in_scope(lots[step.lot], inquiry, scope) { return false }

  target = lots[step.lot]
  Cause { earlier, way } = step.cause
    else return target.stay.flock == inquiry.flock and step.onset == onset_after([], inquiry.since)

  earlier < steps.size
    and steps[earlier].lot < lots.size
    and is_way_into(target, way, scope)
    and carries(
      steps[earlier].onset,
      Link { source: lots[steps[earlier].lot], way, target, onset: step.onset },
      inquiry.window,
    )
}

// The risks on each holding that have been traced to every lot that met them.
type Traced = Map<Holding, List<TracedRisk>>

// Fewer contacts settle a tie between chains, so a risk is traced again if fewer lead to it.
data TracedRisk { risk: Risk, contacts: Int }

// A step is never changed, so that the chains through it stay true. If a better one is found for
// its lot, that's added too, and `best` points to it.
type Search {
  inquiry: Inquiry,
  scope: Scope,
  lots: [Lot],
  steps: List<Step> = [],
  best: List<Size?>,
  waiting: Heap<Waiting> = Heap(),
}
  claim @best.size == @lots.size
  claim every step in @steps { is_sound(step, @steps, @inquiry, @scope, @lots) }
  claim every lot, best in @best {
    if best is some(position) { position < @steps.size and @steps[position].lot == lot }
  }

spec fn Search.has_reached(self, lot: Int, by: Onset) -> Bool {
  0 <= lot < @best.size
    and @best[lot] is some(position)
    and position < @steps.size
    and @steps[position].onset.is_as_early_as(by)
}

spec fn Search.is_waiting(self, position: Int) -> Bool {
  any waiting in @waiting.items() { waiting.position == position }
}

// The search has only gone on: a lot's best step is the same one, or a better one that's waiting.
spec fn Search.extends(self, before: Search) -> Bool {
  @inquiry == before.inquiry
    and @scope == before.scope
    and identical(@lots, before.lots)
    and @best.size == before.best.size
    and @steps.size >= before.steps.size
    and (every i in 0..before.steps.size { @steps[i] == before.steps[i] })
    and (every position: Int {
      if before.is_waiting(position) { @is_waiting(position) }
    })
    and (every lot in 0..@best.size {
      every by: Onset {
        if before.has_reached(lot, by) { @has_reached(lot, by) }
      }
    })
    and every lot, best in @best {
      if best is some(position) { best == before.best[lot] or @is_waiting(position) }
    }
}

// If the step carries it to the target by this way, the target has been reached by then.
spec fn Search.has_tried(self, step: Step, way: Way, target: Int) -> Bool {
  if step.lot < @lots.size
      and 0 <= target < @lots.size
      and is_in_scope(@lots[target], @inquiry, @scope)
      and is_way_into(@lots[target], way, @scope)
      and pass_on(@lots[step.lot], step.onset, way, @lots[target], @inquiry.window) is some(onset) {
    @has_reached(target, onset)
  }
}

spec fn Search.has_followed(self, step: Step) -> Bool {
  every target in 0..@lots.size {
    every way: Way { @has_tried(step, way, target) }
  }
}

spec fn Search.may_reach(self, lot: Size) -> Bool {
  lot < @lots.size and is_in_scope(@lots[lot], @inquiry, @scope)
}

fn Search.best_step(self, lot: Size) -> Step? { @steps[try @best[lot]] }

fn Search.offer(edit self, step: Step) {
  proved require is_sound(step, @steps, @inquiry, @scope, @lots)
  claim @extends(old self) and @has_reached(step.lot, step.onset)

  if @best_step(step.lot) is some(known) and known.order() <= step.order() { return }

  @best[step.lot] = @steps.size
  @waiting.push(Waiting { order: step.order(), position: @steps.size }, is_sooner)
  @steps.push(step)
}

fn Search.try_way(edit self, earlier: Size, way: Way, target: Size) {
  proved require earlier < @steps.size and @may_reach(target)
  proved require way is :contact | :mixing or @lots[target].ways_in.has(way)
  claim @extends(old self) and @has_tried(@steps[earlier], way, target)

  if not @scope.has_way(way) { return }

  source = @steps[earlier]
  onset = pass_on(@lots[source.lot], source.onset, way, @lots[target], @inquiry.window) else return
  contacts = if way is :contact { source.contacts + 1 } else { source.contacts }
  @offer(Step { lot: target, onset, contacts, cause: Cause { earlier, way } })
}

// Tries every way from one lot of a flock to another, apart from contact.
fn Search.try_own_ways(edit self, earlier: Size, target: Size) {
  proved require earlier < @steps.size and @may_reach(target)
  claim @extends(old self)
  claim every way: Way { way is :contact or @has_tried(@steps[earlier], way, target) }

  lots = @lots
  @try_way(earlier, :mixing, target)
  for at, way in lots[target].ways_in {
    invariant @extends(old self) and @has_tried(@steps[earlier], :mixing, target)
    invariant every done in lots[target].ways_in[..at] { @has_tried(@steps[earlier], done, target) }

    @try_way(earlier, way, target)
  }
}

fn Search.follow_own_lots(edit self, earlier: Size, own: [Size]) {
  proved require earlier < @steps.size and every target in own { @may_reach(target) }
  claim @extends(old self)
  claim every target in own {
    every way: Way { way is :contact or @has_tried(@steps[earlier], way, target) }
  }

  for at, target in own {
    invariant every done in own[..at] {
      every way: Way { way is :contact or @has_tried(@steps[earlier], way, done) }
    }

    @try_own_ways(earlier, target)
  }
}

fn Search.follow_ground(edit self, earlier: Size, neighbors: [Size]) {
  proved require earlier < @steps.size and every target in neighbors { @may_reach(target) }
  claim @extends(old self)
  claim every target in neighbors { @has_tried(@steps[earlier], :contact, target) }

  for target in neighbors { @try_way(earlier, :contact, target) }
}

spec fn Search.has_traced(self, risk: Risk, holding: Holding) -> Bool {
  every target, lot in @lots {
    at = max(risk.from, lot.stay.start)
    if @may_reach(target)
        and lot.stay.holding == holding
        and at <= risk.until + @inquiry.window
        and at <= lot.stay.end {
      @has_reached(target, Onset { at, caught: at })
    }
  }
}

spec fn Search.bears_out(self, traced: Traced) -> Bool {
  every holding, here in traced {
    every known in here { @has_traced(known.risk, holding) }
  }
}

// Lots that never leave pile up on a holding, but once one has been followed, few add to its risk.
fn Search.follow_new_risk(edit self, earlier: Size, neighbors: [Size], edit traced: Traced) {
  proved require earlier < @steps.size and every target in neighbors { @may_reach(target) }
  proved require every target, lot in @lots {
    if @may_reach(target) and lot.stay.holding == @lots[@steps[earlier].lot].stay.holding {
      neighbors.has(target)
    }
  }

  proved require @bears_out(traced)
  claim @extends(old self) and @bears_out(traced)
  claim every target in neighbors { @has_tried(@steps[earlier], :contact, target) }

  lots = @lots
  step = @steps[earlier]
  stay = lots[step.lot].stay
  risk = Risk { from: max(step.onset.at, stay.start), until: stay.end }
  if stay.end <= step.onset.caught or stay.end < risk.from { return }

  is_traced = traced.get(stay.holding) is some(here)
    and here.any(known => known.risk.covers(risk) and known.contacts <= step.contacts)
  if is_traced { return }

  @follow_ground(earlier, neighbors)
  traced.get_or_insert(stay.holding, []).push(TracedRisk { risk, contacts: step.contacts })
}

// `own` has the lots of the step's flock, and `neighbors` those on its holding.
fn Search.follow_step(
  edit self,
  position: Size,
  own: [Size],
  neighbors: [Size],
  edit traced: Traced,
) {
  proved require position < @steps.size and @bears_out(traced)
  proved require every target in own { @may_reach(target) }
  proved require every target in neighbors { @may_reach(target) }
  proved require every target, lot in @lots {
    if @may_reach(target) {
      source = @lots[@steps[position].lot].stay
      (if lot.stay.flock == source.flock { own.has(target) })
        and if lot.stay.holding == source.holding { neighbors.has(target) }
    }
  }

  claim @extends(old self) and @has_followed(@steps[position]) and @bears_out(traced)

  @follow_own_lots(position, own)
  @follow_new_risk(position, neighbors, edit traced)
}

spec fn Search.has_begun(self) -> Bool {
  every at, lot in @lots {
    if @may_reach(at) and lot.stay.flock == @inquiry.flock {
      @has_reached(at, onset_after([], @inquiry.since))
    }
  }
}

spec fn Search.is_done_with(self, lot: Int) -> Bool {
  if 0 <= lot < @best.size and @best[lot] is some(position) and position < @steps.size {
    @is_waiting(position) or @has_followed(@steps[position])
  }
}

proof fn stays_done(before: Search, after: Search, lot: Int) {
  require after.extends(before)
  claim if before.is_done_with(lot) { after.is_done_with(lot) }
}

// Following any step again would reach no lot that's new, and none sooner.
spec fn Search.is_closed(self) -> Bool {
  @has_begun() and every best in @best {
    if best is some(position) and position < @steps.size { @has_followed(@steps[position]) }
  }
}

proof fn follows_link(search: Search, source: Size, before: Onset, link: Link, target: Size) {
  require search.is_closed(), search.has_reached(source, before), search.may_reach(target)
  require source < search.lots.size,
    leads_on(search.lots[source], before, link, search.inquiry.window)
  require link.target == search.lots[target], is_way_into(link.target, link.way, search.scope)
  claim search.has_reached(target, link.onset)
}

proof fn follows_chain(search: Search, chain: [Link], lot: Size) {
  require search.is_closed(), lot < search.lots.size
  claim if is_chain(chain, search.inquiry, search.scope, search.lots, search.lots[lot]) {
    search.has_reached(lot, onset_after(chain, search.inquiry.since))
  }

  // The last link's source was reached in time, so its target was too.
  if chain.size > 0
      and is_chain(chain, search.inquiry, search.scope, search.lots, search.lots[lot]) {
    last = chain[chain.size - 1]
    earlier = chain[..chain.size - 1]
    prove is_among(last, search.inquiry, search.scope, search.lots)
    prove is_chain(earlier, search.inquiry, search.scope, search.lots, last.source)
    if search.lots.find(last.source) is some(source) {
      follows_chain(search, earlier, source)
      follows_link(search, source, onset_after(earlier, search.inquiry.since), last, lot)
    }
  }
}

// Whichever lot a chain leads to has been reached by then, however long the chain is.
spec fn Search.is_exhaustive(self) -> Bool {
  every at, lot in @lots {
    every chain: List<Link> {
      if is_chain(chain, @inquiry, @scope, @lots, lot) {
        @has_reached(at, onset_after(chain, @inquiry.since))
      }
    }
  }
}

fn positions(lots: [Lot]) -> List<Size> { List.filled_by(lots.size, position => position) }

fn positions_in_scope(inquiry: Inquiry, scope: Scope, lots: [Lot]) -> List<Size> {
  claim every lot in result { lot < lots.size and is_in_scope(lots[lot], inquiry, scope) }
  claim every at, lot in lots {
    if is_in_scope(lot, inquiry, scope) { result.has(at) }
  }

  positions(lots).filter(lot => inquiry.since <= lots[lot].stay.end and scope.has_lot(lots[lot]))
}

fn group_by_holding(among: [Size], lots: [Lot]) -> Map<Holding, List<Size>> {
  proved require every lot in among { lot < lots.size }
  claim every lot in among {
    result.get(lots[lot].stay.holding) is some(here) and here.has(lot)
  }

  claim every _, here in result {
    every lot in here { among.has(lot) }
  }

  var by_holding = Map<Holding, List<Size>>()
  for at, lot in among {
    invariant every done in among[..at] {
      by_holding.get(lots[done].stay.holding) is some(here) and here.has(done)
    }

    by_holding.get_or_insert(lots[lot].stay.holding, []).push(lot)
  }

  by_holding
}

// Finds every lot that a chain reaches, and the earliest that one does.
fn follow(inquiry: Inquiry, scope: Scope, lots: [Lot]) -> Search {
  claim result.inquiry == inquiry and result.scope == scope and identical(result.lots, lots)
  claim result.is_exhaustive()

  recent = positions_in_scope(inquiry, scope, lots)
  by_flock = recent.group_by(lot => lots[lot].stay.flock)
  by_holding = group_by_holding(recent, lots)
  prove every _, own in by_flock {
    every lot in own { recent.has(lot) }
  }

  prove every lot in recent { by_flock[lots[lot].stay.flock].has(lot) }

  var search = Search { inquiry, scope, lots, best: List.filled(lots.size, none) }
  onset = Onset { at: inquiry.since, caught: inquiry.since }
  affected = recent.filter(lot => lots[lot].stay.flock == inquiry.flock)
  for at, lot in affected {
    invariant search.inquiry == inquiry and search.scope == scope and identical(search.lots, lots)
    invariant every done in affected[..at] { search.has_reached(done, onset) }

    search.offer(Step { lot, onset, contacts: 0, cause: none })
  }

  // The earliest step is followed first, so each lot is followed just once.
  var traced: Traced = Map()
  while search.waiting.pop(is_sooner) is some(Waiting { position, .. }) {
    invariant search.inquiry == inquiry and search.scope == scope and identical(search.lots, lots)
    invariant search.has_begun() and search.bears_out(traced)
    invariant every lot in 0..lots.size { search.is_done_with(lot) }

    spec before = search
    lot = search.steps[position].lot
    prove every other in 0..lots.size {
      before.is_done_with(other) or before.best[other] == position
    }

    if search.best[lot] == position {
      stay = lots[lot].stay
      search.follow_step(position, by_flock[stay.flock], by_holding[stay.holding], edit traced)
      prove every other in 0..lots.size { search.is_done_with(other) } by {
        stays_done(before, search, other)
      }
    }
  }

  prove search.is_closed()
  prove every at, lot in lots {
    every chain: List<Link> {
      if is_chain(chain, inquiry, scope, lots, lot) {
        search.has_reached(at, onset_after(chain, inquiry.since))
      }
    }
  } by {
    follows_chain(search, chain, at)
  }

  search
}

fn Search.chain_to(self, last: Step) -> List<Link> {
  proved require @steps.has(last)
  claim is_chain(result, @inquiry, @scope, @lots, @lots[last.lot])
  claim onset_after(result, @inquiry.since) == last.onset

  var step = last, backward = List<Link>()
  while step.cause is some(Cause { earlier, way }) {
    invariant @steps.has(step)
    invariant if backward.is_empty() {
      step == last
    } else {
      backward[0].target == @lots[last.lot]
        and backward[0].onset == last.onset
        and leads_on(@lots[step.lot], step.onset, backward[backward.size - 1], @inquiry.window)
    }

    invariant every link in backward { is_among(link, @inquiry, @scope, @lots) }
    invariant every i in 1..backward.size {
      leads_on(backward[i].target, backward[i].onset, backward[i - 1], @inquiry.window)
    }

    source = @lots[@steps[earlier].lot]
    backward.push(Link { source, way, target: @lots[step.lot], onset: step.onset })
    step = @steps[earlier]
  }

  backward.reversed()
}

// Sheep that carry the complaint on a holding now, and how it got to them.
pub data Carrier { lot: Lot, chain: List<Link> }

pub spec fn Carrier.is_beyond_doubt(self) -> Bool {
  @lot.stay.doubt is none and every link in @chain {
    link.source.stay.doubt is none and if link.way is :move(passage) { passage.doubt is none }
  }
}

pub fn Carrier.is_recorded(self) -> Bool {
  claim result == @is_beyond_doubt()

  @lot.stay.doubt is none
    and @chain.all(link => link.source.stay.doubt is none and link.way.doubt() is none)
}

// Returns the one of these lots that was reached first. Lots that mix are reached together.
fn Search.first_carrier(self, among: [Size]) -> Carrier? {
  proved require every lot in among { lot < @lots.size }
  claim if result is some(carrier) {
    is_chain(carrier.chain, @inquiry, @scope, @lots, carrier.lot)
      and any lot in among { carrier.lot == @lots[lot] }
  }

  claim every lot in among {
    every by: Onset {
      if @has_reached(lot, by) {
        result is some(carrier) and onset_after(carrier.chain, @inquiry.since).at <= by.at
      }
    }
  }

  ranked = here_since.best_first(among, lot => @lots[lot].stay)
  reached = ranked.filter_map(lot => @best_step(lot))
  first = try reached.min_by(step => step.order())
  Carrier { lot: @lots[first.lot], chain: @chain_to(first) }
}

// The carrier is for the lot's flock and holding. Its chain is no later than `by`, and is recorded
// if the scope is, though a recorded one may be later than a possible one.
spec fn Carrier.stands_for(self, lot: Lot, scope: Scope, by: Onset, since: Moment) -> Bool {
  is_in_time = onset_after(@chain, since).at <= by.at
  @lot.stay.flock == lot.stay.flock and @lot.stay.holding == lot.stay.holding and match scope {
    :recorded => @is_beyond_doubt() and is_in_time
    :possible => @is_beyond_doubt() or is_in_time
  }
}

// If any chain leads to the lot, there's a carrier, and it stands for that chain.
spec fn answers_for(found: Carrier?, lot: Lot, inquiry: Inquiry, lots: [Lot]) -> Bool {
  opaque
  every scope: Scope {
    every chain: List<Link> {
      if is_chain(chain, inquiry, scope, lots, lot) {
        found is some(carrier)
          and carrier.stands_for(lot, scope, onset_after(chain, inquiry.since), inquiry.since)
      }
    }
  }
}

// The sheep may be there now, and the chain runs forward to them from the affected flock.
pub spec fn Carrier.is_founded(self, inquiry: Inquiry, lots: [Lot], now: Moment) -> Bool {
  lots.has(@lot) and @lot.stay.end == now and is_chain(@chain, inquiry, :possible, lots, @lot)
}

proof fn recorded_chains(carrier: Carrier, inquiry: Inquiry, lots: [Lot]) {
  claim if is_chain(carrier.chain, inquiry, :recorded, lots, carrier.lot) {
    carrier.is_beyond_doubt() and is_chain(carrier.chain, inquiry, :possible, lots, carrier.lot)
  }
}

// `here` has the lots that one flock now has on one holding.
fn best_carrier(recorded: Search, possible: Search, here: [Size]) -> Carrier? {
  spec lots = possible.lots
  spec inquiry = possible.inquiry
  proved require recorded.scope is :recorded and possible.scope is :possible
  proved require recorded.inquiry == inquiry and identical(recorded.lots, lots)
  proved require recorded.is_exhaustive() and possible.is_exhaustive()
  proved require every lot in here { lot < lots.size }
  proved require every lot in here { lots[lot].place() == lots[here[0]].place() }
  claim if result is some(carrier) {
    is_chain(carrier.chain, inquiry, :possible, lots, carrier.lot)
      and any lot in here { carrier.lot == lots[lot] }
  }

  claim every lot in here { answers_for(result, lots[lot], inquiry, lots) }

  sure = recorded.first_carrier(here) else return possible.first_carrier(here)
  proof recorded_chains(sure, inquiry, lots)
  sure
}

// Groups the positions of the lots that haven't left by their flock and holding.
fn present_lots(lots: [Lot], now: Moment) -> Map<(Flock, Holding), List<Size>> {
  claim every place, here in result {
    every lot in here {
      lot < lots.size and lots[lot].stay.end == now and lots[lot].place() == place
    }
  }

  claim every at, lot in lots {
    if lot.stay.end == now { result.get(lot.place()) is some(here) and here.has(at) }
  }

  var by_place = Map<(Flock, Holding), List<Size>>()
  for at, lot in lots {
    invariant every done in 0..at {
      if lots[done].stay.end == now {
        by_place.get(lots[done].place()) is some(here) and here.has(done)
      }
    }

    if lot.stay.end == now { by_place.get_or_insert(lot.place(), []).push(at) }
  }

  by_place
}

// Returns a carrier for each flock and each holding on which it carries the complaint now.
pub fn carriers(inquiry: Inquiry, lots: [Lot], now: Moment) -> List<Carrier> {
  claim every carrier in result { carrier.is_founded(inquiry, lots, now) }

  // No sheep that a chain leads to are missed.
  claim every lot in lots {
    every scope: Scope {
      every chain: List<Link> {
        if lot.stay.end == now and is_chain(chain, inquiry, scope, lots, lot) {
          any carrier in result {
            carrier.stands_for(lot, scope, onset_after(chain, inquiry.since), inquiry.since)
          }
        }
      }
    }
  }

  // A possible chain that comes sooner mustn't hide a recorded one, so those get their own search.
  recorded = follow(inquiry, :recorded, lots)
  possible = follow(inquiry, :possible, lots)
  groups = present_lots(lots, now).values()
  found = groups.map(here => best_carrier(recorded, possible, here))
  prove every at, lot in lots {
    if lot.stay.end == now {
      any here in groups { here.has(at) }
    }
  }

  prove every lot in lots {
    if lot.stay.end == now {
      any best in found { answers_for(best, lot, inquiry, lots) }
    }
  }

  found.filter_map(best => best)
}
