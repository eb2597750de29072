// Follows the complaint from lot to lot, to find where sheep could really have carried it.
import ./contacts { Inquiry }
import ./ways { Lot, Way }

// A flock has carried the complaint on a holding since `at`, from a contact at `caught`.
pub data Onset { at: Moment, caught: Moment } where caught <= at

// One step of a chain. The onset is the target's.
pub data Link { source: Lot, way: Way, target: Lot, onset: Onset }

// Returns the target's earliest onset by this way, given the source's.
fn pass_on(source: Lot, onset: Onset, way: Way, target: Lot, window: Duration) -> Onset? {
  from = source.stay
  to = target.stay
  carried = max(onset.at, from.start)
  at = max(carried, to.start)
  if carried > from.end or at > to.end { return none }
  if way is not :contact and from.flock != to.flock { return none }

  match way {
    :contact => {
      is_met = contacts.first_meeting(from, onset.caught, to, window) is not none
      if is_met and at <= from.end + window { Onset { at, caught: at } } else { none }
    }
    :mixing => if from.holding == to.holding and at <= from.end { onset } else { none }
    :move(passage) => {
      is_aboard = passage.from == from.holding
        and carried <= passage.left.latest
        and passage.left.earliest <= from.end
      if is_aboard { Onset { ..onset, at } } else { none }
    }
    :unreported => Onset { ..onset, at }
  }
}

// Which chains a search follows: only those that the registers vouch for, or all.
pub type Scope = recorded | possible

fn Scope.has_lot(self, lot: Lot) -> Bool { self is :possible or lot.stay.doubt is none }
fn Scope.has_way(self, way: Way) -> Bool { self is :possible or way.doubt() is none }

// One way that the complaint reached the lot at position `lot`. `cause` is none only for the
// affected flock.
data Step { lot: Size, onset: Onset, contacts: Int, cause: Cause? }

// `earlier` is the position of the source lot's own step.
data Cause { earlier: Size, way: Way }

fn Step.order(self) -> (Moment, Moment, Int) { (@onset.at, @onset.caught, @contacts) }

// A step that's waiting to be followed.
data Waiting { order: (Moment, Moment, Int), position: Size }

fn is_sooner(a: Waiting, b: Waiting) -> Bool { (a.order, a.position) < (b.order, b.position) }

// A step is never changed, so that the chains through it stay true. If a better one is found for
// its lot, that's added too, and `best` points to it.
type Search {
  inquiry: Inquiry,
  scope: Scope,
  lots: [Lot],
  steps: List<Step> = [],
  best: List<Size?>,
  waiting: Heap<Waiting> = Heap(),
}

fn Search.best_step(self, lot: Size) -> Step? { @steps[try @best[lot]] }

fn Search.offer(edit self, step: Step) {
  if @best_step(step.lot) is some(known) and known.order() <= step.order() { return }

  @best[step.lot] = @steps.size
  @waiting.push(Waiting { order: step.order(), position: @steps.size }, is_sooner)
  @steps.push(step)
}

fn Search.try_way(edit self, earlier: Size, way: Way, target: Size) {
  if not @scope.has_way(way) { return }

  source = @steps[earlier]
  onset = pass_on(@lots[source.lot], source.onset, way, @lots[target], @inquiry.window) else return
  contacts = if way is :contact { source.contacts + 1 } else { source.contacts }
  @offer(Step { lot: target, onset, contacts, cause: Cause { earlier, way } })
}

fn Search.follow_step(edit self, position: Size, of_flock: [Size], on_holding: [Size]) {
  lots = @lots
  for target in of_flock {
    @try_way(position, :mixing, target)
    for way in lots[target].ways_in { @try_way(position, way, target) }
  }

  for target in on_holding { @try_way(position, :contact, target) }
}

fn positions(lots: [Lot]) -> List<Size> { List.filled_by(lots.size, position => position) }

// Finds every lot that a chain reaches, and the earliest that one does.
fn follow(inquiry: Inquiry, scope: Scope, lots: [Lot]) -> Search {
  recent =
    positions(lots).filter(lot => inquiry.since <= lots[lot].stay.end and scope.has_lot(lots[lot]))
  by_flock = recent.group_by(lot => lots[lot].stay.flock)
  by_holding = recent.group_by(lot => lots[lot].stay.holding)

  var search = Search { inquiry, scope, lots, best: List.filled(lots.size, none) }
  onset = Onset { at: inquiry.since, caught: inquiry.since }
  for lot in by_flock.get(inquiry.flock) else [] {
    search.offer(Step { lot, onset, contacts: 0, cause: none })
  }

  // The earliest step is followed first, so each lot is followed just once.
  while search.waiting.pop(is_sooner) is some(Waiting { position, .. }) {
    lot = search.steps[position].lot
    if search.best[lot] == position {
      stay = lots[lot].stay
      search.follow_step(position, by_flock[stay.flock], by_holding[stay.holding])
    }
  }

  search
}

fn Search.chain_to(self, last: Step) -> List<Link> {
  var step = last, backward = List<Link>()
  while step.cause is some(Cause { earlier, way }) {
    source = @lots[@steps[earlier].lot]
    backward.push(Link { source, way, target: @lots[step.lot], onset: step.onset })
    step = @steps[earlier]
  }

  backward.reversed()
}

// Sheep that carry the complaint on a holding now, and how it got to them.
pub data Carrier { lot: Lot, chain: List<Link> }

pub fn Carrier.is_recorded(self) -> Bool {
  @lot.stay.doubt is none
    and @chain.all(link => link.source.stay.doubt is none and link.way.doubt() is none)
}

// Returns the one of these lots that was reached first.
fn Search.first_carrier(self, among: [Size]) -> Carrier? {
  reached = among.filter_map(lot => @best_step(lot))
  first = try reached.min_by(step => step.order())
  Carrier { lot: @lots[first.lot], chain: @chain_to(first) }
}

// Returns a carrier for each flock and each holding on which it carries the complaint now.
pub fn carriers(inquiry: Inquiry, lots: [Lot], now: Moment) -> List<Carrier> {
  // A possible chain that comes sooner mustn't hide a recorded one, so those get their own search.
  recorded = follow(inquiry, :recorded, lots)
  possible = follow(inquiry, :possible, lots)
  positions(lots)
    .filter(lot => lots[lot].stay.end == now)
    .group_by(lot => (lots[lot].stay.flock, lots[lot].stay.holding))
    .filter_map((_, here) => recorded.first_carrier(here) else possible.first_carrier(here))
}
