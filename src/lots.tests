// One flock that splits into lots, which cross and overtake each other on the road. The model
// counts the sheep on each holding, and the stays have to cover every moment at which any were
// there.
import random
import ./carrying
import ./contacts { Inquiry }
import ./histories { History }
import ./moves { Event, Holding, Report }
import ./samples { arrival, day, departure, from_market, history, holding }
import ./stays { Stay }
import ./ways

type Lost = nothing | departure | arrival

// The sightings of these sheep, and the earlier ones of any that they've mixed with.
type Trail = Set<(Int, Moment)>

// Sheep on the road, who are to be reported when they arrive unless that report is lost.
data Lot { route: Text, to: Int, animals: Int, some_stayed: Bool, lost: Lost, trail: Trail }

data Wandering {
  today: Int = 0,
  sheep: List<Int>,    // How many are on each holding.
  brought: List<Int>,  // How many have ever come to each.
  trails: List<Trail>,
  sent: Int = 0,
  on_the_road: List<Lot> = [],
  reports: List<Report> = [],
  sightings: List<(Int, Moment)> = [],
  large_sightings: List<(Int, Moment)> = [],  // Those of more than a tenth of all that have come.
  lost_arrivals: List<(Int, Moment)> = [],    // Where and when they really were.
}

fn Wandering.occupied(self) -> List<Int> {
  List.filled_by(@sheep.size, place => place).filter(place => @sheep[place] > 0)
}

fn Wandering.look(edit self, at: Moment) {
  for place in @occupied() {
    @sightings.push((place, at))
    @trails[place].add((place, at))
    if 10 * @sheep[place] > @brought[place] { @large_sightings.push((place, at)) }
  }
}

fn Wandering.wait(edit self) {
  @look(day(@today) + 12h)
  @today += 1
  @look(day(@today))
}

fn Wandering.send(edit self, from: Int, to: Int, animals: Int, lost: Lost) {
  @sheep[from] -= animals
  @sent += 1
  route = "M{@sent} H{from} H{to}"
  some_stayed = @sheep[from] > 0
  @on_the_road.push(Lot { route, to, animals, some_stayed, lost, trail: @trails[from] })
  if not some_stayed { @trails[from] = Set() }
  if lost is not :departure {
    @reports.push(Report { ..departure(route, day(@today), animals), some_stayed })
  }
}

fn Wandering.receive(edit self, which: Int) {
  Lot { route, to, animals, some_stayed, lost, trail } = @on_the_road.remove(which)
  @trails[to].add_all(trail)
  @sheep[to] += animals
  @brought[to] += animals
  @look(day(@today))
  if lost is not :arrival {
    @reports.push(Report { ..arrival(route, day(@today), animals), some_stayed })
  } else {
    @lost_arrivals.push((to, day(@today)))
  }
}

// Up to eight moves of four sheep. If `is_tidy`, no report is lost and no two are at one instant.
fn wander(edit rng: random.Rng, is_tidy: Bool) -> Wandering {
  places = 2 + rng.below(2)
  sheep = List.filled_by(places, place => if place == 0 { 4 } else { 0 })
  var story = Wandering {
    sheep,
    brought: List.filled(places, 0),
    trails: List.filled(places, Set()),
  }

  move_count = 1 + rng.below(8)
  while story.sent < move_count or not story.on_the_road.is_empty() {
    if is_tidy or rng.below(5) > 0 { story.wait() }
    origins = if story.sent < move_count { story.occupied() } else { List<Int>() }
    choice = rng.below(origins.size + story.on_the_road.size)
    if origins.get(choice) is some(from) {
      to = (from + 1 + rng.below(places - 1)) % places
      lost = if is_tidy { Lost.nothing } else { Lost.all[rng.below(3)] }
      story.send(from, to, 1 + rng.below(story.sheep[from]), lost)
    } else {
      story.receive(choice - origins.size)
    }
  }

  story.wait()
  rng.shuffle(edit story.reports)
  story
}

// The market's register repeats a few reports, and may get their holdings, their times or
// `some_stayed` wrong. A wrong holding may be one that had no sheep, and a time may be yet to come.
fn Wandering.misreport(edit self, edit rng: random.Rng) {
  for _ in 0..1 + rng.below(3) {
    var report = from_market(@reports[rng.below(@reports.size)])
    if rng.below(4) == 0 { report.from = holding("H{rng.below(@sheep.size + 1)}") }
    if rng.below(2) == 0 { report.to = holding("H{rng.below(@sheep.size + 1)}") }
    if rng.below(4) > 0 { report.at = day(rng.below(@today + 3)) }
    if rng.below(8) == 0 { report.some_stayed = not report.says_some_stayed() }
    @reports.push(report)
  }

  rng.shuffle(edit @reports)
}

// Most moves don't give `some_stayed`, and unless `may_deny`, none gives it as false.
fn Wandering.leave_unsaid(edit self, edit rng: random.Rng, may_deny: Bool) {
  unsaid = List.filled_by(@sent, index => "M{index + 1}").filter(_ => rng.below(4) > 0)
  is_market_only = rng.below(2) == 0
  for edit report in @reports {
    is_unsaid = unsaid.has("{report.document}") or (report.some_stayed == false and not may_deny)
    if is_unsaid { report.some_stayed = none }
    if is_unsaid and is_market_only and report.from == holding("H0") { report.register = :market }
  }
}

// One move that has both its reports gets a departure that's early, or an arrival that's late, by
// more than a week. The arrival may then be in the future. Returns the sightings to be covered.
fn Wandering.mistype(edit self, edit rng: random.Rng) -> List<(Int, Moment)> {
  whole = @reports.filter(report => Event.all.all(event => @time_of(event, report) is not none))
  typed = rng.choice(whole) else return copy @sightings
  is_instant = @time_of(:departure, typed) == @time_of(:arrival, typed)
  slip = 24h * (8 + rng.below(if rng.below(2) == 0 { 4 } else { 400 }))
  wrong = if typed.event is :departure { typed.at - slip } else { typed.at + slip }
  for edit report in @reports {
    if report == typed { report.at = wrong }
  }

  // A slip seems to settle the order of moves at one instant, and may settle it wrongly. Then only
  // the move's own holdings are sure to be covered, and only between its dates.
  @sightings.filter(((place, at)) => {
    is_between = min(wrong, typed.at) <= at <= max(wrong, typed.at)
    not is_instant or (is_between and [typed.from, typed.to].has(holding("H{place}")))
  })
}

fn Wandering.history(self, is_home_known: Bool) -> History {
  home: Holding? = if is_home_known { holding("H0") } else { none }
  samples.history("A", home, @reports, day(@today))
}

fn Wandering.stays(self, is_home_known: Bool) -> List<Stay> { @history(is_home_known).stays }

fn covers(found: [Stay], place: Int, at: Moment) -> Bool {
  name = holding("H{place}")
  found.any(stay => stay.holding == name and stay.start <= at <= stay.end)
}

// Says which sighting no stay covers, and what the reports were.
fn Wandering.oversight(self, sightings: [(Int, Moment)], is_home_known: Bool) -> Text? {
  found = @stays(is_home_known)
  (place, at) = try sightings.first_where(((place, at)) => not covers(found, place, at))
  "H{place} at {at}, after {@told()}"
}

fn Wandering.told(self) -> Text {
  told = @reports.sorted_by(report => report.at).map(report => {
    rest = if report.some_stayed is some(some_stayed) { " (part: {some_stayed})" } else { "" }
    route = "{report.document} {report.from} {report.to}"
    "{route} {report.animals}{rest} {report.event.name} {report.at}"
  })

  told.join(", ")
}

// Lots that cross in a harmful way are rare, so each seed tells many stories.
const stories_per_seed = 100

test "if one end of each move is reported, no sheep are overlooked" (
  seed: u64,
  is_home_known: Bool,
) {
  var rng = random.new(seed)
  for _ in 0..stories_per_seed {
    story = wander(edit rng, is_tidy: false)
    expect story.oversight(story.sightings, is_home_known) == none
  }
}

test "nor are they if the other register tells some of it differently" (
  seed: u64,
  is_home_known: Bool,
) {
  var rng = random.new(seed)
  for _ in 0..stories_per_seed {
    var story = wander(edit rng, is_tidy: false)
    story.misreport(edit rng)
    expect story.oversight(story.sightings, is_home_known) == none
  }
}

test "nor are they if the only date for one end of a move is more than a week out" (
  seed: u64,
  is_home_known: Bool,
  is_tidy: Bool,
) {
  var rng = random.new(seed)
  for _ in 0..stories_per_seed {
    var story = wander(edit rng, is_tidy)
    for _ in 0..rng.below(12) { story.wait() }
    sightings = story.mistype(edit rng)
    expect story.oversight(sightings, is_home_known) == none
  }
}

test "if moves don't say whether any stayed, no more than a tenth are overlooked" (
  seed: u64,
  is_home_known: Bool,
) {
  var rng = random.new(seed)
  for _ in 0..stories_per_seed {
    var story = wander(edit rng, is_tidy: false)
    story.leave_unsaid(edit rng, may_deny: false)
    expect story.oversight(story.large_sightings, is_home_known) == none
  }
}

// A move off the first holding tells neither when it left nor whether any stayed. With no count
// there, its papers can be just those of a lot that came home later and then left again.
fn Wandering.has_untraceable_lot(self) -> Bool {
  @reports.any(out => {
    out.from == holding("H0") and out.some_stayed is none and @time_of(:departure, out) is none
  })
}

test "sheep whose arrival is lost are never overlooked when they come, whatever the moves say" (
  seed: u64,
  is_home_known: Bool,
) {
  var rng = random.new(seed)
  for _ in 0..stories_per_seed {
    var story = wander(edit rng, is_tidy: false)
    story.leave_unsaid(edit rng, may_deny: true)
    is_home_unclear = story.has_untraceable_lot() or story.may_cross_at_home()
    traceable = story.lost_arrivals.filter(((place, _)) => place != 0 or not is_home_unclear)
    expect story.oversight(traceable, is_home_known) == none
  }
}

fn Wandering.time_of(self, event: Event, move: Report) -> Moment? {
  @reports.first_where(report => report.document == move.document and report.event == event)?.at
}

// Whether a move off the first holding says that none stayed, while the reports don't show the
// order in which lots left it and came back.
fn Wandering.may_cross_at_home(self) -> Bool {
  home = holding("H0")
  outward = @reports.filter(out => out.from == home)
  outward.any(out => out.some_stayed == false) and outward.any(out => {
    @reports.filter(back => back.to == home).any(back => {
      left = @time_of(:departure, out) else return true
      came = @time_of(:arrival, back) else return true
      left == came
    })
  })
}

// A move that says that none stayed is believed, even if another lot came while it was on the road.
// Only the counts can show that lot, and a first holding has none.
test "whatever they say, a holding with more than a tenth isn't dropped without a word" (
  seed: u64,
  is_home_known: Bool,
) {
  var rng = random.new(seed)
  for _ in 0..stories_per_seed {
    var story = wander(edit rng, is_tidy: false)
    story.leave_unsaid(edit rng, may_deny: true)
    var excused = story.history(is_home_known).shortfalls.map(shortfall => copy shortfall.holding)
    if story.may_cross_at_home() { excused.push(holding("H0")) }
    unmentioned = story.large_sightings.filter(
      ((place, at)) => at == day(story.today) and not excused.has(holding("H{place}"))
    )
    expect story.oversight(unmentioned, is_home_known) == none
  }
}

test "a flock is only recorded as still being where it has sheep" (seed: u64, is_home_known: Bool) {
  var rng = random.new(seed)
  for _ in 0..stories_per_seed {
    story = wander(edit rng, is_tidy: false)
    recorded = story.stays(is_home_known).filter(stay => stay.doubt is none)
    for place, sheep in story.sheep {
      expect sheep > 0 or not covers(recorded, place, day(story.today))
    }
  }
}

// Whether a lot that took more than 7 days was then on its way to or from the holding.
fn Wandering.has_slow_lot(self, place: Int, at: Moment) -> Bool {
  @reports.any(report => {
    [report.from, report.to].has(holding("H{place}"))
      and @time_of(:departure, report) is some(left)
      and @time_of(:arrival, report) is some(came)
      and left <= at <= came
      and came - left > 168h
  })
}

test "if both ends are reported, the stays are recorded, and are just where the sheep were" (
  seed: u64,
) {
  var rng = random.new(seed)
  story = wander(edit rng, is_tidy: true)
  found = story.stays(is_home_known: true)
  expect found.all(stay => stay.doubt is none | some(:overlong))
  recorded = found.filter(stay => stay.doubt is none)
  possible = found.filter(stay => stay.doubt is not none)
  for place in 0..story.sheep.size {
    for half_days in 1..=2 * story.today {
      at = day(0) + 12h * half_days
      expect covers(recorded, place, at) == story.sightings.has((place, at))
      expect covers(possible, place, at) == story.has_slow_lot(place, at)
    }
  }
}

test "and if the counts alone tell who stayed away from home, no paper is called missing" (
  seed: u64,
) {
  var rng = random.new(seed)
  for _ in 0..stories_per_seed {
    var story = wander(edit rng, is_tidy: true)
    said = story.reports.filter(report => report.from == holding("H0"))
    story.leave_unsaid(edit rng, may_deny: true)
    story.reports = said + story.reports.filter(report => report.from != holding("H0"))

    found = story.stays(is_home_known: true)
    expect found.all(stay => stay.doubt is none | some(:overlong | :shortfall))
    recorded = found.filter(stay => stay.doubt is none)
    for came in story.reports.filter(report => report.event is :arrival) {
      expect recorded.any(stay => stay.holding == came.to and stay.start == came.at)
    }

    expect story.oversight(story.large_sightings, is_home_known: true) == none
    for place in 0..story.sheep.size {
      short = found.filter(stay => stay.doubt == :shortfall)
      for on in 0..story.today {
        noon = day(on) + 12h
        expect story.sightings.has((place, noon)) or not covers(short, place, noon)
      }
    }
  }
}

// The holdings on which the flock carries a complaint now, if it met it at just this sighting.
fn Wandering.carried_from(self, place: Int, at: Moment, is_home_known: Bool) -> Set<Holding> {
  inquiry = Inquiry { flock: samples.flock("Z"), since: day(-1), window: 0s }
  stay = Stay { flock: inquiry.flock, holding: holding("H{place}"), start: at, end: at }
  found =
    carrying.carriers(inquiry, @history(is_home_known).lots() + [ways.Lot { stay }], day(@today))
  Set.of(
    found.filter(carrier => carrier.lot.stay != stay).map(carrier => copy carrier.lot.stay.holding)
  )
}

type Papers = tidy | unsaid | lost | misreported

test "a complaint is carried wherever the sheep took it, whatever the papers lose or garble" (
  seed: u64,
  is_home_known: Bool,
  papers: Papers,
) {
  var rng = random.new(seed)
  for _ in 0..stories_per_seed {
    var story = wander(edit rng, is_tidy: papers is :tidy | :unsaid)
    if papers is :unsaid { story.leave_unsaid(edit rng, may_deny: true) }
    if papers is :misreported { story.misreport(edit rng) }
    (met, at) = try rng.choice(story.sightings)
    found = story.carried_from(met, at, is_home_known)
    for place, trail in story.trails {
      is_counted = papers is not :unsaid or story.large_sightings.has((place, day(story.today)))
      is_missed = is_counted and trail.has((met, at)) and not found.has(holding("H{place}"))
      if is_missed {
        panic("from H{met} at {at} to H{place}, after {story.told()}")
      }
    }
  }
}
