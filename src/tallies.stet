// Counts one flock's sheep on and off one holding, from when it was last clear of it, to find those
// that are missing.
import ./counts { Arrival, Count, Departure, Home, Traffic }
import ./moves { Document, Holding }
import ./stays { Doubt, Stay }

// Sheep that were still unaccounted for on a holding after a move off it.
pub data Shortfall { holding: Holding, sheep: i128, document: Document, at: Moment }

// A move that would take the flock off the holding, and what the count makes of it.
pub data Exit {
  document: Document,
  at: Moment,
  doubt: Doubt?,       // Why the flock may still be there afterward.
  is_overdrawn: Bool,  // Over a tenth more have left than came.
}

pub data Balance { exits: List<Exit>, shortfalls: List<Shortfall> }

data Tally {
  count: Count,
  is_clear: Bool = false,  // The count is kept until more come, so its shortfall can be made up.
  shortfall: Shortfall? = none,  // This belongs to the present count.
  earlier_shortfalls: List<Shortfall> = [],
}

spec fn Tally.hides_nothing(self) -> Bool {
  @count.home != :named and if @is_clear and @count.is_short() { @shortfall is not none }
}

// Sheep only drop out of the tally if they're few, or their shortfall is kept.
spec fn Tally.carries_on(self, before: Tally, left: Int) -> Bool {
  @hides_nothing()
    and @earlier_shortfalls.size >= before.earlier_shortfalls.size
    and (@earlier_shortfalls.size > 0 or @count.excess() >= before.count.excess() - 10 * left)
}

fn Tally.start_again(edit self) {
  if @shortfall.take() is some(shortfall) { @earlier_shortfalls.push(shortfall) }
  (@count.came, @count.left) = (0, 0)
  @is_clear = false
}

fn Tally.receive(edit self, departure: Departure) {
  claim if (old self).hides_nothing() { @carries_on(old self, 0) }
  claim every arrival in @count.expected {
    (old @count.expected).has(arrival) and departure.at <= arrival.at
  }

  if @is_clear and (@shortfall is none or @count.expects_any_by(departure.at)) { @start_again() }
  @count.receive(departure)
}

fn Tally.send(edit self, departure: Departure) {
  claim if (old self).hides_nothing() {
    @carries_on(old self, departure.animals)
      and if @count.is_short() and departure.rest is not :some_stayed { @shortfall is not none }
  }

  claim every arrival in @count.expected {
    (old @count.expected).has(arrival) and departure.at <= arrival.at
  }

  @receive(departure)
  @count.left += departure.animals
  if @count.home == :named { return }

  Departure { holding, document, at, rest, .. } = departure
  sheep = @count.remaining()
  makes_some_up = @shortfall is some(earlier) and sheep < earlier.sheep
  if @count.is_short() {
    if makes_some_up or rest is not :some_stayed {
      @shortfall = Shortfall { holding, sheep, document, at }
    }
  } else if makes_some_up {
    @shortfall = none
  }
}

fn Tally.doubt_after(self, departure: Departure) -> Doubt? {
  if departure.rest is not :unsaid { return none }
  if @count.home is not none { return :rest_unsaid }
  if @count.is_short() and not @is_clear { :shortfall } else { none }
}

// The departure has just been sent, and doesn't say that some stayed.
fn Tally.take_off(edit self, departure: Departure, reported: [Stay]) -> Exit {
  Departure { document, at, .. } = departure
  doubt = @doubt_after(departure)

  // A lot that may have missed this departure is still to be accounted for.
  if doubt is none and not reported.any(stay => stay.start <= @count.last_came and at < stay.end) {
    @is_clear = true
    @count.home = none
  }

  Exit { document, at, doubt, is_overdrawn: @count.is_overdrawn() }
}

spec fn ends_with_exit(arrivals: [Arrival], departures: [Departure]) -> Bool {
  departures.last() is some(last)
    and last.rest is not :some_stayed
    and every arrival in arrivals { arrival.at < last.at }
}

// The last move would take the flock off, but more than a tenth of all the sheep that ever came
// haven't left.
pub spec fn ends_short(traffic: Traffic) -> Bool {
  came = traffic.arrivals.sum(arrival => arrival.animals)
  ends_with_exit(traffic.arrivals, traffic.departures)
    and 10 * (came - traffic.departures.sum(departure => departure.animals)) > came
}

// `reported` has the flock's stays on this holding.
pub fn balance(traffic: Traffic, home: Home?, reported: [Stay]) -> Balance {
  claim if home != :named and ends_short(traffic) { result.shortfalls.size > 0 }

  Traffic { arrivals, departures, .. } = traffic
  spec came = arrivals.sum(arrival => arrival.animals)
  var tally = Tally { count: Count { home, expected: arrivals } }, exits = List<Exit>()
  for done, departure in departures {
    invariant if home != :named {
      tally.hides_nothing()
        and (tally.earlier_shortfalls.size > 0
          or tally.count.excess() >= 9 * came - 10 * departures[..done].sum(gone => gone.animals))
        and if ends_with_exit(arrivals, departures[..done]) {
          tally.count.expected.is_empty()
            and if tally.count.is_short() { tally.shortfall is not none }
        }
    }

    invariant every arrival in tally.count.expected { arrivals.has(arrival) }

    tally.send(departure)
    if departure.rest is not :some_stayed { exits.push(tally.take_off(departure, reported)) }
  }

  tally.start_again()
  Balance { exits, shortfalls: tally.earlier_shortfalls }
}
