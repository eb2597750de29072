// Finds one flock's later lots: moves whose sheep an earlier move off the same holding may have
// left behind, though that move would have taken the flock off.
import ./counts { Count, Departure, Traffic }
import ./moves { Document, Holding }
import ./stays { Doubt }

// Why the holding can still have had a lot's sheep, and why their wait there is only possible.
pub table Supply | doubt: Doubt {
  enough_left    | :shortfall
  uncounted_home | :rest_unsaid
}

pub type LaterLots = Map<Document, Supply>

// The sheep that are still on a holding after the last move that would have taken the flock off.
// They include any that were too few to keep it there, or were said not to have stayed.
data Remainder { count: Count, since: Moment? = none, sheep: i128 = 0 }

// `going` is how many leave at that time, in all the lots that do.
fn Remainder.supply_for(self, departure: Departure, going: i128) -> Supply? {
  if departure.span.earliest <= try @since { return none }
  if @count.home is not none { return :uncounted_home }
  if 0 < @sheep and going <= @sheep { :enough_left } else { none }
}

fn Remainder.send(edit self, together: [Departure], going: i128) {
  last = together[together.size - 1]
  @count.receive(last)

  // If more leave than came, no move brought the rest, so they aren't owed by the sheep to come.
  @count.left = min(@count.left + going, @count.came)
  if together.any(departure => departure.rest is :none_stayed) { @count.home = none }

  if last.rest is :some_stayed {
    @sheep -= going
  } else {
    @sheep = @count.remaining()
    @since = last.at
  }
}

pub fn find(first_holdings: [Holding], traffic: Map<Holding, Traffic>) -> LaterLots {
  var found: LaterLots = Map()
  for _, here in traffic {
    home = here.home(first_holdings, known: [])
    var remainder = Remainder { count: Count { home, expected: here.arrivals } }
    for together in here.departures.chunks_by(departure => departure.at) {
      going = together.sum(departure => departure.animals)
      for departure in together {
        if remainder.supply_for(departure, going) is some(supply) {
          found[departure.document] = supply
        }
      }

      remainder.send(together, going)
    }
  }

  found
}
