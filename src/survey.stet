// Fetches as much of the registers as the contacts lead to: the holdings where an exposed flock has
// been, the flocks that have been there too, and so on until nothing new turns up.
import tasks
import ./contacts { Inquiry }
import ./moves { Flock, Holding, Move, Register }
import ./registers { Registers }
import ./stays { Stay }

const calls_at_once = 8

data History { moves: List<Move>, stays: List<Stay> }

pub type Survey {
  pub readonly inquiry: Inquiry,
  pub readonly now: Moment,
  histories: Map<Flock, History> = Map(),
  searched: Set<Holding> = Set(),
}

pub fn Survey.grazing(self) -> List<Stay> {
  var grazing = List<Stay>()
  for _, history in @histories { grazing.extend(history.stays) }
  grazing
}

// The flock has to be one that was fetched, as every flock with a stay was.
pub fn Survey.moves_of(self, flock: Flock) -> [Move] { @histories[flock].moves }

// Asks both registers about each subject.
fn ask_both<S: Copy, A: Owned, E>(
  subjects: [S],
  ask: concurrent fn(Register, S) -> A fails E,
) -> List<A> {
  questions = subjects.flat_map(subject => Register.all.map(register => (register, subject)))
  tasks.map(questions, max_tasks: calls_at_once, ((register, subject)) => ask(register, subject))
}

fn Survey.fetch_flocks(edit self, sources: Registers, flocks: [Flock]) {
  records = ask_both(flocks, (register, flock) => sources.record_of(register, flock))
  for flock, own in records.group_by(record => record.flock) {
    history = moves.join(own.flat_map(record => copy record.reports))
    first_holdings = own.filter_map(record => record.first_holding)
    @histories[flock] = History {
      moves: history,
      stays: stays.reconstruct(flock, first_holdings, history, @now),
    }
  }
}

fn Survey.search_holdings(edit self, sources: Registers, holdings: [Holding]) {
  listings = ask_both(holdings, (register, holding) => sources.listing_of(register, holding))
  @searched.extend(holdings)

  listed = Set.of(listings.flat_map(listing => copy listing.flocks))
  @fetch_flocks(sources, listed.keys().filter(flock => not @histories.has(flock)))
  for listing in listings {
    for flock in listing.flocks {
      stays.add_listing(edit @histories[flock].stays, flock, listing.holding, @now)
    }
  }
}

// The holdings that haven't been searched, though a flock was there after it was exposed.
fn Survey.leads(self) -> List<Holding> {
  grazing = @grazing()
  spread = contacts.follow(@inquiry, grazing)
  var leads = Set<Holding>()
  for stay in grazing {
    is_exposed = spread.exposed_at(stay.flock) is some(exposed) and exposed <= stay.end
    if is_exposed and not @searched.has(stay.holding) { leads.add(stay.holding) }
  }

  leads.keys()
}

pub fn conduct(sources: Registers, inquiry: Inquiry, now: Moment) -> Survey {
  var survey = Survey { inquiry, now }
  survey.fetch_flocks(sources, [inquiry.flock])
  loop {
    leads = survey.leads()
    if leads.is_empty() { return survey }
    survey.search_holdings(sources, leads)
  }
}
