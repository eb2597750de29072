// Fetches as much of the registers as the contacts lead to: the holdings where an exposed flock has
// been, the flocks that have been there too, and so on until nothing new turns up.
import error
import tasks
import ./contacts { Inquiry }
import ./moves { Flock, Holding, Move, Register }
import ./registers { Registers }
import ./stays { Stay }

const subjects_at_once = 4

// A register that's down could otherwise cost half a minute for every flock.
const failures_before_giving_up = 3

// A question that a register didn't answer. The subject is a flock or a holding.
pub data Gap { register: Register, subject: Text, reason: Text }

data History { moves: List<Move>, stays: List<Stay> }

pub type Survey {
  pub readonly inquiry: Inquiry,
  pub readonly now: Moment,
  pub readonly gaps: List<Gap> = [],
  failures_in_a_row: Map<Register, Int> = Map(),
  histories: Map<Flock, History> = Map(),
  searched: Set<Holding> = Set(),
}

pub fn Survey.grazing(self) -> List<Stay> {
  var grazing = List<Stay>()
  for _, history in @histories { grazing.extend(history.stays) }
  grazing
}

// The flock has to be one that was fetched, as every flock with a stay was.
pub fn Survey.moves_of(self, flock: Flock) -> [Move] { @histories[flock].moves }

pub fn Survey.is_complete(self) -> Bool { @gaps.is_empty() }

pub fn Survey.has_given_up_on(self, register: Register) -> Bool {
  @failures_in_a_row.get(register) is some(failures) and failures >= failures_before_giving_up
}

type Reply<A> = answer(A) | failure(Text)

// Asks both registers about each subject, and returns the answers that came. The rest are gaps.
fn Survey.ask_both<S: Copy + Shown, A: Owned>(
  edit self,
  subjects: [S],
  ask: concurrent fn(Register, S) -> A fails error.Error,
) -> List<A> {
  var answers = List<A>()
  for batch in subjects.chunks(subjects_at_once) {
    answering = Register.all.filter(register => not @has_given_up_on(register))
    questions = batch.flat_map(subject => answering.map(register => (register, subject)))
    replies = tasks.map(questions, ((register, subject)) => {
      answer = ask(register, subject) catch e { return Reply<A>.failure(e.operator_message()) }
      Reply<A>.answer(answer)
    })

    for index, reply in take replies {
      (register, subject) = questions[index]
      match take reply {
        :answer(answer) => {
          answers.push(answer)
          @failures_in_a_row[register] = 0
        }
        :failure(reason) => {
          @gaps.push(Gap { register, subject: "{subject}", reason })
          @failures_in_a_row.increment(register)
        }
      }
    }
  }

  answers
}

fn Survey.fetch_flocks(edit self, sources: Registers, flocks: [Flock]) {
  records = @ask_both(flocks, (register, flock) => sources.record_of(register, flock))

  // A flock keeps this if neither register answers, and is then possible wherever it's listed.
  for flock in flocks { @histories[flock] = History { moves: [], stays: [] } }
  for flock, own in records.group_by(record => record.flock) {
    history = moves.join(own.flat_map(record => copy record.reports))
    first_holdings = own.filter_map(record => record.first_holding)
    @histories[flock] = History {
      moves: history,
      stays: stays.reconstruct(flock, first_holdings, history, @now),
    }
  }
}

fn Survey.search_holdings(edit self, sources: Registers, holdings: [Holding]) {
  listings = @ask_both(holdings, (register, holding) => sources.listing_of(register, holding))
  @searched.extend(holdings)

  listed = Set.of(listings.flat_map(listing => copy listing.flocks))
  @fetch_flocks(sources, listed.keys().filter(flock => not @histories.has(flock)))
  for listing in listings {
    for flock in listing.flocks {
      stays.add_listing(edit @histories[flock].stays, flock, listing.holding, @now)
    }
  }
}

// The holdings that haven't been searched, though a flock was there after it was exposed.
fn Survey.leads(self) -> List<Holding> {
  grazing = @grazing()
  spread = contacts.follow(@inquiry, grazing)
  var leads = Set<Holding>()
  for stay in grazing {
    is_exposed = spread.exposed_at(stay.flock) is some(exposed) and exposed < stay.end
    if is_exposed and not @searched.has(stay.holding) { leads.add(stay.holding) }
  }

  leads.keys()
}

pub fn conduct(sources: Registers, inquiry: Inquiry, now: Moment) -> Survey {
  var survey = Survey { inquiry, now }
  survey.fetch_flocks(sources, [inquiry.flock])
  loop {
    leads = survey.leads()
    if leads.is_empty() { return survey }
    survey.search_holdings(sources, leads)
  }
}
