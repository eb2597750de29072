// Fetches as much of the registers as the contacts lead to: the holdings where an exposed flock has
// been, the flocks that have been there too, and so on until nothing new turns up.
import tasks
import ./contacts { Contact, Inquiry }
import ./histories { History }
import ./lists
import ./moves { Flock, Holding, Move, Register }
import ./registers { Listing, Record, Registers }
import ./stays { Stay }
import ./tallies { Shortfall }
import ./ways { Lot }

const subjects_at_once = 4

// A register that's down could otherwise cost half a minute for every flock.
const failures_before_giving_up = 3

// A question that a register didn't answer. The subject is a flock or a holding.
pub data Gap { register: Register, subject: Text, reason: Text }

pub type Survey {
  pub readonly inquiry: Inquiry,
  abattoirs: List<Holding>,
  pub readonly now: Moment,
  pub readonly gaps: List<Gap> = [],
  failures_in_a_row: Map<Register, Int> = Map(),
  histories: Map<Flock, History> = Map(),
  searched: Set<Holding> = Set(),
}
  // A register is only passed over after a gap has been noted.
  claim every _, failures in @failures_in_a_row { failures == 0 or @gaps.size > 0 }
  claim every flock, history in @histories { history.flock == flock and history.now == @now }

pub spec fn Survey.is_alive(self, stay: Stay) -> Bool {
  @histories.get(stay.flock) is some(history) and not history.ends_in_slaughter(stay, @abattoirs)
}

// Slaughtered sheep are left out here and in `lots`, but kept in their history. Otherwise the
// abattoir's listing would find the flock with no stay there, and make it possible at all times.
pub fn Survey.grazing(self) -> List<Stay> {
  claim every _, history in @histories {
    every stay in history.stays {
      result.has(stay) or history.ends_in_slaughter(stay, @abattoirs)
    }
  }

  claim every stay in result {
    @histories.has(stay.flock) and @histories[stay.flock].stays.has(stay) and @is_alive(stay)
  }

  // Every flock that has been anywhere has a holding to be listed under, or ended at an abattoir.
  claim every stay in result {
    history = @histories[stay.flock]
    any latest in history.stays {
      latest.flock == stay.flock
        and latest.end == @now
        and (result.has(latest) or history.ends_in_slaughter(latest, @abattoirs))
    }
  }

  var grazing = List<Stay>()
  for _, history in @histories { grazing.append(history.living(@abattoirs)) }
  grazing
}

pub fn Survey.lots(self) -> List<Lot> {
  claim every _, history in @histories {
    every stay in history.stays {
      history.ends_in_slaughter(stay, @abattoirs) or any lot in result { lot.stay == stay }
    }
  }

  claim every lot in result { @is_alive(lot.stay) }

  var lots = List<Lot>()
  for _, history in @histories { lots.append(history.living_lots(@abattoirs)) }
  lots
}

// A chain leads to the flock, but it has no sheep left alive to be listed.
pub spec fn Survey.drops(self, flock: Flock, grazing: [Stay]) -> Bool {
  @histories.has(flock)
    and (any chain: List<Contact> { contacts.is_chain(chain, @inquiry, grazing, flock) })
    and every stay in grazing { stay.flock != flock or stay.end != @now }
}

pub fn Survey.slaughtered_flocks(self) -> List<Flock> {
  claim every flock: Flock {
    if @drops(flock, @grazing()) { result.has(flock) }
  }

  grazing = @grazing()
  alive = Set.of(grazing.filter(stay => stay.end == @now).map(stay => copy stay.flock))
  gone = @histories.keys().filter(flock => not alive.has(flock))
  if gone.is_empty() { return [] }  // This saves a search.

  spread = contacts.follow(@inquiry, grazing)
  gone.filter(flock => spread.exposed_at(flock) is not none)
}

// Whether the registers put the affected flock anywhere, alive or not.
pub fn Survey.knows_flock(self) -> Bool {
  @histories.get(@inquiry.flock) is some(history) and not history.stays.is_empty()
}

// The flock has to be one that was fetched, as every flock with a stay was.
pub fn Survey.moves_of(self, flock: Flock) -> [Move] { @histories[flock].moves }

pub fn Survey.shortfalls_of(self, flock: Flock) -> [Shortfall] { @histories[flock].shortfalls }

pub fn Survey.is_complete(self) -> Bool { @gaps.is_empty() }

pub fn Survey.has_given_up_on(self, register: Register) -> Bool {
  @failures_in_a_row.get(register) is some(failures) and failures >= failures_before_giving_up
}

pub spec fn no_question_failed() -> Bool {
  Registers.record_of never failed and Registers.listing_of never failed
}

type Subject = flock(Flock) | holding(Holding)
type Reply = record(Record) | listing(Listing) | failure(Text)

fn Subject.text(self) -> Text {
  match self {
    :flock(flock) => "{flock}"
    :holding(holding) => "{holding}"
  }
}

fn ask(sources: Registers, register: Register, subject: Subject) -> Reply {
  claim (result is not :failure(_)) == no_question_failed()

  match subject {
    :flock(flock) => Reply.record(sources.record_of(register, flock))
    :holding(holding) => Reply.listing(sources.listing_of(register, holding))
  } catch e {
    Reply.failure(e.operator_message())
  }
}

data Answers { records: List<Record> = [], listings: List<Listing> = [] }

spec fn Answers.count(self) -> Int { @records.size + @listings.size }

fn Survey.ask_at_once(edit self, sources: Registers, subjects: [Subject], edit answers: Answers) {
  claim @is_complete() == ((old self).is_complete() and no_question_failed())
  claim if @is_complete() { answers.count() == (old answers).count() + 2 * subjects.size }

  answering = Register.all.filter(register => not @has_given_up_on(register))
  prove if @is_complete() { answering.size == 2 }
  questions = subjects.flat_map(subject => answering.map(register => (register, subject)))
  prove if @is_complete() { questions.size == 2 * subjects.size }
  replies = tasks.map(questions, ((register, subject)) => ask(sources, register, subject))
  prove if every reply in replies { reply is not :failure(_) } { no_question_failed() }
  prove if no_question_failed() {
    every reply in replies { reply is not :failure(_) }
  }

  spec came = replies
  for index, reply in take replies {
    invariant @is_complete()
      == ((old self).is_complete() and every done in came[..index] { done is not :failure(_) })
    invariant if @is_complete() { answers.count() == (old answers).count() + index }

    (register, subject) = questions[index]
    match take reply {
      :record(record) => answers.records.push(record)
      :listing(listing) => answers.listings.push(listing)
      :failure(reason) => {
        @gaps.push(Gap { register, subject: subject.text(), reason })
        @failures_in_a_row.increment(register)
        continue
      }
    }

    @failures_in_a_row[register] = 0
  }
}

// Asks both registers about each subject, and returns the answers that came. The rest are gaps.
fn Survey.ask_both(edit self, sources: Registers, subjects: [Subject]) -> Answers {
  claim @is_complete() == ((old self).is_complete() and no_question_failed())

  // A survey that's complete has skipped no question.
  claim if @is_complete() { result.count() == 2 * subjects.size }

  var answers = Answers {}
  for batch in subjects.chunks(subjects_at_once) {
    invariant @is_complete() == ((old self).is_complete() and no_question_failed())
    invariant if @is_complete() {
      answers.count() == 2 * (subjects.size - _rest.remaining().sum(rest => rest.size))
    }

    @ask_at_once(sources, batch, edit answers)
  }

  answers
}

// If neither register answered, a flock has no stays, and is then possible wherever it's listed.
fn Survey.add_flocks(edit self, flocks: [Flock], records: [Record]) {
  claim @gaps == old @gaps
  claim every record in records {
    if flocks.has(record.flock) {
      @histories.get(record.flock) is some(history) and history.includes(record)
    }
  }

  by_flock = records.group_by(record => record.flock)
  prove every record in records { by_flock[record.flock].has(record) }
  for at, flock in flocks {
    invariant every record in records {
      if flocks[..at].has(record.flock) {
        @histories.get(record.flock) is some(history) and history.includes(record)
      }
    }

    @histories[flock] = History(flock, by_flock.get(flock) else [], @now)
  }
}

fn Survey.fetch_flocks(edit self, sources: Registers, flocks: [Flock]) {
  claim @is_complete() == ((old self).is_complete() and no_question_failed())

  answers = @ask_both(sources, flocks.map(flock => Subject.flock(flock)))
  @add_flocks(flocks, answers.records)
}

fn Survey.search_holdings(edit self, sources: Registers, holdings: [Holding]) {
  claim @is_complete() == ((old self).is_complete() and no_question_failed())

  listings = @ask_both(sources, holdings.map(holding => Subject.holding(holding))).listings
  @searched.extend(holdings)

  // Of two equally good chains the first is shown, which mustn't be up to a register's order.
  listed = Set.of(listings.flat_map(listing => listing.flocks.sorted_by(flock => Text(flock))))
  @fetch_flocks(sources, listed.keys().filter(flock => not @histories.has(flock)))
  for listing in listings {
    for flock in listing.flocks { @histories[flock].add_listing(listing.holding) }
  }
}

// The holdings that haven't been searched, though a flock was there after it was exposed.
fn Survey.leads(self) -> List<Holding> {
  claim every stay in @grazing() {
    if contacts.follow(@inquiry, @grazing()).exposed_at(stay.flock) is some(exposed)
        and exposed < stay.end {
      @searched.has(stay.holding) or result.has(stay.holding)
    }
  }

  grazing = @grazing()
  spread = contacts.follow(@inquiry, grazing)
  var leads = Set<Holding>()
  for at, stay in grazing {
    invariant every done in grazing[..at] {
      if spread.exposed_at(done.flock) is some(exposed) and exposed < done.end {
        @searched.has(done.holding) or leads.has(done.holding)
      }
    }

    is_exposed = spread.exposed_at(stay.flock) is some(exposed) and exposed < stay.end
    if is_exposed and not @searched.has(stay.holding) { leads.add(stay.holding) }
  }

  leads.keys()
}

pub fn conduct(sources: Registers, inquiry: Inquiry, abattoirs: [Holding], now: Moment) -> Survey {
  claim result.inquiry == inquiry and result.abattoirs == abattoirs and result.now == now
  claim result.is_complete() == no_question_failed()

  // It only stops once it has searched all the ground that an exposed flock has been on.
  claim result.leads().is_empty()

  var survey = Survey { inquiry, abattoirs, now }
  survey.fetch_flocks(sources, [inquiry.flock])
  loop {
    leads = survey.leads()
    if leads.is_empty() { return survey }
    survey.search_holdings(sources, leads)
  }
}

// For the same fetched flocks, naming more abattoirs adds no flock or holding to the list.
pub proof fn abattoirs_add_nothing(fewer: Survey, more: Survey) {
  require identical(more.histories, fewer.histories)
  require every name in fewer.abattoirs { more.abattoirs.has(name) }
  claim if lists.make_list(fewer.inquiry, more.grazing(), fewer.now) returns shorter
      and lists.make_list(fewer.inquiry, fewer.grazing(), fewer.now) returns longer {
    every entry in shorter {
      every finding in entry.findings { lists.is_listed(longer, finding.stay, finding.chain) }
    }
  }

  if more.grazing() returns before and fewer.grazing() returns after {
    lists.more_stays_only_add(fewer.inquiry, before, after, fewer.now)
  }
}
