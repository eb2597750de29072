// Asks the farm register and the market's register. README.md describes what they serve.
//
// A register answers with an empty list if it has nothing to report. A 404 is a failure like any
// other, or a mistyped address would look like a register in which no sheep ever met.
import error
import json { Json }
import settings
import web
import ./moves { Animals, Document, Event, Flock, Holding, Register, Report }

pub type Registers { farm: web.Client, market: web.Client }

pub fn from_settings() -> Registers {
  farm = settings.url("FARM_URL") else fail error.other("FARM_URL isn't set")
  market = settings.url("MARKET_URL") else fail error.other("MARKET_URL isn't set")
  var registers = Registers { farm: client_for(farm), market: client_for(market) }
  if settings.has("FARM_TOKEN") {
    registers.farm.auth = web.bearer_from_env("FARM_TOKEN", farm)
  }

  if settings.has("MARKET_TOKEN") {
    registers.market.auth = web.bearer_from_env("MARKET_TOKEN", market)
  }

  registers
}

// Every call only reads, so one that fails can simply be made again.
fn client_for(url: Url) -> web.Client {
  web.Client { site: web.site(url), timeout: 10s, retry: web.Retry { max_attempts: 3 } }
}

fn Registers.client(self, register: Register) -> read web.Client {
  match register {
    :farm => @farm
    :market => @market
  }
}

data MovesReply is Json { flock: Flock, first_holding: Holding?, reports: List<ReportReply> }

data ReportReply {
  document: Document,
  event: Event,
  from: Holding,
  to: Holding,
  at: Moment,
  animals: Animals,
  some_stayed: Bool?,
}

ReportReply is Json { null_is_none = false }

// All that one register has on a flock.
pub data Record { flock: Flock, first_holding: Holding?, reports: List<Report> }

pub fn Registers.record_of(self, register: Register, flock: Flock) -> Record {
  reply = @client(register).get_json<MovesReply>("/moves?flock={Text(flock)}")
  if reply.flock != flock { fail error.other("the answer is about another flock") }

  reports = reply.reports.map(report => {
    ReportReply { document, event, from, to, at, animals, some_stayed } = report
    Report { register, document, event, from, to, at, animals, some_stayed }
  })

  Record { flock, first_holding: reply.first_holding, reports }
}

// Every flock that one register has ever placed on a holding, or seen sent to it.
pub data Listing is Json { holding: Holding, flocks: List<Flock> }

pub fn Registers.listing_of(self, register: Register, holding: Holding) -> Listing {
  listing = @client(register).get_json<Listing>("/flocks?holding={Text(holding)}")
  if listing.holding != holding { fail error.other("the answer is about another holding") }
  listing
}
