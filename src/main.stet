// flock-visits FLOCK --since DATE
//
// FARM_URL and MARKET_URL say where the two registers are. FARM_TOKEN and MARKET_TOKEN are sent to
// them if they're set.
import cli
import io
import tasks
import time
import ./moves { Flock, Register }
import ./printout
import ./registers

// Lists the holdings to visit after a complaint is found in one flock.
data Options {
  flock: Flock,      // the affected flock
  since: time.Date,  // the first day on which it may have had the complaint
}

Options is cli.Cli { flock as "FLOCK", since as "--since DATE" }

table Outcome   | exit_code: u8 {
  complete      | 0
  unknown_flock | 1
  bad_request   | 2
  incomplete    | 3
}

fn stop(outcome: Outcome, message: LogLine) -> u8 {
  io.report(outcome.exit_code, "flock-visits: {message}")
}

fn main() -> u8 {
  options = cli.read<Options>("flock-visits") catch e { return cli.report(e) }
  since = options.since.start_of_day()
  if since > Clock.now() { return stop(:bad_request, "--since is in the future") }

  sources = registers.from_settings() catch e { return stop(:bad_request, "{e}") }
  records = tasks.map(
    Register.all,
    register => sources.record_of(register, options.flock),
  ) catch e {
    return stop(:incomplete, "{e}")
  }

  if records.all(record => record.first_holding is none and record.reports.is_empty()) {
    return stop(:unknown_flock, "neither register knows flock {options.flock}")
  }

  history = moves.join(records.flat_map(record => copy record.reports))
  Console.print(printout.moves_since(options.flock, history, since).trim())
  Outcome.complete.exit_code
}
