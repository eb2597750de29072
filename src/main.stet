// flock-visits FLOCK --since DATE --window DAYS
//
// FARM_URL and MARKET_URL say where the two registers are. FARM_TOKEN and MARKET_TOKEN are sent to
// them if they're set.
import cli
import io
import time
import ./contacts { Inquiry }
import ./moves { Flock }
import ./printout
import ./registers
import ./survey
import ./visits

// Lists the holdings to visit after a complaint is found in one flock.
data Options {
  flock: Flock,      // the affected flock
  since: time.Date,  // the first day on which it may have had the complaint
  window: Days,      // how many days ground stays a risk after a flock has left it
}

Options is cli.Cli {
  flock as "FLOCK", since as "--since DATE", window as "--window DAYS"
}

type Days = Int where it >= 0

table Outcome   | exit_code: u8 {
  complete      | 0
  unknown_flock | 1
  bad_request   | 2
  incomplete    | 3
}

fn stop(outcome: Outcome, message: LogLine) -> u8 {
  io.report(outcome.exit_code, "flock-visits: {message}")
}

fn main() -> u8 {
  // If a register didn't answer, the exit code says so, and so does the top of any list.
  claim survey.no_question_failed() or result == 3
  claim before Console.print(text) {
    survey.no_question_failed() or text.starts_with("INCOMPLETE")
  }

  // What's printed is the whole list, for all that was fetched.
  claim before Console.print(text) {
    any survey.conduct(_, inquiry, now) returned found {
      text == printout.visit_list(found, visits.make_list(inquiry, found.grazing(), now))
    }
  }

  claim after survey.conduct(_, inquiry, now) returned found {
    visits.make_list(inquiry, found.grazing(), now).is_empty() or Console.print called
  }

  options = cli.read<Options>("flock-visits") catch e { return cli.report(e) }
  now = Clock.now()
  since = options.since.start_of_day()
  if since > now { return stop(:bad_request, "--since is in the future") }

  sources = registers.from_settings() catch e { return stop(:bad_request, "{e}") }
  inquiry = Inquiry { flock: options.flock, since, window: 24h * options.window }
  found = survey.conduct(sources, inquiry, now)
  list = visits.make_list(inquiry, found.grazing(), now)

  // A flock that's known is always somewhere.
  if list.is_empty() {
    if found.is_complete() {
      return stop(:unknown_flock, "neither register knows flock {options.flock}")
    }

    io.print_error(printout.gap_lines(found).join("\n").trim())
    return stop(:incomplete, "couldn't get the moves of flock {options.flock}")
  }

  Console.print(printout.visit_list(found, list))
  if not found.is_complete() { return stop(:incomplete, "the list is incomplete") }
  Outcome.complete.exit_code
}
