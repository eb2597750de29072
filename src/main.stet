// flock-visits FLOCK --since DATE --window DAYS [--abattoir HOLDING]...
//   [--visits N [--seen HOLDING]... [--off-island HOLDING]...]
//
// FARM_URL and MARKET_URL say where the two registers are. FARM_TOKEN and MARKET_TOKEN are sent to
// them if they're set.
import cli
import io
import time
import ./contacts { Inquiry }
import ./lists { Entry }
import ./moves { Flock, Holding }
import ./plans { Limits, VisitCount }
import ./printout
import ./registers
import ./survey { Survey }

// Lists the holdings to visit after a complaint is found in one flock.
data Options {
  flock: Flock,                    // the affected flock
  since: time.Date,                // the first day on which it may have had the complaint
  window: Days,                    // how many days ground stays a risk after a flock has left it
  abattoirs: List<Holding> = [],   // a holding where sheep are slaughtered as they arrive
  visits: VisitCount?,             // print a plan for this many visits, in place of the list
  seen: List<Holding> = [],        // a holding that you've visited already
  off_island: List<Holding> = [],  // a holding that you can't get to
}
  where visits is not none or (seen.is_empty() and off_island.is_empty()),
    "--seen and --off-island need --visits"

Options is cli.Cli {
  flock as "FLOCK",
  since as "--since DATE",
  window as "--window DAYS",
  abattoirs as "--abattoir HOLDING",
  visits as "--visits N",
  seen as "--seen HOLDING",
  off_island as "--off-island HOLDING"
}

fn Options.limits(self) -> Limits? {
  Limits { visits: try @visits, seen: @seen, off_island: @off_island }
}

type Days = Int where it >= 0

table Outcome   | exit_code: u8 {
  complete      | 0
  unknown_flock | 1
  bad_request   | 2
  incomplete    | 3
}

fn stop(outcome: Outcome, message: LogLine) -> u8 {
  io.report(outcome.exit_code, "flock-visits: {message}")
}

// The list, or its plan if there are limits.
fn answer(found: Survey, list: [Entry], limits: Limits?) -> Text {
  claim result
    == if limits is some(given) {
      printout.visit_plan(
        found,
        list,
        plans.make_plan(found.inquiry, list, found.lots(), found.now, given),
      )
    } else {
      printout.visit_list(found, list)
    }

  claim found.is_complete() or result.starts_with("INCOMPLETE")

  given = limits else return printout.visit_list(found, list)
  plan = plans.make_plan(found.inquiry, list, found.lots(), found.now, given)
  printout.visit_plan(found, list, plan)
}

fn main() -> u8 {
  // If a register didn't answer, the exit code says so, and so does the top of any list.
  claim survey.no_question_failed() or result == 3
  claim before Console.print(text) {
    survey.no_question_failed() or text.starts_with("INCOMPLETE")
  }

  // What's printed is the whole list or its plan, for all that was fetched.
  claim before Console.print(text) {
    any survey.conduct(_, inquiry, _, now) returned found {
      any Options.limits(_) returned limits {
        text == answer(found, lists.make_list(inquiry, found.grazing(), now), limits)
      }
    }
  }

  claim after survey.conduct(_, inquiry, _, now) returned found {
    (lists.make_list(inquiry, found.grazing(), now).is_empty() and not found.knows_flock())
      or Console.print called
  }

  options = cli.read<Options>("flock-visits") catch e { return cli.report(e) }
  now = Clock.now()
  since = options.since.start_of_day()
  if since > now { return stop(:bad_request, "--since is in the future") }

  sources = registers.from_settings() catch e { return stop(:bad_request, "{e}") }
  inquiry = Inquiry { flock: options.flock, since, window: 24h * options.window }
  found = survey.conduct(sources, inquiry, options.abattoirs, now)
  list = lists.make_list(inquiry, found.grazing(), now)

  // The list is also empty if all the sheep that would be on it were slaughtered.
  if list.is_empty() and not found.knows_flock() {
    if found.is_complete() {
      return stop(:unknown_flock, "neither register knows flock {options.flock}")
    }

    io.print_error(printout.gap_lines(found).join("\n").trim())
    return stop(:incomplete, "couldn't get the moves of flock {options.flock}")
  }

  Console.print(answer(found, list, options.limits()))
  if not found.is_complete() { return stop(:incomplete, "the list is incomplete") }
  Outcome.complete.exit_code
}
