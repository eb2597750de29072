// Wrong requests, and registers that don't answer properly.
import server/scenarios {
  Behavior, CommandResult, Peers, checkpoint, peer_address, run_command, set_peer,
  set_peer_behavior,
}
import ../main { FakeFlock, FakeRegisters, moves_json, with_registers, with_settings }
import ../samples { october }
import ./flocks { handed_over, market_day, trace_ard }
import ./reading { list_in }

with scenarios
with Peers = FakeRegisters {}

test "a flock that neither register knows gets no list" {
  with_registers(market_day(), scene: () => {
    expect run_command(trace_ard.replace("ARD", "ADR"))
      == CommandResult { exit_code: 1, stderr: "flock-visits: neither register knows flock ADR\n" }
  })
}

test "a wrong command line is refused before any register is asked" {
  with_registers(market_day(), scene: () => {
    since = checkpoint()
    for date in ["2027-03-02", "2026-02-30", "soon"] {
      expect run_command(trace_ard.replace("2026-10-01", date)).exit_code == 2
    }

    for line in ["ARD --window 14", "ARD --since 2026-10-01", trace_ard.replace("14", "-1")] {
      expect run_command(line).exit_code == 2
    }

    expect since.outgoing_calls("GET").is_empty()
  })
}

test "both registers have to be named" {
  with_settings(["FARM_URL={peer_address("farm")}"], () => {
    expect run_command(trace_ard)
      == CommandResult { exit_code: 2, stderr: "flock-visits: MARKET_URL isn't set\n" }
  })
}

test "a token goes only to its own register" {
  with_registers(market_day(), ["MARKET_TOKEN=placeholder-token"], () => {
    since = checkpoint()
    expect run_command(trace_ard).exit_code == 0
    calls = since.outgoing_calls("GET /moves?flock=ARD")
    expect calls.size == 2 and calls.count(call => call.contains("placeholder-token")) == 1
  })
}

test "an error from a register is never taken for an empty answer" {
  with_registers(market_day(), scene: () => {
    set_peer(each("farm", "market"), :status(each(401, 404, 500, 503)))
    expect run_command(trace_ard).exit_code == 3
  })
}

test "nor is an answer that's damaged, or about something else" {
  good = moves_json(market_day(), "market", "ARD")
  body = each(
    "<html>",
    `{"flock":"ARD"}`,
    good.replace("ARD", "BAL"),
    good.replace("38", "-38"),
    good.replace("38", `38,"some_stayed":null`),
    good.replace("Mart", `\u001b[2J`),
    good.replace("Mart", `Mart\u00a0`),
    good.replace("2026-10-03", "2026-10-32"),
  )
  with_registers(market_day(), scene: () => {
    set_peer_behavior("market", Behavior { path: "/moves?flock=ARD", body: good })
    expect run_command(trace_ard).exit_code == 0

    set_peer_behavior("market", Behavior { path: "/moves?flock=ARD", body })
    expect run_command(trace_ard).exit_code == 3
  })
}

test "nor is a listing that's damaged, or of another holding" {
  body = each(`{"holding":"Mart"}`, `{"holding":"Hill","flocks":[]}`)
  with_registers(market_day(), scene: () => {
    set_peer_behavior(each("farm", "market"), Behavior { path: "/flocks?holding=Mart", body })
    run = run_command(trace_ard)
    expect run.exit_code == 3 and run.stdout.starts_with("INCOMPLETE: ")
  })
}

test "a call gets three tries of 10 seconds" {
  (delay, exit_code, calls) = each((9s, 0, 2), (11s, 3, 4))
  with_registers(market_day(), scene: () => {
    set_peer_behavior("market", Behavior { path: "/moves?flock=ARD", delay })
    since = checkpoint()
    expect run_command(trace_ard).exit_code == exit_code
    expect since.outgoing_calls("GET /moves?flock=ARD").size == calls
  })
}

test "a register that answers between its failures isn't given up on" {
  chain = List.filled_by(3, link => FakeFlock {
    name: "F{link}",
    home: "H{link}",
    reports: handed_over("M1 H{link} H{link + 1}", october(3, 4 * link)),
  })

  with_registers([FakeFlock { name: "ARD", home: "H0" }] + chain, scene: () => {
    set_peer_behavior("market", Behavior { path: "/flocks", response: :status(404) })
    printed = run_command(trace_ard).stdout
    expect printed.count("market register, about H") == 4 and not printed.contains("nothing more")
  })
}

test "if the market's register is down, the farm's still gives a list, marked as incomplete" {
  with_registers(market_day(), scene: () => {
    set_peer("market", :status(503))
    run = run_command(trace_ard)
    expect run.exit_code == 3 and run.stdout.starts_with("INCOMPLETE: ")
    expect run.stdout.contains(
      "BAL was with ARD [possible: no departure found for ARD] [possible: no arrival found for BAL]"
    )
    expect not run.stdout.contains("EAS")  // BAL had left its home before it could meet ARD.
    expect run.stdout.contains("market register, about ARD: ")
    expect run.stdout.count("market register, about") == 3
    expect run.stdout.ends_with("The market register was asked nothing more.\n")
  })
}

test "a flock whose moves can't be fetched is possible where it's listed" {
  with_registers(market_day(), scene: () => {
    for register in ["farm", "market"] {
      set_peer_behavior(register, Behavior { path: "/moves?flock=BAL", response: :status(500) })
    }

    run = run_command(trace_ard)
    expect run.exit_code == 3 and run.stdout.contains("Mart (possible)\n  BAL, possible contact")
    expect run.stdout.contains("FAR was with CUL")
  })
}

test "if neither register answers, the flock isn't called unknown" {
  with_registers(market_day(), scene: () => {
    for register in ["farm", "market"] { set_peer(register, :status(503)) }
    run = run_command(trace_ard)
    expect run.exit_code == 3 and run.stdout == ""
    expect run.stderr.contains("farm register, about ARD") and not run.stderr.contains("knows")
  })
}

test "whatever the network does, the list is whole or says that it isn't" {
  set_time_limit(120s)
  with_registers(market_day(), scene: () => {
    whole = list_in(run_command(trace_ard).stdout)
    for register in ["farm", "market"] { set_peer(register, :flaky(each(0, 20))) }
    run = simulate(() => run_command(trace_ard))
    if run.exit_code == 0 {
      expect list_in(run.stdout) == whole
    } else {
      expect run.stdout == "" or run.stdout.starts_with("INCOMPLETE: ")
    }
  })
}
