// These tests run the real main on a simulated machine.
import server/scenarios { CommandResult, run_command, write_file }
import ./fleet_files { Client, Policy, bot, brisk, busy_fleet, fleet_file, web }

const fleet_json: [u8] = embed "../examples/fleet.json"

// The example fleet, with these fields in place of its `max_wave` of 4.
fn example_with(fields: Str) -> List<u8> { fleet_json.replace(`"max_wave": 4`, fields) }

// The rare kind usually sends 2 of every 202 requests.
fn pair(patience_seconds: Int = 600, card_evidence: Int = 5, b_rates: [Int] = [100, 1]) -> Text {
  clients = [Client { name: "app", evidence: 20 }, Client { name: "card", evidence: card_evidence }]
  fleet_file(Policy { patience_seconds }, clients, [[100, 1], b_rates], release: "1")
}

fn with_tool(scene: fn()) {
  pair_json = pair()
  files: [(Str, [u8])] = [
    ("fleet", fleet_json),
    ("pair", pair_json.bytes),
    ("sound", `{"name": "2"}`.bytes),
    ("broken", `{"name": "2", "faults": [{"client": "card", "percent": 100}]}`.bytes),
  ]

  scenarios.run(main, autostart: false, files: files, scene)
}

// A run's exit code and its last paragraph.
fn ending(arguments: Str) -> (Int, Text) {
  result = run_command(arguments)
  (result.exit_code, result.stdout.split_text("\n\n").last() else "")
}

fn refusal(message: Str) -> CommandResult {
  CommandResult { exit_code: 2, stderr: "waves: {message}\n" }
}

test "plan shows the waves" with scenarios {
  with_tool(() => {
    lines = run_command("plan fleet").stdout.lines().map(line => line.words().list().join(" "))
    expect lines[1] == "1 tartu-1, narva-1 all -"
  })
}

test "plan says why a fleet can't be rolled out" with scenarios {
  with_tool(() => {
    write_file("narrow", example_with(`"max_wave": 1`))
    expect run_command("plan narrow") == refusal(
      "can't start: no wave of at most 1 server reaches every required client kind "
        + "and leaves each an old server"
    )
  })
}

test "a file that can't be used is named" with scenarios {
  with_tool(() => {
    expect run_command("plan absent") == refusal("absent: no such file or folder")
    write_file("empty", `{"release": "1", "policy": {"max_wave": 1}, "clients": [], "servers": []}`)
    expect run_command("plan empty") == refusal("empty: there are no servers")
  })
}

test "a run says how it ended, and why" with scenarios {
  with_tool(() => {
    expect ending("run pair sound") == (0, "FINISHED: every server runs 2.\n")
    (code, text) = ending("run pair broken")
    expect code == 1 and text.starts_with("RETREATED in wave 1: every server runs 1.\n- card ")

    write_file("hasty", pair(patience_seconds: 5))
    expect ending("run hasty sound").1.contains("- card had 0 of the 5 successes that it needs.")
  })
}

test "a kind that needs no evidence isn't called ok" with scenarios {
  with_tool(() => {
    // Only the first wave's server has the card, so there's nothing to compare it with.
    write_file("optional", pair(card_evidence: 0, b_rates: [900]))
    rows =
      run_command("run optional broken").stdout.lines().filter(line => line.contains("  card "))
    expect rows.size == 2 and rows.all(row => row.ends_with("  not required"))
  })
}

test "the seed decides the run" with scenarios {
  with_tool(() => {
    expect run_command("run pair sound --seed 7") == run_command("run pair sound --seed 7")
    expect run_command("run pair sound --seed 7") != run_command("run pair sound --seed 8")
  })
}

test "a run in trouble names the servers at fault" with scenarios {
  with_tool(() => {
    write_file("dead", `{"outages": [{"node": "a", "at_second": 400}]}`)
    write_file("slow", pair(card_evidence: 50))
    (code, text) = ending("run slow sound --trouble dead")
    expect code == 3 and text.ends_with("- a sent no fresh report.\n")
    expect text.starts_with("STRANDED: the controller retreated in wave 1, but a may still have 2.")

    write_file("stuck", `{"failed_install_percent": 100}`)
    expect ending("run pair sound --trouble stuck").1
      .ends_with("- a last reported that it hadn't installed 2.\n")
  })
}

test "sweep counts the outcomes" with scenarios {
  with_tool(() => {
    [_, row] = run_command("sweep pair broken --runs 5").stdout.lines() else panic("one outcome")
    expect row.words().list()[..3] == ["retreated", "1", "5"]
    expect run_command("sweep pair broken --runs 0").exit_code == 2
  })
}

// Expects all five runs of a fleet to end in the same way.
fn expect_sweep(
  fleet: Str,
  outcome: Str,
  wave: Int,
  time: Str,
  faults: Str = "",
  outages: Str = "",
) {
  write_file("busy", fleet)
  write_file("release", `{"name": "4.2", "faults": [` + faults + "]}")
  write_file("trouble", `{"outages": [` + outages + "]}")
  header = "{"outcome".pad_end(outcome.size)}  in wave  runs  median time  first seed\n"
  row = "{outcome}        {wave}     5      {time}           1\n"
  expect run_command("sweep busy release --runs 5 --trouble trouble")
    == CommandResult { exit_code: 0, stdout: header + row }
}

test "the release's crashes turn it back, and the trouble file's don't" with scenarios {
  with_tool(() => {
    fleet = busy_fleet(servers: 2, clients: [web, bot])
    expect_sweep(fleet, "finished", 2, "0:00:25")

    a_restarts = `{"node": "a", "at_second": 7, "seconds": 10}`
    expect_sweep(fleet, "finished", 2, "0:00:35", outages: a_restarts)

    at_once = `{"client": "web", "percent": 100, "effect": "crash", "after_seconds": 0}`
    expect_sweep(fleet, "retreated", 1, "0:00:25", faults: at_once)

    later = `{"client": "bot", "percent": 100, "effect": "crash", "after_seconds": 7}`
    expect_sweep(fleet, "retreated", 2, "0:00:45", faults: later)
  })
}

test "wave 1 neither begins nor passes without an old server" with scenarios {
  with_tool(() => {
    fleet = busy_fleet(servers: 2, clients: [web, bot])
    both_dead = `{"node": "a", "at_second": 0}, {"node": "b", "at_second": 0}`
    expect_sweep(fleet, "retreated", 1, "0:01:00", outages: both_dead)

    old_dies = `{"node": "a", "at_second": 0, "seconds": 40}, {"node": "b", "at_second": 13}`
    expect_sweep(fleet, "retreated", 1, "0:01:10", outages: old_dies)
  })
}

test "the controller may be down for just the patience" with scenarios {
  with_tool(() => {
    fleet = busy_fleet(servers: 2, clients: [web, bot])
    outage = `{"node": "controller", "at_second": 13, "seconds": 60}`
    expect_sweep(fleet, "finished", 2, "0:01:30", outages: outage)

    longer = `{"node": "controller", "at_second": 13, "seconds": 65}`
    expect_sweep(fleet, "retreated", 1, "0:01:25", outages: longer)
  })
}

const lenient = Policy { ..brisk, max_absent: 1 }
const a_is_dead = `{"node": "a", "at_second": 0}`

test "the waves go around a dead server, and then wait for it" with scenarios {
  with_tool(() => {
    fleet = busy_fleet(servers: 4, lenient)
    expect_sweep(fleet, "partial", 3, "0:01:35", outages: a_is_dead)
    expect ending("run busy release --trouble trouble")
      == (4, "PARTIAL: every server runs 4.2 except a, left on 4.1.\n")

    comes_back = `{"node": "a", "at_second": 0, "seconds": 50}`
    expect_sweep(fleet, "finished", 4, "0:01:05", outages: comes_back)

    crash = `{"client": "web", "percent": 100, "effect": "crash", "after_seconds": 40}`
    expect_sweep(fleet, "retreated", 3, "0:01:10", faults: crash, outages: a_is_dead)
  })
}

test "no wave begins or passes over the limit, or without an upgraded server" with scenarios {
  with_tool(() => {
    fleet = busy_fleet(servers: 4, lenient)
    two_dead = a_is_dead + `, {"node": "b", "at_second": 0}`
    expect_sweep(fleet, "retreated", 1, "0:01:00", outages: two_dead)

    strict = busy_fleet(servers: 4, Policy { ..brisk, max_absent: 0 })
    away = `{"node": "d", "at_second": 3, "seconds": 50}`
    expect_sweep(strict, "finished", 4, "0:01:20", outages: away)

    upgraded_dies = `{"node": "a", "at_second": 8}`
    expect_sweep(fleet, "stranded", 1, "0:02:05", outages: upgraded_dies)
  })
}

test "the roll call goes on until a first wave can be picked" with scenarios {
  with_tool(() => {
    card = Client { name: "card", evidence: 10 }
    policy = Policy { ..lenient, max_wave: 2 }
    fleet = fleet_file(policy, [web, card], [[6000, 6000], [6000, 6000], [6000], [6000]])
    late = `{"node": "a", "at_second": 0, "seconds": 30}`
    expect_sweep(fleet, "finished", 3, "0:01:05", outages: late)
  })
}

test "an absent server's clients reach a server that usually has none of them" with scenarios {
  with_tool(() => {
    fleet = fleet_file(lenient, [web, bot], [[6000, 0], [6100], [6200, 6000]])
    crash = `{"client": "bot", "percent": 100, "effect": "crash", "after_seconds": 0}`
    dead = `{"node": "c", "at_second": 0}`
    expect_sweep(fleet, "retreated", 1, "0:00:25", faults: crash, outages: dead)
  })
}

test "max_absent doesn't change what plan shows" with scenarios {
  with_tool(() => {
    write_file("lenient", example_with(`"max_wave": 4, "max_absent": 2`))
    expect run_command("plan lenient") == run_command("plan fleet")
  })
}

fn soaking(soak_seconds: Int) -> Policy { Policy { ..brisk, soak_seconds } }

test "every wave soaks, even for longer than the patience, and a leftover's too" with scenarios {
  with_tool(() => {
    expect_sweep(busy_fleet(servers: 3, soaking(0)), "finished", 3, "0:00:35")
    expect_sweep(busy_fleet(servers: 3, soaking(72)), "finished", 3, "0:04:05")

    going_around = busy_fleet(servers: 3, Policy { ..lenient, soak_seconds: 20 })
    late = `{"node": "a", "at_second": 0, "seconds": 80}`
    expect_sweep(going_around, "finished", 3, "0:01:50", outages: late)
  })
}

test "harm ends a soak" with scenarios {
  with_tool(() => {
    fleet = busy_fleet(servers: 3, soaking(70), [web, bot])
    crash = `{"client": "bot", "percent": 100, "effect": "crash", "after_seconds": 42}`
    expect_sweep(fleet, "retreated", 1, "0:01:20", faults: crash)
  })
}

test "a soak starts on its servers' word, goes by the clock and uses no patience" with scenarios {
  with_tool(() => {
    wider = busy_fleet(servers: 3, Policy { ..soaking(30), max_wave: 2 })
    late = `{"node": "a", "at_second": 4, "seconds": 20}`
    expect_sweep(wider, "finished", 3, "0:02:10", outages: late)

    fleet = busy_fleet(servers: 3, soaking(30))
    unwatched = `{"node": "controller", "at_second": 13, "seconds": 40}`
    expect_sweep(fleet, "finished", 3, "0:02:10", outages: unwatched)

    old_die = `{"node": "b", "at_second": 12}, {"node": "c", "at_second": 12}`
    expect_sweep(fleet, "retreated", 1, "0:01:40", outages: old_die)
  })
}

test "plan ignores a soak, but refuses a negative one" with scenarios {
  with_tool(() => {
    write_file("soaking", example_with(`"max_wave": 4, "soak_seconds": 9`))
    expect run_command("plan soaking") == run_command("plan fleet")

    write_file("negative", busy_fleet(servers: 3, soaking(-1)))
    result = run_command("plan negative")
    expect result.exit_code == 2 and result.stdout == "" and result.stderr.contains("soak_seconds")
  })
}

const wary = Policy { fresh_seconds: 20 }  // unlike brisk, it has the default tolerance

// In these fleets, a is the lightest server and goes first, so b is an old server in wave 1.
const b_dies = `{"node": "b", "at_second": 6}`

test "a release that fails every request is turned back when the old servers die" with scenarios {
  with_tool(() => {
    policy = Policy { ..wary, patience_seconds: 600, soak_seconds: 600 }
    two = fleet_file(policy, [web], [[6000], [6100]])
    at_once = `{"client": "web", "percent": 100}`
    expect_sweep(two, "retreated", 1, "0:00:30", faults: at_once, outages: b_dies)

    shorter = Policy { ..wary, patience_seconds: 300, soak_seconds: 100 }
    three = fleet_file(shorter, [web], [[6000], [6100], [6200]])
    later = `{"client": "web", "percent": 100, "after_seconds": 200}`
    c_dies = `{"node": "c", "at_second": 111}`
    expect_sweep(three, "retreated", 2, "0:03:40", faults: later, outages: c_dies)
  })
}

test "a kind's usual failures neither pass a wave nor count as harm" with scenarios {
  with_tool(() => {
    client = Client { ..web, usual_failure_percent: 50 }
    flaky = fleet_file(Policy { ..wary, patience_seconds: 60 }, [client], [[6000], [6100]])
    expect_sweep(flaky, "retreated", 1, "0:01:10", outages: b_dies)
  })
}

test "clear harm late in a soak is a retreat, whether or not its kind is required" with scenarios {
  with_tool(() => {
    policy = Policy { ..wary, tolerance_percent: 50, patience_seconds: 30, soak_seconds: 900 }
    two = fleet_file(policy, [web], [[6000], [6100]])
    late = `{"client": "web", "percent": 100, "after_seconds": 600}`
    expect_sweep(two, "retreated", 1, "0:10:50", faults: late)

    with_bot = fleet_file(policy, [web, bot], [[6000, 6000], [6100, 6000]])
    late_bot = `{"client": "bot", "percent": 100, "after_seconds": 600}`
    expect_sweep(with_bot, "retreated", 1, "0:10:50", faults: late_bot)
  })
}

test "a long soak doesn't turn back a sound release that has many scarce kinds" with scenarios {
  set_time_limit(120s)
  with_tool(() => {
    policy = Policy { patience_seconds: 300, soak_seconds: 14_400 }
    clients = List.filled_by(20, kind => Client { name: "k{kind}", evidence: 100 })
    fleet = fleet_file(policy, clients, [List.filled(20, 4), List.filled(20, 50)])
    expect_sweep(fleet, "finished", 2, "8:00:15")
  })
}

test "a kind that usually fails is steered if that leaves it too few successes" with scenarios {
  with_tool(() => {
    client = Client { name: "web", evidence: 100, usual_failure_percent: 80 }
    fleet =
      fleet_file(Policy { tolerance_percent: 100, soak_seconds: 900 }, [client], [[14], [600]])
    expect_sweep(fleet, "finished", 2, "0:30:15")

    write_file("flaky", fleet_file(Policy { tolerance_percent: 10 }, [client], [[14], [600]]))
    expect run_command("run flaky sound").stdout
      .contains("0:00:10  web is scarce, so 11% of it is steered to a.\n")
    [_, row] = run_command("sweep flaky sound").stdout.lines() else panic("one outcome")
    expect row.words().list()[..3] == ["finished", "2", "100"]
  })
}
