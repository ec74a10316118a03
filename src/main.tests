// These tests run the real main on a simulated machine.
import server/scenarios { CommandResult, run_command, write_file }

const fleet_json: [u8] = embed "../examples/fleet.json"

// The rare kind sends 2 of every 202 requests.
const pair_json = `
  {"release": "1", "policy": {"max_wave": 1, "patience_seconds": 600},
    "clients": [{"name": "app", "evidence": 20}, {"name": "card", "evidence": 5}],
    "servers": [
      {"name": "a", "traffic": {"app": 100, "card": 1}},
      {"name": "b", "traffic": {"app": 100, "card": 1}}]}
  `

fn with_tool(scene: fn()) {
  files: [(Str, [u8])] = [
    ("fleet", fleet_json),
    ("pair", pair_json.bytes),
    ("sound", `{"name": "2"}`.bytes),
    ("broken", `{"name": "2", "faults": [{"client": "card", "percent": 100}]}`.bytes),
  ]

  scenarios.run(main, autostart: false, files: files, scene)
}

// A run's exit code and its last paragraph.
fn ending(arguments: Str) -> (Int, Text) {
  result = run_command(arguments)
  (result.exit_code, result.stdout.split_text("\n\n").last() else "")
}

fn refusal(message: Str) -> CommandResult {
  CommandResult { exit_code: 2, stderr: "waves: {message}\n" }
}

test "plan shows the waves" with scenarios {
  with_tool(() => {
    lines = run_command("plan fleet").stdout.lines().map(line => line.words().list().join(" "))
    expect lines[1] == "1 tartu-1, narva-1 all -"
  })
}

test "plan says why a fleet can't be rolled out" with scenarios {
  with_tool(() => {
    write_file("narrow", fleet_json.replace(`"max_wave": 4`, `"max_wave": 1`))
    expect run_command("plan narrow") == refusal(
      "can't start: no wave of at most 1 server reaches every required client kind "
        + "and leaves each an old server"
    )
  })
}

test "a file that can't be used is named" with scenarios {
  with_tool(() => {
    expect run_command("plan absent") == refusal("absent: no such file or folder")
    write_file("empty", `{"release": "1", "policy": {"max_wave": 1}, "clients": [], "servers": []}`)
    expect run_command("plan empty") == refusal("empty: there are no servers")
  })
}

test "a run says how it ended, and why" with scenarios {
  with_tool(() => {
    expect ending("run pair sound") == (0, "FINISHED: every server runs 2.\n")
    (code, text) = ending("run pair broken")
    expect code == 1 and text.starts_with("RETREATED in wave 1: every server runs 1.\n- card ")

    write_file("hasty", pair_json.replace("600", "5"))
    expect ending("run hasty sound").1.contains("- card had 0 of the 5 successes that it needs.")
  })
}

test "a kind that needs no evidence isn't called ok" with scenarios {
  with_tool(() => {
    // Only the first wave's server has the card, so there's nothing to compare it with.
    optional = pair_json.replace(`"evidence": 5`, `"evidence": 0`)
    write_file("optional", optional.replace(`"app": 100, "card": 1}}]`, `"app": 900}}]`))
    rows =
      run_command("run optional broken").stdout.lines().filter(line => line.contains("  card "))
    expect rows.size == 2 and rows.all(row => row.ends_with("  not required"))
  })
}

test "the seed decides the run" with scenarios {
  with_tool(() => {
    expect run_command("run pair sound --seed 7") == run_command("run pair sound --seed 7")
    expect run_command("run pair sound --seed 7") != run_command("run pair sound --seed 8")
  })
}

test "a run in trouble names the servers at fault" with scenarios {
  with_tool(() => {
    write_file("dead", `{"outages": [{"node": "a", "at_second": 400}]}`)
    write_file("slow", pair_json.replace(`"evidence": 5`, `"evidence": 50`))
    (code, text) = ending("run slow sound --trouble dead")
    expect code == 3 and text.ends_with("- a sent no fresh report.\n")
    expect text.starts_with("STRANDED: the controller retreated in wave 1, but a may still have 2.")

    write_file("stuck", `{"failed_install_percent": 100}`)
    expect ending("run pair sound --trouble stuck").1
      .ends_with("- a last reported that it hadn't installed 2.\n")
  })
}

test "sweep counts the outcomes" with scenarios {
  with_tool(() => {
    [_, row] = run_command("sweep pair broken --runs 5").stdout.lines() else panic("one outcome")
    expect row.words().list()[..3] == ["retreated", "1", "5"]
    expect run_command("sweep pair broken --runs 0").exit_code == 2
  })
}

// It tolerates any failure rate, and has its evidence within a second.
const busy_json = `
  {"release": "4.1",
    "policy": {"max_wave": 1, "tolerance_percent": 100,
      "patience_seconds": 60, "fresh_seconds": 20},
    "clients": [{"name": "web", "evidence": 10}, {"name": "bot", "evidence": 0}],
    "servers": [
      {"name": "a", "traffic": {"web": 6000, "bot": 6000}},
      {"name": "b", "traffic": {"web": 6000, "bot": 6000}}]}
  `

// Expects all five runs of a busy fleet to end in the same way.
fn expect_sweep(
  outcome: Str,
  wave: Int,
  time: Str,
  faults: Str = "",
  outages: Str = "",
  fleet: Str = busy_json,
) {
  write_file("busy", fleet)
  write_file("release", `{"name": "4.2", "faults": [` + faults + "]}")
  write_file("trouble", `{"outages": [` + outages + "]}")
  header = "{"outcome".pad_end(outcome.size)}  in wave  runs  median time  first seed\n"
  row = "{outcome}        {wave}     5      {time}           1\n"
  expect run_command("sweep busy release --runs 5 --trouble trouble")
    == CommandResult { exit_code: 0, stdout: header + row }
}

test "the release's crashes turn it back, and the trouble file's don't" with scenarios {
  with_tool(() => {
    expect_sweep("finished", 2, "0:00:25")
    expect_sweep("finished", 2, "0:00:35", outages: `{"node": "a", "at_second": 7, "seconds": 10}`)

    at_once = `{"client": "web", "percent": 100, "effect": "crash", "after_seconds": 0}`
    expect_sweep("retreated", 1, "0:00:25", faults: at_once)

    later = `{"client": "bot", "percent": 100, "effect": "crash", "after_seconds": 7}`
    expect_sweep("retreated", 2, "0:00:45", faults: later)
  })
}

test "wave 1 neither begins nor passes without an old server" with scenarios {
  with_tool(() => {
    both_dead = `{"node": "a", "at_second": 0}, {"node": "b", "at_second": 0}`
    expect_sweep("retreated", 1, "0:01:00", outages: both_dead)

    old_dies = `{"node": "a", "at_second": 0, "seconds": 40}, {"node": "b", "at_second": 13}`
    expect_sweep("retreated", 1, "0:01:10", outages: old_dies)
  })
}

test "the controller may be down for just the patience" with scenarios {
  with_tool(() => {
    outage = `{"node": "controller", "at_second": 13, "seconds": 60}`
    expect_sweep("finished", 2, "0:01:30", outages: outage)
    expect_sweep("retreated", 1, "0:01:25", outages: outage.replace("60", "65"))
  })
}

const four_json = `
  {"release": "4.1",
    "policy": {"max_wave": 1, "tolerance_percent": 100,
      "patience_seconds": 60, "fresh_seconds": 20, "max_absent": 1},
    "clients": [{"name": "web", "evidence": 10}],
    "servers": [
      {"name": "a", "traffic": {"web": 6000}}, {"name": "b", "traffic": {"web": 6000}},
      {"name": "c", "traffic": {"web": 6000}}, {"name": "d", "traffic": {"web": 6000}}]}
  `

const a_is_dead = `{"node": "a", "at_second": 0}`

test "the waves go around a dead server, and then wait for it" with scenarios {
  with_tool(() => {
    expect_sweep("partial", 3, "0:01:35", outages: a_is_dead, fleet: four_json)
    expect ending("run busy release --trouble trouble")
      == (4, "PARTIAL: every server runs 4.2 except a, left on 4.1.\n")

    comes_back = `{"node": "a", "at_second": 0, "seconds": 50}`
    expect_sweep("finished", 4, "0:01:05", outages: comes_back, fleet: four_json)

    crash = `{"client": "web", "percent": 100, "effect": "crash", "after_seconds": 40}`
    expect_sweep("retreated", 3, "0:01:10", faults: crash, outages: a_is_dead, fleet: four_json)
  })
}

test "no wave begins or passes over the limit, or without an upgraded server" with scenarios {
  with_tool(() => {
    two_dead = a_is_dead + `, {"node": "b", "at_second": 0}`
    expect_sweep("retreated", 1, "0:01:00", outages: two_dead, fleet: four_json)

    strict = four_json.replace(`"max_absent": 1`, `"max_absent": 0`)
    away = `{"node": "d", "at_second": 3, "seconds": 50}`
    expect_sweep("finished", 4, "0:01:20", outages: away, fleet: strict)

    upgraded_dies = `{"node": "a", "at_second": 8}`
    expect_sweep("stranded", 1, "0:02:05", outages: upgraded_dies, fleet: four_json)
  })
}

test "the roll call goes on until a first wave can be picked" with scenarios {
  with_tool(() => {
    fleet = `
      {"release": "4.1",
        "policy": {"max_wave": 2, "tolerance_percent": 100,
          "patience_seconds": 60, "fresh_seconds": 20, "max_absent": 1},
        "clients": [{"name": "web", "evidence": 10}, {"name": "card", "evidence": 10}],
        "servers": [
          {"name": "a", "traffic": {"web": 6000, "card": 6000}},
          {"name": "b", "traffic": {"web": 6000, "card": 6000}},
          {"name": "c", "traffic": {"web": 6000}}, {"name": "d", "traffic": {"web": 6000}}]}
      `
    late = `{"node": "a", "at_second": 0, "seconds": 30}`
    expect_sweep("finished", 3, "0:01:05", outages: late, fleet: fleet)
  })
}

test "an absent server's clients reach a server that usually has none of them" with scenarios {
  with_tool(() => {
    fleet = `
      {"release": "4.1",
        "policy": {"max_wave": 1, "tolerance_percent": 100,
          "patience_seconds": 60, "fresh_seconds": 20, "max_absent": 1},
        "clients": [{"name": "web", "evidence": 10}, {"name": "bot", "evidence": 0}],
        "servers": [
          {"name": "a", "traffic": {"web": 6000, "bot": 0}},
          {"name": "b", "traffic": {"web": 6100}},
          {"name": "c", "traffic": {"web": 6200, "bot": 6000}}]}
      `
    crash = `{"client": "bot", "percent": 100, "effect": "crash", "after_seconds": 0}`
    dead = `{"node": "c", "at_second": 0}`
    expect_sweep("retreated", 1, "0:00:25", faults: crash, outages: dead, fleet: fleet)
  })
}

test "max_absent doesn't change what plan shows" with scenarios {
  with_tool(() => {
    write_file("lenient", fleet_json.replace(`"max_wave": 4`, `"max_wave": 4, "max_absent": 2`))
    expect run_command("plan lenient") == run_command("plan fleet")
  })
}

fn three_soaking(seconds: Int) -> Text {
  fleet = `
    {"release": "4.1",
      "policy": {"max_wave": 1, "tolerance_percent": 100,
        "patience_seconds": 60, "fresh_seconds": 20, "soak_seconds": SOAK},
      "clients": [{"name": "web", "evidence": 10}],
      "servers": [
        {"name": "a", "traffic": {"web": 6000}}, {"name": "b", "traffic": {"web": 6000}},
        {"name": "c", "traffic": {"web": 6000}}]}
    `
  fleet.replace("SOAK", "{seconds}")
}

test "every wave soaks, even for longer than the patience, and a leftover's too" with scenarios {
  with_tool(() => {
    expect_sweep("finished", 3, "0:00:35", fleet: three_soaking(0))
    expect_sweep("finished", 3, "0:04:05", fleet: three_soaking(72))

    lenient = three_soaking(20).replace(`"max_wave": 1`, `"max_wave": 1, "max_absent": 1`)
    late = `{"node": "a", "at_second": 0, "seconds": 80}`
    expect_sweep("finished", 3, "0:01:50", outages: late, fleet: lenient)
  })
}

test "harm ends a soak" with scenarios {
  with_tool(() => {
    fleet = three_soaking(70)
      .replace(`"evidence": 10}`, `"evidence": 10}, {"name": "bot", "evidence": 0}`)
      .replace(`"web": 6000`, `"web": 6000, "bot": 6000`)
    crash = `{"client": "bot", "percent": 100, "effect": "crash", "after_seconds": 42}`
    expect_sweep("retreated", 1, "0:01:20", faults: crash, fleet: fleet)
  })
}

test "a soak starts on its servers' word, goes by the clock and uses no patience" with scenarios {
  with_tool(() => {
    wider = three_soaking(30).replace(`"max_wave": 1`, `"max_wave": 2`)
    late = `{"node": "a", "at_second": 4, "seconds": 20}`
    expect_sweep("finished", 3, "0:02:10", outages: late, fleet: wider)

    unwatched = `{"node": "controller", "at_second": 13, "seconds": 40}`
    expect_sweep("finished", 3, "0:02:10", outages: unwatched, fleet: three_soaking(30))

    old_die = `{"node": "b", "at_second": 12}, {"node": "c", "at_second": 12}`
    expect_sweep("retreated", 1, "0:01:40", outages: old_die, fleet: three_soaking(30))
  })
}

test "plan ignores a soak, but refuses a negative one" with scenarios {
  with_tool(() => {
    write_file("soaking", fleet_json.replace(`"max_wave": 4`, `"max_wave": 4, "soak_seconds": 9`))
    expect run_command("plan soaking") == run_command("plan fleet")

    write_file("negative", three_soaking(-1))
    result = run_command("plan negative")
    expect result.exit_code == 2 and result.stdout == "" and result.stderr.contains("soak_seconds")
  })
}

// Server a goes first. `policy` has the fields that vary.
fn web_pair(policy: Str) -> Text {
  fleet = `
    {"release": "4.1", "policy": {"max_wave": 1, "fresh_seconds": 20, POLICY},
      "clients": [{"name": "web", "evidence": 10}],
      "servers": [{"name": "a", "traffic": {"web": 6000}}, {"name": "b", "traffic": {"web": 6100}}]}
    `
  fleet.replace("POLICY", policy)
}

const b_dies = `{"node": "b", "at_second": 6}`

test "a release that fails every request is turned back when the old servers die" with scenarios {
  with_tool(() => {
    pair = web_pair(`"patience_seconds": 600, "soak_seconds": 600`)
    at_once = `{"client": "web", "percent": 100}`
    expect_sweep("retreated", 1, "0:00:30", faults: at_once, outages: b_dies, fleet: pair)

    three = web_pair(`"patience_seconds": 300, "soak_seconds": 100`)
      .replace("6100}}", `6100}}, {"name": "c", "traffic": {"web": 6200}}`)
    later = `{"client": "web", "percent": 100, "after_seconds": 200}`
    c_dies = `{"node": "c", "at_second": 111}`
    expect_sweep("retreated", 2, "0:03:40", faults: later, outages: c_dies, fleet: three)
  })
}

test "a kind's usual failures neither pass a wave nor count as harm" with scenarios {
  with_tool(() => {
    flaky = web_pair(`"patience_seconds": 60`)
      .replace(`"evidence": 10`, `"evidence": 10, "usual_failure_percent": 50`)
    expect_sweep("retreated", 1, "0:01:10", outages: b_dies, fleet: flaky)
  })
}

test "clear harm late in a soak is a retreat, whether or not its kind is required" with scenarios {
  with_tool(() => {
    pair = web_pair(`"tolerance_percent": 50, "patience_seconds": 30, "soak_seconds": 900`)
    late = `{"client": "web", "percent": 100, "after_seconds": 600}`
    expect_sweep("retreated", 1, "0:10:50", faults: late, fleet: pair)

    with_bot = pair
      .replace(`"evidence": 10}`, `"evidence": 10}, {"name": "bot", "evidence": 0}`)
      .replace("00}}", `00, "bot": 6000}}`)
    expect_sweep("retreated", 1, "0:10:50", faults: late.replace("web", "bot"), fleet: with_bot)
  })
}

test "a long soak doesn't turn back a sound release that has many scarce kinds" with scenarios {
  set_time_limit(120s)
  with_tool(() => {
    names = List.filled_by(20, kind => `"k` + "{kind}" + `"`)
    fleet = `
      {"release": "4.1", "policy": {"max_wave": 1, "patience_seconds": 300, "soak_seconds": 14400},
        "clients": [KINDS],
        "servers": [{"name": "a", "traffic": {FEW}}, {"name": "b", "traffic": {MANY}}]}
      `
      .replace("KINDS", names.map(name => `{"name": ` + name + `, "evidence": 100}`).join(", "))
      .replace("FEW", names.map(name => "{name}: 4").join(", "))
      .replace("MANY", names.map(name => "{name}: 50").join(", "))
    expect_sweep("finished", 2, "8:00:15", fleet: fleet)
  })
}

test "a kind that usually fails is steered if that leaves it too few successes" with scenarios {
  with_tool(() => {
    fleet = `
      {"release": "4.1", "policy": {"max_wave": 1, "tolerance_percent": 100, "soak_seconds": 900},
        "clients": [{"name": "web", "evidence": 100, "usual_failure_percent": 80}],
        "servers": [{"name": "a", "traffic": {"web": 14}}, {"name": "b", "traffic": {"web": 600}}]}
      `
    expect_sweep("finished", 2, "0:30:15", fleet: fleet)

    write_file("flaky", fleet.replace(`100, "soak_seconds": 900`, "10"))
    expect run_command("run flaky sound").stdout
      .contains("0:00:10  web is scarce, so 11% of it is steered to a.\n")
    [_, row] = run_command("sweep flaky sound").stdout.lines() else panic("one outcome")
    expect row.words().list()[..3] == ["finished", "2", "100"]
  })
}
