// Whole plans, refusals and stories, just as the command prints them.
import server/scenarios { CommandResult, run_command }
import ./main

fn result_of(arguments: Str, files: [(Str, [u8])]) -> CommandResult {
  var result = CommandResult {}
  scenarios.run(main.main, autostart: false, files: files, () => {
    result = run_command(arguments)
  })

  result
}

fn plan_of(fleet: Str) -> CommandResult { result_of("plan fleet", [("fleet", fleet.bytes)]) }

fn run_of(
  fleet: Str,
  trouble: Str,
  release: Str = `{"name": "4.2"}`,
  seed: Int = 1,
) -> CommandResult {
  files: [(Str, [u8])] = [
    ("fleet", fleet.bytes),
    ("release", release.bytes),
    ("trouble", trouble.bytes),
  ]
  result_of("run fleet release --trouble trouble --seed {seed}", files)
}

fn printing(exit_code: Int, lines: Str) -> CommandResult {
  CommandResult { exit_code, stdout: "{lines}\n" }
}

test "the plan of six servers" with scenarios {
  fleet = `
    {"release": "4.1",
      "policy": {"max_wave": 2},
      "clients": [{"name": "web", "evidence": 100}, {"name": "card", "evidence": 10}],
      "servers": [
        {"name": "a", "traffic": {"web": 600}},
        {"name": "b", "traffic": {"web": 300, "card": 6}},
        {"name": "c", "traffic": {"web": 60, "card": 6}},
        {"name": "d", "traffic": {"web": 120}},
        {"name": "e", "traffic": {"web": 900, "card": 6}},
        {"name": "f", "traffic": {"web": 200}}]}
    `
  expected = `
    wave  servers  client kinds  takes the last old server of
    1     c        all           -
    2     b, d     all           -
    3     a, f     web           -
    4     e        all           web, card
    `
  expect plan_of(fleet) == printing(0, expected)
}

test "the refusal of a kind that has only one server" with scenarios {
  fleet = `
    {"release": "4.1",
      "policy": {"max_wave": 1},
      "clients": [{"name": "web", "evidence": 10}, {"name": "card", "evidence": 10}],
      "servers": [
        {"name": "a", "traffic": {"web": 60, "card": 6}},
        {"name": "b", "traffic": {"web": 60}}]}
    `
  expect plan_of(fleet) == CommandResult {
    exit_code: 2,
    stderr: "waves: can't start: card has only one server, and needs one to try the release "
      + "and another to keep the old one\n",
  }
}

// Server a goes first, and usually has no traffic.
const idle_pair = `
  {"release": "4.1",
    "policy": {"max_wave": 1, "patience_seconds": 30, "fresh_seconds": 20},
    "clients": [{"name": "web", "evidence": 10}],
    "servers": [{"name": "a", "traffic": {"web": 0}}, {"name": "b", "traffic": {"web": 60}}]}
  `

test "the story of a roll call that no old server answers" with scenarios {
  trouble = `{"outages": [{"node": "b", "at_second": 0}]}`
  expected = `
    0:00:00  (b crashes, and never comes back)
    0:00:30  The wait for the old servers is out of time, so the controller retreats.

    What really happened, which the controller can't see:
    client       failed on 4.2  failed on 4.1  unanswered  hidden faults
    web                      -              -          31  -
    all clients              -              -          31
    Of 27 messages, the network lost 0 and repeated 0.

    RETREATED in wave 1: every server runs 4.1.
    - web has no old server with a fresh report.
    `
  expect run_of(idle_pair, trouble) == printing(1, expected)
}

test "the story of a release that never installs" with scenarios {
  trouble = `{"failed_install_percent": 100}`
  expected = `
    0:00:05  Wave 1 of 2 begins on a.
    0:00:35  Wave 1 is out of time, so the controller retreats.
             client  successes  needed  failed on 4.2  failed on 4.1
             web             0      10              -    0/25 (0.0%)  too few successes
    0:00:40  Every upgraded server confirms that it's back on 4.1.

    What really happened, which the controller can't see:
    client       failed on 4.2  failed on 4.1  unanswered  hidden faults
    web                      -    0/41 (0.0%)           0  -
    all clients              -    0/41 (0.0%)           0
    Of 43 messages, the network lost 0 and repeated 0.

    RETREATED in wave 1: every server runs 4.1.
    - web had 0 of the 10 successes that it needs.
    - a last reported that it hadn't installed 4.2.
    `
  expect run_of(idle_pair, trouble) == printing(1, expected)
}

test "the story of a server that dies in its wave" with scenarios {
  trouble = `{"outages": [{"node": "a", "at_second": 3}]}`
  expected = `
    0:00:03  (a crashes, and never comes back)
    0:00:05  Wave 1 of 2 begins on a.
    0:00:35  Wave 1 is out of time, so the controller retreats.
             client  successes  needed  failed on 4.2  failed on 4.1
             web             0      10              -    0/25 (0.0%)  too few successes

    What really happened, which the controller can't see:
    client       failed on 4.2  failed on 4.1  unanswered  hidden faults
    web                      -    0/66 (0.0%)           0  -
    all clients              -    0/66 (0.0%)           0
    Of 56 messages, the network lost 0 and repeated 0.

    STRANDED: the controller retreated in wave 1, but a may still have 4.2.
    - web had 0 of the 10 successes that it needs.
    - a sent no fresh report.
    `
  expect run_of(idle_pair, trouble) == printing(3, expected)
}

test "the story of a controller that is down for too long" with scenarios {
  trouble = `{"outages": [{"node": "controller", "at_second": 8, "seconds": 40}]}`
  expected = `
    0:00:05  Wave 1 of 2 begins on a.
    0:00:08  (controller crashes, and is down for 40 s)
    0:00:50  Wave 1 went unwatched for too long, so the controller retreats.
    0:00:55  Every upgraded server confirms that it's back on 4.1.

    What really happened, which the controller can't see:
    client       failed on 4.2  failed on 4.1  unanswered  hidden faults
    web                      -    0/56 (0.0%)           0  -
    all clients              -    0/56 (0.0%)           0
    Of 18 messages, the network lost 0 and repeated 0.

    RETREATED in wave 1: every server runs 4.1.
    - The controller was down too long to trust the evidence.
    `
  expect run_of(idle_pair, trouble) == printing(1, expected)
}

test "the story of soaking waves that go around a dead server" with scenarios {
  fleet = `
    {"release": "4.1",
      "policy": {
        "max_wave": 1, "tolerance_percent": 5, "patience_seconds": 120, "fresh_seconds": 20,
        "max_absent": 1, "soak_seconds": 60},
      "clients": [
        {"name": "web", "evidence": 50, "usual_failure_percent": 0.5},
        {"name": "card", "evidence": 10}],
      "servers": [
        {"name": "a", "traffic": {"web": 600, "card": 2}},
        {"name": "b", "traffic": {"web": 700, "card": 40}},
        {"name": "c", "traffic": {"web": 800, "card": 40}},
        {"name": "d", "traffic": {"web": 900, "card": 40}}]}
    `
  trouble = `
    {"network": {"loss_percent": 10, "repeat_percent": 10, "max_delay_seconds": 3},
      "outages": [{"node": "d", "at_second": 0}]}
    `
  expected = `
    0:00:00  (d crashes, and never comes back)
    0:00:05  Wave 1 begins on a. Absent: d.
    0:00:10  Wave 1 soaks until 0:01:10.
    0:00:10  card is scarce, so 17% of it is steered to a.
    0:01:10  Wave 1 passes.
             client  successes  needed  failed on 4.2   failed on 4.1
             web           798      50   8/806 (1.0%)  8/1,845 (0.4%)  ok
             card           20      10    0/20 (0.0%)     0/92 (0.0%)  ok

    0:01:10  Wave 2 begins on b. Absent: d.
    0:01:25  Wave 2 soaks until 0:02:25.
    0:02:25  Wave 2 passes.
             client  successes  needed    failed on 4.2   failed on 4.1
             web         1,179      50  11/2,179 (0.5%)  5/1,331 (0.4%)  ok
             card           71      10      0/75 (0.0%)     0/68 (0.0%)  ok

    0:02:25  Wave 3 begins on c. Absent: d.
    0:02:30  Wave 3 soaks until 0:03:30.
    0:03:30  Wave 3 passes.
             client  successes  needed    failed on 4.2    failed on 4.1
             web         1,106      50  20/2,992 (0.7%)  13/3,176 (0.4%)  ok
             card           56      10     0/121 (0.0%)     0/160 (0.0%)  ok

    0:03:30  Waiting for d.
    0:05:30  The wait is out of time, so the controller stops.

    What really happened, which the controller can't see:
    client          failed on 4.2    failed on 4.1  unanswered  hidden faults
    web          72/12,433 (0.6%)  18/4,006 (0.4%)         111  -
    card             0/477 (0.0%)     0/193 (0.0%)           5  -
    all clients  72/12,910 (0.6%)  18/4,199 (0.4%)         116
    Of 526 messages, the network lost 54 and repeated 41.

    PARTIAL: every server runs 4.2 except d, left on 4.1.
    `
  expect run_of(fleet, trouble, seed: 3) == printing(4, expected)
}

test "the story of late harm, with no old server left to compare with" with scenarios {
  fleet = `
    {"release": "4.1",
      "policy": {
        "max_wave": 1, "tolerance_percent": 5, "patience_seconds": 30, "fresh_seconds": 20,
        "soak_seconds": 900},
      "clients": [
        {"name": "web", "evidence": 10},
        {"name": "card", "evidence": 10, "usual_failure_percent": 2}],
      "servers": [
        {"name": "a", "traffic": {"web": 600, "card": 60}},
        {"name": "b", "traffic": {"web": 700, "card": 60}}]}
    `
  trouble = `{"outages": [{"node": "b", "at_second": 400}]}`
  release = `{"name": "4.2", "faults": [{"client": "card", "percent": 100, "after_seconds": 600}]}`
  expected = `
    0:00:05  Wave 1 of 2 begins on a.
    0:00:10  Wave 1 soaks until 0:15:10.
    0:00:10  card is scarce, so 50% of it is steered to a.
    0:06:40  (b crashes, and never comes back)
    0:10:25  Wave 1 does harm, so the controller retreats.
             client  successes  needed   failed on 4.2   failed on 4.1
             web         6,229      10  0/6,229 (0.0%)  0/4,492 (0.0%)  ok
             card           64      10   24/88 (27.3%)               -  CLEARLY FAILS MORE
    0:10:30  Every upgraded server confirms that it's back on 4.1.

    What really happened, which the controller can't see:
    client         failed on 4.2   failed on 4.1  unanswered  hidden faults
    web           0/6,281 (0.0%)  0/4,723 (0.0%)       2,649  -
    card           42/741 (5.7%)    4/393 (1.0%)         128  100% fail, after 600 s
    all clients  42/7,022 (0.6%)  4/5,116 (0.1%)       2,777
    Of 587 messages, the network lost 0 and repeated 0.

    RETREATED in wave 1: every server runs 4.1.
    - card failed 24/88 (27.3%) of its requests on 4.2, against a usual 2%. Its requests from before 0:09:20 were too old to count.
    `
  expect run_of(fleet, trouble, release, seed: 2) == printing(1, expected)
}
