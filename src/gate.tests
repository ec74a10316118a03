import ./messages { Report }
import ./samples { fleet_of, report_of }

// Server 0 is in wave 1, servers 1 and 2 are in wave 2, and server 3 is in wave 3. One may be
// absent.
fn review_of(
  reports: [Report],
  now: Int = 0,
  earlier: Tally = Tally {},
  absent_old: [Int] = [],
  question: Question = :harm,
  recent_since: Int? = none,
) -> Review {
  var fleet = fleet_of("ab a a ab")
  fleet.policy.max_absent = 1
  plan = Plan.of(fleet, [1, 2, 2, 3]) else panic("that's safe")
  var evidence = Evidence.new(reports[0].step, keeps_seconds: 100), attendance = Attendance.new()
  for report in reports {
    evidence.record(report)
    attendance.record(report)
  }

  recent = recent_since.map(since => evidence.counted_from(since))
  rollout = Rollout { plan, release: "new" }
  rollout.review(question, evidence, recent, [earlier, earlier], absent_old, attendance, now)
}

fn Review.standings(self) -> List<Standing> { @findings.map(finding => finding.standing) }

test "a wave passes on exactly the evidence required" {
  expect review_of([report_of(0, 1, "new", 10), report_of(3, 1, "old", 10)]).passes()
  expect review_of([report_of(0, 1, "new", 9), report_of(3, 1, "old", 10)]).standings()
    == [:short, :short]
}

test "plenty of one kind doesn't make up for another" {
  var lopsided = report_of(0, 1, "new", 9000)
  lopsided.tallies[1] = Tally { succeeded: 9, failed: 1 }
  review = review_of([lopsided, report_of(3, 1, "old", 100)])
  expect review.standings() == [:passed, :short] and not review.passes()
}

test "the unchanged servers have to be heard from too" {
  expect review_of([report_of(0, 1, "new", 10), report_of(3, 1, "old", 9)]).standings()
    == [:no_baseline, :no_baseline]
}

test "a few failures hold a wave, and many condemn it" {
  few = review_of([report_of(0, 1, "new", 50, 2), report_of(3, 1, "old", 100)])
  expect few.standings() == [:doubtful, :doubtful] and not few.passes() and not few.shows_harm()
  expect review_of([report_of(0, 1, "new", 50, 30), report_of(3, 1, "old", 100)]).shows_harm()
}

test "an earlier wave's server only vouches for a kind that the wave doesn't serve" {
  expect review_of([report_of(0, 2, "new", 50), report_of(3, 2, "old", 50)]).standings()
    == [:short, :passed]
}

test "a server that's silent, stale or on another release holds the wave" {
  others = [report_of(0, 2, "new", 50), report_of(1, 2, "new", 50), report_of(3, 2, "old", 50)]
  expect review_of(others).unconfirmed == [2] and not review_of(others).passes()
  expect review_of(others[..] + [report_of(2, 2, "old", 50)]).unconfirmed == [2]

  everyone = others[..] + [report_of(2, 2, "new", 0)]
  expect review_of(everyone, now: 60).passes()
  expect review_of(everyone, now: 61).unconfirmed == [0, 1, 2]
}

test "with no old server left, the last wave is compared with the earlier baseline" {
  reports = List.filled_by(4, server => report_of(server, 3, "new", 90, 10))
  expect review_of(reports, earlier: Tally { succeeded: 900, failed: 100 }).passes()
  expect review_of(reports, earlier: Tally { succeeded: 1000 }).shows_harm()
}

test "a wave passes with as many absent old servers as the limit, and no more" {
  reports = [report_of(0, 1, "new", 10), report_of(3, 1, "old", 10)]
  expect review_of(reports, absent_old: [1]).passes()
  expect not review_of(reports, absent_old: [1, 2]).passes()
}

test "after wave 1, a kind whose old servers are all absent is compared with the earlier baseline" {
  reports = List.filled_by(3, server => report_of(server, 2, "new", 90, 10))
  alike = Tally { succeeded: 900, failed: 100 }
  present = reports + [report_of(3, 1, "old", 0)]
  expect review_of(present, earlier: alike).standings() == [:no_baseline, :no_baseline]
  expect review_of(reports, earlier: alike, absent_old: [3]).passes()
  expect review_of(reports, earlier: Tally { succeeded: 1000 }, absent_old: [3]).shows_harm()

  first = [report_of(0, 1, "new", 10), report_of(3, 1, "old", 12)]
  expect review_of(first, earlier: alike, absent_old: [3]).findings[1].baseline.total() == 12
}

test "the usual failures only stand in once a kind's old servers have no fresh report of any wave" {
  failing = report_of(0, 1, "new", 0, 4)
  at_roll_call = [failing, report_of(3, 0, "old", 0)]
  expect review_of(at_roll_call, now: 60).standings() == [:short, :short]
  expect review_of(at_roll_call, now: 61).standings() == [:worse, :worse]
  expect review_of([failing, report_of(1, 0, "old", 0)]).standings() == [:short, :worse]
}

test "the usual failures don't stand in for enough old requests, however stale" {
  failing = report_of(0, 1, "new", 0, 4)
  expect review_of([failing, report_of(3, 1, "old", 0, 9)], now: 61).shows_harm()
  expect not review_of([failing, report_of(3, 1, "old", 0, 10)], now: 61).shows_harm()
}

// Server 0 has had these requests of each kind by second 7, and `later` since. Server 3 has had
// 100 successes in each of those stretches.
fn two_stretches(early: [Tally], later: Tally) -> List<Report> {
  first = Report { ..report_of(0, 1, "new", 0), asked_at: 7 }
  [
    Report { ..first, tallies: Map.of([0, 1], kind => (kind, early[kind])) },
    Report { ..first, serial: 1, tallies: Map.of([0, 1], kind => (kind, early[kind].plus(later))) },
    Report { ..report_of(3, 1, "old", 100), asked_at: 7 },
    Report { ..report_of(3, 1, "old", 200), asked_at: 7 },
  ]
}

test "a kind is shown with its recent counts only if the whole wave's don't show its harm" {
  early = [Tally { succeeded: 9000 }, Tally { succeeded: 50, failed: 10 }]
  review = review_of(two_stretches(early, later: Tally { failed: 30 }), recent_since: 7)
  expect review.standings() == [:worse, :worse]
  expect review.findings[0].counted_from == 7 and review.findings[0].trial.total() == 30
  expect review.findings[1].counted_from is none and review.findings[1].trial.total() == 90
}

test "too few recent successes are no harm, but hold a kind that the whole wave would pass" {
  early = [Tally { succeeded: 50 }, Tally { succeeded: 50, failed: 2 }]
  reports = two_stretches(early, later: Tally { succeeded: 9 })
  expect review_of(reports, question: :harm, recent_since: 7).standings() == [:passed, :doubtful]

  review = review_of(reports, question: :passing, recent_since: 7)
  expect review.standings() == [:short, :doubtful]
  expect review.findings[0].counted_from == 7 and review.findings[1].counted_from is none
}

test "a wave doesn't pass on too few recent successes, whatever the review is asked" {
  early = [Tally { succeeded: 50 }, Tally { succeeded: 50 }]
  succeeded: Size = each(9, 10)
  reports = two_stretches(early, later: Tally { succeeded })
  expect review_of(reports, question: each(Question.all), recent_since: 7).passes()
    == (succeeded == 10)
}
