// When the controller was down, which it can tell from the polls that it missed.
import ./fleet { poll_seconds }

// From a poll that it missed until the next one that it made.
data Gap { from: Int, until: Int }

pub type Downtime { next_poll: Int, gaps: List<Gap> }

pub fn Downtime.new() -> Downtime { Downtime { next_poll: 0, gaps: [] } }

pub fn Downtime.note_poll(edit self, now: Int) {
  if now > @next_poll { @gaps.push(Gap { from: @next_poll, until: now }) }
  @next_poll = now + poll_seconds
}

// The seconds of downtime that broke up the controller's last `uptime` seconds at work.
pub fn Downtime.during_last(self, uptime: Int, now: Int) -> Int {
  var total = 0
  for gap in reverse @gaps {
    if gap.until <= now - uptime - total { break }
    total += gap.until - gap.from
  }

  total
}

test "an earlier gap counts once a later one has been skipped" {
  var downtime = Downtime.new()
  for now in [0, 5, 110, 115, 140, 145] { downtime.note_poll(now) }
  expect [5, 6, 15, 16].map(uptime => downtime.during_last(uptime, 145)) == [0, 20, 20, 120]
}
