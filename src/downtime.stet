// When the controller was down, which it can tell from the polls that it missed.
import ./fleet { poll_seconds }

// From a poll that it missed until the next one that it made.
data Gap { from: Int, until: Int }

pub type Downtime {
  pub readonly next_poll: Int = 0,
  pub readonly total: Int = 0,  // of the gaps, kept since every poll asks for it
  gaps: List<Gap> = [],
}
  claim @total == @gaps.sum(gap => gap.until - gap.from)

pub fn Downtime.new() -> Downtime { Downtime {} }

// The gap that a poll at this second ends, if it's late and hasn't been noted yet.
fn Downtime.latest(self, now: Int) -> Int { max(now - @next_poll, 0) }

pub fn Downtime.note_poll(edit self, now: Int) {
  if now > @next_poll {
    @gaps.push(Gap { from: @next_poll, until: now })
    @total += now - @next_poll
  }

  @next_poll = now + poll_seconds
}

// The seconds of downtime in the whole run, as of a poll at this second.
pub fn Downtime.so_far(self, now: Int) -> Int { @total + @latest(now) }

// The seconds of downtime that broke up the controller's last `uptime` seconds at work.
pub fn Downtime.during_last(self, uptime: Int, now: Int) -> Int {
  var total = @latest(now)
  for gap in reverse @gaps {
    if gap.until <= now - uptime - total { break }
    total += gap.until - gap.from
  }

  total
}

test "an earlier gap counts once a later one has been skipped" {
  var downtime = Downtime.new()
  for now in [0, 5, 110, 115, 140, 145] { downtime.note_poll(now) }
  expect [5, 6, 15, 16].map(uptime => downtime.during_last(uptime, 145)) == [0, 20, 20, 120]
}

test "a gap counts the same before and after the poll that ends it is noted" {
  var downtime = Downtime.new()
  for now in [0, 5, 110, 115] { downtime.note_poll(now) }
  if each(false, true) { downtime.note_poll(140) }
  expect downtime.so_far(140) == 120 and downtime.during_last(5, 140) == 20
}
