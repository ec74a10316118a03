// Where the controller's time goes. The time from one poll to the next uses up patience, unless the
// wave is soaking. A poll that's missed is downtime, and uses up none.
import ./downtime { Downtime }
import ./fleet { Policy, poll_seconds }

pub type Timer {
  pub readonly began_at: Int = 0,          // the poll that began this wave
  pub readonly waited: Int = 0,            // the patience that's used up by the next poll
  pub readonly soak_ends_at: Int? = none,  // once this wave's soak has started
  pub readonly downtime: Downtime = Downtime.new(),
  pub readonly down_before: Int = 0,  // how much of that came before this wave
}

pub fn Timer.new() -> Timer { Timer {} }

// Starts a new patience at this poll, which uses up the first of it.
pub fn Timer.renew_patience(edit self, now: Int) {
  @downtime.note_poll(now)
  @waited = poll_seconds
}

pub fn Timer.begin_wave(edit self, now: Int) {
  @renew_patience(now)
  @began_at = now
  @soak_ends_at = none
  @down_before = @downtime.total
}

pub fn Timer.start_soak(edit self, policy: Policy, now: Int) {
  @soak_ends_at = now + policy.soak_seconds
}

pub fn Timer.is_soaking(self, now: Int) -> Bool { @soak_ends_at is some(end) and now < end }

// Leaves the decision to the next poll, or returns false if the patience has run out.
pub fn Timer.keep_waiting(edit self, policy: Policy, now: Int) -> Bool {
  if not @is_soaking(now) {
    if @waited >= policy.patience_seconds { return false }
    @waited += poll_seconds
  }

  @downtime.note_poll(now)
  true
}

pub fn Timer.was_down_too_long(self, policy: Policy, now: Int) -> Bool {
  @downtime.so_far(now) - @down_before > policy.patience_seconds
}

// Whether the wave's age by the next poll is at most the patience that it has used and its
// downtime.
pub spec fn Timer.accounts_for_age(self) -> Bool {
  @downtime.next_poll - @began_at <= @waited + @downtime.total - @down_before
}
