// What the controller can decide at a poll, with all that the story needs to say why.
import ./gate { Review }

// Pairs of a client kind and a server that it crashed on the new release.
pub type KnownCrashes = Set<(Int, Int)>

// What kept wave 1 from beginning.
pub type Obstacle =
  | uncovered(kinds: List<Int>)  // without `max_absent`, the kinds with no word from an old server
  | over_limit(absent_old: List<Int>)
  | no_first_wave(absent_old: List<Int>)
  | downtime

pub type Decision =
  | began(wave: Int, absent_old: List<Int>)
  | called_off(Obstacle)  // ends before wave 1, because the roll call is out of time
  | passed(wave: Int, Review, next: Decision?)  // :began or :waiting, unless it's finished
  | waiting(leftovers: List<Int>)  // only ever comes next after a pass
  | harmed(wave: Int, Review, KnownCrashes)  // retreats, for a crash or clearly more failures
  | timed_out(wave: Int, Review)  // retreats, because the evidence didn't come
  | lapsed(wave: Int)  // retreats, because it was down too long to trust the evidence
  | restored
  | stopped_waiting  // ends with the absent servers left on the old release
