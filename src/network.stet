// A simulated network, which loses, repeats, delays and so reorders messages.
import json { Json }
import random { Rng }
import ./chance { happens }
import ./fleet { Percent, Positive }

pub data Weather is Json {
  loss_percent: Percent = 0,
  repeat_percent: Percent = 0,
  max_delay_seconds: Positive = 1,
  late_percent: Percent = 0,         // these are held up far longer than the rest,
  max_late_seconds: Positive = 300,  // for up to this long
}

pub data Sent<T> { at: Int, message: T }

pub type Network<T> {
  weather: Weather,
  rng: Rng,
  in_flight: Map<Int, List<T>>,  // by the second in which they arrive
  pub readonly sent: Int = 0,
  pub readonly lost: Int = 0,
  pub readonly repeated: Int = 0,
  pub readonly log: ProofOnly<List<Sent<T>>> = proof_only([]),
}
  // It never invents or alters a message.
  claim every _, messages in @in_flight {
    every message in messages {
      any sent in @log { identical(sent.message, message) }
    }
  }

  claim every method except [send] { identical(@log, old @log) }

pub fn Network.new<T>(weather: Weather, rng: Rng) -> Network<T> {
  Network { weather, rng, in_flight: Map() }
}

fn Network.carry(edit self, now: Int, take message: T) {
  proved require any sent in @log { identical(sent.message, message) }

  is_late = happens(edit @rng, @weather.late_percent)
  longest = if is_late { @weather.max_late_seconds } else { @weather.max_delay_seconds }
  @in_flight.get_or_insert(now + 1 + @rng.below(longest), []).push(message)
}

pub fn Network.send<T: Copy>(edit self, now: Int, take message: T) {
  claim identical(@log, old @log + [Sent { at: now, message: old message }])

  @log = proof_only(@log + [Sent { at: now, message }])
  @sent += 1
  if happens(edit @rng, @weather.loss_percent) {
    @lost += 1
    return
  }

  if happens(edit @rng, @weather.repeat_percent) {
    @repeated += 1
    @carry(now, message)
  }

  @carry(now, message)
}

// Call this for every second.
pub fn Network.arrivals(edit self, now: Int) -> List<T> {
  claim every message in result {
    any sent in @log { identical(sent.message, message) }
  }

  @in_flight.swap_remove(now) else []
}
