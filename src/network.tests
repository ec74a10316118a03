// Sends the numbers below 100, one a second, and returns what arrives and the network.
fn deliver(weather: Weather) -> (List<Int>, Network<Int>) {
  var network = Network.new<Int>(weather, random.new(1)), arrived = List<Int>()
  for now in 0..500 {
    arrived.append(network.arrivals(now))
    if now < 100 { network.send(now, now) }
  }

  (arrived, network)
}

test "in calm weather, everything arrives once and in order" {
  expect deliver(Weather {}).0 == List.filled_by(100, number => number)
}

test "in bad weather, messages are lost, repeated and reordered" {
  (arrived, network) = deliver(Weather { loss_percent: 20, repeat_percent: 20, late_percent: 20 })
  expect network.lost > 0 and network.repeated > 0 and not arrived.is_sorted()
  expect Set.of(arrived).size == 100 - network.lost
  expect arrived.size == 100 - network.lost + network.repeated
}
