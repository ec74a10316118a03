const small = `
  {"release": "1", "policy": {"max_wave": 1},
    "clients": [{"name": "card", "evidence": 5}, {"name": "app", "evidence": 0}],
    "servers": [
      {"name": "a", "traffic": {"app": 7, "card": 0}}, {"name": "b", "traffic": {"card": 3}}]}
  `

test "a server with no traffic from a kind can still serve it, if it lists it" {
  fleet = parse(small)
  expect fleet.hosts[0].serves(0) and not fleet.hosts[1].serves(1)
  expect fleet.rate(0) == 3 and fleet.rate(1) == 7
  expect fleet.required_kinds() == [0]
}

fn complaint(from: Str, to: Str) -> Text {
  _ = parse(small.replace(from, to)) catch e {
    return match e {
      Invalid(invalid) => invalid.message
      json.Error(bad) => "{bad}"
    }
  }

  "accepted"
}

test "a fleet that makes no sense is refused" {
  expect complaint(`"b"`, `"a"`) == "two servers are named a"
  expect complaint(`"name": "app"`, `"name": "card"`) == "two client kinds are named card"
  expect complaint(`"card": 3`, `"cart": 3`) == "there's no client kind named cart"
  expect complaint(`"evidence": 5`, `"evidence": 0`) == "no client kind requires any evidence"
}

test "a bad value is refused with its place" {
  expect complaint(`"card": 3`, `"card": -3`).contains("servers[1].traffic")
  expect complaint(`"b"`, `"b\u001b"`).contains("must be one word")
  expect complaint(`"max_wave": 1`, `"max_wave": 0`).contains("policy.max_wave")
  expect complaint(`1},`, `1, "tolerance_percent": 101},`).contains("policy.tolerance_percent")
  expect complaint(`1},`, `1, "fresh_seconds": 4},`).contains("the time between polls")
  expect complaint(`1},`, `1, "patience": 4},`).contains("patience")
}

test "max_absent is optional, and a whole number from 0" {
  expect parse(small).policy.max_absent is none
  expect parse(small.replace(`1},`, `1, "max_absent": 0},`)).policy.max_absent == 0
  expect complaint(`1},`, `1, "max_absent": ` + each("-1", "0.5", `"1"`) + "},")
    .contains("policy.max_absent")
}

test "soak_seconds is 0 if it's left out, and a whole number from 0" {
  expect parse(small).policy.soak_seconds == 0
  expect parse(small.replace(`1},`, `1, "soak_seconds": 5000000000},`)).policy.soak_seconds
    == 5_000_000_000
  expect complaint(`1},`, `1, "soak_seconds": ` + each("-1", "0.5", `"1"`) + "},")
    .contains("policy.soak_seconds")
}

test "a damaged file is read or refused, with no panic" (position: u16, new_byte: u8?) {
  var source = copy small.bytes
  at = Int(position) % source.size
  if new_byte is some(byte) { source[at] = byte } else { source.truncate(at) }
  _ = parse(source) catch _ {}
}
