// These tests run the real main on a simulated machine.
import server/scenarios { CommandResult, run_command, write_file }

const fleet_json: [u8] = embed "../examples/fleet.json"

fn with_tool(scene: fn()) {
  scenarios.run(main, autostart: false, files: [("fleet", fleet_json)], scene)
}

fn refusal(message: Str) -> CommandResult {
  CommandResult { exit_code: 2, stderr: "waves: {message}\n" }
}

test "plan reads the fleet" with scenarios {
  with_tool(() => {
    expect run_command("plan fleet").stdout.contains("notary: 21 a minute")
  })
}

test "a file that can't be used is named" with scenarios {
  with_tool(() => {
    expect run_command("plan absent") == refusal("absent: no such file or folder")
    write_file("empty", `{"release": "1", "policy": {"max_wave": 1}, "clients": [], "servers": []}`)
    expect run_command("plan empty") == refusal("empty: there are no servers")
  })
}
