// These tests run the real main on a simulated machine.
import server/scenarios { CommandResult, run_command, write_file }

const fleet_json: [u8] = embed "../examples/fleet.json"

fn with_tool(scene: fn()) {
  scenarios.run(main, autostart: false, files: [("fleet", fleet_json)], scene)
}

fn refusal(message: Str) -> CommandResult {
  CommandResult { exit_code: 2, stderr: "waves: {message}\n" }
}

test "plan shows the waves" with scenarios {
  with_tool(() => {
    lines = run_command("plan fleet").stdout.lines().map(line => line.words().list().join(" "))
    expect lines[1] == "1 tartu-1, narva-1 all -"
  })
}

test "plan says why a fleet can't be rolled out" with scenarios {
  with_tool(() => {
    write_file("narrow", fleet_json.replace(`"max_wave": 4`, `"max_wave": 1`))
    expect run_command("plan narrow") == refusal(
      "can't start: no wave of at most 1 server reaches every required client kind "
        + "and leaves each an old server"
    )
  })
}

test "a file that can't be used is named" with scenarios {
  with_tool(() => {
    expect run_command("plan absent") == refusal("absent: no such file or folder")
    write_file("empty", `{"release": "1", "policy": {"max_wave": 1}, "clients": [], "servers": []}`)
    expect run_command("plan empty") == refusal("empty: there are no servers")
  })
}
