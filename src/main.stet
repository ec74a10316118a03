// The command line. Only this module reads files or prints.
import cli
import io
import json
import system
import ./fleet { Invalid, parse }

// Simulates a release that goes out in waves, each on evidence from every kind of client.
type Command =
  | plan(fleet: cli.File)  // show the fleet's client kinds

Command is cli.Cli

// Reads a file, and puts its name in any complaint about it.
fn load<T: Owned>(file: cli.File, read: fn([u8]) -> T fails Invalid | json.Error) -> T {
  source = io.read(file.path()) catch e { fail Invalid { message: "{e.unquoted()}" } }
  read(source) catch e {
    fail match e {
      Invalid(invalid) => Invalid { message: "{file}: {invalid.message}" }
      json.Error(malformed) => Invalid { message: "{file}: {malformed}" }
    }
  }
}

fn perform(command: Command) -> u8 {
  match command {
    :plan(file) => {
      fleet = load(file, parse)
      for at, kind in fleet.kinds { Console.print("{kind.name}: {fleet.rate(at)} a minute") }
      0
    }
  }
}

fn main() -> u8 {
  command = cli.read<Command>("waves") catch e { return cli.report(e) }
  perform(command) catch e { io.report(2, "waves: {system.unquoted_line(e.message)}") }
}
