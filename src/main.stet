// The command line. Only this module reads files or prints.
import cli
import io
import json
import system
import ./fleet { Invalid, Positive, parse }
import ./plan { Plan }
import ./planner
import ./release { Release }
import ./story
import ./sweep { sweep }
import ./trouble { Trouble }
import ./world { World }

// Simulates a release that goes out in waves, each on evidence from every kind of client.
type Command =
  | plan(fleet: cli.File)  // show the waves that the controller would pick
  | run(fleet: cli.File, release: cli.File, Run)  // simulate one rollout, and tell its story
  | sweep(fleet: cli.File, release: cli.File, Sweep)  // simulate many, and count the outcomes

data Run {
  trouble: cli.File?,  // crashes and network faults to simulate
  seed: u32 = 1,       // the same seed gives the same run
}

data Sweep {
  trouble: cli.File?,    // crashes and network faults to simulate
  runs: Positive = 100,  // use the seeds from 1 to N
}

Command is cli.Cli
Run is cli.Cli { trouble as "--trouble FILE" }
Sweep is cli.Cli { trouble as "--trouble FILE" }

// Reads a file, and puts its name in any complaint about it.
fn load<T: Owned>(file: cli.File, read: fn([u8]) -> T fails Invalid | json.Error) -> T {
  source = io.read(file.path()) catch e { fail Invalid { message: "{e.unquoted()}" } }
  read(source) catch e {
    fail match e {
      Invalid(invalid) => Invalid { message: "{file}: {invalid.message}" }
      json.Error(malformed) => Invalid { message: "{file}: {malformed}" }
    }
  }
}

fn load_plan(file: cli.File) -> Plan {
  fleet = load(file, parse)
  planner.make_plan(fleet) catch refusal {
    fail Invalid { message: "can't start: {story.describe_refusal(fleet, refusal)}" }
  }
}

fn load_trouble(file: cli.File?, plan: Plan) -> Trouble {
  load(file else return Trouble {}, source => Trouble.parse(source, plan.fleet))
}

fn print(text: Str) {
  for line in text.lines() { Console.print(line) }
}

fn perform(command: Command) -> u8 {
  match command {
    :plan(file) => {
      print(story.describe_plan(load_plan(file)))
      0
    }
    :run(fleet_file, release_file, options) => {
      plan = load_plan(fleet_file)
      release = load(release_file, source => Release.parse(source, plan.fleet))
      var world = World.new(plan, release, load_trouble(options.trouble, plan), options.seed)
      outcome = world.run()
      print(story.describe_run(world, outcome))
      match outcome {
        :finished => 0
        :retreated => 1
        :stranded => 3
        :partial => 4
      }
    }
    :sweep(fleet_file, release_file, options) => {
      plan = load_plan(fleet_file)
      release = load(release_file, source => Release.parse(source, plan.fleet))
      trouble = load_trouble(options.trouble, plan)
      print(story.describe_sweep(sweep(plan, release, trouble, options.runs)))
      0
    }
  }
}

fn main() -> u8 {
  command = cli.read<Command>("waves") catch e { return cli.report(e) }
  perform(command) catch e { io.report(2, "waves: {system.unquoted_line(e.message)}") }
}
