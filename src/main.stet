// pumpkeeper run --site FILE --state FOLDER
// pumpkeeper status --state FOLDER
// pumpkeeper clear FAULT --state FOLDER
// pumpkeeper hold (pump NAME | tank NAME | cistern) --site FILE [--why TEXT] --state FOLDER
// pumpkeeper release (pump NAME | tank NAME | cistern) --state FOLDER
// pumpkeeper top-up --state FOLDER
// pumpkeeper replace pump NAME --site FILE --state FOLDER
//
// Keeps a condominium's rooftop tanks filled from its cistern.
import cli
import client
import error
import io
import settings
import sockets
import system
import ./devices
import ./folder { Folder }
import ./keeper
import ./ledger
import ./manager
import ./runner
import ./site { Site }
import ./works { Target }

// There's one way to the panel, so the claims along it cover every order.
claim never uses Http.send except [devices.Panel.send, devices.Sensor.read]
claim never uses devices.Panel.send except [runner.Runner.send]
claim never uses runner.Runner.send except [runner.Runner.round, runner.Runner.shut_down]

// Likewise for clearing a fault, releasing a hold, replacing a pump, and changing the state folder.
claim never uses ledger.Ledger.clear except [keeper.Keeper.clear]
claim never uses keeper.Keeper.clear except [runner.Runner.clear_faults]
claim never uses Folder.request_clear except [manager.clear]
claim never uses works.Works.release except [manager.release]
claim never uses works.Works.replace_pump except [manager.replace_pump]
claim never uses Folder.change_works except [manager.record]

claim never uses Folder.change_works except [
  manager.hold,
  manager.release,
  manager.top_up,
  manager.replace_pump,
]

claim never uses Folder.save_ledger except [runner.run]

claim never uses files except [
  files.read,
  Folder.claim_for_keeper,
  Folder.save_ledger,
  Folder.request_clear,
  Folder.remove_clear_request,
  Folder.change_works,
  Folder.save_overview,
  Folder.remove_overview,
]

// Keeps rooftop tanks filled from one cistern.
data Options {
  state: cli.File,  // the folder where the keeper saves what it knows
  command: Command,
}

type Command =
  | run(SiteOption)            // poll the levels and work the pumps, until stopped
  | status                     // show the hours of supply remaining, and the suspected faults
  | clear(fault: Int)          // clear the fault that has this number, once it's repaired
  | hold(Target, Hold)         // keep a pump, a tank or the cistern out of use, for planned works
  | release(Target)            // put what's held back to work
  | top_up                     // fill every tank, whatever its low mark
  | replace(Part, SiteOption)  // record that a new pump has been fitted

// What can be replaced.
type Part = | pump(name: Text)

data SiteOption {
  site: cli.File,  // the JSON file that describes the tanks and pumps
}

data Hold {
  site: cli.File,  // the JSON file that describes the tanks and pumps
  why: Text?,      // a reason for the status to show
}

Options is cli.Cli { state as "--state FOLDER", command as "COMMAND" }
SiteOption is cli.Cli { site as "--site FILE" }
Hold is cli.Cli { site as "--site FILE", why as "--why TEXT" }

fn Command.site_file(self) -> Path {
  match self {
    :run(SiteOption { site: file })
      | :hold(_, Hold { site: file, .. })
      | :replace(_, SiteOption { site: file }) => file.path()
    :status | :clear(_) | :release(_) | :top_up => fail error.other("this command has no --site")
  }
}

// `settings.load` can't be handed the command, so it reads the command line again.
fn load_site() -> Site {
  settings.load(() => settings.read_json<Site>(cli.given<Options>().command.site_file()))
}

// Fails if the command holds or replaces something that the site lacks.
fn Command.check_target(self) {
  target: Target = match self {
    :hold(held, _) => held
    :replace(:pump(name), _) => :pump(name)
    :run(_) | :status | :clear(_) | :release(_) | :top_up => return
  }

  if not load_site().has(target) {
    fail error.other(system.unquoted_line("the site has no {target.describe()}"))
  }
}

// A mistake is in the command or the site's file, and a failure is anything else.
table Trouble | exit_code: u8 {
  mistake     | 2
  failure     | 1
}

fn report(trouble: Trouble, reason: LogLine) -> u8 {
  io.report(trouble.exit_code, "pumpkeeper: {reason}")
}

fn run_keeper(state: Folder) -> u8 {
  plan = load_site() catch e { return report(:mistake, "{e}") }
  equipment = runner.Equipment.new(plan) catch e { return report(:mistake, "{e}") }
  (exit_code, received) = sockets.until_signal([:int, :term, :hup], runner.grace, () => {
    // The runner logs when a device stops answering, and not each call that fails.
    with Http = client.new_pool(quiet: true) {
      runner.run(plan, equipment, state) catch e { return report(:failure, "{e}") }
    }

    0
  })

  if received is some(signal) { Signals.exit_with_signal(signal) }
  exit_code
}

fn main() -> u8 {
  options = cli.read<Options>("pumpkeeper") catch e { return cli.report(e) }
  options.command.check_target() catch e { return report(:mistake, "{e}") }
  state = Folder { path: options.state.path() }
  {
    match options.command {
      :run(_) => return run_keeper(state)
      :status => io.write_stdout(manager.status(state))
      :clear(fault) => io.write_stdout(manager.clear(state, fault))
      :hold(target, given) => io.write_stdout(manager.hold(state, target, given.why))
      :release(target) => io.write_stdout(manager.release(state, target))
      :top_up => io.write_stdout(manager.top_up(state))
      :replace(:pump(name), _) => io.write_stdout(manager.replace_pump(state, name))
    }
  } catch e {
    return report(:failure, "{e}")
  }

  0
}
