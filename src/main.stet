// reconciler check FILE
// reconciler run FILE [--state DIR]
// reconciler once FILE [--state DIR]
// reconciler status [--state DIR]
//
// Keeps the declared number of each service's copies running across several hosts.
import cli
import client
import io
import settings
import system
import tasks
import ./agents
import ./declaration { Declaration, Mistake, has_distinct_names }
import ./fleets
import ./pass
import ./status
import ./terms/matching { is_at_rest }

// Keeps the declared number of each service's copies running across several hosts.
data Options {
  state: cli.File?,  // the folder for what's remembered between passes (default: reconciler-state)
  command: Command,
}

type Command =
  | check(file: cli.File)  // look for mistakes in a declaration
  | run(file: cli.File)    // make passes until stopped, reading the declaration before each
  | once(file: cli.File)   // make one pass
  | status                 // show what the last pass found, and what it couldn't place

Options is cli.Cli { state as "--state DIR", command as "COMMAND" }

data AlreadyRunning {}

// So the claims of `pass.make` cover all that the program sends.
claim never uses network except [agents.Agent.ask, agents.Agent.send]
claim never uses agents.Agent.send except [pass.make]

fn read_declaration() -> Declaration {
  file = settings.load(() => {
    match cli.given<Options>().command {
      :check(named) | :run(named) | :once(named) =>
        settings.read_json<declaration.File>(named.path())
      :status => panic("status takes no declaration")
    }
  }) catch e {
    fail Mistake { message: "{e}" }
  }

  Declaration.from_file(file)
}

fn check() -> u8 {
  declared = read_declaration()
  hosts = declared.hosts.size.with_noun("host", "hosts")
  services = declared.services.size.with_noun("service", "services")
  Console.print("The declaration is valid, with {hosts} and {services}.")
  0
}

// Two reconcilers that shared a folder would each forget the other's pending starts.
data StateLock { locked: io.Folder, lock: io.Lock }

fn lock_state(folder: Path) -> StateLock {
  locked = io.Folder.open_or_create(folder)
  lock = locked.lock(0s) catch io.Error { reason: :busy, .. } { fail AlreadyRunning {} }
  StateLock { locked, lock }
}

// If the folder has been removed or replaced, takes over the new one, with any state that it has.
fn StateLock.renew(edit self, folder: Path, edit fleet: fleets.Fleet) {
  if io.stat(folder) is some(named) and @locked.stat() is some(held) and held.is_same_file(named) {
    return
  }

  renewed = lock_state(folder)
  if fleets.load(folder) is some(saved) { fleet = fleets.Fleet { ..saved, mistake: fleet.mistake } }
  self = renewed
}

// The declaration has just been read, so any mistake that an earlier run saved has been mended.
fn resume(folder: Path) -> fleets.Fleet {
  var fleet = fleets.load(folder) else fleets.Fleet.empty()
  fleet.mistake = none
  fleet
}

// There's nothing to finish at a signal, since it's safe to kill a pass at any point.
fn run(folder: Path) -> u8 {
  var declared = read_declaration()
  var lock = lock_state(folder)
  var fleet = resume(folder), shown = ""
  loop {
    {
      lock.renew(folder, edit fleet)
      pass.make(edit fleet, declared, folder)
    } catch io.Error(e) {
      _ = io.report(3, "reconciler: no orders are sent while the state can't be saved: {e}")
    }

    description = status.describe(fleet)
    if description != shown { Console.print("{fleet.at} status\n{description}\n") }
    shown = description
    if tasks.sleep(declared.interval) is not :woke { return 0 }

    // A slip in an edit mustn't leave the fleet unattended.
    fleet.mistake = none
    declared = read_declaration() catch e {
      fleet.mistake = e.message
      declared
    }
  }
}

fn once(folder: Path) -> u8 {
  claim if succeeds {
    last pass.make(fleet, _, _) returned _ and result == if is_at_rest(fleet) { 0 } else { 1 }
  }

  declared = read_declaration()
  _lock = lock_state(folder)
  var fleet = resume(folder)
  pass.make(edit fleet, declared, folder)
  print_status(fleet)
}

fn show_status(folder: Path) -> u8 {
  claim if succeeds {
    last fleets.load returned saved and match saved {
      some(fleet) => last Clock.now returned now
        and if now - fleet.at > (fleet.interval_seconds + fleet.timeout_seconds) * 3 {
          result == 1
        } else {
          not has_distinct_names(fleet.services) or result == if is_at_rest(fleet) { 0 } else { 1 }
        }
      none => result == 3
    }
  }

  fleet = fleets.load(folder)
    else return io.report(3, "reconciler: no pass has been saved in the state folder")
  now = Clock.now()
  age = Duration.from_seconds((now - fleet.at).seconds())
  Console.print("The last pass was {age} ago, at {fleet.at}.\n")
  exit_code = print_status(fleet)
  if not fleet.is_out_of_date(now) { return exit_code }

  Console.print("This is out of date: is the reconciler running?")
  1
}

// Returns the exit code.
fn print_status(fleet: fleets.Fleet) -> u8 {
  claim if has_distinct_names(fleet.services) {
    result == if is_at_rest(fleet) { 0 } else { 1 }
  }

  Console.print(status.describe(fleet))
  if status.is_as_declared(fleet) { 0 } else { 1 }
}

fn dispatch(options: Options) -> u8 {
  folder: Path = if options.state is some(named) { named.path() } else { "reconciler-state" }
  match options.command {
    :check(_) => check()
    :run(_) => run(folder)
    :once(_) => once(folder)
    :status => show_status(folder)
  }
}

fn main() -> u8 {
  options = cli.read<Options>("reconciler") catch e { return cli.report(e) }

  // A failed call is explained in the status, so the client needn't log it too.
  with Http = client.new_pool(quiet: true) {
    dispatch(options) catch e {
      match e {
        Mistake(mistake) => io.report(2, "reconciler: {system.unquoted_line(mistake.message)}")
        AlreadyRunning(_) =>
          io.report(3, "reconciler: another reconciler is using the state folder")
        fleets.Damaged(damaged) => io.report(3, "reconciler: {damaged}")
        io.Error(error) => io.report(3, "reconciler: {error}")
      }
    }
  }
}
