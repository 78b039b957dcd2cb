// A state folder that's shared, removed or unwritable.
import io
import tasks
import server/scenarios {
  HostProcess, Peers, read_file, remove_file, run_command, set_disk_fault, set_peer, start_command,
  wait, write_file,
}
import ../main { scene }
import ./declaring { Settings, a, b, copies_of, declare }
import ./fakes { Agents }
import ./steps { passes, run_once }

with scenarios
with Peers = Agents {}

fn remove_state() {
  io.remove_tree("reconciler-state") catch e { panic("{e}") }
}

fn move_folder(from: Path, to: Path) {
  {
    if not io.exists(from) { return }
    io.remove_tree(to)
    io.rename(from, to)
  } catch e {
    panic("{e}")
  }
}

test "nothing is sent unless it was saved" {
  scene(() => {
    declare([a], [])
    passes(1)
    declare([a], [copies_of("web", 1, 300)])
    set_disk_fault(:full)
    expect run_once().exit_code == 3 and Peers.starts == 0
  })
}

test "of two passes at once, one is turned away" {
  scene(() => {
    declare([a], [copies_of("web", 1, 300)])
    set_peer("a", :slow(1s))
    outcomes = tasks.map_index(2, _ => run_once())
    expect outcomes.count(outcome => outcome.stderr.contains("another reconciler")) == 1
    expect Peers.starts == 1
  })
}

test "run keeps the state folder to itself between its passes" {
  scene(() => {
    declare([a], [])
    process = start_command("run fleet.json")
    wait(15s)
    outcome = run_once()
    expect outcome.exit_code == 3 and outcome.stderr.contains("another reconciler")
    process.signal(:kill)
  })
}

test "run makes its state folder again if that's removed, and forgets nothing" {
  scene(() => {
    declare([a, b], [copies_of("web", 1, 300)], Settings { grace: 1h })
    process = start_command("run fleet.json")
    wait(35s)
    set_peer("a", :down)
    remove_state()
    declare([a, b], [copies_of("web", 1, 300), copies_of("db", 1, 300)], Settings { grace: 1h })
    wait(1m)
    expect Peers.layout() == "a: web, b: db"
    expect run_once().stderr.contains("another reconciler")
    process.signal(:kill)
  })
}

test "run gives way to one that has taken over a new state folder" {
  scene(() => {
    declare([a], [])
    first = start_command("run fleet.json")
    wait(15s)
    remove_state()
    second = start_command("run fleet.json")
    expect first.wait_for_exit(10s) == 3 and first.stderr().contains("another reconciler")
    second.signal(:kill)
  })
}

test "run waits out a full disk" {
  scene(() => {
    declare([a], [])
    process = start_command("run fleet.json")
    wait(5s)
    declare([a], [copies_of("web", 1, 300)])
    set_disk_fault(:full)
    wait(1m)
    expect Peers.starts == 0 and process.stderr().contains("can't be saved")

    set_disk_fault(:ok)
    wait(1m)
    expect Peers.starts == 1 and run_command("status").exit_code == 0
    process.signal(:kill)
  })
}

test "while nothing can be saved, run doesn't say that an overfull host matches" {
  scene(() => {
    declare([a], [copies_of("web", 1, 600)])
    process = start_command("run fleet.json")
    wait(35s)
    expect process.stdout().ends_with("What's running matches the declaration.\n\n")

    lowered = (read_file("fleet.json") else panic("it was declared")).replace(":1000", ":500")
    write_file("fleet.json", lowered)
    set_disk_fault(:full)
    wait(20s)
    expect process.stdout().ends_with("What's running doesn't match the declaration.\n\n")
    process.signal(:kill)
  })
}

type Upset = removed | emptied | moved_away | moved_back | another_run | another_once | one_pass
type Upsets = List<Upset> where it.size <= 6

test "whatever becomes of the state folder, just one run goes on, and saves its passes" (
  upsets: Upsets,
) {
  scene(() => {
    declare([a], [])
    var runs: List<HostProcess> = [start_command("run fleet.json")]
    for upset in upsets {
      wait(1s)
      match upset {
        :removed => remove_state()
        :emptied => remove_file("reconciler-state/fleet.json")
        :moved_away => move_folder("reconciler-state", "aside")
        :moved_back => move_folder("aside", "reconciler-state")
        :another_run => runs.push(start_command("run fleet.json"))
        :another_once => _ = run_once()
        :one_pass => wait(10s)
      }
    }

    wait(15s)
    declare([a], [copies_of("web", 1, 300)])
    wait(35s)
    expect runs.count(process => process.exit_code() is none) == 1
    expect Peers.layout() == "a: web" and run_command("status").exit_code == 0
    for process in runs { process.signal(:kill) }
  })
}
