// What ordinary passes start and stop.
import server/scenarios {
  Behavior, CommandResult, Peers, checkpoint, run_command, set_peer, set_peer_behavior, wait,
}
import ../main { scene }
import ./declaring { a, b, c, copies_of, declare, host_named }
import ./fakes { Agents }
import ./steps { passes, run_once }

with scenarios
with Peers = Agents {}

test "copies are started, and then nothing more is sent" {
  scene(() => {
    declare([a, b, c], [copies_of("web", 3, 300), copies_of("db", 1, 700)])
    passes(1)
    expect Peers.layout() == "a: db web, b: web, c: web"

    since = checkpoint()
    passes(4)
    expect since.outgoing_calls("POST /report").size == 12
    expect since.outgoing_calls("POST /orders").is_empty()
  })
}

test "a large service's second copy gives way to a service that would have none" {
  scene(() => {
    declare([a, b], [copies_of("db", 2, 800), copies_of("web", 2, 300)])
    passes(1)
    expect Peers.layout() == "a: db, b: web web"

    since = checkpoint()
    passes(4)
    expect since.outgoing_calls("POST /orders").is_empty()
    expect run_command("status").stdout.contains("db: couldn't place 1 copy of 800 MB:\n")
  })
}

test "a large service gets all its copies first if that leaves no service without one" {
  scene(() => {
    declare([a, b], [copies_of("db", 2, 900), copies_of("mail", 1, 100), copies_of("cron", 1, 100)])
    passes(1)
    expect Peers.layout() == "a: db mail, b: cron db"
  })
}

test "a lost host's copy is replaced after the grace period, and one is cleared when it returns" {
  scene(() => {
    declare([a, b, c], [copies_of("web", 2, 300)])
    passes(3)
    set_peer("a", :down)
    wait(1h)  // Time in which nobody asked doesn't count.
    passes(1)
    wait(59s)
    passes(1)
    expect Peers.starts == 2

    wait(1s)
    passes(3)
    expect Peers.layout() == "a: web, b: web, c: web"

    set_peer("a", :ok)
    passes(3)
    expect Peers.layout() == "b: web, c: web" and Peers.starts == 3
  })
}

test "a start that timed out but was carried out isn't repeated" {
  scene(() => {
    declare([a, b], [copies_of("web", 1, 600)])
    set_peer_behavior("a", Behavior { path: "/orders", send_duration: 20s })
    passes(1)
    set_peer("a", :down)
    passes(2)
    set_peer("a", :ok)
    passes(2)
    expect Peers.layout() == "a: web" and Peers.starts == 1
  })
}

test "a start that's held up is repeated after a report, and the first does nothing" {
  scene(() => {
    declare([a], [copies_of("web", 1, 600)])
    set_peer_behavior("a", Behavior { path: "/orders", response: :slow(20s) })
    passes(1)
    expect Peers.starts == 0

    set_peer("a", :ok)
    passes(1)
    wait(1m)
    expect Peers.layout() == "a: web" and Peers.starts == 1
  })
}

test "a host in repair is emptied" {
  scene(() => {
    declare([a, b], [copies_of("web", 2, 300)])
    passes(3)
    declare([a.in_repair(), b], [copies_of("web", 2, 300)])
    passes(2)
    expect Peers.stops == 0

    passes(2)
    expect Peers.layout() == "b: web web"
  })
}

test "hosts that hang are waited for together" {
  scene(() => {
    declare([a, b, c, host_named("d"), host_named("e")], [copies_of("web", 3, 300)])
    for name in ["a", "b"] { set_peer(name, :stall) }
    for name in ["c", "d"] {
      set_peer_behavior(name, Behavior { path: "/orders", response: :stall })
    }

    began = Clock.monotonic()
    passes(1)
    expect Clock.monotonic() - began < 11s and Peers.layout() == "e: web"
  })
}

test "each order is printed, with its host" {
  scene(() => {
    declare([a], [copies_of("web", 1, 300)])
    [_, "start", id, "on", "a", ..] = run_once().stdout.words().list() else panic("no start")
    declare([a], [])
    expect run_once().stdout.lines()[0].ends_with(" stop {id} on a")
  })
}

test "a service that wants no copies matches, even with no hosts" {
  scene(() => {
    declare([], [copies_of("web", 0, 400)])
    stdout = """
      SERVICE  WANTED  RUNNING  STARTING  SILENT  UNPLACED
      web           0        0         0       0         0

      HOST  STATE  MEMORY  COPIES

      What's running matches the declaration.

      """
    expect run_once() == CommandResult { stdout }
  })
}
