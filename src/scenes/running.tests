// `run`, as the declaration is edited and as it's restarted.
import server/scenarios {
  Peers, checkpoint, peer_address, read_file, run_command, set_peer, start_command, wait,
  write_file,
}
import ../main { scene }
import ./declaring { Settings, a, b, c, copies_of, declare }
import ./fakes { Agents }

with scenarios
with Peers = Agents {}

test "run follows edits, and is quiet while nothing changes" {
  scene(() => {
    declare([a, b], [copies_of("web", 2, 300)])
    process = start_command("run fleet.json")
    wait(35s)
    expect Peers.layout() == "a: web, b: web" and run_command("status").exit_code == 0

    printed = process.stdout()
    since = checkpoint()
    wait(1m)
    expect since.outgoing_calls("POST /report").size == 12
    expect since.outgoing_calls("POST /orders").is_empty() and process.stdout() == printed

    declare([a, b, c], [copies_of("db", 3, 900)])
    wait(1m)
    expect Peers.layout() == "a: db, b: db, c: db"
    process.signal(:term)
    expect process.wait_for_exit(1s) is not none
  })
}

test "after a bad edit, run keeps to the last good declaration and says so" {
  scene(() => {
    declare([a, b], [copies_of("web", 1, 300)])
    process = start_command("run fleet.json")
    wait(35s)
    write_file("fleet.json", `{"hosts": [`)
    set_peer("a", :down)
    wait(2m)
    shown = run_command("status")
    expect Peers.layout() == "a: web, b: web"
    expect shown.exit_code == 1 and shown.stdout.contains("the file has a mistake")

    declare([a, b], [copies_of("web", 1, 300)])
    wait(20s)
    expect run_command("status").exit_code == 0
    process.signal(:kill)
  })
}

test "run doesn't follow an edit that gives two hosts the same agent" {
  scene(() => {
    declare([a, b], [copies_of("web", 2, 300)])
    process = start_command("run fleet.json")
    wait(35s)
    text = read_file("fleet.json") else panic("it was declared")
    write_file("fleet.json", text.replace(peer_address("b"), peer_address("a")))
    wait(2m)
    shown = run_command("status")
    expect shown.exit_code == 1 and Peers.layout() == "a: web, b: web"
    expect shown.stdout.contains("has a mistake: the hosts a and b have the same agent\n")
    process.signal(:kill)
  })
}

test "a mistake that's mended while run is down is forgotten by the first pass" {
  restart = each("run fleet.json", "once fleet.json")
  scene(() => {
    declare([a], [copies_of("web", 1, 300)])
    first = start_command("run fleet.json")
    wait(35s)
    write_file("fleet.json", `{"hosts": [`)
    wait(20s)
    first.signal(:kill)
    expect run_command("status").exit_code == 1

    declare([a], [copies_of("web", 1, 300)])
    second = start_command(restart)
    wait(1s)
    expect run_command("status").exit_code == 0
    second.signal(:kill)
  })
}

test "run counts a grace period from pass to pass, and across a restart" {
  scene(() => {
    declare([a, b], [copies_of("web", 1, 300)], Settings { grace: 100s })
    first = start_command("run fleet.json")
    wait(35s)
    set_peer("a", :down)  // It's first missed at 40 s.
    wait(50s)
    first.signal(:kill)
    second = start_command("run fleet.json")
    wait(54s)
    expect Peers.starts == 1

    wait(10s)
    expect Peers.layout() == "a: web, b: web"
    second.signal(:kill)
  })
}
