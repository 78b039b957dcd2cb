// Starts that keep failing, and whose turn it is then.
import json
import server/scenarios {
  Behavior, Peers, move_clock, read_file, set_disk_fault, set_peer, set_peer_behavior,
  start_command, wait,
}
import ../main { scene }
import ./declaring { a, b, copies_of, declare, one_web }
import ./fakes { Agents }
import ./steps { pass_sending, passes, run_once, web_is_tried_on }

with scenarios
with Peers = Agents {}

test "a start that an agent refuses isn't pending, and the status gives its reason" {
  scene(() => {
    declare([a], [copies_of("web", 1, 600)])
    Peers.refuse_starts("web", "no such image")
    outcome = run_once()
    expect outcome.exit_code == 1 and outcome.stdout.contains(" 0/1000 MB  none\n")
    expect outcome.stdout.contains("of 600 MB:\n  a failed to start it: no such image\n")
  })
}

test "a service that can't be started doesn't keep another off an empty host" {
  scene(() => {
    declare([a], [copies_of("db", 1, 800), copies_of("web", 1, 300)])
    Peers.refuse_starts("db", "no such image")
    passes(3)
    expect Peers.layout() == ""

    passes(1)
    expect Peers.layout() == "a: web"
  })
}

test "a host that keeps failing to start a service is passed over, and later tried again" {
  broken = each(
    Behavior { path: "/orders", response: :stall },
    Behavior { path: "/orders", response: :status(500) },
  )
  scene(() => {
    declare([a, b], [copies_of("web", 1, 300)])
    set_peer_behavior("a", broken)
    passes(3)
    expect Peers.layout() == ""

    passes(3)
    expect Peers.layout() == "b: web"

    set_peer("a", :ok)
    declare([a, b], [copies_of("web", 2, 300)])
    passes(1)
    expect Peers.layout() == "a: web, b: web"
  })
}

test "a host whose new copies are next reported stopping is passed over" {
  scene(() => {
    Peers.add("a", 4000)
    Peers.add("b", 1000)
    Peers.set_finish("a", :aborts)
    declare([a.with_mb(4000), b], [one_web])
    expect not pass_sending("start web on a").contains("failed")
    for host in ["a", "a", "b"] {
      expect pass_sending("start web on {host}")
        .contains("\nweb: a start on a failed: it never came up\n")
    }

    _ = pass_sending("", exit_code: 0)
  })
}

test "hosts that have each refused three times take turns, even if the clock is set back" {
  step = each(0s, -1h)
  scene(() => {
    Peers.refuse_starts("web", "no such image")
    declare([a.with_mb(2000), b], [one_web])
    for hosts in ["a a a", "b b b", "a", "b", "a", "b"] {
      web_is_tried_on(hosts)
      move_clock(step)
    }
  })
}

// The only host has 1000 MB, and has refused web for an hour.
fn refused_for_an_hour(memory_mb: Int) {
  Peers.add("a", 1000)
  Peers.set_refusal("a", "no such image")
  declare([a], [copies_of("web", 1, memory_mb)])
  passes(360)
}

test "a mended host is tried as soon as the other has had its three passes" {
  scene(() => {
    refused_for_an_hour(400)
    Peers.add("b", 1000)
    Peers.set_refusal("b", "no such image")
    declare([a, b], [one_web])
    web_is_tried_on("b b b")
    Peers.set_refusal("a", none)
    web_is_tried_on("a")
    _ = pass_sending("", exit_code: 0)
  })
}

test "a mended service is tried as soon as the other has had its three passes" {
  scene(() => {
    refused_for_an_hour(600)
    Peers.set_refusal("a", none)
    Peers.refuse_starts("bad", "no such image")
    declare([a], [copies_of("web", 1, 600), copies_of("bad", 1, 600)])
    for _ in 0..3 { _ = pass_sending("start bad on a") }
    web_is_tried_on("a")
    _ = pass_sending("")
  })
}

// Bad fits only on a, and web on b too. Both fail everywhere for a time, and then a is mended, so
// that web could run there.
fn rivals_for_a(failing_passes: Int) {
  Peers.add("a", 1000)
  Peers.add("b", 500)
  Peers.set_refusal("a", "no such image")
  Peers.set_refusal("b", "no such image")
  Peers.refuse_starts("bad", "no such image")
  declare([a, b.with_mb(500)], [copies_of("bad", 1, 800), one_web])
  passes(failing_passes)
  Peers.set_refusal("a", none)
}

test "a service that keeps failing on one host isn't kept off another by a rival that fails too" {
  scene(() => {
    rivals_for_a(failing_passes: 6)

    // They fail in the same passes, so they tie, and the larger goes first.
    for _ in 0..11 { _ = pass_sending("start bad on a, start web on b") }
    web_is_tried_on("a")
    _ = pass_sending("")
  })
}

test "a pass whose plan can't be saved is still a missed turn" {
  scene(() => {
    rivals_for_a(failing_passes: 12)

    // Web has missed six turns on a, and now misses five more.
    process = start_command("run fleet.json")
    wait(5s)
    set_disk_fault(:full)
    wait(40s)
    expect Peers.layout() == ""

    set_disk_fault(:ok)
    wait(10s)
    expect Peers.layout() == "a: web"
    process.signal(:kill)
  })
}

test "a turn goes to the host that was next before the pass gave up any copy" {
  scene(() => {
    for name in ["a", "b"] {
      Peers.add(name, 4000)
      Peers.set_finish(name, :sticks)
    }

    declare([a.with_mb(4000), b.with_mb(2000)], [copies_of("web", 3, 400).with_limit(2s)])
    _ = pass_sending("start web on a, start web on a, start web on b")
    wait(3s)
    passes(1)

    // By then a had two copies and b had one. With those given up, a would be next, for its room.
    saved = json.parse(read_file("reconciler-state/fleet.json") else panic("it was saved"))
    turns = [0, 1].map(at => saved.at("hosts").item(at).at("setbacks").at("web").at("turns").int())
    expect turns == [0, 1]
  })
}

test "failures that are long over don't cost a service its room, though it never all fits" {
  scene(() => {
    Peers.add("a", 1000)
    Peers.set_refusal("a", "no such image")
    declare([a], [copies_of("login", 4, 300)])
    passes(3)
    Peers.set_refusal("a", none)
    passes(50)
    declare([a], [copies_of("login", 4, 300), copies_of("worker", 2, 500)])
    _ = pass_sending("")
    Peers.crash_copies("a")
    _ = pass_sending("start worker on a, start login on a")
  })
}
