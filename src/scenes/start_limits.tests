// Giving up on copies that take too long to start.
import server/scenarios { Peers, move_clock, run_command, set_peer, start_command, wait }
import ../main { scene }
import ./declaring { Settings, a, b, c, copies_of, declare, one_web, two_webs }
import ./fakes { Agents }
import ./steps {
  Event, Peer, last_pass_time, pass_sending, passes, run_once, set_link, stuck_on_a, too_long_on_a,
}

with scenarios
with Peers = Agents {}

test "a copy that's still starting at its limit is stopped, and replaced in the same pass" {
  scene(() => {
    end = stuck_on_a() + 2s
    wait(end - Clock.now() - 100ms)
    expect not pass_sending("").contains("failed")

    wait(100ms)
    expect pass_sending("stop web on a, start web on b").count(too_long_on_a.trim()) == 1
    expect not pass_sending("", exit_code: 0).contains("failed")
  })
}

test "a copy that came up late is kept" {
  scene(() => {
    _ = stuck_on_a()
    wait(3s)
    Peers.set_finish("a", :at_once)
    wait(1s)
    _ = pass_sending("", exit_code: 0)
  })
}

test "a new limit applies to a copy that's already starting, even with no room to replace it" {
  scene(() => {
    Peers.add("a", 1000)
    Peers.set_finish("a", :sticks)
    declare([a], [copies_of("web", 1, 600)])
    _ = pass_sending("start web on a")
    wait(3s)
    _ = pass_sending("")

    declare([a], [copies_of("web", 1, 600).with_limit(2s)])
    shown = pass_sending("stop web on a")
    expect shown.contains(too_long_on_a)
    expect shown.contains("a has 400 MB free, and is stopping 600 MB of copies")

    _ = pass_sending("start web on a")
    _ = pass_sending("")
  })
}

test "a copy on a silent host is given up only once that has reported it again" {
  scene(() => {
    _ = stuck_on_a()
    set_peer("a", :down)
    wait(3s)
    expect not pass_sending("").contains("too long")

    set_peer("a", :ok)
    expect pass_sending("stop web on a, start web on b").contains(too_long_on_a)
  })
}

test "a report from before the limit isn't held against a copy, however long another host hangs" {
  scene(() => {
    _ = stuck_on_a()
    set_peer("b", :stall)
    _ = pass_sending("")
    Peers.set_finish("a", :at_once)
    _ = pass_sending("", exit_code: 0)
  })
}

test "a copy's time starts again if the clock is set back to before its order" {
  scene(() => {
    _ = stuck_on_a()
    move_clock(-1h)
    _ = pass_sending("")
    wait(1900ms)
    _ = pass_sending("")
    wait(100ms)
    _ = pass_sending("stop web on a, start web on b")
  })
}

const too_long_on_b = "\nweb: a start on b failed: it took too long to start\n"

test "a move whose copy is given up fails, and makes way for the next" {
  services = [two_webs.spread_out().with_limit(2s), copies_of("db", 2, 300).spread_out()]
  scene(() => {
    Peers.add("a", 2000, services)
    Peers.add("b", 2000)
    Peers.add("c", 1000)
    Peers.set_finish("b", :sticks)
    declare([a.with_mb(2000), b.with_mb(2000), c], services)
    _ = pass_sending("start web on b")
    wait(3s)
    shown = pass_sending("stop web on b, start db on c")
    expect shown.contains(too_long_on_b) and shown.contains("\ndb: moving a copy to c\n")

    _ = pass_sending("stop db on a, start web on c")
    _ = pass_sending("stop web on a")
    _ = pass_sending("", exit_code: 0)
  })
}

fn moving_to_stuck_b() {
  Peers.add("a", 1000, [two_webs])
  Peers.add("b", 1000)
  Peers.set_finish("b", :sticks)
  declare([a, b], [two_webs.spread_out()])
  _ = pass_sending("start web on b")
  wait(1h)
  expect pass_sending("").contains("web: moving a copy to b\n")
}

test "a new limit fails a move that's past it, with the usual wait" {
  scene(() => {
    moving_to_stuck_b()
    declare([a, b], [two_webs.spread_out().with_limit(2s)])
    expect pass_sending("stop web on b").contains(too_long_on_b)

    end = last_pass_time() + 300s
    wait(end - Clock.now() - 100ms)
    expect pass_sending("")
      .contains("b has to wait until {end}, as a move failed there: it took too long to start\n")

    wait(100ms)
    _ = pass_sending("start web on b")
  })
}

test "a new limit calls off a move that isn't past it, as any edit does" {
  scene(() => {
    moving_to_stuck_b()
    declare([a, b], [two_webs.spread_out().with_limit(2h)])
    expect not pass_sending("stop web on b").contains("failed")
    _ = pass_sending("start web on b")
  })
}

test "a host where three starts have taken too long is passed over" {
  scene(() => {
    _ = stuck_on_a(a_mb: 4000)
    for host in ["a", "a", "b"] {
      wait(3s)
      expect pass_sending("stop web on a, start web on {host}").count(too_long_on_a.trim()) == 1
    }

    wait(3s)
    _ = pass_sending("", exit_code: 0)
  })
}

test "a stop that's refused is asked for again, and is still just one failed start" {
  scene(() => {
    _ = stuck_on_a(a_mb: 4000)
    Peers.refuse_stops("a")
    wait(3s)
    _ = pass_sending("stop web on a, start web on a")
    for _ in 0..4 { expect pass_sending("stop web on a").contains(too_long_on_a) }

    wait(3s)
    _ = pass_sending("stop web on a, stop web on a, start web on a")
    wait(3s)
    _ = pass_sending("stop web on a, stop web on a, stop web on a, start web on b")
  })
}

test "a copy that wouldn't stop counts again if it comes up, or has no limit to be past" {
  comes_up = each(true, false)
  scene(() => {
    Peers.add("a", 1000)
    Peers.set_finish("a", :sticks)
    Peers.refuse_stops("a")
    declare([a], [copies_of("web", 1, 600).with_limit(2s)])
    _ = pass_sending("start web on a")
    wait(3s)
    _ = pass_sending("stop web on a")
    if comes_up {
      Peers.set_finish("a", :at_once)
    } else {
      declare([a], [copies_of("web", 1, 600)])
    }

    _ = pass_sending("", exit_code: Int(not comes_up))
  })
}

test "the status notes a copy that's given up, even if its host then refuses the replacement" {
  scene(() => {
    _ = stuck_on_a(a_mb: 4000)
    Peers.set_refusal("a", "no such image")
    wait(3s)
    shown = pass_sending("stop web on a, start web on a")
    expect shown.contains(too_long_on_a) and shown.contains("a failed to start it: no such image")
  })
}

test "run times a start from its order, even if it's killed while sending that" {
  scene(() => {
    Peers.add("a", 1000)
    Peers.add("b", 1000)
    Peers.set_finish("a", :sticks)
    declare([a, b], [one_web.with_limit(100s)])
    set_link("a", :loses_receipts)
    first = start_command("run fleet.json")
    wait(1s)
    first.signal(:kill)
    set_link("a", :works)
    wait(54s)
    second = start_command("run fleet.json")  // Its passes are at 55 s, 65 s and so on.
    wait(49s)
    expect Peers.starts == 1 and Peers.stops == 0

    wait(12s)
    expect Peers.layout() == "b: web" and run_command("status").exit_code == 0
    second.signal(:kill)
  })
}

test "whatever fails, a copy is given up only after its limit, and is replaced just once" {
  scene(() => {
    Peers.add("a", 1000)
    Peers.set_finish("a", :sticks)
    declare([a, b], [copies_of("web", 1, 600).with_limit(1h)], Settings { grace: 24h })
    passes(1)
    simulate(() => {
      _ = run_once()
      expect Peers.stops == 0

      wait(1h)
      for _ in 0..2 { _ = run_once() }
    })

    wait(1m)
    passes(3)

    // The replacement goes to a if b missed the pass that placed it.
    expect Peers.starts == 2 and Peers.stops == 1 and Peers.live_on("a") + Peers.live_on("b") == 1
  })
}

type Limit = no_limit | half_an_hour | an_hour
type Happening = event(Event) | hangs(Peer) | recovers(Peer) | limit(Limit) | clock_set_back
type Happenings = List<Happening> where it.size <= 12

// A pass follows each happening. There's room to spare and no host is lost, so nothing else is ever
// stopped. The model knows only the minute in which each copy was ordered or first seen starting.
test "the copies that are stopped are just those that are still starting at their limit" (
  happenings: Happenings,
) {
  scene(() => {
    declare([a, b, c], [])
    for peer in Peer.all {
      Peers.add(peer.name, 1000)
      Peers.hang_copies(peer.name)
    }

    var minute = 0, limit: Int? = 30, since = Map<Text, Int>(), down = Set<Text>()
    for happening in happenings {
      var step = 0
      match happening {
        :event(:nothing) => {}
        :event(:time_passes) => step = 35
        :clock_set_back => step = -70
        :event(:link(peer, link)) => {
          set_link(peer.name, link)
          _ = if link is :is_down { down.add(peer.name) } else { down.swap_remove(peer.name) }
        }
        :hangs(peer) => Peers.hang_copies(peer.name)
        :recovers(peer) => Peers.set_finish(peer.name, :at_once)
        :limit(:no_limit) => limit = none
        :limit(:half_an_hour) => limit = 30
        :limit(:an_hour) => limit = 60
      }

      minute += step
      if step < 0 { move_clock(step * 1m) } else { wait(step * 1m) }
      for _, edit began in since { began = min(began, minute) }

      var late = Set<Text>()
      for host, machine in Peers.machines {
        if down.has(host) { continue }
        for process in machine.processes {
          if machine.finish is not :sticks or process.state != "starting" {
            _ = since.swap_remove(process.id)
          } else if minute - since.get_or_insert(process.id, minute) >= (limit else 1_000_000) {
            _ = late.add(process.id)
          }
        }
      }

      declare([a, b, c], [copies_of("web", 2, 100).with_limit(limit.map(n => n * 1m))], Settings {
        grace: 24h,
      })

      var stopped = Set<Text>()
      for line in run_once().stdout.lines() {
        match line.words().list() {
          [_, "start", id, "on", _] => since[id] = minute
          [_, "stop", id, "on", _] => _ = stopped.add(id)
          else => {}
        }
      }

      expect stopped == late
      if down.size < 3 { expect Peer.all.sum(peer => Peers.live_on(peer.name)) == 2 }
    }
  })
}
