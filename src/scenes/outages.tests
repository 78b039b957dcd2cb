// The rules that hold whatever fails, and in whichever order.
import server/scenarios { Behavior, Peers, set_peer, set_peer_behavior, start_command, wait }
import ../main { scene }
import ./declaring { Settings, a, b, c, copies_of, declare }
import ./fakes { Agents }
import ./steps { Events, Peer, passes, run_once, set_link, troubled_passes }

with scenarios
with Peers = Agents {}

test "whatever fails, no copy is started twice" {
  scene(() => {
    declare([a, b, c], [copies_of("web", 2, 600), copies_of("db", 1, 400)], Settings { grace: 24h })
    troubled_passes(3)
    passes(3)
    wait(1m)
    expect run_once().exit_code == 0 and Peers.starts == 3 and Peers.stops == 0
  })
}

test "whatever fails, emptying a host never leaves a service short" {
  scene(() => {
    declare([a, b, c], [copies_of("web", 2, 600)], Settings { grace: 24h })
    passes(2)
    declare([a.in_repair(), b, c], [copies_of("web", 2, 600)], Settings { grace: 24h })
    troubled_passes(4)
    passes(4)
    wait(1m)
    expect Peers.layout() == "b: web, c: web" and Peers.fewest_after_a_stop == 2
  })
}

test "hosts that come and go are never overfilled, and end up as declared" {
  scene(() => {
    hosts: [Str] = ["a", "b", "c"]
    declare([a, b, c], [copies_of("web", 4, 400)], Settings { grace: 0s })
    passes(3)
    for name in hosts { set_peer(name, :flaky(40)) }
    simulate(only: [], () => passes(12))

    for name in hosts { set_peer(name, :ok) }
    wait(1m)
    passes(5)
    expect run_once().exit_code == 0
    expect (Peers.fewest_after_a_stop else 4) >= 4
  })
}

test "a start is still pending after the reconciler is killed while sending it" {
  scene(() => {
    declare([a, b], [copies_of("web", 1, 600)])
    set_peer_behavior("a", Behavior { path: "/orders", send_duration: 20s })
    process = start_command("run fleet.json")
    wait(1s)
    process.signal(:kill)
    set_peer("a", :down)
    passes(2)
    expect Peers.layout() == "a: web"
  })
}

// A pass follows each event. The model knows only when each host first missed one.
test "a copy is replaced when its host's grace period is over, and at no other time" (
  events: Events,
) {
  scene(() => {
    declare([a, b, c], [copies_of("web", 2, 100)], Settings { grace: 1h })
    var minutes = 0, first_missed = Map<Text, Int>()
    for event in events {
      match event {
        :nothing => {}
        :time_passes => {
          wait(35m)
          minutes += 35
        }
        :link(peer, link) => {
          set_link(peer.name, link)
          if link is :is_down {
            _ = first_missed.get_or_insert(peer.name, minutes)
          } else {
            _ = first_missed.swap_remove(peer.name)
          }
        }
      }

      starts_before = Peers.starts
      passes(1)
      counted = Peer.all
        .filter(peer => minutes - (first_missed.get(peer.name) else minutes) < 60)
        .sum(peer => Peers.live_on(peer.name))
      if first_missed.size < 3 { expect counted >= 2 }
      if Peers.starts > starts_before { expect counted == 2 }
    }
  })
}
