// Copies that are still listed after their stops were accepted.
import server/scenarios { Peers, wait }
import ../main { scene }
import ./declaring { HostEntry, ServiceEntry, Settings, a, b, c, copies_of, declare, one_web }
import ./fakes { Agents }
import ./steps { Link, Peer, pass_sending, run_once, set_link, stuck_on_a, too_long_on_a }

with scenarios
with Peers = Agents {}

// Both hosts run web, and a goes on listing a copy as it was after accepting its stop.
fn duplicate_on_slow_a(services: [ServiceEntry] = [one_web]) {
  Peers.add("a", 1000, [one_web])
  Peers.add("b", 1200, [one_web])
  Peers.hide_stops("a")
  declare([a, b.with_mb(1200)], services)
}

test "a duplicate that's still listed as running after its stop doesn't get the other stopped" {
  scene(() => {
    duplicate_on_slow_a([one_web, copies_of("db", 1, 500)])
    _ = pass_sending("stop web on a, start db on b")
    _ = pass_sending("stop web on a")
    Peers.finish_exits("a")
    _ = pass_sending("", exit_code: 0)
  })
}

test "a copy that's still listed as running after its stop doesn't stand in for one that crashed" {
  scene(() => {
    duplicate_on_slow_a()
    _ = pass_sending("stop web on a")
    Peers.crash_copies("b")
    _ = pass_sending("stop web on a, start web on b")
    Peers.finish_exits("a")
    _ = pass_sending("", exit_code: 0)
  })
}

test "after a stop that's refused or gets no receipt, the report is believed" {
  is_refused = each(true, false)
  scene(() => {
    duplicate_on_slow_a()
    if is_refused { Peers.refuse_stops("a") } else { set_link("a", :loses_receipts) }
    _ = pass_sending("stop web on a")
    Peers.crash_copies("b")
    _ = pass_sending("", exit_code: 0)
  })
}

test "a copy that's given up doesn't count again once its stop is accepted, even if it comes up" {
  scene(() => {
    _ = stuck_on_a()
    Peers.hide_stops("a")
    wait(3s)
    _ = pass_sending("stop web on a, start web on b")
    expect pass_sending("stop web on a").contains(too_long_on_a)

    Peers.set_finish("a", :at_once)
    Peers.crash_copies("b")
    expect not pass_sending("stop web on a, start web on b").contains("failed")
  })
}

test "a copy that was stopped before its limit is no failed start, however long it's listed" {
  scene(() => {
    _ = stuck_on_a()
    Peers.hide_stops("a")
    declare([a.in_repair(), b], [one_web.with_limit(2s)])
    _ = pass_sending("stop web on a, start web on b")
    wait(3s)
    expect not pass_sending("stop web on a").contains("failed")
  })
}

type Webs = Int where 0 <= it <= 2

type Mishap =
  | wanted(Webs)
  | in_repair(Peer)
  | link(Peer, Link)
  | refuses_stops(Peer)
  | restarts(Peer)
  | crashes(Peer)
  | exits(Peer)
  | nothing

type Mishaps = List<Mishap> where it.size <= 8

// The copies on these hosts, leaving out those whose stops were accepted.
fn webs_that_stay(hosts: [Text], only_running: Bool = false) -> Int {
  hosts.sum(host => {
    machine = Peers.machines[host]
    machine.processes.count(process => {
      not machine.exiting.has(process.id) and (not only_running or process.state == "running")
    })
  })
}

// A pass follows each mishap, and each is a new process. The first stop is always confirmed.
test "however long a stopped copy is listed, it's asked for again and never stands in for another" (
  mishaps: Mishaps,
) {
  scene(() => {
    for peer in Peer.all {
      Peers.add(peer.name, 10_000, [one_web])
      Peers.hide_stops(peer.name)
    }

    var wanted = 2, in_repair = "", links = Map<Text, Link>()
    declare([a, b, c], [copies_of("web", wanted, 400)])
    _ = pass_sending("stop web on a")
    var confirmed = copy Peers.machines["a"].exiting
    for mishap in mishaps {
      match mishap {
        :wanted(copies) => wanted = copies
        :in_repair(peer) => in_repair = peer.name
        :link(peer, link) => {
          set_link(peer.name, link)
          links[peer.name] = link
        }
        :refuses_stops(peer) => Peers.refuse_stops(peer.name)
        :restarts(peer) => Peers.hang_copies(peer.name)
        :crashes(peer) => Peers.crash_copies(peer.name)
        :exits(peer) => Peers.finish_exits(peer.name)
        :nothing => {}
      }

      hosts = Peer.all.map(peer => {
        HostEntry { name: peer.name, memory_mb: 10_000, repair: peer.name == in_repair }
      })

      declare(hosts, [copies_of("web", wanted, 400)], Settings { grace: 0s })
      up = Peer.all.map(peer => "{peer.name}").filter(host => links.get(host) != :is_down)
      had = webs_that_stay(up, only_running: true)
      printed = run_once().stdout
      for host in up {
        for process in Peers.machines[host].processes {
          if confirmed.has(process.id) { expect printed.contains(" stop {process.id} on {host}\n") }
        }
      }

      // After a stop with no receipt, the reports are believed.
      for host in up {
        if links.get(host) != :loses_receipts { confirmed.add_all(Peers.machines[host].exiting) }
      }

      if not up.all(host => confirmed.has_all(Peers.machines[host].exiting)) { return }

      expect webs_that_stay(up, only_running: true) >= min(had, wanted)
      if up.any(host => host != in_repair) { expect webs_that_stay(up) >= wanted }
    }
  })
}
