// Moving the copies of a spread service apart.
import server/scenarios { Peers, run_command, set_peer, start_command, wait }
import ../main { scene }
import ./declaring { ServiceEntry, Settings, a, b, c, copies_of, declare, two_webs }
import ./fakes { Agents }
import ./steps {
  Events, Peer, last_pass_time, pass_sending, passes, run_once, set_link, troubled_passes,
}

with scenarios
with Peers = Agents {}

const seven: List<ServiceEntry> = [
  copies_of("web", 3, 500).spread_out(),
  copies_of("api", 2, 800),
  copies_of("db", 2, 1000).spread_out(),
]

fn seven_on_one_host(max_moves: Int? = none) {
  Peers.add("a", 8000, seven)
  Peers.add("b", 8000)
  declare([a.with_mb(8000), b.with_mb(8000)], seven, Settings { max_moves })
}

test "spread services are moved apart, one move at a time" {
  scene(() => {
    seven_on_one_host()
    expect pass_sending("start web on b").ends_with("""

      web: moving a copy to b
      db: isn't evenly spread:
        b has to wait its turn, as max_moves is 1
      What's running doesn't match the declaration.

      """)

    _ = pass_sending("stop web on a, start db on b")
    _ = pass_sending("stop db on a")
    _ = pass_sending("", exit_code: 0)
    expect Peers.layout() == "a: api api db web web, b: db web"
  })
}

test "max_moves lets several services move at once" {
  scene(() => {
    seven_on_one_host(max_moves: 2)
    _ = pass_sending("start web on b, start db on b")
    _ = pass_sending("stop web on a, stop db on a")
    _ = pass_sending("", exit_code: 0)
  })
}

test "a missing copy gets the room before a move does" {
  scene(() => {
    Peers.add("a", 1000, [copies_of("web", 2, 400)])
    Peers.add("b", 1000)
    declare([a, b], [copies_of("web", 2, 400).spread_out(), copies_of("db", 1, 700)])
    _ = pass_sending("start db on b")
    expect pass_sending("", exit_code: 0)
      .contains("web: isn't evenly spread:\n  b has 300 MB free\n")
  })
}

type Edit = not_spread | fewer_copies | service_removed | in_repair | overfull | host_removed

test "an edit calls a move off, and the other rules take over in the same pass" {
  change = each(Edit.all)
  scene(() => {
    Peers.add("a", 1000, [two_webs])
    Peers.add("b", 1000)
    Peers.set_finish("b", :not_yet)
    declare([a, b], [two_webs.spread_out()])
    _ = pass_sending("start web on b")
    expect pass_sending("").contains("web: moving a copy to b\n")

    match change {
      :not_spread => declare([a, b], [two_webs])
      :fewer_copies => declare([a, b], [copies_of("web", 1, 500).spread_out()])
      :service_removed => declare([a, b], [])
      :in_repair => declare([a, b.in_repair()], [two_webs.spread_out()])
      :overfull => declare([a, b.with_mb(499)], [two_webs.spread_out()])
      :host_removed => declare([a, c], [two_webs.spread_out()])
    }

    shown = pass_sending(match change {
      :not_spread | :in_repair | :overfull => "stop web on b"
      :fewer_copies => "stop web on a, stop web on b"
      :service_removed => "stop web on a, stop web on a, stop web on b"
      :host_removed => "start web on c"
    })

    expect not shown.contains("moving a copy to b")
  })
}

test "a host that has been silent takes no move until its wait is over, but takes a missing copy" {
  scene(() => {
    Peers.add("a", 2000, [two_webs])
    Peers.add("b", 2000)
    declare([a.with_mb(2000), b.with_mb(2000)], [two_webs.spread_out()], Settings { move_wait: 2s })
    set_peer("b", :down)
    expect pass_sending("", exit_code: 0)
      .contains("web: isn't evenly spread:\n  b isn't answering\n")

    set_peer("b", :ok)
    shown = pass_sending("")
    end = last_pass_time() + 2s
    expect shown.contains("evenly spread:\n  b was silent, and has to wait until {end}\n")

    declare(
      [a.with_mb(2000), b.with_mb(2000)],
      [copies_of("web", 2, 500).spread_out(), copies_of("mail", 1, 100)],
      Settings { move_wait: 2s },
    )
    _ = pass_sending("start mail on b")
    wait(end - Clock.now() - 100ms)
    expect pass_sending("").contains("until {end}\n")

    wait(100ms)
    _ = pass_sending("start web on b")
  })
}

// The roomier of the two empty hosts refuses web, which is then tried on the other.
fn refused_by_b() {
  Peers.add("a", 2000, [two_webs])
  Peers.add("b", 2000)
  Peers.add("c", 1000)
  Peers.set_refusal("b", "no such image")
  Peers.set_finish("c", :not_yet)
  declare([a.with_mb(2000), b.with_mb(2000), c], [two_webs.spread_out()])
  shown = pass_sending("start web on b")
  expect shown.contains("""
    web: isn't evenly spread:
      b has to wait until {last_pass_time() + 300s}, as a move failed there: no such image
      c has room, but b was tried first

    """)
}

test "a move that's refused is tried on the next host, and waits for its copy to run" {
  scene(() => {
    refused_by_b()
    _ = pass_sending("start web on c")
    for _ in 0..3 {
      expect pass_sending("").contains("web: moving a copy to c\n")
    }

    Peers.set_finish("c", :at_once)
    _ = pass_sending("stop web on a")
    _ = pass_sending("", exit_code: 0)
  })
}

test "a move to a silent host is under way until that's lost, and its copy counts if it returns" {
  scene(() => {
    refused_by_b()
    set_link("c", :loses_receipts)
    _ = pass_sending("start web on c")
    set_peer("c", :down)
    expect pass_sending("").contains("web: moving a copy to c\n")
    wait(59s)
    expect pass_sending("").contains("web: moving a copy to c\n")
    wait(1s)
    expect pass_sending("").contains("no such image\n  c isn't answering\n")

    set_peer("c", :ok)
    Peers.set_finish("c", :at_once)
    _ = pass_sending("stop web on a")
    _ = pass_sending("", exit_code: 0)
  })
}

test "a failed move holds back only its own service's moves, and only until its wait is over" {
  scene(() => {
    seven_on_one_host()
    Peers.refuse_starts("web", "no such image")
    expect pass_sending("start web on b")
      .contains("db: isn't evenly spread:\n  b has to wait its turn, as max_moves is 1\n")

    end = last_pass_time() + 300s
    _ = pass_sending("start db on b")
    _ = pass_sending("stop db on a")
    wait(end - Clock.now() - 100ms)
    expect pass_sending("").contains("until {end}, as a move failed there: no such image\n")

    wait(100ms)
    _ = pass_sending("start web on b")
  })
}

test "the status gives an agent's reason for a refusal, however short or long the wait" {
  move_wait = each(0s, 30_000 * 365 * 24h)
  scene(() => {
    Peers.add("a", 1000, [two_webs])
    Peers.refuse_starts("web", "no such image")
    declare([a, b], [two_webs.spread_out()], Settings { move_wait })
    (_, some(line)) = pass_sending("start web on b").cut_text("spread:\n  b ") else panic("no line")
    expect line.lines()[0].ends_with(": no such image")
    _ = pass_sending(if move_wait == 0s { "start web on b" } else { "" })
  })
}

test "run carries a wait and a move across restarts" {
  scene(() => {
    Peers.add("a", 1000, [two_webs])
    Peers.add("b", 1000)
    Peers.set_finish("b", :not_yet)
    declare([a, b], [two_webs.spread_out()], Settings { move_wait: 100s })
    set_peer("b", :down)
    first = start_command("run fleet.json")
    wait(5s)
    set_peer("b", :ok)  // It's seen to be back at 10 s.
    wait(50s)
    first.signal(:kill)
    second = start_command("run fleet.json")
    wait(54s)
    expect Peers.starts == 0

    wait(10s)
    second.signal(:kill)
    third = start_command("run fleet.json")
    wait(1m)
    expect Peers.starts == 1 and Peers.stops == 0

    Peers.set_finish("b", :at_once)
    wait(20s)
    expect Peers.layout() == "a: web, b: web" and run_command("status").exit_code == 0
    third.signal(:kill)
  })
}

test "lowering max_moves calls off no move" {
  scene(() => {
    seven_on_one_host(max_moves: 2)
    Peers.set_finish("b", :not_yet)
    _ = pass_sending("start web on b, start db on b")
    declare([a.with_mb(8000), b.with_mb(8000)], seven)
    expect pass_sending("").contains("web: moving a copy to b\ndb: moving a copy to b\n")
  })
}

test "whatever fails, a move never leaves a service short, and its copies end up apart" {
  scene(() => {
    three_webs = copies_of("web", 3, 300)
    Peers.add("a", 1000, [three_webs])
    declare([a], [three_webs])
    passes(1)  // A host that has never answered would be taken to be empty.
    declare([a, b, c], [three_webs.spread_out()], Settings { grace: 24h, move_wait: 0s })
    troubled_passes(4)
    wait(1m)
    passes(8)
    expect run_once().exit_code == 0 and Peers.layout() == "a: web, b: web, c: web"
    expect Peers.fewest_after_a_stop == 3 and Peers.starts == 2
  })
}

test "whichever hosts come and go, no stop leaves a spread service short, and it ends up apart" (
  events: Events,
) {
  scene(() => {
    three_webs = copies_of("web", 3, 100)
    Peers.add("a", 1000, [three_webs])
    declare([a, b, c], [three_webs.spread_out()], Settings { grace: 1h })
    for event in events {
      match event {
        :nothing => {}
        :time_passes => wait(35m)
        :link(peer, link) => set_link(peer.name, link)
      }

      passes(1)
    }

    for peer in Peer.all { set_link(peer.name, :works) }
    for _ in 0..10 {
      passes(1)
      wait(5m)
    }

    expect run_once().exit_code == 0 and Peers.layout() == "a: web, b: web, c: web"
    expect Peers.fewest_after_a_stop is some(fewest) and fewest >= 3
  })
}
