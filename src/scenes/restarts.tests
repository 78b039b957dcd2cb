// Copies that restart while they're due to be replaced.
import server/scenarios { Peers, wait }
import ../main { scene }
import ./declaring { a, b, copies_of, declare, one_web }
import ./fakes { Agents }
import ./steps { pass_sending, too_long_on_a }

with scenarios
with Peers = Agents {}

test "a copy that restarts is kept while its new size fits nowhere" {
  scene(() => {
    Peers.add("a", 1000, [copies_of("web", 1, 600)])
    declare([a], [copies_of("web", 1, 1200)])
    _ = pass_sending("")
    Peers.hang_copies("a")
    expect pass_sending("").contains("\nweb: keeping 1 copy on a until replaced for the new size\n")
  })
}

// Web's only copy has restarted on a, which is in repair, and b has no room for it.
fn restarted_in_repair(limit: Duration? = none) -> Text {
  Peers.add("a", 1000, [one_web])
  Peers.add("b", 1000)
  declare([a.in_repair(), b.with_mb(300)], [one_web.with_limit(limit)])
  _ = pass_sending("")
  Peers.hang_copies("a")
  pass_sending("")
}

test "a copy that restarts on a host in repair waits until its replacement is running" {
  scene(() => {
    expect restarted_in_repair()
      .contains("\nweb: keeping 1 copy on a until replaced for the repair\n")

    Peers.set_finish("b", :not_yet)
    declare([a.in_repair(), b], [one_web])
    _ = pass_sending("start web on b")
    _ = pass_sending("")
    Peers.set_finish("b", :at_once)
    _ = pass_sending("stop web on a")
    _ = pass_sending("", exit_code: 0)
  })
}

test "a copy that restarts on a host in repair is still given up at its limit" {
  scene(() => {
    _ = restarted_in_repair(limit: 2s)
    wait(3s)
    shown = pass_sending("stop web on a")
    expect shown.contains(too_long_on_a) and not shown.contains("keeping")
  })
}
