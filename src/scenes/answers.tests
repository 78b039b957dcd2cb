// Answers from an agent that can't be trusted or read.
import server/scenarios { Behavior, Peers, set_peer_behavior }
import ../main { scene }
import ./declaring { a, b, copies_of, declare }
import ./fakes { Agents }
import ./steps { odd_value, passes, run_once, speaks_of_the_source, spoiled }

with scenarios
with Peers = Agents {}

test "a report that can't be trusted counts as silence" {
  entry = `{"id": "x", "service": "web", "memory_mb": 300, "state": "running"}`
  good = `{"host": "b", "ticket": "t", "copies": [ENTRY]}`
  body = each(
    "<html>",
    `{"host": "b", "ticket": "t"}`,
    good.replace(`"b"`, `"a"`).replace("ENTRY", entry),
    good.replace("ENTRY", "{entry}, {entry}"),
    good.replace("ENTRY", entry.replace("running", "start_sent")),
    good.replace("ENTRY", entry.replace("300", "9223372036854775807")),
  )
  scene(() => {
    declare([a, b], [copies_of("web", 2, 300)])
    set_peer_behavior("b", Behavior { body })
    passes(3)
    expect Peers.layout() == "a: web web" and Peers.stops == 0
  })
}

test "a null list of copies or an unknown state is silence, for a reason that an agent can mend" {
  (copies, reason) = each(
    ("null", `"copies": is null`),
    (
      `[{"id": "x", "service": "web", "memory_mb": 300, "state": "paused"}]`,
      `"copies[0].state": must be starting, running or stopping`,
    ),
  )
  scene(() => {
    declare([a], [])
    body = `{"host": "a", "ticket": "t", "copies": COPIES}`.replace("COPIES", copies)
    set_peer_behavior("a", Behavior { body })
    shown = run_once().stdout
    expect shown.contains("a is in its grace period")
    expect shown.contains(": its answer can't be read: {reason}\n")
  })
}

test "whichever value of a report is wrong, the reason keeps to the terms of the protocol" {
  good = `
    {"host":"a","ticket":"t","copies":[{"id":"x","service":"web","memory_mb":1,"state":"running"}]}
    `
  name = each("host", "ticket", "copies", "id", "service", "memory_mb", "state")
  body = spoiled(good, name, odd_value())
  scene(() => {
    declare([a], [])
    set_peer_behavior("a", Behavior { path: "/report", body })
    expect not speaks_of_the_source(run_once().stdout)
  })
}

test "an answer that isn't a 200 is no report and no receipt, whatever it holds" {
  status = each(202, 404, 409)
  scene(() => {
    declare([a], [copies_of("web", 1, 300)])
    set_peer_behavior("a", Behavior { path: "/orders", response: :status(status), body: "\{}" })
    expect run_once().stdout.contains("1 web (start pending)")

    set_peer_behavior("a", Behavior {
      response: :status(status),
      body: `{"host": "a", "ticket": "t", "copies": []}`,
    })

    shown = run_once().stdout
    expect shown.contains("1 web (start pending)")
      and shown.contains("answered with status {status}")
  })
}
