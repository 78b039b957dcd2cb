// These tests run the real main on a simulated machine.
import io
import json
import tasks
import time
import server/scenarios {
  Behavior, CommandResult, HostProcess, Peers, checkpoint, move_clock, peer_address, read_file,
  remove_file, run_command, start_command, set_disk_fault, set_peer, set_peer_behavior, wait,
  write_file,
}
import ./declaring {
  HostEntry, ServiceEntry, Settings, a, b, c, copies_of, declare, host_named, one_web, two_webs,
}
import ./fakes { Agents }

with scenarios
with Peers = Agents {}

fn scene(story: fn()) { scenarios.run(main, autostart: false, story) }

// ## Checking a declaration

const valid = `
  {
    "hosts": [
      {"name": "a", "agent": "http://a.example:7070", "memory_mb": 1000},
      {"name": "b", "agent": "http://b.example:7070", "memory_mb": 1000, "repair": true}
    ],
    "services": [
      {"name": "web", "copies": 2, "memory_mb": 300},
      {"name": "db", "copies": 0, "memory_mb": 500}
    ],
    "grace_seconds": 30, "interval_seconds": 2, "timeout_seconds": 0.5
  }
  `

fn check_text(text: Str) -> CommandResult {
  write_file("fleet.json", text)
  run_command("check fleet.json")
}

test "a valid declaration is accepted" {
  scene(() => {
    expect check_text(valid)
      == CommandResult { stdout: "The declaration is valid, with 2 hosts and 2 services.\n" }
  })
}

test "a declaration may be at the edge of every limit" {
  text = `
    {"hosts": [{"name": "Rack_1.a-2", "agent": "http://127.0.0.1:7071", "memory_mb": 4000000000}],
     "services": [], "grace_seconds": 0}
    `
  scene(() => {
    expect check_text(text)
      == CommandResult { stdout: "The declaration is valid, with 1 host and 0 services.\n" }
  })
}

test "a file that has lost its services is refused before any pass" {
  scene(() => {
    write_file("fleet.json", `{"hosts": [{"name": "a", "agent": "http://a", "memory_mb": 1000}]}`)
    outcome = run_once()
    expect outcome.exit_code == 2 and outcome.stdout == "" and outcome.stderr.contains("services")
  })
}

test "each mistake in a declaration is named" {
  (right, wrong, message) = each(
    (`"name": "b"`, `"name": "a"`, "the host a is declared twice"),
    (`"db"`, `"web"`, "the service web is declared twice"),
    (`"db"`, `"d b"`, "letters, digits"),
    (`"copies": 2`, `"copies": -1`, "7: copies must be at least 0"),
    ("300", "0", "7: memory_mb must be"),
    ("repair", "repiar", "repiar"),
    ("http://b", "ftp://b", "the agent of b isn't"),
    (`"grace_seconds": 30`, `"grace_seconds": -1`, "grace_seconds"),
    (`"interval_seconds": 2`, `"interval_seconds": 0`, "interval_seconds"),
    ("0.5", "0", "timeout_seconds"),
  )
  scene(() => {
    outcome = check_text(valid.replace(right, wrong))
    expect outcome.exit_code == 2 and outcome.stdout == "" and outcome.stderr.contains(message)
  })
}

test "a file that's cut off, or has no services, isn't taken to declare nothing" {
  scene(() => {
    expect check_text(each("", valid[..200], `{"hosts": []}`)).exit_code == 2
  })
}

// Each host is a name, its agent's port and whether it's in repair.
fn with_agents(hosts: [(Str, Int, Bool)]) -> Text {
  entries = hosts.map(((name, agent_port, is_in_repair)) => {
    json.object()
      .put("name", name)
      .put("agent", "http://127.0.0.1:{agent_port}")
      .put("memory_mb", 1000)
      .put("repair", is_in_repair)
      .finish()
  })

  web = `[{"name": "web", "copies": 2, "memory_mb": 100}]`
  json.object().raw_list("hosts", entries).raw("services", web).finish()
}

fn same_agent(first: Str, second: Str) -> CommandResult {
  stderr = "reconciler: the hosts {first} and {second} have the same agent\n"
  CommandResult { exit_code: 2, stderr }
}

test "two hosts with the same agent are a mistake, for every command" {
  command = each("check", "once", "run")
  scene(() => {
    expect check_text(with_agents([("alpha", 7071, false), ("beta", 7072, false)]))
      == CommandResult { stdout: "The declaration is valid, with 2 hosts and 1 service.\n" }

    write_file("fleet.json", with_agents([("alpha", 7071, false), ("beta", 7071, false)]))
    expect run_command("{command} fleet.json") == same_agent("alpha", "beta")
  })
}

test "the first host that repeats an address is named, even if the other is in repair" {
  text = with_agents([
    ("alpha", 7071, false),
    ("gamma", 7072, true),
    ("delta", 7073, false),
    ("beta", 7072, false),
    ("omega", 7071, false),
  ])
  scene(() => { expect check_text(text) == same_agent("gamma", "beta") })
}

const with_moves = `
  {
    "hosts": [
      {"name": "alpha", "agent": "http://127.0.0.1:7071", "memory_mb": 1000},
      {"name": "beta", "agent": "http://127.0.0.1:7072", "memory_mb": 1000}
    ],
    "services": [
      {"name": "web", "copies": 2, "memory_mb": 100, "spread": true},
      {"name": "db", "copies": 1, "memory_mb": 300, "spread": false}
    ],
    "max_moves": 3, "move_wait_seconds": 0
  }
  `

test "the settings for moves are accepted" {
  scene(() => {
    expect check_text(with_moves)
      == CommandResult { stdout: "The declaration is valid, with 2 hosts and 2 services.\n" }
  })
}

test "each mistake in the settings for moves is named, by every command" {
  command = each("check", "once", "run")
  (right, wrong, message) = each(
    (`"max_moves": 3`, `"max_moves": 0`, "max_moves has to be at least 1"),
    (`"max_moves": 3`, `"max_moves": -1`, "max_moves has to be at least 1"),
    (`"max_moves": 3`, `"max_moves": 1.5`, "max_moves"),
    (`seconds": 0`, `seconds": -1`, "move_wait_seconds can't be negative"),
    ("true", `"yes"`, "spread"),
  )
  scene(() => {
    write_file("fleet.json", with_moves.replace(right, wrong))
    outcome = run_command("{command} fleet.json")
    expect outcome.exit_code == 2 and outcome.stdout == "" and outcome.stderr.contains(message)
  })
}

const with_limits = `
  {
    "hosts": [
      {"name": "alpha", "agent": "http://127.0.0.1:7071", "memory_mb": 1000},
      {"name": "beta", "agent": "http://127.0.0.1:7072", "memory_mb": 1000}
    ],
    "services": [
      {"name": "web", "copies": 2, "memory_mb": 100, "spread": true, "start_limit_seconds": 0.5},
      {"name": "db", "copies": 2, "memory_mb": 100, "start_limit_seconds": 600},
      {"name": "mail", "copies": 2, "memory_mb": 100}
    ]
  }
  `

test "a service may have a start limit" {
  scene(() => {
    expect check_text(with_limits)
      == CommandResult { stdout: "The declaration is valid, with 2 hosts and 3 services.\n" }
  })
}

test "each mistake in a start limit is named, by every command" {
  command = each("check", "once", "run")
  (right, wrong, message) = each(
    ("0.5", "0", "the start_limit_seconds of web has to be above 0"),
    ("600", "-1", "the start_limit_seconds of db has to be above 0"),
    ("0.5", `"soon"`, "start_limit_seconds"),
  )
  scene(() => {
    write_file("fleet.json", with_limits.replace(right, wrong))
    outcome = run_command("{command} fleet.json")
    expect outcome.exit_code == 2 and outcome.stdout == "" and outcome.stderr.contains(message)
  })
}

test "a null in place of a number of copies is named" {
  scene(() => {
    outcome =
      check_text(`{"hosts": [], "services": [{"name": "web", "copies": null, "memory_mb": 400}]}`)
    expect outcome.exit_code == 2 and outcome.stdout == ""
    expect outcome.stderr.contains("copies is null")
  })
}

// ## Passes

fn run_once() -> CommandResult { run_command("once fleet.json") }

fn passes(count: Int) {
  for _ in 0..count { expect run_once().stderr == "" }
}

test "copies are started, and then nothing more is sent" {
  scene(() => {
    declare([a, b, c], [copies_of("web", 3, 300), copies_of("db", 1, 700)])
    passes(1)
    expect Peers.layout() == "a: db web, b: web, c: web"

    since = checkpoint()
    passes(4)
    expect since.outgoing_calls("POST /report").size == 12
    expect since.outgoing_calls("POST /orders").is_empty()
  })
}

test "a large service's second copy gives way to a service that would have none" {
  scene(() => {
    declare([a, b], [copies_of("db", 2, 800), copies_of("web", 2, 300)])
    passes(1)
    expect Peers.layout() == "a: db, b: web web"

    since = checkpoint()
    passes(4)
    expect since.outgoing_calls("POST /orders").is_empty()
    expect run_command("status").stdout.contains("db: couldn't place 1 copy of 800 MB:\n")
  })
}

test "a large service gets all its copies first if that leaves no service without one" {
  scene(() => {
    declare([a, b], [copies_of("db", 2, 900), copies_of("mail", 1, 100), copies_of("cron", 1, 100)])
    passes(1)
    expect Peers.layout() == "a: db mail, b: cron db"
  })
}

test "a lost host's copy is replaced after the grace period, and one is cleared when it returns" {
  scene(() => {
    declare([a, b, c], [copies_of("web", 2, 300)])
    passes(3)
    set_peer("a", :down)
    wait(1h)  // Time in which nobody asked doesn't count.
    passes(1)
    wait(59s)
    passes(1)
    expect Peers.starts == 2

    wait(1s)
    passes(3)
    expect Peers.layout() == "a: web, b: web, c: web"

    set_peer("a", :ok)
    passes(3)
    expect Peers.layout() == "b: web, c: web" and Peers.starts == 3
  })
}

test "a start that timed out but was carried out isn't repeated" {
  scene(() => {
    declare([a, b], [copies_of("web", 1, 600)])
    set_peer_behavior("a", Behavior { path: "/orders", send_duration: 20s })
    passes(1)
    set_peer("a", :down)
    passes(2)
    set_peer("a", :ok)
    passes(2)
    expect Peers.layout() == "a: web" and Peers.starts == 1
  })
}

test "a start that's held up is repeated after a report, and the first does nothing" {
  scene(() => {
    declare([a], [copies_of("web", 1, 600)])
    set_peer_behavior("a", Behavior { path: "/orders", response: :slow(20s) })
    passes(1)
    expect Peers.starts == 0

    set_peer("a", :ok)
    passes(1)
    wait(1m)
    expect Peers.layout() == "a: web" and Peers.starts == 1
  })
}

test "a start that an agent refuses isn't pending, and the status gives its reason" {
  scene(() => {
    declare([a], [copies_of("web", 1, 600)])
    Peers.refuse_starts("web", "no such image")
    outcome = run_once()
    expect outcome.exit_code == 1 and outcome.stdout.contains(" 0/1000 MB  none\n")
    expect outcome.stdout.contains("of 600 MB:\n  a failed to start it: no such image\n")
  })
}

test "a service that can't be started doesn't keep another off an empty host" {
  scene(() => {
    declare([a], [copies_of("db", 1, 800), copies_of("web", 1, 300)])
    Peers.refuse_starts("db", "no such image")
    passes(3)
    expect Peers.layout() == ""

    passes(1)
    expect Peers.layout() == "a: web"
  })
}

test "a host in repair is emptied" {
  scene(() => {
    declare([a, b], [copies_of("web", 2, 300)])
    passes(3)
    declare([a.in_repair(), b], [copies_of("web", 2, 300)])
    passes(2)
    expect Peers.stops == 0

    passes(2)
    expect Peers.layout() == "b: web web"
  })
}

test "hosts that hang are waited for together" {
  scene(() => {
    declare([a, b, c, host_named("d"), host_named("e")], [copies_of("web", 3, 300)])
    for name in ["a", "b"] { set_peer(name, :stall) }
    for name in ["c", "d"] {
      set_peer_behavior(name, Behavior { path: "/orders", response: :stall })
    }

    began = Clock.monotonic()
    passes(1)
    expect Clock.monotonic() - began < 11s and Peers.layout() == "e: web"
  })
}

test "a report that can't be trusted counts as silence" {
  entry = `{"id": "x", "service": "web", "memory_mb": 300, "state": "running"}`
  good = `{"host": "b", "ticket": "t", "copies": [ENTRY]}`
  body = each(
    "<html>",
    `{"host": "b", "ticket": "t"}`,
    good.replace(`"b"`, `"a"`).replace("ENTRY", entry),
    good.replace("ENTRY", "{entry}, {entry}"),
    good.replace("ENTRY", entry.replace("running", "start_sent")),
    good.replace("ENTRY", entry.replace("300", "9223372036854775807")),
  )
  scene(() => {
    declare([a, b], [copies_of("web", 2, 300)])
    set_peer_behavior("b", Behavior { body })
    passes(3)
    expect Peers.layout() == "a: web web" and Peers.stops == 0
  })
}

test "a null list of copies or an unknown state is silence, for a reason that an agent can mend" {
  (copies, reason) = each(
    ("null", `"copies": is null`),
    (
      `[{"id": "x", "service": "web", "memory_mb": 300, "state": "paused"}]`,
      `"copies[0].state": must be starting, running or stopping`,
    ),
  )
  scene(() => {
    declare([a], [])
    body = `{"host": "a", "ticket": "t", "copies": COPIES}`.replace("COPIES", copies)
    set_peer_behavior("a", Behavior { body })
    shown = run_once().stdout
    expect shown.contains("a is in its grace period")
    expect shown.contains(": its answer can't be read: {reason}\n")
  })
}

// The text with the value of its first member of this name replaced.
fn spoiled(text: Str, name: Str, value: Str) -> Text {
  (before, some(after)) = text.cut_text("\"{name}\":") else panic("it has no {name}")
  "{before}\"{name}\":{value},\"unused\":{after}"
}

fn odd_value() -> Str { each("null", "true", "[null]", `"paused"`) }

fn speaks_of_the_source(message: Str) -> Bool {
  ["default", "field", "`", "_sent"].any(word => message.contains(word))
}

test "whichever value of a report is wrong, the reason keeps to the terms of the protocol" {
  good = `
    {"host":"a","ticket":"t","copies":[{"id":"x","service":"web","memory_mb":1,"state":"running"}]}
    `
  name = each("host", "ticket", "copies", "id", "service", "memory_mb", "state")
  body = spoiled(good, name, odd_value())
  scene(() => {
    declare([a], [])
    set_peer_behavior("a", Behavior { path: "/report", body })
    expect not speaks_of_the_source(run_once().stdout)
  })
}

test "an answer that isn't a 200 is no report and no receipt, whatever it holds" {
  status = each(202, 404, 409)
  scene(() => {
    declare([a], [copies_of("web", 1, 300)])
    set_peer_behavior("a", Behavior { path: "/orders", response: :status(status), body: "\{}" })
    expect run_once().stdout.contains("1 web (start pending)")

    set_peer_behavior("a", Behavior {
      response: :status(status),
      body: `{"host": "a", "ticket": "t", "copies": []}`,
    })

    shown = run_once().stdout
    expect shown.contains("1 web (start pending)")
      and shown.contains("answered with status {status}")
  })
}

test "each order is printed, with its host" {
  scene(() => {
    declare([a], [copies_of("web", 1, 300)])
    [_, "start", id, "on", "a", ..] = run_once().stdout.words().list() else panic("no start")
    declare([a], [])
    expect run_once().stdout.lines()[0].ends_with(" stop {id} on a")
  })
}

test "nothing is sent unless it was saved" {
  scene(() => {
    declare([a], [])
    passes(1)
    declare([a], [copies_of("web", 1, 300)])
    set_disk_fault(:full)
    expect run_once().exit_code == 3 and Peers.starts == 0
  })
}

test "damaged state isn't taken for none" {
  scene(() => {
    declare([a], [copies_of("web", 1, 300)])
    write_file("reconciler-state/fleet.json", "\{")
    outcome = run_once()
    expect outcome.exit_code == 3 and outcome.stderr.contains("damaged") and Peers.starts == 0
  })
}

test "the user is never told to remove a file that may not be the reconciler's" {
  text = each(valid, "", "\{", "[]", "some notes")
  command = each("status", "once other.json", "run other.json")
  scene(() => {
    write_file("other.json", valid)
    write_file("config/fleet.json", text)
    outcome = run_command("{command} --state config")
    expect outcome.exit_code == 3 and outcome.stdout == ""
    expect read_file("config/fleet.json") == text
    expect not outcome.stderr.contains("remove") and outcome.stderr.contains("check --state")
  })
}

test "of two passes at once, one is turned away" {
  scene(() => {
    declare([a], [copies_of("web", 1, 300)])
    set_peer("a", :slow(1s))
    outcomes = tasks.map_index(2, _ => run_once())
    expect outcomes.count(outcome => outcome.stderr.contains("another reconciler")) == 1
    expect Peers.starts == 1
  })
}

test "a host that keeps failing to start a service is passed over, and later tried again" {
  broken = each(
    Behavior { path: "/orders", response: :stall },
    Behavior { path: "/orders", response: :status(500) },
  )
  scene(() => {
    declare([a, b], [copies_of("web", 1, 300)])
    set_peer_behavior("a", broken)
    passes(3)
    expect Peers.layout() == ""

    passes(3)
    expect Peers.layout() == "b: web"

    set_peer("a", :ok)
    declare([a, b], [copies_of("web", 2, 300)])
    passes(1)
    expect Peers.layout() == "a: web, b: web"
  })
}

// Web has failed for an hour on a host that's no longer declared.
const saved_with_failures = `
  {"at":"2027-01-07T08:53:52.536452Z",
   "services":[{"name":"web","copies":1,"memory_mb":400,"spread":false},
     {"name":"db","copies":1,"memory_mb":100,"spread":false}],
   "hosts":[{"declared":{"name":"a","memory_mb":1000,"is_in_repair":false},"contact":"answering",
     "replicas":[{"id":"db-1","service":"db","memory_mb":100,"state":"running"}],
     "setbacks":{"web":{"passes":360,"reason":"no such image"}},
     "troubles":[],"moves":[],"failed_moves":{},"refused_moves":[],
     "attempts":{"web-d55ea691-1":{"since":"2027-01-07T08:53:52.536452Z","has_failed":false}},
     "overdue":[]}],
   "interval_seconds":10,"timeout_seconds":5,"max_moves":1,"move_wait_seconds":300}
  `

test "a state with failed starts opens, unless it's cut short" {
  scene(() => {
    declare([], [copies_of("web", 1, 400)])
    write_file("reconciler-state/fleet.json", saved_with_failures[..350])
    cut_short = run_once()
    expect cut_short.exit_code == 3 and cut_short.stdout == ""
    expect cut_short.stderr.contains("damaged")

    write_file("reconciler-state/fleet.json", saved_with_failures)
    stdout = """
      SERVICE  WANTED  RUNNING  STARTING  SILENT  UNPLACED
      web           1        0         0       0         1

      HOST  STATE  MEMORY  COPIES

      web: couldn't place 1 copy of 400 MB:
        no host is declared
      What's running doesn't match the declaration.

      """
    expect run_once() == CommandResult { exit_code: 1, stdout }
  })
}

// Both hosts have long been silent, with orders pending.
const saved_in_a_silence = `
  {"at":"2020-01-01T00:00:00.000Z",
   "services":[{"name":"web","copies":3,"memory_mb":300,"spread":false}],
   "hosts":[
    {"declared":{"name":"alpha","memory_mb":1000,"is_in_repair":false},
     "contact":{"silent":{"since":"2020-01-01T00:00:00.000Z","reason":"timed out"}},
     "replicas":[
      {"id":"web-1","service":"web","memory_mb":300,"state":"running",
       "is_stop_accepted":false,"has_run":true},
      {"id":"web-2","service":"web","memory_mb":300,"state":"start_sent",
       "is_stop_accepted":false,"has_run":false},
      {"id":"web-3","service":"web","memory_mb":300,"state":"stop_sent",
       "is_stop_accepted":true,"has_run":true}],
     "setbacks":{"web":{"passes":4,"reason":"no such image","age":2,"turns":1}},
     "troubles":[],"moves":[],"failed_moves":{},"refused_moves":[],
     "attempts":{"web-2":{"since":"2020-01-01T00:00:00.000Z","has_failed":false}},"overdue":[]},
    {"declared":{"name":"beta","memory_mb":1000,"is_in_repair":true},
     "contact":{"silent":{"since":"2020-01-01T00:00:00.000Z","reason":"timed out"}},
     "replicas":[
      {"id":"web-4","service":"web","memory_mb":300,"state":"starting",
       "is_stop_accepted":false,"has_run":true}],
     "setbacks":{},"troubles":[],"moves":[],"failed_moves":{},"refused_moves":[],
     "attempts":{"web-4":{"since":"2020-01-01T00:00:00.000Z","has_failed":false}},"overdue":[]}],
   "interval_seconds":10,"timeout_seconds":5,"max_moves":1,"move_wait_seconds":300}
  `

test "a saved silence goes on, with its pending orders, until its host is lost or undeclared" {
  since = "silent since 2020-01-01T00:00:00.000Z"
  why = "not sent, because the connection failed: connection refused"
  scene(() => {
    write_file("kept/fleet.json", saved_in_a_silence)
    declare(
      [host_named("alpha"), host_named("beta").in_repair()],
      [copies_of("web", 3, 300)],
      Settings { grace: 3_000_000_000 * 1s },
    )
    for name in ["alpha", "beta"] { set_peer(name, :down) }
    in_grace = """
      SERVICE  WANTED  RUNNING  STARTING  SILENT  UNPLACED
      web           3        0         0       2         1

      HOST   STATE                   MEMORY  COPIES
      alpha  silent             900/1000 MB  1 web, 1 web (start pending), 1 web (stop pending)
      beta   silent, in repair  300/1000 MB  1 web (starting)

      web: couldn't place 1 copy of 300 MB:
        alpha isn't answering
        beta isn't answering
      alpha is in its grace period, {since}: {why}
      beta is in its grace period, {since}: {why}
      What's running doesn't match the declaration.

      """
    expect run_command("once fleet.json --state kept")
      == CommandResult { exit_code: 1, stdout: in_grace }

    declare([host_named("alpha")], [copies_of("web", 3, 300)])
    past_grace = """
      SERVICE  WANTED  RUNNING  STARTING  SILENT  UNPLACED
      web           3        0         0       0         3

      HOST   STATE       MEMORY  COPIES
      alpha  lost   900/1000 MB  1 web, 1 web (start pending), 1 web (stop pending)

      web: couldn't place 3 copies of 300 MB:
        alpha isn't answering
      alpha is past its grace period, {since}: {why}
      What's running doesn't match the declaration.

      """
    expect run_command("once fleet.json --state kept")
      == CommandResult { exit_code: 1, stdout: past_grace }
  })
}

test "whichever list of a saved state is wrong, the message doesn't ask for a change to the source" {
  text = spoiled(saved_with_failures, each("services", "hosts", "replicas"), odd_value())
  scene(() => {
    write_file("reconciler-state/fleet.json", text)
    outcome = run_command("status")
    expect outcome.exit_code == 3 and not speaks_of_the_source(outcome.stderr)
  })
}

test "a service that wants no copies matches, even with no hosts" {
  scene(() => {
    declare([], [copies_of("web", 0, 400)])
    stdout = """
      SERVICE  WANTED  RUNNING  STARTING  SILENT  UNPLACED
      web           0        0         0       0         0

      HOST  STATE  MEMORY  COPIES

      What's running matches the declaration.

      """
    expect run_once() == CommandResult { stdout }
  })
}

// ## The status

test "the status is that of the last pass, and asks nobody" {
  scene(() => {
    stderr = "reconciler: no pass has been saved in the state folder\n"
    expect run_command("status") == CommandResult { exit_code: 3, stderr }

    declare([a], [copies_of("web", 2, 600)])
    expect run_once().exit_code == 1
    wait(30s)

    since = checkpoint()
    shown = run_command("status")
    expect shown.exit_code == 1 and shown.stdout.starts_with("The last pass was 30s ago")
    expect shown.stdout.contains("web: couldn't place 1 copy of 600 MB:\n  a has 400 MB free\n")
    expect since.outgoing_calls("POST").is_empty()

    declare([a], [copies_of("web", 1, 600)])
    passes(1)
    expect run_once().exit_code == 0 and run_command("status").exit_code == 0
  })
}

test "a start that timed out is shown as pending" {
  scene(() => {
    declare([a], [copies_of("web", 1, 600)])
    set_peer_behavior("a", Behavior { path: "/orders", response: :stall })
    _ = run_command("once fleet.json --state elsewhere")
    shown = run_command("status --state elsewhere").stdout
    expect shown.contains("600/1000 MB  1 web (start pending)")
    expect shown.contains("a didn't confirm its orders: ")
  })
}

const out_of_date = "This is out of date: is the reconciler running?\n"

test "the status says when the last pass is out of date, until there's another" {
  scene(() => {
    declare([a], [copies_of("web", 1, 300)], Settings { interval: 1s, timeout: 1s })
    passes(2)
    found = run_once()
    expect found.exit_code == 0

    wait(5s)
    recent = run_command("status")
    expect recent.exit_code == 0 and recent.stdout.starts_with("The last pass was 5s ago")
    expect recent.stdout.cut_text("\n\n").1 == found.stdout

    wait(2s)
    stale = run_command("status")
    expect stale.exit_code == 1 and stale.stdout.starts_with("The last pass was 7s ago")
    expect stale.stdout.cut_text("\n\n").1 == found.stdout + out_of_date

    expect run_once() == found and run_command("status").exit_code == 0
  })
}

test "a state that was saved with no interval or timeout is judged by the defaults" {
  saved = `
    {"at":"NOW","services":[{"name":"web","copies":1,"memory_mb":300}],
     "hosts":[{"declared":{"name":"a","memory_mb":1000,"is_in_repair":false},"contact":"answering",
     "replicas":[{"id":"web-0f1a143d-1","service":"web","memory_mb":300,"state":"running"}],
     "setbacks":{},"troubles":[]}]}
    `
  scene(() => {
    write_file("reconciler-state/fleet.json", saved.replace("NOW", "{Clock.now()}"))
    wait(44s)
    expect run_command("status").exit_code == 0

    wait(2s)
    shown = run_command("status")
    expect shown.exit_code == 1
      and shown.stdout.ends_with("What's running matches the declaration.\n" + out_of_date)
  })
}

type Quarters = Int where 1 <= it <= 400  // of a second
type LastPass = by_once | by_killed_run

test "whatever the last pass used, it's out of date just when it's older than three such rounds" (
  interval: Quarters,
  timeout: Quarters,
  last_pass: LastPass,
  is_matched: Bool,
) {
  scene(() => {
    // Neither an earlier pass's settings count, nor a later edit's.
    declare([a], [], Settings { interval: 1h })
    passes(1)
    wanted = copies_of("huge", Int(not is_matched), 2000)
    declare([a], [wanted], Settings { interval: interval * 250ms, timeout: timeout * 250ms })
    match last_pass {
      :by_once => passes(1)
      :by_killed_run => {
        process = start_command("run fleet.json")
        wait(100ms)
        process.signal(:kill)
      }
    }

    declare([a], [], Settings { interval: 1h })
    wait((3 * (interval + timeout) - 1) * 250ms)
    recent = run_command("status")
    expect recent.exit_code == Int(not is_matched) and recent.stdout.ends_with("declaration.\n")

    wait(250ms)
    stale = run_command("status")
    expect stale.exit_code == 1 and stale.stdout.ends_with("declaration.\n" + out_of_date)
  })
}

// ## Running until stopped

test "run follows edits, and is quiet while nothing changes" {
  scene(() => {
    declare([a, b], [copies_of("web", 2, 300)])
    process = start_command("run fleet.json")
    wait(35s)
    expect Peers.layout() == "a: web, b: web" and run_command("status").exit_code == 0

    printed = process.stdout()
    since = checkpoint()
    wait(1m)
    expect since.outgoing_calls("POST /report").size == 12
    expect since.outgoing_calls("POST /orders").is_empty() and process.stdout() == printed

    declare([a, b, c], [copies_of("db", 3, 900)])
    wait(1m)
    expect Peers.layout() == "a: db, b: db, c: db"
    process.signal(:term)
    expect process.wait_for_exit(1s) is not none
  })
}

test "after a bad edit, run keeps to the last good declaration and says so" {
  scene(() => {
    declare([a, b], [copies_of("web", 1, 300)])
    process = start_command("run fleet.json")
    wait(35s)
    write_file("fleet.json", `{"hosts": [`)
    set_peer("a", :down)
    wait(2m)
    shown = run_command("status")
    expect Peers.layout() == "a: web, b: web"
    expect shown.exit_code == 1 and shown.stdout.contains("the file has a mistake")

    declare([a, b], [copies_of("web", 1, 300)])
    wait(20s)
    expect run_command("status").exit_code == 0
    process.signal(:kill)
  })
}

test "run doesn't follow an edit that gives two hosts the same agent" {
  scene(() => {
    declare([a, b], [copies_of("web", 2, 300)])
    process = start_command("run fleet.json")
    wait(35s)
    text = read_file("fleet.json") else panic("it was declared")
    write_file("fleet.json", text.replace(peer_address("b"), peer_address("a")))
    wait(2m)
    shown = run_command("status")
    expect shown.exit_code == 1 and Peers.layout() == "a: web, b: web"
    expect shown.stdout.contains("has a mistake: the hosts a and b have the same agent\n")
    process.signal(:kill)
  })
}

test "a mistake that's mended while run is down is forgotten by the first pass" {
  restart = each("run fleet.json", "once fleet.json")
  scene(() => {
    declare([a], [copies_of("web", 1, 300)])
    first = start_command("run fleet.json")
    wait(35s)
    write_file("fleet.json", `{"hosts": [`)
    wait(20s)
    first.signal(:kill)
    expect run_command("status").exit_code == 1

    declare([a], [copies_of("web", 1, 300)])
    second = start_command(restart)
    wait(1s)
    expect run_command("status").exit_code == 0
    second.signal(:kill)
  })
}

test "run counts a grace period from pass to pass, and across a restart" {
  scene(() => {
    declare([a, b], [copies_of("web", 1, 300)], Settings { grace: 100s })
    first = start_command("run fleet.json")
    wait(35s)
    set_peer("a", :down)  // It's first missed at 40 s.
    wait(50s)
    first.signal(:kill)
    second = start_command("run fleet.json")
    wait(54s)
    expect Peers.starts == 1

    wait(10s)
    expect Peers.layout() == "a: web, b: web"
    second.signal(:kill)
  })
}

test "run keeps the state folder to itself between its passes" {
  scene(() => {
    declare([a], [])
    process = start_command("run fleet.json")
    wait(15s)
    outcome = run_once()
    expect outcome.exit_code == 3 and outcome.stderr.contains("another reconciler")
    process.signal(:kill)
  })
}

fn remove_state() {
  io.remove_tree("reconciler-state") catch e { panic("{e}") }
}

test "run makes its state folder again if that's removed, and forgets nothing" {
  scene(() => {
    declare([a, b], [copies_of("web", 1, 300)], Settings { grace: 1h })
    process = start_command("run fleet.json")
    wait(35s)
    set_peer("a", :down)
    remove_state()
    declare([a, b], [copies_of("web", 1, 300), copies_of("db", 1, 300)], Settings { grace: 1h })
    wait(1m)
    expect Peers.layout() == "a: web, b: db"
    expect run_once().stderr.contains("another reconciler")
    process.signal(:kill)
  })
}

test "run gives way to one that has taken over a new state folder" {
  scene(() => {
    declare([a], [])
    first = start_command("run fleet.json")
    wait(15s)
    remove_state()
    second = start_command("run fleet.json")
    expect first.wait_for_exit(10s) == 3 and first.stderr().contains("another reconciler")
    second.signal(:kill)
  })
}

test "run waits out a full disk" {
  scene(() => {
    declare([a], [])
    process = start_command("run fleet.json")
    wait(5s)
    declare([a], [copies_of("web", 1, 300)])
    set_disk_fault(:full)
    wait(1m)
    expect Peers.starts == 0 and process.stderr().contains("can't be saved")

    set_disk_fault(:ok)
    wait(1m)
    expect Peers.starts == 1 and run_command("status").exit_code == 0
    process.signal(:kill)
  })
}

test "while nothing can be saved, run doesn't say that an overfull host matches" {
  scene(() => {
    declare([a], [copies_of("web", 1, 600)])
    process = start_command("run fleet.json")
    wait(35s)
    expect process.stdout().ends_with("What's running matches the declaration.\n\n")

    lowered = (read_file("fleet.json") else panic("it was declared")).replace(":1000", ":500")
    write_file("fleet.json", lowered)
    set_disk_fault(:full)
    wait(20s)
    expect process.stdout().ends_with("What's running doesn't match the declaration.\n\n")
    process.signal(:kill)
  })
}

// ## Whatever fails

// Calls are lost, repeated late or answered wrongly, the disk fails, and passes are killed.
fn troubled_passes(count: Int) {
  simulate(() => {
    for _ in 0..count { _ = run_once() }
  })
}

test "whatever fails, no copy is started twice" {
  scene(() => {
    declare([a, b, c], [copies_of("web", 2, 600), copies_of("db", 1, 400)], Settings { grace: 24h })
    troubled_passes(3)
    passes(3)
    wait(1m)
    expect run_once().exit_code == 0 and Peers.starts == 3 and Peers.stops == 0
  })
}

test "whatever fails, emptying a host never leaves a service short" {
  scene(() => {
    declare([a, b, c], [copies_of("web", 2, 600)], Settings { grace: 24h })
    passes(2)
    declare([a.in_repair(), b, c], [copies_of("web", 2, 600)], Settings { grace: 24h })
    troubled_passes(4)
    passes(4)
    wait(1m)
    expect Peers.layout() == "b: web, c: web" and Peers.fewest_after_a_stop == 2
  })
}

test "hosts that come and go are never overfilled, and end up as declared" {
  scene(() => {
    hosts: [Str] = ["a", "b", "c"]
    declare([a, b, c], [copies_of("web", 4, 400)], Settings { grace: 0s })
    passes(3)
    for name in hosts { set_peer(name, :flaky(40)) }
    simulate(only: [], () => passes(12))

    for name in hosts { set_peer(name, :ok) }
    wait(1m)
    passes(5)
    expect run_once().exit_code == 0
    expect (Peers.fewest_after_a_stop else 4) >= 4
  })
}

test "a start is still pending after the reconciler is killed while sending it" {
  scene(() => {
    declare([a, b], [copies_of("web", 1, 600)])
    set_peer_behavior("a", Behavior { path: "/orders", send_duration: 20s })
    process = start_command("run fleet.json")
    wait(1s)
    process.signal(:kill)
    set_peer("a", :down)
    passes(2)
    expect Peers.layout() == "a: web"
  })
}

// ## Outages in any order

type Peer = a | b | c
type Link = works | is_down | loses_receipts
type Event = nothing | link(Peer, Link) | time_passes
type Events = List<Event> where it.size <= 12

// A pass follows each event. The model knows only when each host first missed one.
test "a copy is replaced when its host's grace period is over, and at no other time" (
  events: Events,
) {
  scene(() => {
    declare([a, b, c], [copies_of("web", 2, 100)], Settings { grace: 1h })
    var minutes = 0, first_missed = Map<Text, Int>()
    for event in events {
      match event {
        :nothing => {}
        :time_passes => {
          wait(35m)
          minutes += 35
        }
        :link(peer, link) => {
          set_link(peer.name, link)
          if link is :is_down {
            _ = first_missed.get_or_insert(peer.name, minutes)
          } else {
            _ = first_missed.swap_remove(peer.name)
          }
        }
      }

      starts_before = Peers.starts
      passes(1)
      counted = Peer.all
        .filter(peer => minutes - (first_missed.get(peer.name) else minutes) < 60)
        .sum(peer => Peers.live_on(peer.name))
      if first_missed.size < 3 { expect counted >= 2 }
      if Peers.starts > starts_before { expect counted == 2 }
    }
  })
}

fn set_link(host: Str, link: Link) {
  set_peer(host, if link is :is_down { :down } else { :ok })
  if link is :loses_receipts {
    set_peer_behavior(host, Behavior { path: "/orders", send_duration: 20s })
  }
}

// ## Changes to the state folder, in any order

type Upset = removed | emptied | moved_away | moved_back | another_run | another_once | one_pass
type Upsets = List<Upset> where it.size <= 6

test "whatever becomes of the state folder, just one run goes on, and saves its passes" (
  upsets: Upsets,
) {
  scene(() => {
    declare([a], [])
    var runs: List<HostProcess> = [start_command("run fleet.json")]
    for upset in upsets {
      wait(1s)
      match upset {
        :removed => remove_state()
        :emptied => remove_file("reconciler-state/fleet.json")
        :moved_away => move_folder("reconciler-state", "aside")
        :moved_back => move_folder("aside", "reconciler-state")
        :another_run => runs.push(start_command("run fleet.json"))
        :another_once => _ = run_once()
        :one_pass => wait(10s)
      }
    }

    wait(15s)
    declare([a], [copies_of("web", 1, 300)])
    wait(35s)
    expect runs.count(process => process.exit_code() is none) == 1
    expect Peers.layout() == "a: web" and run_command("status").exit_code == 0
    for process in runs { process.signal(:kill) }
  })
}

fn move_folder(from: Path, to: Path) {
  {
    if not io.exists(from) { return }
    io.remove_tree(to)
    io.rename(from, to)
  } catch e {
    panic("{e}")
  }
}

// ## Moves

// A pass's orders, such as "stop web on a, start db on b".
fn orders_in(outcome: CommandResult) -> Text {
  var orders = List<Text>()
  for line in outcome.stdout.lines() {
    if line.words().list() is [_, verb, id, "on", host] {
      orders.push("{verb} {id.cut('-').0} on {host}")
    }
  }

  orders.join(", ")
}

// Makes a pass that has to send just these orders, and returns what `status` then prints.
fn pass_sending(orders: Str, exit_code: Int = 1) -> Text {
  outcome = run_once()
  expect orders_in(outcome) == orders and outcome.exit_code == exit_code
  shown = run_command("status")
  (_, some(description)) = shown.stdout.cut_text("\n\n") else panic("no status")
  expect shown.exit_code == exit_code and outcome.stdout.ends_with(description)
  description
}

const seven: List<ServiceEntry> = [
  copies_of("web", 3, 500).spread_out(),
  copies_of("api", 2, 800),
  copies_of("db", 2, 1000).spread_out(),
]

fn seven_on_one_host(max_moves: Int? = none) {
  Peers.add("a", 8000, seven)
  Peers.add("b", 8000)
  declare([a.with_mb(8000), b.with_mb(8000)], seven, Settings { max_moves })
}

test "spread services are moved apart, one move at a time" {
  scene(() => {
    seven_on_one_host()
    expect pass_sending("start web on b").ends_with("""


      web: moving a copy to b
      db: isn't evenly spread:
        b has to wait its turn, as max_moves is 1
      What's running doesn't match the declaration.

      """)

    _ = pass_sending("stop web on a, start db on b")
    _ = pass_sending("stop db on a")
    _ = pass_sending("", exit_code: 0)
    expect Peers.layout() == "a: api api db web web, b: db web"
  })
}

test "max_moves lets several services move at once" {
  scene(() => {
    seven_on_one_host(max_moves: 2)
    _ = pass_sending("start web on b, start db on b")
    _ = pass_sending("stop web on a, stop db on a")
    _ = pass_sending("", exit_code: 0)
  })
}

test "a missing copy gets the room before a move does" {
  scene(() => {
    Peers.add("a", 1000, [copies_of("web", 2, 400)])
    Peers.add("b", 1000)
    declare([a, b], [copies_of("web", 2, 400).spread_out(), copies_of("db", 1, 700)])
    _ = pass_sending("start db on b")
    expect pass_sending("", exit_code: 0)
      .contains("web: isn't evenly spread:\n  b has 300 MB free\n")
  })
}

type Edit = not_spread | fewer_copies | service_removed | in_repair | overfull | host_removed

test "an edit calls a move off, and the other rules take over in the same pass" {
  change = each(Edit.all)
  scene(() => {
    Peers.add("a", 1000, [two_webs])
    Peers.add("b", 1000)
    Peers.set_finish("b", :not_yet)
    declare([a, b], [two_webs.spread_out()])
    _ = pass_sending("start web on b")
    expect pass_sending("").contains("web: moving a copy to b\n")

    match change {
      :not_spread => declare([a, b], [two_webs])
      :fewer_copies => declare([a, b], [copies_of("web", 1, 500).spread_out()])
      :service_removed => declare([a, b], [])
      :in_repair => declare([a, b.in_repair()], [two_webs.spread_out()])
      :overfull => declare([a, b.with_mb(499)], [two_webs.spread_out()])
      :host_removed => declare([a, c], [two_webs.spread_out()])
    }

    shown = pass_sending(match change {
      :not_spread | :in_repair | :overfull => "stop web on b"
      :fewer_copies => "stop web on a, stop web on b"
      :service_removed => "stop web on a, stop web on a, stop web on b"
      :host_removed => "start web on c"
    })

    expect not shown.contains("moving a copy to b")
  })
}

// The time of the last pass, as `status` gives it.
fn last_pass_time() -> Moment {
  heading = run_command("status").stdout.lines()[0].trim_suffix(".")
  time.parse(heading.cut_last(' ').1 else "") else panic("no time")
}

test "a host that has been silent takes no move until its wait is over, but takes a missing copy" {
  scene(() => {
    Peers.add("a", 2000, [two_webs])
    Peers.add("b", 2000)
    declare([a.with_mb(2000), b.with_mb(2000)], [two_webs.spread_out()], Settings { move_wait: 2s })
    set_peer("b", :down)
    expect pass_sending("", exit_code: 0)
      .contains("web: isn't evenly spread:\n  b isn't answering\n")

    set_peer("b", :ok)
    shown = pass_sending("")
    end = last_pass_time() + 2s
    expect shown.contains("evenly spread:\n  b was silent, and has to wait until {end}\n")

    declare(
      [a.with_mb(2000), b.with_mb(2000)],
      [copies_of("web", 2, 500).spread_out(), copies_of("mail", 1, 100)],
      Settings { move_wait: 2s },
    )
    _ = pass_sending("start mail on b")
    wait(end - Clock.now() - 100ms)
    expect pass_sending("").contains("until {end}\n")

    wait(100ms)
    _ = pass_sending("start web on b")
  })
}

// The roomier of the two empty hosts refuses web, which is then tried on the other.
fn refused_by_b() {
  Peers.add("a", 2000, [two_webs])
  Peers.add("b", 2000)
  Peers.add("c", 1000)
  Peers.set_refusal("b", "no such image")
  Peers.set_finish("c", :not_yet)
  declare([a.with_mb(2000), b.with_mb(2000), c], [two_webs.spread_out()])
  shown = pass_sending("start web on b")
  expect shown.contains("""
    web: isn't evenly spread:
      b has to wait until {last_pass_time() + 300s}, as a move failed there: no such image
      c has room, but b was tried first

    """)
}

test "a move that's refused is tried on the next host, and waits for its copy to run" {
  scene(() => {
    refused_by_b()
    _ = pass_sending("start web on c")
    for _ in 0..3 {
      expect pass_sending("").contains("web: moving a copy to c\n")
    }

    Peers.set_finish("c", :at_once)
    _ = pass_sending("stop web on a")
    _ = pass_sending("", exit_code: 0)
  })
}

test "a move to a silent host is under way until that's lost, and its copy counts if it returns" {
  scene(() => {
    refused_by_b()
    set_link("c", :loses_receipts)
    _ = pass_sending("start web on c")
    set_peer("c", :down)
    expect pass_sending("").contains("web: moving a copy to c\n")
    wait(59s)
    expect pass_sending("").contains("web: moving a copy to c\n")
    wait(1s)
    expect pass_sending("").contains("no such image\n  c isn't answering\n")

    set_peer("c", :ok)
    Peers.set_finish("c", :at_once)
    _ = pass_sending("stop web on a")
    _ = pass_sending("", exit_code: 0)
  })
}

test "a failed move holds back only its own service's moves, and only until its wait is over" {
  scene(() => {
    seven_on_one_host()
    Peers.refuse_starts("web", "no such image")
    expect pass_sending("start web on b")
      .contains("db: isn't evenly spread:\n  b has to wait its turn, as max_moves is 1\n")

    end = last_pass_time() + 300s
    _ = pass_sending("start db on b")
    _ = pass_sending("stop db on a")
    wait(end - Clock.now() - 100ms)
    expect pass_sending("").contains("until {end}, as a move failed there: no such image\n")

    wait(100ms)
    _ = pass_sending("start web on b")
  })
}

test "the status gives an agent's reason for a refusal, however short or long the wait" {
  move_wait = each(0s, 30_000 * 365 * 24h)
  scene(() => {
    Peers.add("a", 1000, [two_webs])
    Peers.refuse_starts("web", "no such image")
    declare([a, b], [two_webs.spread_out()], Settings { move_wait })
    (_, some(line)) = pass_sending("start web on b").cut_text("spread:\n  b ") else panic("no line")
    expect line.lines()[0].ends_with(": no such image")
    _ = pass_sending(if move_wait == 0s { "start web on b" } else { "" })
  })
}

test "a state from before there were moves opens, with none under way and no wait" {
  saved = `
    {"at":"NOW","services":[{"name":"web","copies":2,"memory_mb":500}],
     "hosts":[{"declared":{"name":"b","memory_mb":1000,"is_in_repair":false},"contact":"answering",
     "replicas":[{"id":"web-0f1a143d-1","service":"web","memory_mb":500,"state":"starting"}],
     "setbacks":{},"troubles":[]}],"interval_seconds":10,"timeout_seconds":5}
    `
  scene(() => {
    write_file("reconciler-state/fleet.json", saved.replace("NOW", "{Clock.now()}"))
    shown = run_command("status")
    expect shown.exit_code == 1 and not shown.stdout.contains("moving")

    Peers.add("a", 1000, [two_webs])
    declare([a, b], [two_webs.spread_out()])
    _ = pass_sending("start web on b")
  })
}

test "run carries a wait and a move across restarts" {
  scene(() => {
    Peers.add("a", 1000, [two_webs])
    Peers.add("b", 1000)
    Peers.set_finish("b", :not_yet)
    declare([a, b], [two_webs.spread_out()], Settings { move_wait: 100s })
    set_peer("b", :down)
    first = start_command("run fleet.json")
    wait(5s)
    set_peer("b", :ok)  // It's seen to be back at 10 s.
    wait(50s)
    first.signal(:kill)
    second = start_command("run fleet.json")
    wait(54s)
    expect Peers.starts == 0

    wait(10s)
    second.signal(:kill)
    third = start_command("run fleet.json")
    wait(1m)
    expect Peers.starts == 1 and Peers.stops == 0

    Peers.set_finish("b", :at_once)
    wait(20s)
    expect Peers.layout() == "a: web, b: web" and run_command("status").exit_code == 0
    third.signal(:kill)
  })
}

test "lowering max_moves calls off no move" {
  scene(() => {
    seven_on_one_host(max_moves: 2)
    Peers.set_finish("b", :not_yet)
    _ = pass_sending("start web on b, start db on b")
    declare([a.with_mb(8000), b.with_mb(8000)], seven)
    expect pass_sending("").contains("web: moving a copy to b\ndb: moving a copy to b\n")
  })
}

test "whatever fails, a move never leaves a service short, and its copies end up apart" {
  scene(() => {
    three_webs = copies_of("web", 3, 300)
    Peers.add("a", 1000, [three_webs])
    declare([a], [three_webs])
    passes(1)  // A host that has never answered would be taken to be empty.
    declare([a, b, c], [three_webs.spread_out()], Settings { grace: 24h, move_wait: 0s })
    troubled_passes(4)
    wait(1m)
    passes(8)
    expect run_once().exit_code == 0 and Peers.layout() == "a: web, b: web, c: web"
    expect Peers.fewest_after_a_stop == 3 and Peers.starts == 2
  })
}

test "whichever hosts come and go, no stop leaves a spread service short, and it ends up apart" (
  events: Events,
) {
  scene(() => {
    three_webs = copies_of("web", 3, 100)
    Peers.add("a", 1000, [three_webs])
    declare([a, b, c], [three_webs.spread_out()], Settings { grace: 1h })
    for event in events {
      match event {
        :nothing => {}
        :time_passes => wait(35m)
        :link(peer, link) => set_link(peer.name, link)
      }

      passes(1)
    }

    for peer in Peer.all { set_link(peer.name, :works) }
    for _ in 0..10 {
      passes(1)
      wait(5m)
    }

    expect run_once().exit_code == 0 and Peers.layout() == "a: web, b: web, c: web"
    expect Peers.fewest_after_a_stop is some(fewest) and fewest >= 3
  })
}

// ## Start limits

const too_long_on_a = "\nweb: a start on a failed: it took too long to start\n"

// Web has a limit of 2 s, and is started on a, which sticks. Returns the time of that pass.
fn stuck_on_a(a_mb: Int = 1000) -> Moment {
  Peers.add("a", a_mb)
  Peers.add("b", 1000)
  Peers.set_finish("a", :sticks)
  declare([a.with_mb(a_mb), b], [one_web.with_limit(2s)])
  _ = pass_sending("start web on a")
  last_pass_time()
}

test "a copy that's still starting at its limit is stopped, and replaced in the same pass" {
  scene(() => {
    end = stuck_on_a() + 2s
    wait(end - Clock.now() - 100ms)
    expect not pass_sending("").contains("failed")

    wait(100ms)
    expect pass_sending("stop web on a, start web on b").count(too_long_on_a.trim()) == 1
    expect not pass_sending("", exit_code: 0).contains("failed")
  })
}

test "a copy that came up late is kept" {
  scene(() => {
    _ = stuck_on_a()
    wait(3s)
    Peers.set_finish("a", :at_once)
    wait(1s)
    _ = pass_sending("", exit_code: 0)
  })
}

test "a new limit applies to a copy that's already starting, even with no room to replace it" {
  scene(() => {
    Peers.add("a", 1000)
    Peers.set_finish("a", :sticks)
    declare([a], [copies_of("web", 1, 600)])
    _ = pass_sending("start web on a")
    wait(3s)
    _ = pass_sending("")

    declare([a], [copies_of("web", 1, 600).with_limit(2s)])
    shown = pass_sending("stop web on a")
    expect shown.contains(too_long_on_a)
    expect shown.contains("a has 400 MB free, and is stopping 600 MB of copies")

    _ = pass_sending("start web on a")
    _ = pass_sending("")
  })
}

test "a copy on a silent host is given up only once that has reported it again" {
  scene(() => {
    _ = stuck_on_a()
    set_peer("a", :down)
    wait(3s)
    expect not pass_sending("").contains("too long")

    set_peer("a", :ok)
    expect pass_sending("stop web on a, start web on b").contains(too_long_on_a)
  })
}

test "a report from before the limit isn't held against a copy, however long another host hangs" {
  scene(() => {
    _ = stuck_on_a()
    set_peer("b", :stall)
    _ = pass_sending("")
    Peers.set_finish("a", :at_once)
    _ = pass_sending("", exit_code: 0)
  })
}

test "a copy's time starts again if the clock is set back to before its order" {
  scene(() => {
    _ = stuck_on_a()
    move_clock(-1h)
    _ = pass_sending("")
    wait(1900ms)
    _ = pass_sending("")
    wait(100ms)
    _ = pass_sending("stop web on a, start web on b")
  })
}

test "a copy that's starting in an older state is timed from the first pass that sees it" {
  saved = `
    {"at":"NOW","services":[{"name":"web","copies":1,"memory_mb":400,"spread":false}],
     "hosts":[{"declared":{"name":"a","memory_mb":1000,"is_in_repair":false},"contact":"answering",
     "replicas":[{"id":"web-a0","service":"web","memory_mb":400,"state":"STATE"}],
     "setbacks":{},"troubles":[],"moves":[],"failed_moves":{},"refused_moves":[]}]}
    `.replace("STATE", each("starting", "start_sent"))
  scene(() => {
    write_file("reconciler-state/fleet.json", saved.replace("NOW", "{Clock.now()}"))
    Peers.add("a", 1000, [one_web])
    Peers.hang_copies("a")
    declare([a], [one_web.with_limit(2s)])
    wait(1h)
    _ = pass_sending("")
    wait(1900ms)
    _ = pass_sending("")
    wait(100ms)
    _ = pass_sending("stop web on a, start web on a")
  })
}

const too_long_on_b = "\nweb: a start on b failed: it took too long to start\n"

test "a move whose copy is given up fails, and makes way for the next" {
  services = [two_webs.spread_out().with_limit(2s), copies_of("db", 2, 300).spread_out()]
  scene(() => {
    Peers.add("a", 2000, services)
    Peers.add("b", 2000)
    Peers.add("c", 1000)
    Peers.set_finish("b", :sticks)
    declare([a.with_mb(2000), b.with_mb(2000), c], services)
    _ = pass_sending("start web on b")
    wait(3s)
    shown = pass_sending("stop web on b, start db on c")
    expect shown.contains(too_long_on_b) and shown.contains("\ndb: moving a copy to c\n")

    _ = pass_sending("stop db on a, start web on c")
    _ = pass_sending("stop web on a")
    _ = pass_sending("", exit_code: 0)
  })
}

fn moving_to_stuck_b() {
  Peers.add("a", 1000, [two_webs])
  Peers.add("b", 1000)
  Peers.set_finish("b", :sticks)
  declare([a, b], [two_webs.spread_out()])
  _ = pass_sending("start web on b")
  wait(1h)
  expect pass_sending("").contains("web: moving a copy to b\n")
}

test "a new limit fails a move that's past it, with the usual wait" {
  scene(() => {
    moving_to_stuck_b()
    declare([a, b], [two_webs.spread_out().with_limit(2s)])
    expect pass_sending("stop web on b").contains(too_long_on_b)

    end = last_pass_time() + 300s
    wait(end - Clock.now() - 100ms)
    expect pass_sending("")
      .contains("b has to wait until {end}, as a move failed there: it took too long to start\n")

    wait(100ms)
    _ = pass_sending("start web on b")
  })
}

test "a new limit calls off a move that isn't past it, as any edit does" {
  scene(() => {
    moving_to_stuck_b()
    declare([a, b], [two_webs.spread_out().with_limit(2h)])
    expect not pass_sending("stop web on b").contains("failed")
    _ = pass_sending("start web on b")
  })
}

test "a host where three starts have taken too long is passed over" {
  scene(() => {
    _ = stuck_on_a(a_mb: 4000)
    for host in ["a", "a", "b"] {
      wait(3s)
      expect pass_sending("stop web on a, start web on {host}").count(too_long_on_a.trim()) == 1
    }

    wait(3s)
    _ = pass_sending("", exit_code: 0)
  })
}

test "a stop that's refused is asked for again, and is still just one failed start" {
  scene(() => {
    _ = stuck_on_a(a_mb: 4000)
    Peers.refuse_stops("a")
    wait(3s)
    _ = pass_sending("stop web on a, start web on a")
    for _ in 0..4 { expect pass_sending("stop web on a").contains(too_long_on_a) }

    wait(3s)
    _ = pass_sending("stop web on a, stop web on a, start web on a")
    wait(3s)
    _ = pass_sending("stop web on a, stop web on a, stop web on a, start web on b")
  })
}

test "a copy that wouldn't stop counts again if it comes up, or has no limit to be past" {
  comes_up = each(true, false)
  scene(() => {
    Peers.add("a", 1000)
    Peers.set_finish("a", :sticks)
    Peers.refuse_stops("a")
    declare([a], [copies_of("web", 1, 600).with_limit(2s)])
    _ = pass_sending("start web on a")
    wait(3s)
    _ = pass_sending("stop web on a")
    if comes_up {
      Peers.set_finish("a", :at_once)
    } else {
      declare([a], [copies_of("web", 1, 600)])
    }

    _ = pass_sending("", exit_code: Int(not comes_up))
  })
}

test "the status notes a copy that's given up, even if its host then refuses the replacement" {
  scene(() => {
    _ = stuck_on_a(a_mb: 4000)
    Peers.set_refusal("a", "no such image")
    wait(3s)
    shown = pass_sending("stop web on a, start web on a")
    expect shown.contains(too_long_on_a) and shown.contains("a failed to start it: no such image")
  })
}

test "run times a start from its order, even if it's killed while sending that" {
  scene(() => {
    Peers.add("a", 1000)
    Peers.add("b", 1000)
    Peers.set_finish("a", :sticks)
    declare([a, b], [one_web.with_limit(100s)])
    set_link("a", :loses_receipts)
    first = start_command("run fleet.json")
    wait(1s)
    first.signal(:kill)
    set_link("a", :works)
    wait(54s)
    second = start_command("run fleet.json")  // Its passes are at 55 s, 65 s and so on.
    wait(49s)
    expect Peers.starts == 1 and Peers.stops == 0

    wait(12s)
    expect Peers.layout() == "b: web" and run_command("status").exit_code == 0
    second.signal(:kill)
  })
}

test "whatever fails, a copy is given up only after its limit, and is replaced just once" {
  scene(() => {
    Peers.add("a", 1000)
    Peers.set_finish("a", :sticks)
    declare([a, b], [copies_of("web", 1, 600).with_limit(1h)], Settings { grace: 24h })
    passes(1)
    simulate(() => {
      _ = run_once()
      expect Peers.stops == 0

      wait(1h)
      for _ in 0..2 { _ = run_once() }
    })

    wait(1m)
    passes(3)

    // The replacement goes to a if b missed the pass that placed it.
    expect Peers.starts == 2 and Peers.stops == 1 and Peers.live_on("a") + Peers.live_on("b") == 1
  })
}

type Limit = no_limit | half_an_hour | an_hour
type Happening = event(Event) | hangs(Peer) | recovers(Peer) | limit(Limit) | clock_set_back
type Happenings = List<Happening> where it.size <= 12

// A pass follows each happening. There's room to spare and no host is lost, so nothing else is ever
// stopped. The model knows only the minute in which each copy was ordered or first seen starting.
test "the copies that are stopped are just those that are still starting at their limit" (
  happenings: Happenings,
) {
  scene(() => {
    declare([a, b, c], [])
    for peer in Peer.all {
      Peers.add(peer.name, 1000)
      Peers.hang_copies(peer.name)
    }

    var minute = 0, limit: Int? = 30, since = Map<Text, Int>(), down = Set<Text>()
    for happening in happenings {
      var step = 0
      match happening {
        :event(:nothing) => {}
        :event(:time_passes) => step = 35
        :clock_set_back => step = -70
        :event(:link(peer, link)) => {
          set_link(peer.name, link)
          _ = if link is :is_down { down.add(peer.name) } else { down.swap_remove(peer.name) }
        }
        :hangs(peer) => Peers.hang_copies(peer.name)
        :recovers(peer) => Peers.set_finish(peer.name, :at_once)
        :limit(:no_limit) => limit = none
        :limit(:half_an_hour) => limit = 30
        :limit(:an_hour) => limit = 60
      }

      minute += step
      if step < 0 { move_clock(step * 1m) } else { wait(step * 1m) }
      for _, edit began in since { began = min(began, minute) }

      var late = Set<Text>()
      for host, machine in Peers.machines {
        if down.has(host) { continue }
        for process in machine.processes {
          if machine.finish is not :sticks or process.state != "starting" {
            _ = since.swap_remove(process.id)
          } else if minute - since.get_or_insert(process.id, minute) >= (limit else 1_000_000) {
            _ = late.add(process.id)
          }
        }
      }

      declare([a, b, c], [copies_of("web", 2, 100).with_limit(limit.map(n => n * 1m))], Settings {
        grace: 24h,
      })

      var stopped = Set<Text>()
      for line in run_once().stdout.lines() {
        match line.words().list() {
          [_, "start", id, "on", _] => since[id] = minute
          [_, "stop", id, "on", _] => _ = stopped.add(id)
          else => {}
        }
      }

      expect stopped == late
      if down.size < 3 { expect Peer.all.sum(peer => Peers.live_on(peer.name)) == 2 }
    }
  })
}

// ## Starts that keep failing

test "a host whose new copies are next reported stopping is passed over" {
  scene(() => {
    Peers.add("a", 4000)
    Peers.add("b", 1000)
    Peers.set_finish("a", :aborts)
    declare([a.with_mb(4000), b], [one_web])
    expect not pass_sending("start web on a").contains("failed")
    for host in ["a", "a", "b"] {
      expect pass_sending("start web on {host}")
        .contains("\nweb: a start on a failed: it never came up\n")
    }

    _ = pass_sending("", exit_code: 0)
  })
}

// Makes a pass for each of these hosts, which has to be told to start web.
fn web_is_tried_on(hosts: Str) {
  for host in hosts.words() { _ = pass_sending("start web on {host}") }
}

test "hosts that have each refused three times take turns, even if the clock is set back" {
  step = each(0s, -1h)
  scene(() => {
    Peers.refuse_starts("web", "no such image")
    declare([a.with_mb(2000), b], [one_web])
    for hosts in ["a a a", "b b b", "a", "b", "a", "b"] {
      web_is_tried_on(hosts)
      move_clock(step)
    }
  })
}

// The only host has 1000 MB, and has refused web for an hour.
fn refused_for_an_hour(memory_mb: Int) {
  Peers.add("a", 1000)
  Peers.set_refusal("a", "no such image")
  declare([a], [copies_of("web", 1, memory_mb)])
  passes(360)
}

test "a mended host is tried as soon as the other has had its three passes" {
  scene(() => {
    refused_for_an_hour(400)
    Peers.add("b", 1000)
    Peers.set_refusal("b", "no such image")
    declare([a, b], [one_web])
    web_is_tried_on("b b b")
    Peers.set_refusal("a", none)
    web_is_tried_on("a")
    _ = pass_sending("", exit_code: 0)
  })
}

test "a mended service is tried as soon as the other has had its three passes" {
  scene(() => {
    refused_for_an_hour(600)
    Peers.set_refusal("a", none)
    Peers.refuse_starts("bad", "no such image")
    declare([a], [copies_of("web", 1, 600), copies_of("bad", 1, 600)])
    for _ in 0..3 { _ = pass_sending("start bad on a") }
    web_is_tried_on("a")
    _ = pass_sending("")
  })
}

test "a service that keeps failing on one host isn't kept off another by a rival that fails too" {
  scene(() => {
    Peers.add("a", 1000)
    Peers.add("b", 500)
    Peers.set_refusal("a", "no such image")
    Peers.set_refusal("b", "no such image")
    Peers.refuse_starts("bad", "no such image")
    declare([a, b.with_mb(500)], [copies_of("bad", 1, 800), copies_of("web", 1, 400)])
    passes(6)
    Peers.set_refusal("a", none)

    // They fail in the same passes, so they tie, and the larger goes first.
    for _ in 0..11 { _ = pass_sending("start bad on a, start web on b") }
    web_is_tried_on("a")
    _ = pass_sending("")
  })
}

test "a pass whose plan can't be saved is still a missed turn" {
  scene(() => {
    Peers.add("a", 1000)
    Peers.add("b", 500)
    Peers.set_refusal("a", "no such image")
    Peers.set_refusal("b", "no such image")
    Peers.refuse_starts("bad", "no such image")
    declare([a, b.with_mb(500)], [copies_of("bad", 1, 800), copies_of("web", 1, 400)])
    passes(12)
    Peers.set_refusal("a", none)

    // Web has missed six turns on a, and now misses five more.
    process = start_command("run fleet.json")
    wait(5s)
    set_disk_fault(:full)
    wait(40s)
    expect Peers.layout() == ""

    set_disk_fault(:ok)
    wait(10s)
    expect Peers.layout() == "a: web"
    process.signal(:kill)
  })
}

test "a turn goes to the host that was next before the pass gave up any copy" {
  scene(() => {
    for name in ["a", "b"] {
      Peers.add(name, 4000)
      Peers.set_finish(name, :sticks)
    }

    declare([a.with_mb(4000), b.with_mb(2000)], [copies_of("web", 3, 400).with_limit(2s)])
    _ = pass_sending("start web on a, start web on a, start web on b")
    wait(3s)
    passes(1)

    // By then a had two copies and b had one. With those given up, a would be next, for its room.
    saved = json.parse(read_file("reconciler-state/fleet.json") else panic("it was saved"))
    turns = [0, 1].map(at => saved.at("hosts").item(at).at("setbacks").at("web").at("turns").int())
    expect turns == [0, 1]
  })
}

test "failures in an older state tie, whatever their counts, and are older than any since" {
  saved = `
    {"at":"NOW","services":[{"name":"web","copies":1,"memory_mb":400}],"hosts":[
     {"declared":{"name":"a","memory_mb":1000},"contact":"answering","replicas":[],
      "setbacks":{"web":{"passes":3,"reason":"no such image"}}},
     {"declared":{"name":"b","memory_mb":2000},"contact":"answering","replicas":[],
      "setbacks":{"web":{"passes":360,"reason":"no such image"}}}]}
    `
  scene(() => {
    write_file("reconciler-state/fleet.json", saved.replace("NOW", "{Clock.now()}"))
    Peers.refuse_starts("web", "no such image")
    declare([a, b.with_mb(2000)], [one_web])
    web_is_tried_on("b a b a")
  })
}

test "failures that are long over don't cost a service its room, though it never all fits" {
  scene(() => {
    Peers.add("a", 1000)
    Peers.set_refusal("a", "no such image")
    declare([a], [copies_of("login", 4, 300)])
    passes(3)
    Peers.set_refusal("a", none)
    passes(50)
    declare([a], [copies_of("login", 4, 300), copies_of("worker", 2, 500)])
    _ = pass_sending("")
    Peers.crash_copies("a")
    _ = pass_sending("start worker on a, start login on a")
  })
}

// ## Stops that were accepted

// Both hosts run web, and a goes on listing a copy as it was after accepting its stop.
fn duplicate_on_slow_a(services: [ServiceEntry] = [one_web]) {
  Peers.add("a", 1000, [one_web])
  Peers.add("b", 1200, [one_web])
  Peers.hide_stops("a")
  declare([a, b.with_mb(1200)], services)
}

test "a duplicate that's still listed as running after its stop doesn't get the other stopped" {
  scene(() => {
    duplicate_on_slow_a([one_web, copies_of("db", 1, 500)])
    _ = pass_sending("stop web on a, start db on b")
    _ = pass_sending("stop web on a")
    Peers.finish_exits("a")
    _ = pass_sending("", exit_code: 0)
  })
}

test "a copy that's still listed as running after its stop doesn't stand in for one that crashed" {
  scene(() => {
    duplicate_on_slow_a()
    _ = pass_sending("stop web on a")
    Peers.crash_copies("b")
    _ = pass_sending("stop web on a, start web on b")
    Peers.finish_exits("a")
    _ = pass_sending("", exit_code: 0)
  })
}

test "after a stop that's refused or gets no receipt, the report is believed" {
  is_refused = each(true, false)
  scene(() => {
    duplicate_on_slow_a()
    if is_refused { Peers.refuse_stops("a") } else { set_link("a", :loses_receipts) }
    _ = pass_sending("stop web on a")
    Peers.crash_copies("b")
    _ = pass_sending("", exit_code: 0)
  })
}

test "a copy that's given up doesn't count again once its stop is accepted, even if it comes up" {
  scene(() => {
    _ = stuck_on_a()
    Peers.hide_stops("a")
    wait(3s)
    _ = pass_sending("stop web on a, start web on b")
    expect pass_sending("stop web on a").contains(too_long_on_a)

    Peers.set_finish("a", :at_once)
    Peers.crash_copies("b")
    expect not pass_sending("stop web on a, start web on b").contains("failed")
  })
}

test "a copy that was stopped before its limit is no failed start, however long it's listed" {
  scene(() => {
    _ = stuck_on_a()
    Peers.hide_stops("a")
    declare([a.in_repair(), b], [one_web.with_limit(2s)])
    _ = pass_sending("stop web on a, start web on b")
    wait(3s)
    expect not pass_sending("stop web on a").contains("failed")
  })
}

test "a copy that's stopping in an older state is taken to have had its stop accepted" {
  saved = `
    {"at":"NOW","services":[{"name":"web","copies":1,"memory_mb":400}],
     "hosts":[{"declared":{"name":"a","memory_mb":1000,"is_in_repair":false},"contact":"answering",
     "replicas":[{"id":"web-a0","service":"web","memory_mb":400,"state":"stopping"}]}]}
    `
  scene(() => {
    write_file("reconciler-state/fleet.json", saved.replace("NOW", "{Clock.now()}"))
    duplicate_on_slow_a()
    Peers.crash_copies("b")
    _ = pass_sending("stop web on a, start web on b")
  })
}

type Webs = Int where 0 <= it <= 2

type Mishap =
  | wanted(Webs)
  | in_repair(Peer)
  | link(Peer, Link)
  | refuses_stops(Peer)
  | restarts(Peer)
  | crashes(Peer)
  | exits(Peer)
  | nothing

type Mishaps = List<Mishap> where it.size <= 8

// The copies on these hosts, leaving out those whose stops were accepted.
fn webs_that_stay(hosts: [Text], only_running: Bool = false) -> Int {
  hosts.sum(host => {
    machine = Peers.machines[host]
    machine.processes.count(process => {
      not machine.exiting.has(process.id) and (not only_running or process.state == "running")
    })
  })
}

// A pass follows each mishap, and each is a new process. The first stop is always confirmed.
test "however long a stopped copy is listed, it's asked for again and never stands in for another" (
  mishaps: Mishaps,
) {
  scene(() => {
    for peer in Peer.all {
      Peers.add(peer.name, 10_000, [one_web])
      Peers.hide_stops(peer.name)
    }

    var wanted = 2, in_repair = "", links = Map<Text, Link>()
    declare([a, b, c], [copies_of("web", wanted, 400)])
    _ = pass_sending("stop web on a")
    var confirmed = copy Peers.machines["a"].exiting
    for mishap in mishaps {
      match mishap {
        :wanted(copies) => wanted = copies
        :in_repair(peer) => in_repair = peer.name
        :link(peer, link) => {
          set_link(peer.name, link)
          links[peer.name] = link
        }
        :refuses_stops(peer) => Peers.refuse_stops(peer.name)
        :restarts(peer) => Peers.hang_copies(peer.name)
        :crashes(peer) => Peers.crash_copies(peer.name)
        :exits(peer) => Peers.finish_exits(peer.name)
        :nothing => {}
      }

      hosts = Peer.all.map(peer => {
        HostEntry { name: peer.name, memory_mb: 10_000, repair: peer.name == in_repair }
      })

      declare(hosts, [copies_of("web", wanted, 400)], Settings { grace: 0s })
      up = Peer.all.map(peer => "{peer.name}").filter(host => links.get(host) != :is_down)
      had = webs_that_stay(up, only_running: true)
      printed = run_once().stdout
      for host in up {
        for process in Peers.machines[host].processes {
          if confirmed.has(process.id) { expect printed.contains(" stop {process.id} on {host}\n") }
        }
      }

      // After a stop with no receipt, the reports are believed.
      for host in up {
        if links.get(host) != :loses_receipts { confirmed.add_all(Peers.machines[host].exiting) }
      }

      if not up.all(host => confirmed.has_all(Peers.machines[host].exiting)) { return }

      expect webs_that_stay(up, only_running: true) >= min(had, wanted)
      if up.any(host => host != in_repair) { expect webs_that_stay(up) >= wanted }
    }
  })
}

// ## Copies that restart

test "a copy that restarts is kept while its new size fits nowhere" {
  scene(() => {
    Peers.add("a", 1000, [copies_of("web", 1, 600)])
    declare([a], [copies_of("web", 1, 1200)])
    _ = pass_sending("")
    Peers.hang_copies("a")
    expect pass_sending("").contains("\nweb: keeping 1 copy on a until replaced for the new size\n")
  })
}

// Web's only copy has restarted on a, which is in repair, and b has no room for it.
fn restarted_in_repair(limit: Duration? = none) -> Text {
  Peers.add("a", 1000, [one_web])
  Peers.add("b", 1000)
  declare([a.in_repair(), b.with_mb(300)], [one_web.with_limit(limit)])
  _ = pass_sending("")
  Peers.hang_copies("a")
  pass_sending("")
}

test "a copy that restarts on a host in repair waits until its replacement is running" {
  scene(() => {
    expect restarted_in_repair()
      .contains("\nweb: keeping 1 copy on a until replaced for the repair\n")

    Peers.set_finish("b", :not_yet)
    declare([a.in_repair(), b], [one_web])
    _ = pass_sending("start web on b")
    _ = pass_sending("")
    Peers.set_finish("b", :at_once)
    _ = pass_sending("stop web on a")
    _ = pass_sending("", exit_code: 0)
  })
}

test "a copy that restarts on a host in repair is still given up at its limit" {
  scene(() => {
    _ = restarted_in_repair(limit: 2s)
    wait(3s)
    shown = pass_sending("stop web on a")
    expect shown.contains(too_long_on_a) and not shown.contains("keeping")
  })
}
