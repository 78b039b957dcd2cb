// What scenes on several subjects have in common.
import time
import server/scenarios { Behavior, CommandResult, Peers, run_command, set_peer, set_peer_behavior }
import ./declaring { a, b, declare, one_web }
import ./fakes { Agents }

with scenarios
with Peers = Agents {}

// ## Making passes

pub fn run_once() -> CommandResult { run_command("once fleet.json") }

pub fn passes(count: Int) {
  for _ in 0..count { expect run_once().stderr == "" }
}

// Calls are lost, repeated late or answered wrongly, the disk fails, and passes are killed.
pub fn troubled_passes(count: Int) {
  simulate(() => {
    for _ in 0..count { _ = run_once() }
  })
}

// A pass's orders, such as "stop web on a, start db on b".
fn orders_in(outcome: CommandResult) -> Text {
  var orders = List<Text>()
  for line in outcome.stdout.lines() {
    if line.words().list() is [_, verb, id, "on", host] {
      orders.push("{verb} {id.cut('-').0} on {host}")
    }
  }

  orders.join(", ")
}

// Makes a pass that has to send just these orders, and returns what `status` then prints.
pub fn pass_sending(orders: Str, exit_code: Int = 1) -> Text {
  outcome = run_once()
  expect orders_in(outcome) == orders and outcome.exit_code == exit_code
  shown = run_command("status")
  (_, some(description)) = shown.stdout.cut_text("\n\n") else panic("no status")
  expect shown.exit_code == exit_code and outcome.stdout.ends_with(description)
  description
}

pub const out_of_date = "This is out of date: is the reconciler running?\n"

// The time of the last pass, as `status` gives it.
pub fn last_pass_time() -> Moment {
  heading = run_command("status").stdout.lines()[0].trim_suffix(".")
  time.parse(heading.cut_last(' ').1 else "") else panic("no time")
}

// Makes a pass for each of these hosts, which has to be told to start web.
pub fn web_is_tried_on(hosts: Str) {
  for host in hosts.words() { _ = pass_sending("start web on {host}") }
}

// ## Outages

pub type Peer = a | b | c
pub type Link = works | is_down | loses_receipts
pub type Event = nothing | link(Peer, Link) | time_passes
pub type Events = List<Event> where it.size <= 12

pub fn set_link(host: Str, link: Link) {
  set_peer(host, if link is :is_down { :down } else { :ok })
  if link is :loses_receipts {
    set_peer_behavior(host, Behavior { path: "/orders", send_duration: 20s })
  }
}

// ## A start that's stuck

pub const too_long_on_a = "\nweb: a start on a failed: it took too long to start\n"

// Web has a limit of 2 s, and is started on a, which sticks. Returns the time of that pass.
pub fn stuck_on_a(a_mb: Int = 1000) -> Moment {
  Peers.add("a", a_mb)
  Peers.add("b", 1000)
  Peers.set_finish("a", :sticks)
  declare([a.with_mb(a_mb), b], [one_web.with_limit(2s)])
  _ = pass_sending("start web on a")
  last_pass_time()
}

// ## Files and answers, good and bad

pub const valid = `
  {
    "hosts": [
      {"name": "a", "agent": "http://a.example:7070", "memory_mb": 1000},
      {"name": "b", "agent": "http://b.example:7070", "memory_mb": 1000, "repair": true}
    ],
    "services": [
      {"name": "web", "copies": 2, "memory_mb": 300},
      {"name": "db", "copies": 0, "memory_mb": 500}
    ],
    "grace_seconds": 30, "interval_seconds": 2, "timeout_seconds": 0.5
  }
  `

// The text with the value of its first member of this name replaced.
pub fn spoiled(text: Str, name: Str, value: Str) -> Text {
  (before, some(after)) = text.cut_text("\"{name}\":") else panic("it has no {name}")
  "{before}\"{name}\":{value},\"unused\":{after}"
}

pub fn odd_value() -> Str { each("null", "true", "[null]", `"paused"`) }

pub fn speaks_of_the_source(message: Str) -> Bool {
  ["default", "field", "`", "_sent"].any(word => message.contains(word))
}
