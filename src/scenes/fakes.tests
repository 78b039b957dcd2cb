// Agents that keep to the protocol in README.md, and check every order against the rules.
import json { Json }
import server/scenarios { FakeResponse, PeerRequest, Peers }
import ./declaring { ServiceEntry, usual_memory_mb }

pub data Process is Json { id: Text, service: Text, memory_mb: Int, state: Text = "running" }

data Sent is Json { ticket: Text, stop: List<Text>, start: List<Process> }

// When a copy has started or stopped, after the order. On a machine that `sticks`, copies stop at
// once, but never come up. On one that `aborts`, a new copy is reported stopping once, and is gone.
pub type Finish = by_the_second_report | at_once | not_yet | sticks | aborts

pub data Machine {
  processes: List<Process> = [],
  reports: Int = 0,
  spent_ticket: Text = "",
  memory_mb: Int = usual_memory_mb,
  finish: Finish = :by_the_second_report,
  refusal: Text? = none,  // why it refuses every start
  refuses_stops: Bool = false,
  hides_stops: Bool = false,   // whether it accepts a stop, and goes on listing the copy as it was
  exiting: Set<Text> = Set(),  // the ids of those copies
}

pub shared type Agents {
  pub machines: Map<Text, Machine> = Map(),
  pub starts: Int = 0,
  pub stops: Int = 0,
  pub fewest_after_a_stop: Int? = none,  // the fewest copies that a stop has left running
  pub used_ids: Set<Text> = Set(),
  pub refusals: Map<Text, Text> = Map(),  // by service, why its starts are refused
}

pub Agents is Peers {
  fn respond(edit self, request: PeerRequest) -> FakeResponse {
    match request.route {
      ["POST", "report"] => @report(request.peer)
      ["POST", "orders"] =>
        @obey(request.peer, json.try_decode<Sent>(request.body) else panic("bad orders"))
      else => FakeResponse { status: 404 }
    }
  }
}

fn Agents.report(edit self, host: Str) -> FakeResponse {
  edit machine = @machines.get_or_insert(host, Machine {})
  machine.reports += 1
  if machine.finish is :at_once { machine.finish_orders() }
  if machine.finish is :sticks | :aborts { machine.finish_stops() }
  if machine.finish is :aborts { machine.change_states("starting", "stopping") }
  body = json.object()
    .put("host", host)
    .put("ticket", "t{machine.reports}")
    .raw_list("copies", machine.processes.map(process => json.encode(process)))
    .finish()

  if machine.finish is :by_the_second_report { machine.finish_orders() }
  FakeResponse { body }
}

fn Machine.finish_stops(edit self) { @processes.retain(process => process.state != "stopping") }

fn Machine.change_states(edit self, from: Str, to: Str) {
  for edit process in @processes {
    if process.state == from { process.state = to }
  }
}

fn Machine.finish_orders(edit self) {
  @finish_stops()
  for edit process in @processes { process.state = "running" }
}

fn Agents.obey(edit self, host: Str, sent: Sent) -> FakeResponse {
  edit machine = @machines.get_or_insert(host, Machine {})
  expect not (sent.start.is_empty() and sent.stop.is_empty())
  if sent.ticket != "t{machine.reports}" { return FakeResponse { status: 409 } }

  // Nothing is sent again without a new report, and the memory is never exceeded.
  expect sent.ticket != machine.spent_ticket
  machine.spent_ticket = sent.ticket
  var refused = Map<Text, Text>()
  for process in sent.start {
    expect @used_ids.add(process.id)
    if (machine.refusal else @refusals.get(process.service)) is some(reason) {
      refused[process.id] = reason
    } else {
      machine.processes.push(Process { ..process, state: "starting" })
    }
  }

  expect machine.processes.sum(process => process.memory_mb) <= machine.memory_mb

  for edit process in machine.processes {
    if not sent.stop.has(process.id) { continue }
    if machine.refuses_stops {
      refused[process.id] = "it's busy"
    } else if machine.hides_stops {
      _ = machine.exiting.add(process.id)
    } else {
      process.state = "stopping"
    }
  }

  if not sent.stop.is_empty() {
    running =
      @machines.values().sum(one => one.processes.count(process => process.state == "running"))
    @fewest_after_a_stop = min(@fewest_after_a_stop else running, running)
  }

  @starts += sent.start.count(process => not refused.has(process.id))
  @stops += sent.stop.size
  if refused.is_empty() { return FakeResponse {} }
  FakeResponse { body: json.object().raw("refused", json.encode(refused)).finish() }
}

pub fn Agents.refuse_starts(edit self, service: Str, reason: Str) { @refusals[service] = reason }

// Adds a machine that finishes its orders at once, and runs these copies.
pub fn Agents.add(edit self, host: Str, memory_mb: Int, running: [ServiceEntry] = []) {
  processes = running.flat_map(entry => {
    List.filled_by(entry.copies, at => {
      Process { id: "{entry.name}-{host}{at}", service: entry.name, memory_mb: entry.memory_mb }
    })
  })

  @machines[host] = Machine { processes, memory_mb, finish: :at_once }
}

pub fn Agents.set_finish(edit self, host: Str, finish: Finish) { @machines[host].finish = finish }

// The machine's running copies go back to starting, and stay so.
pub fn Agents.hang_copies(edit self, host: Str) {
  @set_finish(host, :sticks)
  @machines[host].change_states("running", "starting")
}

pub fn Agents.set_refusal(edit self, host: Str, take reason: Text?) {
  @machines[host].refusal = reason
}

pub fn Agents.refuse_stops(edit self, host: Str) { @machines[host].refuses_stops = true }

pub fn Agents.hide_stops(edit self, host: Str) { @machines[host].hides_stops = true }

// The copies whose stops the machine has hidden are gone.
pub fn Agents.finish_exits(edit self, host: Str) {
  edit machine = @machines[host]
  machine.processes.retain(process => not machine.exiting.has(process.id))
}

pub fn Agents.crash_copies(edit self, host: Str) { @machines[host].processes.clear() }

pub fn Agents.live_on(self, host: Str) -> Int {
  machine = @machines.get(host) else return 0
  machine.processes.count(process => process.state != "stopping")
}

// Such as "a: web web, b: db", for the hosts that hold anything.
pub fn Agents.layout(self) -> Text {
  var parts = List<Text>()
  for host, machine in @machines {
    services = machine.processes.map(process => copy process.service).sorted()
    if not services.is_empty() { parts.push("{host}: {services.join(" ")}") }
  }

  parts.sorted().join(", ")
}
