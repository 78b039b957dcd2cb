// Agents that keep to the protocol in README.md, and check every order against the rules.
import json { Json }
import server/scenarios { FakeResponse, PeerRequest, Peers, peer_address, write_file }

pub data Process is Json { id: Text, service: Text, memory_mb: Int, state: Text = "running" }

data Sent is Json { ticket: Text, stop: List<Text>, start: List<Process> }

pub data Machine { processes: List<Process> = [], reports: Int = 0, spent_ticket: Text = "" }

pub const host_memory_mb = 1000

// A copy starts or stops by the time of the second report after the order.
pub shared type Agents {
  pub machines: Map<Text, Machine> = Map(),
  pub starts: Int = 0,
  pub stops: Int = 0,
  pub fewest_after_a_stop: Int? = none,  // the fewest copies that a stop has left running
  pub used_ids: Set<Text> = Set(),
  pub refusals: Map<Text, Text> = Map(),  // by service, why its starts are refused
}

pub Agents is Peers {
  fn respond(edit self, request: PeerRequest) -> FakeResponse {
    match request.route {
      ["POST", "report"] => @report(request.peer)
      ["POST", "orders"] =>
        @obey(request.peer, json.try_decode<Sent>(request.body) else panic("bad orders"))
      else => FakeResponse { status: 404 }
    }
  }
}

fn Agents.report(edit self, host: Str) -> FakeResponse {
  edit machine = @machines.get_or_insert(host, Machine {})
  machine.reports += 1
  body = json.object()
    .put("host", host)
    .put("ticket", "t{machine.reports}")
    .raw_list("copies", machine.processes.map(process => json.encode(process)))
    .finish()

  machine.processes.retain(process => process.state != "stopping")
  for edit process in machine.processes { process.state = "running" }
  FakeResponse { body }
}

fn Agents.obey(edit self, host: Str, sent: Sent) -> FakeResponse {
  edit machine = @machines.get_or_insert(host, Machine {})
  expect not (sent.start.is_empty() and sent.stop.is_empty())
  if sent.ticket != "t{machine.reports}" { return FakeResponse { status: 409 } }

  // Nothing is sent again without a new report, and the memory is never exceeded.
  expect sent.ticket != machine.spent_ticket
  machine.spent_ticket = sent.ticket
  var refused = Map<Text, Text>()
  for process in sent.start {
    expect @used_ids.add(process.id)
    if @refusals.get(process.service) is some(reason) {
      refused[process.id] = reason
    } else {
      machine.processes.push(Process { ..process, state: "starting" })
    }
  }

  expect machine.processes.sum(process => process.memory_mb) <= host_memory_mb

  for edit process in machine.processes {
    if sent.stop.has(process.id) { process.state = "stopping" }
  }

  if not sent.stop.is_empty() {
    running =
      @machines.values().sum(one => one.processes.count(process => process.state == "running"))
    @fewest_after_a_stop = min(@fewest_after_a_stop else running, running)
  }

  @starts += sent.start.size - refused.size
  @stops += sent.stop.size
  if refused.is_empty() { return FakeResponse {} }
  FakeResponse { body: json.object().raw("refused", json.encode(refused)).finish() }
}

pub fn Agents.refuse_starts(edit self, service: Str, reason: Str) { @refusals[service] = reason }

pub fn Agents.live_on(self, host: Str) -> Int {
  machine = @machines.get(host) else return 0
  machine.processes.count(process => process.state != "stopping")
}

// Such as "a: web web, b: db", for the hosts that hold anything.
pub fn Agents.layout(self) -> Text {
  var parts = List<Text>()
  for host, machine in @machines {
    services = machine.processes.map(process => copy process.service).sorted()
    if not services.is_empty() { parts.push("{host}: {services.join(" ")}") }
  }

  parts.sorted().join(", ")
}

// Writes fleet.json, in which each service is a name, its copies and their memory.
pub fn declare(
  hosts: [Str],
  services: [(Str, Int, Int)],
  in_repair: Str = "",
  grace: Duration? = none,
  interval: Duration? = none,
  timeout: Duration? = none,
) {
  host_entries = hosts.map(name => {
    json.object()
      .put("name", name)
      .put("agent", peer_address(name))
      .put("memory_mb", host_memory_mb)
      .put("repair", name == in_repair)
      .finish()
  })

  service_entries = services.map(((name, copies, memory_mb)) => {
    json.object().put("name", name).put("copies", copies).put("memory_mb", memory_mb).finish()
  })

  var file = json.object().raw_list("hosts", host_entries).raw_list("services", service_entries)
  if grace is some(period) { file = file.put("grace_seconds", period.seconds()) }
  if interval is some(pause) { file = file.put("interval_seconds", pause.float_seconds()) }
  if timeout is some(limit) { file = file.put("timeout_seconds", limit.float_seconds()) }
  write_file("fleet.json", file.finish())
}
