// Tries the rules in NOTES.md on generated fleets. The checks count for themselves, and use none of
// the planner's helpers.
import ./samples {
  Capacity, Kind, Machine, Wanted, after_refusing, carried_out, host, is_down, replica,
  running_copies, service, staying, used, usual_pace, web_and_db,
}

type FewMachines = List<Machine> where it.size <= 3

fn planned(before: [Host], services: [Service]) -> List<Host> {
  var fleet = copy before
  draw_up(edit fleet, services, usual_pace, "t")
}

fn after_a_pass(fleet: [Host], services: [Service]) -> List<Host> {
  planned(fleet, services).map(one => carried_out(one))
}

fn is_started(fleet: [Host], name: Str) -> Bool {
  fleet.any(one => one.orders().start.any(start => start.service == name))
}

test "one pass keeps the rules" (machines: List<Machine>, web: Wanted, db: Wanted) {
  before = machines.map(machine => machine.to_host())
  services = web_and_db(web, db)
  after = planned(before, services)

  for at, one in after {
    if one.contact is not :answering { expect one == before[at] }
    if used(one) > used(before[at]) {
      expect used(one) <= one.declared.memory_mb and not one.declared.is_in_repair
    }
  }

  all_fit = before.all(one => used(one) <= one.declared.memory_mb)
  for wanted in services {
    if all_fit {
      expect running_copies(after, wanted.name)
        == min(running_copies(before, wanted.name), wanted.copies)
    }

    expect staying(after, wanted) <= max(staying(before, wanted), wanted.copies)
    if staying(after, wanted) < wanted.copies {
      expect after.all(one => {
        one.contact is not :answering
          or one.declared.is_in_repair
          or used(one) + wanted.memory_mb > one.declared.memory_mb
      })
    }
  }
}

test "a service that ends up short lost copies only on overfull hosts" (
  machines: List<Machine>,
  web: Wanted,
  db: Wanted,
) {
  before = machines.map(machine => machine.to_host())
  services = web_and_db(web, db)
  after = planned(before, services)

  for wanted in services {
    for at, one in before {
      if used(one) > one.declared.memory_mb { continue }
      if running_copies(after, wanted.name) < wanted.copies {
        expect running_copies([after[at]], wanted.name) == running_copies([one], wanted.name)
      }

      // A copy that could have stayed is never stopped only to be started again.
      if is_started(after, wanted.name) {
        expect after[at].replicas.all(
          held => held.state is not :stop_sent
            or held.service != wanted.name
            or held.memory_mb != wanted.memory_mb
            or one.declared.is_in_repair
        )
      }
    }
  }
}

test "a service is never left down so that a running one can have the room" (
  machines: FewMachines,
  web: Wanted,
  db: Wanted,
) {
  before = machines.map(machine => machine.to_host())
  services = web_and_db(web, db)
  after = planned(before, services)

  (down, up) = each((services[0], services[1]), (services[1], services[0]))
  if not is_down(after, down) or running_copies(after, up.name) == 0 { return }
  for one in before {
    if one.contact is :answering and not one.declared.is_in_repair {
      expect used(one) + down.memory_mb > one.declared.memory_mb
    }
  }
}

test "passes come to rest, with nothing extra" (machines: List<Machine>, web: Wanted, db: Wanted) {
  var fleet = machines.map(machine => machine.to_host())
  services = web_and_db(web, db)

  // In the slowest case, one copy is resized in every two passes.
  for _ in 0..20 { fleet = after_a_pass(fleet, services) }

  expect planned(fleet, services) == fleet
  expect running_copies(fleet, "cache") == 0
  for wanted in services { expect running_copies(fleet, wanted.name) <= wanted.copies }
  for one in fleet {
    expect one.contact is not :answering or used(one) <= one.declared.memory_mb
  }
}

test "with room to spare, any fleet ends up as declared" (
  machines: List<Machine>,
  web: Wanted,
  db: Wanted,
) {
  var fleet = machines.map(machine => Machine { ..machine, reach: :answers }.to_host())
  fleet.push(host(100))
  services = web_and_db(web, db)
  for _ in 0..3 { fleet = after_a_pass(fleet, services) }

  for wanted in services {
    expect staying(fleet, wanted) == wanted.copies
      and running_copies(fleet, wanted.name) == wanted.copies
  }
}

test "copies that are bunched up but match the declaration are left alone" {
  fleet = [host(900, [replica("web-1", 100), replica("web-2", 100)]), host(900)]
  expect planned(fleet, [service("web", 2, 100)]) == fleet
}

test "two overfull hosts don't drop a whole service between them" {
  fleet = [
    host(600, [replica("db-a", 500), replica("web-a", 600)]),
    host(400, [replica("db-b", 500)]),
    host(600, [replica("web-c", 600)]),
  ]
  after = planned(fleet, [service("db", 2, 500), service("web", 2, 600)])
  expect after.map(one => one.orders().stop.join(" ")) == ["web-a", "db-b", ""]
  expect after.all(one => one.orders().start.is_empty())
}

// ## Starts that fail

// Makes a pass in which the starts that `is_doomed` picks fail, by the host's position and the
// service. Each is refused, or else is accepted and then missing from the next report. Returns
// the position and the service of each.
fn failing_pass(
  edit fleet: List<Host>,
  services: [Service],
  is_refused: fn(Int) -> Bool,
  is_doomed: fn(Int, Str) -> Bool,
) -> List<(Int, Text)> {
  var failed = List<(Int, Text)>()
  fleet = planned(fleet, services)
  for at, edit one in fleet {
    if one.contact is not :answering { continue }

    doomed = one.orders().start.filter(start => is_doomed(at, start.service))
    for start in doomed { failed.push((at, start.service)) }
    reasons: Map<Text, Text> = Map.of(doomed, start => (copy start.id, "no such image"))
    one.note_receipt(if is_refused(at) { copy reasons } else { Map() }, Moment.epoch())
    one = carried_out(one, dropped: reasons.keys())
  }

  failed
}

type Position = Int where 0 <= it < 3

// The host at this position never manages to start this service.
data Fault { at: Position, kind: Kind }

fn cannot_start(faults: [Fault], at: Int, name: Str) -> Bool {
  faults.any(fault => fault.at == at and fault.kind.name == name)
}

test "whichever starts fail, a copy stays missing only if no host that could run it has room" (
  machines: FewMachines,
  web: Wanted,
  db: Wanted,
  faults: List<Fault>,
  is_refused: Bool,
) {
  var fleet = machines.map(machine => machine.to_host())
  services = web_and_db(web, db)
  for _ in 0..60 {
    _ = failing_pass(
      edit fleet,
      services,
      _ => is_refused,
      (at, name) => cannot_start(faults, at, name),
    )
  }

  for wanted in services {
    if staying(fleet, wanted) >= wanted.copies { continue }
    for at, one in fleet {
      expect one.contact is not :answering
        or one.declared.is_in_repair
        or cannot_start(faults, at, wanted.name)
        or used(one) + wanted.memory_mb > one.declared.memory_mb
    }
  }
}

// ## Turns

type Failures = Int where 3 <= it <= 400
type Histories = List<Failures> where 2 <= it.size <= 4

test "however long each has failed, hosts take turns with a service, and services with a host" (
  histories: Histories,
  is_refused: Bool,
) {
  var fleet = List<Host>(), services = List<Service>()
  if each("hosts", "services") == "hosts" {
    services.push(service("web", 1, 2))
    for at, passes in histories {
      fleet.push(carried_out(after_refusing(host(2 + at), "web", passes)))
    }
  } else {
    fleet.push(host(3))
    for at, passes in histories {
      services.push(service("s{at}", 1, 2))
      fleet[0] = carried_out(after_refusing(fleet[0], "s{at}", passes))
    }
  }

  for _ in 0..3 {
    var tried = Set<(Int, Text)>()
    for _ in histories {
      tried.extend(failing_pass(edit fleet, services, _ => is_refused, (_, _) => true))
    }

    expect tried.size == histories.size
  }
}

// An empty host, which either refuses every start or drops it.
data Broken { capacity: Capacity, is_refuser: Bool }
type FewBroken = List<Broken> where it.size <= 3

test "however failing services compete, each keeps getting turns on every host with room for it" (
  machines: FewBroken,
  wanted: [Wanted; 3],
) {
  var fleet = machines.map(machine => host(machine.capacity))
  services =
    Kind.all.map(kind => service(kind.name, wanted[Int(kind)].copies, wanted[Int(kind)].units))

  // The first round includes each host's three tries.
  for _ in 0..3 {
    var tried = Set<(Int, Text)>()
    for _ in 0..45 {
      tried.extend(
        failing_pass(edit fleet, services, at => machines[at].is_refuser, (_, _) => true)
      )
    }

    for one in services.filter(one => one.copies > 0) {
      for at, machine in machines {
        expect tried.has((at, one.name)) == (one.memory_mb <= machine.capacity)
      }
    }
  }
}
