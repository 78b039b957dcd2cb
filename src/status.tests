import ./plan
import ./samples {
  Machine, Wanted, host, lost, replica, service, silent, spread_service, staying, used, usual_pace,
  web_and_db,
}

fn fleet_of(machines: [Host], services: [Service]) -> Fleet {
  Fleet { at: Moment.epoch(), services, hosts: machines }
}

test "every host's reason for not taking a copy is given" {
  var refuser = host(400, name: "e")
  refuser.start(service("web", 4, 300), "web-9")
  refuser.note_receipt(Map.of_pairs([("web-9", "no image\u{1b}[2J")]), Moment.epoch())
  machines = [
    host(800, [replica("web-1", 300, :starting), replica("old-1", 400, :stopping)], name: "a"),
    host(900, [replica("web-2", 300)], is_in_repair: true, name: "b"),
    silent(host(900, [replica("web-3", 300)], name: "c")),
    lost(host(900, [replica("web-4", 300), replica("web-5", 300)], name: "d")),
    refuser,
  ]
  expect describe(fleet_of(machines, [service("web", 4, 300)])) == """
    SERVICE  WANTED  RUNNING  STARTING  SILENT  UNPLACED
    web           4        1         1       1         2

    HOST  STATE              MEMORY  COPIES
    a     up             700/800 MB  1 old (stopping), 1 web (starting)
    b     up, in repair  300/900 MB  1 web
    c     silent         300/900 MB  1 web
    d     lost           600/900 MB  2 web
    e     up               0/400 MB  none

    web: couldn't place 2 copies of 300 MB:
      a has 100 MB free, and is stopping 400 MB of copies
      b is in repair
      c isn't answering
      d isn't answering
      e failed to start it: no image\u{fffd}[2J
    web: keeping 1 copy on b until replaced for the repair
    c is in its grace period, silent since 1970-01-01T00:00:00.000Z: down
    d is past its grace period, silent since 1970-01-01T00:00:00.000Z: down
    What's running doesn't match the declaration.
    """
}

// Why a host has no room for a missing copy, worked out without the status's helpers.
fn reason(one: Host) -> Text {
  if one.contact is not :answering { return "isn't answering" }
  if one.declared.is_in_repair { return "is in repair" }

  free = max(one.declared.memory_mb - used(one), 0)
  freeing =
    one.replicas.filter(held => held.state is :stop_sent | :stopping).sum(held => held.memory_mb)
  if freeing == 0 { return "has {free} MB free" }
  "has {free} MB free, and is stopping {freeing} MB of copies"
}

test "after any plan, each missing copy is explained host by host" (
  machines: List<Machine>,
  web: Wanted,
  db: Wanted,
) {
  var fleet = List<Host>()
  for at, machine in machines { fleet.push(machine.to_host("h{at}")) }
  services = web_and_db(web, db)
  plan.close_gap(edit fleet, services, usual_pace, "t")
  shown = describe(fleet_of(fleet, services))

  reasons = if fleet.is_empty() {
    "  no host is declared\n"
  } else {
    fleet.map(one => "  {one.declared.name} {reason(one)}\n").join("")
  }

  for wanted in services {
    missing = wanted.copies - staying(fleet, wanted)
    opening = "\n{wanted.name}: couldn't place "
    if missing > 0 {
      expect shown.contains(
        "{opening}{missing.with_noun("copy", "copies")} of {wanted.memory_mb} MB:\n{reasons}"
      )
    } else {
      expect not shown.contains(opening)
    }
  }
}

test "a resized copy with no room for its replacement is explained" {
  shown = describe(fleet_of([host(500, [replica("web-1", 300)])], [service("web", 1, 400)]))
  expect shown.contains("web: keeping 1 copy on host until replaced for the new size\n")
}

expect describe(fleet_of([], [service("web", 1, 300)])).contains("no host is declared")

test "only confirmed copies, with nothing else beside them, match the declaration" {
  services = [service("web", 1, 300)]
  web = replica("web-1", 300)
  expect is_as_declared(fleet_of([host(900, [web]), lost(host(900, [web]))], services))

  differing = each(
    host(900),
    host(299, [web]),
    host(900, [replica("web-1", 300, :starting)]),
    host(900, [replica("web-1", 200)]),
    host(900, [web, replica("old-1", 100, :stopping)]),
    host(900, [web], is_in_repair: true),
    silent(host(900, [web])),
  )
  expect not is_as_declared(fleet_of([differing], services))
}

// ## Spread services

fn bunched() -> Host {
  host(900, [replica("web-1", 300), replica("web-2", 300)], name: "a")
}

test "a crowded service doesn't match the declaration" {
  expect not is_as_declared(fleet_of([bunched(), host(300)], [spread_service("web", 2, 300)]))
  expect is_as_declared(fleet_of([bunched(), host(300)], [service("web", 2, 300)]))
}

test "a whole service with nowhere to go matches, and each host that's behind is explained" {
  machines = [
    bunched(),
    host(299, name: "b"),
    host(900, is_in_repair: true, name: "c"),
    lost(host(900, name: "d")),
  ]
  expect describe(fleet_of(machines, [spread_service("web", 2, 300)])).ends_with("""

    web: isn't evenly spread:
      b has 299 MB free
      c is in repair
      d isn't answering
    d is past its grace period, silent since 1970-01-01T00:00:00.000Z: down
    What's running matches the declaration.
    """)

  unnoted = each(service("web", 2, 300), spread_service("web", 3, 300))
  expect not describe(fleet_of(machines, [unnoted])).contains("evenly")
}
