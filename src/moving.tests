// Tries the rules for moves on generated fleets. The checks count for themselves, and use none of
// the planner's helpers.
import ./plan
import ./replicas { Replica }
import ./samples {
  Kind, Units, carried_out, host, listing, lost, replica, running_copies, silent, spread_service,
  used, usual_pace,
}

type Few = Int where 0 <= it <= 3
type Room = Int where 0 <= it <= 6
type Limit = Int where 1 <= it <= 3

// Waits begin at the epoch.
type Condition = fine | is_silent | is_lost | in_repair | is_stopping | is_back | failed(Kind)

// A host, with its running copies of each kind and the memory that they leave free.
data Site { running: [Few; 3], free: Room, condition: Condition }
type Sites = List<Site> where it.size <= 4

data Entry { units: Units, is_left_alone: Bool }

fn Site.to_host(self, entries: [Entry]) -> Host {
  var held = List<Replica>()
  for at, kind in Kind.all {
    for number in 0..@running[at] {
      held.push(replica("{kind.name}-{number}", entries[at].units))
    }
  }

  if @condition is :is_stopping { held.push(replica("old-0", 1, :stopping)) }
  memory_mb = max(held.sum(one => one.memory_mb) + @free, 1)
  var made = host(memory_mb, held, is_in_repair: @condition is :in_repair)
  match @condition {
    :fine | :in_repair | :is_stopping => made
    :is_silent => silent(made)
    :is_lost => lost(made)
    :is_back => silent(made).after_report(made.declared, listing(held), Moment.epoch())
    :failed(kind) => {
      made = host(1)
      made.begin_move(spread_service(kind.name, 2, 1), "gone")
      made.after_report(host(memory_mb).declared, listing(held), Moment.epoch())
    }
  }
}

// Each service wants as many copies as there are, leaving out those on lost hosts.
fn services_on(sites: [Site], entries: [Entry]) -> List<Service> {
  List.filled_by(3, at => Service {
    name: Kind.all[at].name,
    copies: sites.sum(site => if site.condition is :is_lost { 0 } else { site.running[at] }),
    memory_mb: entries[at].units,
    spread: not entries[at].is_left_alone,
  })
}

fn free_on(one: Host) -> Int { one.declared.memory_mb - used(one) }

fn is_whole(fleet: [Host], wanted: Service) -> Bool {
  var count = 0
  for one in fleet.filter(one => one.contact is not :lost(_)) {
    for held in one.replicas.filter(held => held.service == wanted.name) {
      if one.contact is not :answering or one.declared.is_in_repair { return false }
      if held.state is not :running or held.memory_mb != wanted.memory_mb { return false }
      count += 1
    }
  }

  count == wanted.copies
}

fn makes_crowded(one: Host, free: Int, fleet: [Host], wanted: Service) -> Bool {
  wanted.spread
    and fleet.any(
      other => running_copies([other], wanted.name) - running_copies([one], wanted.name) >= 2
    )
    and one.contact is :answering
    and not one.declared.is_in_repair
    and free >= wanted.memory_mb
}

// The services that are moved to each host, given the fleet as the pass's other orders leave it.
fn model(sites: [Site], fleet: [Host], services: [Service], pace: Pace) -> List<List<Text>> {
  is_waiting = pace.now < Moment.epoch() + pace.wait
  var moved = List.filled(fleet.size, List<Text>()), free = fleet.map(one => free_on(one))
  for breadth in 0..=fleet.size {
    for wanted in services {
      if fleet.count(one => running_copies([one], wanted.name) > 0) != breadth { continue }
      if not is_whole(fleet, wanted) or moved.sum(names => names.size) == pace.max_moves {
        continue
      }

      var best: Int? = none
      for at, one in fleet {
        is_barred = match sites[at].condition {
          :is_stopping => true
          :is_back => is_waiting
          :failed(kind) => is_waiting and kind.name == wanted.name
          else => false
        }

        if is_barred or not makes_crowded(one, free[at], fleet, wanted) { continue }
        if best is some(rival) {
          lead = running_copies([one], wanted.name) - running_copies([fleet[rival]], wanted.name)
          if lead > 0 or (lead == 0 and free[at] <= free[rival]) { continue }
        }

        best = at
      }

      if best is some(at) {
        moved[at].push(wanted.name)
        free[at] -= wanted.memory_mb
      }
    }
  }

  moved
}

test "the moves that begin are those of a plain model" (
  sites: Sites,
  entries: [Entry; 3],
  max_moves: Limit,
) {
  pace = Pace { now: Moment.epoch() + each(300s - 1us, 300s), max_moves, wait: 300s }
  services = services_on(sites, entries)
  var unmoved = sites.map(site => site.to_host(entries)), fleet = copy unmoved
  plan.close_gap(edit unmoved, services.map(one => Service { ..one, spread: false }), pace, "t")
  plan.close_gap(edit fleet, services, pace, "t")

  for at, names in model(sites, unmoved, services, pace) {
    expect fleet[at].moves.map(move => "{move.service.name}") == names
    expect fleet[at].replicas.starts_with(unmoved[at].replicas)
    added = fleet[at].replicas[unmoved[at].replicas.size..]
    expect added.map(held => copy held.service) == names
  }
}

// A failure goes on aging in a fleet that's at rest.
fn without_failures(take fleet: List<Host>) -> List<Host> {
  for edit one in fleet { one.setbacks = Map() }
  fleet
}

test "if nothing fails, moves end with no whole service crowded, and none is ever short" (
  sites: Sites,
  entries: [Entry; 3],
  max_moves: Limit,
  is_slow: Bool,
) {
  services = services_on(sites, entries)
  var fleet = sites.map(site => site.to_host(entries)), pace = Pace { ..usual_pace, max_moves }
  had = services.map(wanted => running_copies(fleet, wanted.name))
  for number in 0..100 {
    before = copy fleet
    plan.close_gap(edit fleet, services, pace, "t{number}")
    under_way = fleet.flat_map(one => one.moves.map(move => copy move.service.name))
    expect under_way.size <= max_moves and Set.of(under_way).size == under_way.size
    for at, wanted in services { expect running_copies(fleet, wanted.name) >= had[at] }

    // Every wait is over by the fourth pass.
    pace.now += 100s
    fleet = fleet.map(one => carried_out(one, pace.now, is_slow))
    if number >= 3 and without_failures(fleet) == without_failures(before) { break }
    expect number < 99
  }

  for wanted in services.filter(wanted => is_whole(fleet, wanted)) {
    expect not fleet.any(one => makes_crowded(one, free_on(one), fleet, wanted))
  }
}

fn with_web_moving() -> List<Host> {
  var fleet: List<Host> = [
    host(900, [
      replica("web-1", 100),
      replica("web-2", 100),
      replica("db-1", 100),
      replica("db-2", 100),
    ]),
    host(900),
  ]
  plan.close_gap(
    edit fleet,
    [spread_service("web", 2, 100), spread_service("db", 2, 100)],
    usual_pace,
    "t",
  )
  fleet.map(one => carried_out(one, is_slow: true))
}

test "a move's copy counts toward its service, and other duplicates go in its place" {
  services = [spread_service("web", 2, 100), spread_service("db", 2, 100)]
  moving = with_web_moving()

  var short = copy moving
  short[0] = host(900, moving[0].replicas[1..])
  plan.close_gap(edit short, services, usual_pace, "u")
  expect short.all(one => one.orders().is_empty())

  var over = copy moving
  over.push(host(900, [replica("web-3", 100, :starting)]))
  plan.close_gap(edit over, services, usual_pace, "u")
  expect over.map(one => one.orders().stop.join(" ")) == ["", "", "web-3"]
  expect over[1] == moving[1]
}
