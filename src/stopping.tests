import ./replicas { State }
import ./samples {
  Copies, Kind, Progress, Units, host, lost, replica, restarted, running_copies, service, silent,
  staying, used,
}

// The ids of the copies that are told to stop.
fn stops(given: [Host], services: [Service]) -> Text {
  var fleet = copy given
  stop_unwanted(edit fleet, services)
  fleet
    .flat_map(one => one.replicas.filter(held => held.state is :stop_sent))
    .map(held => copy held.id)
    .join(" ")
}

fn web(number: Int, state: State = :running) -> Replica { replica("web-{number}", 100, state) }

test "a duplicate is cleared from where copies are most crowded" {
  fleet = [host(200, [web(1)]), host(9000, [web(2), web(3)]), host(200, [web(4)])]
  expect stops(fleet, [service("web", 4, 100)]) == ""
  expect stops(fleet, [service("web", 3, 100)]) == "web-3"
  expect stops(fleet, [service("web", 0, 100)]) == "web-1 web-2 web-3 web-4"
}

test "a host isn't taken for crowded because of a starting copy that's about to go" {
  fleet = [host(500, [web(1), web(2, :starting)]), host(1000, [web(3), web(4)])]
  expect stops(fleet, [service("web", 2, 100)]) == "web-2 web-4"
}

test "copies of an earlier size are also cleared from where they're most crowded" {
  fleet = [host(450, [web(1), web(2), web(3)]), host(200, [web(4)])]
  expect stops(fleet, [service("web", 2, 500)]) == "web-1 web-2"
}

test "where copies are spread evenly, a duplicate is cleared from the fullest host" {
  fleet = [host(300, [web(1)]), host(200, [web(2)]), host(400, [web(3)])]
  expect stops(fleet, [service("web", 2, 100)]) == "web-2"
}

test "a copy that's still starting goes before one that's running" {
  fleet = [host(500, [web(1), web(2)]), host(500, [web(3, :starting)])]
  expect stops(fleet, [service("web", 2, 100)]) == "web-3"
}

test "a copy on a host that doesn't answer is neither stopped nor relied on" {
  away = each(silent(host(50, [web(1), replica("old-1", 1)])), lost(host(50, [web(1)])))
  expect stops([away, host(500, [web(2, each(:running, :starting))])], [service("web", 1, 100)])
    == ""
}

test "a host in repair keeps a copy until its replacement is running" {
  in_repair = host(500, [web(1)], is_in_repair: true)
  expect stops([in_repair], [service("web", 1, 100)]) == ""
  expect stops([in_repair, host(100, [web(2, :starting)])], [service("web", 1, 100)]) == ""
  expect stops([in_repair, host(100, [web(2)])], [service("web", 1, 100)]) == "web-1"
}

test "a copy that has never run on a host in repair is stopped at once" {
  in_repair = host(500, [web(1, :starting)], is_in_repair: true)
  expect stops([in_repair], [service("web", 1, 100)]) == "web-1"
}

test "a copy of an earlier size goes once its replacement is running" {
  expect stops([host(500, [web(1)])], [service("web", 1, 200)]) == ""
  expect stops([host(500, [web(1), replica("web-2", 200)])], [service("web", 1, 200)]) == "web-1"
}

test "an undeclared service is stopped, but not again while it's stopping" {
  expect stops([host(500, [web(1), web(2, :starting), web(3, :stopping)])], []) == "web-1 web-2"
}

test "an overfull host loses a duplicate before anything that's needed" {
  fleet = [host(150, [web(1), replica("db-1", 100)]), host(900, [web(2), web(3)])]
  expect stops(fleet, [service("web", 2, 100), service("db", 1, 100)]) == "web-1"
}

test "a starting copy isn't a duplicate of one that an overfull host is about to lose" {
  fleet = [host(50, [web(1, each(:running, :starting))]), host(100, [web(2, :starting)])]
  expect stops(fleet, [service("web", 1, 100)]) == "web-1"
}

test "an overfull host loses a starting duplicate before anything that's needed" {
  fleet = [
    host(150, [replica("db-1", 60), web(1, :starting)]),
    host(900, [web(2), replica("db-2", 60)]),
  ]
  expect stops(fleet, [service("db", 2, 60), service("web", 1, 100)]) == "web-1"
}

test "a copy that's starting on a host in repair is stopped, even if another host is overfull" {
  overfull = host(150, [web(1, :starting), replica("db-1", 60)])
  in_repair = host(500, [web(2, :starting)], is_in_repair: true)
  expect stops([overfull, in_repair], [service("web", 1, 100), service("db", 1, 60)])
    == "web-1 web-2"
}

test "an overfull host loses the smallest copy that's enough, but not a service's last" {
  held = [replica("db-1", 60), replica("big-1", 400), web(1), replica("tiny-1", 10)]
  others = host(900, [replica("big-2", 400), web(2), replica("tiny-2", 10)])
  services = [
    service("db", 1, 60),
    service("big", 2, 400),
    service("web", 2, 100),
    service("tiny", 2, 10),
  ]
  expect stops([host(520, held), others], services) == "web-1"
  expect stops([host(5, held), others], services) == "db-1 big-1 web-1 tiny-1"
}

test "an overfull host loses a copy that frees just enough, or else its largest first" {
  held = [replica("tiny-1", 10), web(1), replica("big-1", 400), replica("db-1", 60)]
  services = [
    service("tiny", 1, 10),
    service("web", 1, 100),
    service("big", 1, 400),
    service("db", 1, 60),
  ]
  expect stops([host(470, held)], services) == "web-1"
  expect stops([host(160, held)], services) == "tiny-1 big-1"
  expect stops([host(15, held)], services) == "web-1 big-1 db-1"
}

test "an overfull host spares a last copy before one whose others are on overfull hosts" {
  fleet = [host(600, [replica("db-1", 600), web(1)]), host(400, [replica("db-2", 600)])]
  expect stops(fleet, [service("db", 2, 600), service("web", 1, 100)]) == "db-1 db-2"
}

test "a copy isn't spared if its service has another on the same host" {
  fleet = [
    host(700, [web(1), web(2), replica("db-1", 600)]),
    host(50, [web(3)]),
    host(600, [replica("db-2", 600)]),
  ]
  expect stops(fleet, [service("db", 2, 600), service("web", 3, 100)]) == "web-1 web-3"
}

test "a copy is safe on a host that has already been relieved" {
  fleet = [
    host(100, [web(1), replica("db-1", 600)]),
    host(600, [web(2), replica("db-2", 600)]),
    host(600, [replica("db-3", 600)]),
  ]
  expect stops(fleet, [service("db", 3, 600), service("web", 2, 100)]) == "db-1 web-2"
}

test "a copy that's only starting, or is on a silent host, doesn't make its service safe" {
  fleet = [
    host(600, [web(1), replica("db-1", 600)]),
    host(50, [web(2)]),
    host(600, [replica("db-2", 600)]),
    each(host(100, [web(3, :starting)]), silent(host(100, [web(3)]))),
  ]
  expect stops(fleet, [service("db", 2, 600), service("web", 3, 100)]) == "db-1 web-2"
}

test "a copy on a silent host doesn't make a service's last running one expendable" {
  held = [replica("db-1", 60), web(1)]
  fleet = [host(100, held), host(100, [web(2)]), silent(host(100, [replica("db-2", 60)]))]
  expect stops(fleet, [service("db", 2, 60), service("web", 2, 100)]) == "web-1"
}

test "an overfull host that has to lose a service's last copy keeps the others that then fit" {
  held = [replica("db-1", 600), web(1), web(2, each(:running, :starting))]
  expect stops([host(500, held)], [service("db", 1, 600), service("web", 2, 100)]) == "db-1"
}

test "an overfull host that has to lose a replacement keeps the copy that it was to replace" {
  expect stops([host(500, [web(1), replica("web-2", 600)])], [service("web", 1, 600)]) == "web-2"
}

test "room that's left on an overfull host goes first to a service that would have no copy" {
  held = [replica("db-1", 450), web(1), replica("web-2", 600)]
  fleet = [host(500, held), host(450, [replica("db-2", 450)])]
  expect stops(fleet, [service("db", 2, 450), service("web", 1, 600)]) == "db-1 web-2"
}

test "room that's left on an overfull host doesn't go to a second copy while a service has none" {
  fleet = [
    host(200, [web(1), web(2), replica("mail-1", 100), replica("db-1", 600)]),
    host(50, [web(3), replica("mail-2", 100)]),
  ]
  expect stops(fleet, [service("web", 3, 100), service("mail", 2, 100), service("db", 1, 600)])
    == "web-2 db-1 web-3 mail-2"
}

// ## Copies that restart

test "a restarted copy that can stay is a duplicate like any other that's starting" {
  fleet = [host(500, [web(1)]), host(500, [restarted("web-2", 100)])]
  expect stops(fleet, [service("web", 1, 100)]) == "web-2"
}

test "a restarted copy isn't stopped for one that's running on a silent host" {
  fleet = [host(500, [restarted("web-1", 100)], is_in_repair: true), silent(host(500, [web(2)]))]
  expect stops(fleet, [service("web", 1, 100)]) == ""
}

test "a restarted copy waits if an overfull host loses the running one" {
  fleet = [host(50, [web(1)]), host(500, [restarted("web-2", 100)], is_in_repair: true)]
  expect stops(fleet, [service("web", 1, 100)]) == "web-1"
}

test "an overfull host loses a restarted copy, unless that fits beside what it keeps" {
  held = [restarted("web-1", 100), replica("db-1", 600)]
  services = [service("web", 1, 200), service("db", 1, 600)]
  expect stops([host(650, held)], services) == "web-1"
  expect stops([host(500, held)], services) == "db-1"
  expect stops([host(50, held)], services) == "web-1 db-1"
}

test "room that's left on an overfull host goes to a running copy before a restarted one" {
  fleet = [host(100, [restarted("web-1", 100), web(2), replica("db-1", 600)]), host(100, [web(3)])]
  expect stops(fleet, [service("web", 3, 200), service("db", 1, 600)]) == "web-1 db-1"
}

// ## Spread

data WebCopy { progress: Progress, is_earlier_size: Bool }
data WebHost { held: List<WebCopy>, spare_mb: u8, is_in_repair: Bool }

fn WebHost.to_host(self) -> Host {
  var replicas = List<Replica>()
  for at, one in @held.first_items(4) {
    replicas.push(one.progress.to_replica("web-{at}", if one.is_earlier_size { 90 } else { 100 }))
  }

  host(400 + Int(@spare_mb), replicas, @is_in_repair)
}

fn can_stay(on: Host, held: Replica) -> Bool {
  held.memory_mb == 100 and not on.declared.is_in_repair
}

fn still_running(one: Host) -> List<Replica> { one.replicas.filter(held => held.state is :running) }

test "no running duplicate is cleared where a more crowded host could have lost one like it" (
  machines: List<WebHost>,
  copies: Copies,
) {
  before = machines.map(machine => machine.to_host())
  var after = copy before
  stop_unwanted(edit after, [service("web", copies, 100)])

  for at, loser in after {
    for i, was in before[at].replicas {
      if was.state is not :running or loser.replicas[i].state is :running { continue }
      for other in after {
        kept = still_running(other)
        if kept.any(held => can_stay(other, held) == can_stay(loser, was)) {
          expect kept.size <= still_running(loser).size + 1
        }
      }
    }
  }
}

// The starting copies that can't stay, and have or haven't run.
fn leaving_starters(fleet: [Host], has_run: Bool) -> Int {
  fleet.sum(one => {
    one.replicas.count(
      held => held.state is :starting and held.has_run == has_run and not can_stay(one, held)
    )
  })
}

test "of the starting copies that can't stay, a service keeps those that have run and that it lacks" (
  machines: List<WebHost>,
  copies: Copies,
) {
  before = machines.map(machine => machine.to_host())
  var after = copy before
  stop_unwanted(edit after, [service("web", copies, 100)])

  lacking = copies - after.sum(one => still_running(one).size)
  expect leaving_starters(after, has_run: true)
    == min(leaving_starters(before, has_run: true), lacking)
  expect leaving_starters(after, has_run: false) == 0

  // They cost no replacement its place, and spare no duplicate.
  wanted = service("web", copies, 100)
  expect staying(after, wanted) == min(staying(before, wanted), copies)
}

// ## Several overfull hosts

type LittleMemory = Int where 1 <= it <= 5
data Cramped { memory_mb: LittleMemory, held: [Kind?; 4] }

fn Cramped.to_host(self, sizes: [Units; 3]) -> Host {
  var replicas = List<Replica>()
  for at, slot in @held {
    if slot is some(kind) { replicas.push(replica("{kind.name}-{at}", sizes[Int(kind)])) }
  }

  host(@memory_mb, replicas)
}

// Each service declares just the copies that it has, since duplicates go by an order of their own.
test "no service loses its last copy to a host's second copy, or to one that's safe elsewhere" (
  machines: [Cramped; 3],
  sizes: [Units; 3],
) {
  before = machines.map(machine => machine.to_host(sizes))
  services =
    Kind.all.map(kind => service(kind.name, running_copies(before, kind.name), sizes[Int(kind)]))
  var after = copy before
  stop_unwanted(edit after, services)

  safe = before.filter(one => used(one) <= one.declared.memory_mb)
  at_risk = services.filter(wanted => running_copies(safe, wanted.name) == 0)
  for dropped in services.filter(wanted => running_copies(after, wanted.name) == 0) {
    for at, one in after {
      if running_copies([before[at]], dropped.name) == 0 { continue }
      spared = at_risk.filter(wanted => running_copies([one], wanted.name) > 0)
      expect spared.sum(wanted => wanted.memory_mb) + dropped.memory_mb > one.declared.memory_mb
    }
  }
}
