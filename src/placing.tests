import ./samples {
  Capacity, Kind, Machine, Wanted, after_refusing, carried_out, host, is_down, lost, replica,
  running_copies, service, silent, staying, used,
}

// The services that each host is told to start.
fn starts(given: [Host], services: [Service]) -> List<Text> {
  var fleet = copy given, ids = Ids { tag: "t" }
  start_missing(edit fleet, services, edit ids)
  fleet.map(each => {
    each.replicas.filter(one => one.state is :start_sent).map(one => copy one.service).join(" ")
  })
}

test "copies are spread apart, even if one host has far more room" {
  expect starts([host(9000), host(500), host(500)], [service("web", 3, 100)])
    == ["web", "web", "web"]
}

test "copies share a host when they have to, with the extra one where there's most room" {
  expect starts([host(500), host(900)], [service("web", 3, 100)]) == ["web", "web web"]
}

test "a host is filled exactly, and no further" {
  expect starts([host(600), host(599)], [service("web", 9, 300)]) == ["web web", "web"]
}

test "a copy that's stopping still holds its memory, but doesn't count" {
  stopping = [replica("web-1", 300, :stopping)]
  expect starts([host(500, stopping)], [service("web", 1, 300)]) == [""]
  expect starts([host(600, stopping)], [service("web", 1, 300)]) == ["web"]
}

test "large copies are placed first, so that small ones don't take their room" {
  expect starts([host(1000), host(1000)], [service("web", 2, 500), service("db", 1, 1000)])
    == ["db", "web web"]
}

test "when room is short, a service with no copy comes first" {
  fleet = [host(1000, [replica("db-1", 500)])]
  expect starts(fleet, [service("db", 2, 500), service("web", 1, 100)]) == ["web"]
}

test "a service doesn't get all its copies while another gets none" {
  expect starts([host(2000)], [service("worker", 4, 500), service("login", 1, 200)])
    == ["worker login worker worker"]
}

test "first copies go to the larger services, and then in declared order" {
  services = [service("cron", 2, 100), service("web", 2, 300), service("db", 2, 300)]
  expect starts([host(400)], services) == ["web cron"]
  expect starts([host(600)], services) == ["web db"]
  expect starts([host(1100)], services) == ["web web db cron cron"]
  expect starts([host(1200)], services) == ["web db cron web cron"]
}

test "after the first copies, a larger service goes first even if it had a copy all along" {
  services = [service("web", 4, 300), service("cron", 1, 100), service("db", 2, 500)]
  expect starts([host(1400, [replica("db-1", 500)])], services) == ["web cron db"]
}

test "a service that wants no copy, or never had room, doesn't change the order" {
  odd = each(service("cron", 0, 100), service("cron", 1, 901))
  services = [service("web", 4, 300), odd, service("db", 2, 500)]
  expect starts([host(1400, [replica("db-1", 500)])], services) == ["web web web"]
}

test "a service that's down comes before one whose running copy is due to be replaced" {
  moving =
    each(host(500, [replica("web-1", 500)], is_in_repair: true), host(450, [replica("web-1", 450)]))
  expect starts([moving, host(600)], [service("web", 1, 500), service("db", 1, 400)]) == ["", "db"]
}

test "a silent host gets nothing, and its copies are replaced only once it's lost" {
  holder = host(1000, [replica("web-1", 100)])
  expect starts([silent(holder), host(1000)], [service("web", 2, 100)]) == ["", "web"]
  expect starts([lost(holder), host(1000)], [service("web", 2, 100)]) == ["", "web web"]
}

test "copies on a host in repair, or of an earlier size, are replaced" {
  in_repair = host(1000, [replica("web-1", 100)], is_in_repair: true)
  expect starts([in_repair, host(100)], [service("web", 1, 100)]) == ["", "web"]
  expect starts([host(1000, [replica("web-1", 100)])], [service("web", 1, 200)]) == ["web"]
}

expect starts([], [service("web", 1, 100)]).is_empty()

// ## Three services that compete for room

type Passes = Int where 1 <= it <= 7

type Pause = Int where 0 <= it <= 2

// An empty host, which has refused to start these services for so many passes, with a pause after
// each.
data Vacant { capacity: Capacity, refused: List<(Kind, Passes)>, pause: Pause = 0 }

fn Vacant.to_host(self) -> Host {
  var one = host(@capacity)
  for (kind, passes) in @refused.first_items(2) {
    one = after_refusing(one, kind.name, passes)
    for _ in 0..@pause { one = carried_out(one) }
  }

  one
}

// Most of the hosts are empty, so that several services often have no copy.
data Contest { first: Vacant, second: Vacant?, in_use: Machine?, wanted: [Wanted; 3] }

fn Contest.fleet(self) -> List<Host> {
  var fleet: List<Host> = [@first.to_host()]
  if @second is some(vacant) { fleet.push(vacant.to_host()) }
  if @in_use is some(machine) { fleet.push(machine.to_host()) }
  fleet
}

fn Contest.services(self) -> List<Service> {
  Kind.all.map(kind => service(kind.name, @wanted[Int(kind)].copies, @wanted[Int(kind)].units))
}

fn room(one: Host) -> Int {
  if one.contact is not :answering or one.declared.is_in_repair { return 0 }
  one.declared.memory_mb - used(one)
}

fn failures(one: Host, wanted: Service) -> Int { one.setbacks.get(wanted.name)?.passes else 0 }

test "a service is left with no copy only if it wouldn't fit in place of every second copy" (
  contest: Contest,
) {
  before = contest.fleet()
  services = contest.services()
  var after = copy before, ids = Ids { tag: "t" }
  start_missing(edit after, services, edit ids)

  with_one_copy = services.filter(
    wanted => staying(after, wanted) == 1 and running_copies(after, wanted.name) == 0
  )
  for down in services.filter(wanted => is_down(after, wanted)) {
    if before.all(one => room(one) < down.memory_mb or failures(one, down) >= 3) { continue }
    for at, one in after {
      firsts =
        one.orders().start.filter(start => with_one_copy.any(only => only.name == start.service))
      expect room(before[at]) - firsts.sum(start => start.memory_mb) < down.memory_mb
    }
  }
}

// ## A model of the order of placing, from the words of NOTES.md

// Starts copies until the service has `goal` of them, or no host has room.
fn model_fill(edit fleet: List<Host>, wanted: Service, goal: Int) {
  while staying(fleet, wanted) < goal {
    roomy = List.filled_by(fleet.size, at => at).filter(at => room(fleet[at]) >= wanted.memory_mb)
    chosen = roomy.min_by(at => {
      is_failing = failures(fleet[at], wanted) >= 3
      waited = if is_failing { fleet[at].setbacks[wanted.name].age } else { 0 }
      (is_failing, -waited, staying([fleet[at]], wanted), -room(fleet[at]))
    }) else return

    fleet[chosen].start(wanted, "id")
  }
}

fn has_lost_its_place(fleet: [Host], wanted: Service) -> Bool {
  roomy = fleet.filter(one => room(one) >= wanted.memory_mb)
  not roomy.is_empty() and roomy.all(one => failures(one, wanted) >= 3)
}

fn passes_since_failing(fleet: [Host], wanted: Service) -> Int {
  failed = fleet.filter(one => failures(one, wanted) > 0)
  failed.map(one => one.setbacks[wanted.name].age).min() else panic("it has failed")
}

fn model_plan(before: [Host], services: [Service]) -> List<Host> {
  by_size = services.sorted_by(wanted => -wanted.memory_mb)
  usual = by_size.sorted_by(wanted => not is_down(before, wanted))
  failing = usual
    .filter(wanted => has_lost_its_place(before, wanted))
    .sorted_by(wanted => -passes_since_failing(before, wanted))
  var fleet = copy before
  for wanted in usual.filter(wanted => not failing.has(wanted)) + failing {
    model_fill(edit fleet, wanted, wanted.copies)
  }

  healthy = by_size.filter(wanted => not failing.has(wanted))
  left_down = healthy.filter(wanted => is_down(fleet, wanted))
  if left_down.all(wanted => before.all(one => room(one) < wanted.memory_mb)) { return fleet }

  fleet = copy before
  for wanted in healthy {
    if is_down(before, wanted) { model_fill(edit fleet, wanted, 1) }
  }

  for wanted in healthy + failing { model_fill(edit fleet, wanted, wanted.copies) }
  fleet
}

test "each host is told to start what the model says, in the same order" (contest: Contest) {
  modeled = model_plan(contest.fleet(), contest.services())
  expect starts(contest.fleet(), contest.services())
    == modeled.map(one => one.orders().start.map(start => copy start.service).join(" "))
}

test "a service that keeps failing gets no first copy, and no plan is changed for it" {
  failing = Vacant { capacity: 8, refused: [(:cache, 3)] }.to_host()
  services = [service("web", 4, 2), service("cache", 1, 2), service("db", 1, 1)]
  expect starts([failing], services[..2]) == ["web web web web"]
  expect starts([failing], services) == ["web db web web"]

  still_trying = Vacant { capacity: 8, refused: [(:cache, 2)] }.to_host()
  expect starts([still_trying], services) == ["web cache db web"]
}

test "of services that have lost their place, the latest failure on any host decides" {
  services = [service("web", 1, 2), service("db", 1, 2)]
  roomy = Vacant { capacity: 2, refused: [(:web, 3), (:db, 7)], pause: 2 }.to_host()
  expect starts([roomy], services) == ["web"]

  cramped = Vacant { capacity: 1, refused: [(:web, 1)], pause: 1 }.to_host()
  expect starts([roomy, cramped], services) == ["db", ""]
}

test "services that failed in the same pass go in the usual order" {
  both = Vacant { capacity: 3, refused: [(:web, 3), (:db, 7)] }.to_host()
  expect starts([both], [service("web", 1, 2), service("db", 1, 3)]) == ["db"]
  expect starts([both], [service("web", 1, 2), service("db", 1, 2)]) == ["web"]
}
