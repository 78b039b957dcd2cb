// Short ways to write hosts and services in tests, and to count what a fleet holds.
import ./declaration { DeclaredHost, Megabytes, Service }
import ./hosts { Host }
import ./moving { Pace }
import ./replicas { Listed, Phase, Replica, State }

pub const usual_pace = Pace { now: Moment.epoch(), max_moves: 1, wait: 300s }

pub fn service(name: Str, copies: Size, memory_mb: Megabytes) -> Service {
  Service { name, copies, memory_mb }
}

pub fn spread_service(name: Str, copies: Size, memory_mb: Megabytes) -> Service {
  Service { name, copies, memory_mb, spread: true }
}

// The id names the service, as in "web-1".
pub fn replica(id: Str, memory_mb: Megabytes, state: State = :running) -> Replica {
  Replica { id, service: id.cut('-').0, memory_mb, state }
}

// What an agent with these copies reports.
pub fn listing(replicas: [Replica]) -> List<Listed> {
  replicas.map(held => Listed {
    id: held.id,
    service: held.service,
    memory_mb: held.memory_mb,
    state: Phase.from_name(held.state.name) else panic("no agent reports {held.state}"),
  })
}

// A copy that was running, and is starting again.
pub fn restarted(id: Str, memory_mb: Megabytes) -> Replica {
  Replica { ..replica(id, memory_mb, :starting), has_run: true }
}

pub fn host(
  memory_mb: Megabytes,
  replicas: [Replica] = [],
  is_in_repair: Bool = false,
  name: Str = "host",
) -> Host {
  declared = DeclaredHost { name, memory_mb, is_in_repair }
  earlier = replicas.filter(held => held.has_run).map(held => Replica { ..held, state: :running })
  Host(declared)
    .after_report(declared, listing(earlier), Moment.epoch())
    .after_report(declared, listing(replicas), Moment.epoch())
}

pub fn silent(was: Host) -> Host { was.after_silence(was.declared, "down", Moment.epoch(), 60s) }

pub fn lost(was: Host) -> Host { was.after_silence(was.declared, "down", Moment.epoch(), 0s) }

// ## What agents do

// The host after it has refused to start the service in so many passes. It also refuses any stops
// that are pending.
pub fn after_refusing(take one: Host, name: Str, passes: Int = 1) -> Host {
  for _ in 0..passes {
    one.start(service(name, 1, 1), "new")
    one.note_receipt(Map.of(one.replicas, held => (copy held.id, "no such image")), Moment.epoch())
  }

  one
}

// The host after its next report, if every order is carried out. A slow host's starts take a pass
// longer, and the copies whose ids are in `dropped` never come up.
pub fn carried_out(
  one: Host,
  now: Moment = Moment.epoch(),
  is_slow: Bool = false,
  dropped: [Text] = [],
) -> Host {
  if one.contact is not :answering { return one }

  left = one.replicas
    .filter(held => held.state is not :stop_sent | :stopping and not dropped.has(held.id))
    .map(held => {
      state: State = if is_slow and held.state is :start_sent { :starting } else { :running }
      Replica { ..held, state }
    })

  one.after_report(one.declared, listing(left), now)
}

// ## Generated fleets

// There are few names and sizes, so that they often coincide.
pub type Kind = web | db | cache
pub type Units = Int where 1 <= it <= 3
pub type Copies = Int where 0 <= it <= 4
pub type Capacity = Int where 1 <= it <= 12
pub type Reach = answers | is_silent | is_lost
pub type Progress = running | starting | stopping | restarting

pub data Held { kind: Kind, units: Units, progress: Progress }
pub data Machine { capacity: Capacity, held: List<Held>, reach: Reach, is_in_repair: Bool }
pub data Wanted { copies: Copies, units: Units }

pub fn Progress.to_replica(self, id: Str, memory_mb: Megabytes) -> Replica {
  match self {
    :running => replica(id, memory_mb)
    :starting => replica(id, memory_mb, :starting)
    :stopping => replica(id, memory_mb, :stopping)
    :restarting => restarted(id, memory_mb)
  }
}

pub fn Machine.to_host(self, name: Str = "host") -> Host {
  var replicas = List<Replica>()
  for at, held in @held.first_items(6) {
    replicas.push(held.progress.to_replica("{held.kind.name}-{at}", held.units))
  }

  answered = host(@capacity, replicas, @is_in_repair, name)
  match @reach {
    :answers => answered
    :is_silent => silent(answered)
    :is_lost => lost(answered)
  }
}

// The cache is never declared.
pub fn web_and_db(web: Wanted, db: Wanted) -> List<Service> {
  [service("web", web.copies, web.units), service("db", db.copies, db.units)]
}

// ## Counting, without the program's helpers

// The copies that can stay where they are, including pending ones and those in a grace period.
pub fn staying(fleet: [Host], wanted: Service) -> Int {
  fleet.filter(one => one.contact is not :lost(_) and not one.declared.is_in_repair).sum(one => {
    one.replicas.count(held => {
      held.service == wanted.name
        and held.memory_mb == wanted.memory_mb
        and held.state is not :stop_sent | :stopping
    })
  })
}

pub fn running_copies(fleet: [Host], name: Str) -> Int {
  fleet
    .filter(one => one.contact is :answering)
    .sum(one => one.replicas.count(held => held.service == name and held.state is :running))
}

pub fn is_down(fleet: [Host], wanted: Service) -> Bool {
  wanted.copies > 0 and staying(fleet, wanted) == 0 and running_copies(fleet, wanted.name) == 0
}

pub fn used(one: Host) -> Int { one.replicas.sum(held => held.memory_mb) }
