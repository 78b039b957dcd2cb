// Chooses the copies to stop. A copy that has to move is stopped only once its replacement is
// running, at which point it's a duplicate like any other.
import ./declaration { Service }
import ./hosts { Host, Replica, State }

pub fn running(fleet: [Host], name: Str) -> Int { fleet.sum(host => host.running(name)) }

pub fn stop_unwanted(edit fleet: List<Host>, services: [Service]) {
  for edit host in fleet { stop_undeclared(edit host, services) }
  for service in services {
    stop_extra_running(edit fleet, service)
    stop_extra_starting(edit fleet, service)
  }

  for at in 0..fleet.size { relieve(edit fleet, at) }
}

fn stop_undeclared(edit host: Host, services: [Service]) {
  if host.contact is not :answering { return }
  for at in 0..host.replicas.size {
    replica = host.replicas[at]
    if replica.is_live() and not services.any(service => service.name == replica.service) {
      host.stop(at)
    }
  }
}

fn stop_extra_running(edit fleet: List<Host>, service: Service) {
  while running(fleet, service.name) > service.copies {
    spot = least_wanted(fleet, service, :running) else panic("a copy was counted as running")
    fleet[spot.host].stop(spot.replica)
  }
}

// These serve nobody yet, so there's no replacement to wait for.
fn stop_extra_starting(edit fleet: List<Host>, service: Service) {
  while least_wanted(fleet, service, :starting) is some(spot) {
    confirmed =
      fleet.sum(host => if host.contact is :answering { host.supplies(service) } else { 0 })
    if confirmed <= service.copies and may_stay(fleet[spot.host], spot.replica, service) { return }
    fleet[spot.host].stop(spot.replica)
  }
}

// Positions in the fleet, and in that host's replicas.
data Spot { host: Size, replica: Size }

fn may_stay(host: Host, at: Size, service: Service) -> Bool {
  not host.declared.is_in_repair and host.replicas[at].is_current(service)
}

// Of the service's copies in this state, finds the one that would be missed least.
fn least_wanted(fleet: [Host], service: Service, state: State) -> Spot? {
  var spots = List<Spot>()
  for at, host in fleet {
    if candidate(host, service, state) is some(replica) { spots.push(Spot { host: at, replica }) }
  }

  spots.min_by(spot => {
    host = fleet[spot.host]
    (
      not host.is_overfull(),
      may_stay(host, spot.replica, service),
      -host.supplies(service),
      host.declared.memory_mb - host.live_mb(),
    )
  })
}

// The host's copy that should go first: one of an earlier size, or else the last one listed.
fn candidate(host: Host, service: Service, state: State) -> Size? {
  if host.contact is not :answering { return none }
  host.replicas.find_where(replica => {
    replica.state == state and replica.service == service.name and not replica.is_current(service)
  })
    else host.replicas.find_last_where(replica => {
      replica.state == state and replica.service == service.name
    })
}

// Stops copies until the rest fit. It spares a service's last running copy if it can, and then
// takes the smallest copy that frees enough, or else the largest.
fn relieve(edit fleet: List<Host>, at: Size) {
  while fleet[at].is_overfull() {
    excess = fleet[at].live_mb() - fleet[at].declared.memory_mb
    counts = running_counts(fleet)
    victim = fleet[at].replicas.find_min_by(
      replica => (
        not replica.is_live(),
        replica.state is :running and counts.get(replica.service) == 1,
        replica.memory_mb < excess,
        (replica.memory_mb - excess).abs(),
      )
    ) else panic("an overfull host has a copy")
    fleet[at].stop(victim)
  }
}

fn running_counts(fleet: [Host]) -> Map<Text, Int> {
  var counts = Map<Text, Int>()
  for host in fleet {
    if host.contact is not :answering { continue }
    for replica in host.replicas {
      if replica.state is :running { counts.increment(replica.service) }
    }
  }

  counts
}
