// Why the copy that `least_wanted` finds isn't needed.
part of stopping

spec fn is_at(fleet: [Host], spot: Spot, service: Service, group: Group) -> Bool {
  spot.host < fleet.size
    and fleet[spot.host].contact is :answering
    and spot.replica < fleet[spot.host].replicas.size
    and is_candidate(fleet[spot.host], fleet[spot.host].replicas[spot.replica], service, group)
}

// The host is overfull, or else the service has more than enough secure copies like this one.
spec fn is_spare(fleet: [Host], spot: Spot, service: Service) -> Bool {
  host = fleet[spot.host]
  is_over_memory(host) or every tally: Tally {
    if is_counted(host.replicas[spot.replica], host.declared, service, tally) {
      secure(fleet, service, tally) > service.copies
    }
  }
}

spec fn is_candidate(host: Host, replica: Replica, service: Service, group: Group) -> Bool {
  replica.state == group.state
    and replica.service == service.name
    and (group is :running or every move in host.moves { move.id != replica.id })
    and not (group is :starting_but_not_waiting
      and is_counted(replica, host.declared, service, :running_or_waiting))
}

spec fn holds(host: Host, service: Service, group: Group) -> Bool {
  host.contact is :answering
    and any replica in host.replicas { is_candidate(host, replica, service, group) }
}

spec fn all_may_stay(host: Host, service: Service, group: Group) -> Bool {
  host.contact is not :answering or every replica in host.replicas {
    if is_candidate(host, replica, service, group) {
      replica.memory_mb == service.memory_mb and not host.declared.is_in_repair
    }
  }
}

// A copy on an overfull host goes before any other, and then one that's due to be replaced.
spec fn goes_first(fleet: [Host], spot: Spot, service: Service, group: Group) -> Bool {
  is_over_memory(fleet[spot.host]) or every host in fleet {
    not (is_over_memory(host) and holds(host, service, group))
      and (not may_stay(fleet[spot.host], spot.replica, service)
        or all_may_stay(host, service, group))
  }
}

proof fn extra_running_is_spare(fleet: [Host], spot: Spot, service: Service) {
  require is_at(fleet, spot, service, :running), goes_first(fleet, spot, service, :running)
  require serving(fleet, service.name) > service.copies
  claim is_spare(fleet, spot, service)
}

proof fn extra_starting_is_spare(fleet: [Host], spot: Spot, service: Service, group: Group) {
  require is_at(fleet, spot, service, group), group is not :running
  require group is :starting_but_not_waiting
    or fleet.sum(host => counted_on(host, service, :running_or_waiting)) > service.copies
  require every host in fleet { has_no_start_to_send(host) }
  require is_over_memory(fleet[spot.host]) or every host in fleet { not is_over_memory(host) }
  require not may_stay(fleet[spot.host], spot.replica, service)
    or fleet.sum(host => if host.contact is :answering { host.supplies(service) } else { 0 })
      > service.copies
  claim is_spare(fleet, spot, service)
}

// What the stops have achieved, and taking one back mustn't undo.
spec fn is_sound_plan(before: [Host], fleet: [Host], services: [Service]) -> Bool {
  only_stops(before, fleet)
    and (every host in fleet {
      has_no_start_to_send(host)
        and keeps_only_declared(host, services)
        and not is_over_memory(host)
    })
    and every service in services {
      spares(before, fleet, service) and serving(fleet, service.name) <= service.copies
    }
}

// An overfull host is to stop this copy, which would fit.
spec fn can_be_kept(fleet: [Host], before: [Host], spot: Spot) -> Bool {
  spot.host < before.size
    and spot.replica < before[spot.host].replicas.size
    and is_over_memory(before[spot.host])
    and before[spot.host].replicas[spot.replica].state is :starting | :running
    and fleet[spot.host].replicas[spot.replica].state is :stop_sent
    and kept_mb(fleet[spot.host]) + before[spot.host].replicas[spot.replica].memory_mb
      <= before[spot.host].declared.memory_mb
}

// It's also one of the service's, and was reported starting.
spec fn was_starting(fleet: [Host], before: [Host], spot: Spot, service: Service) -> Bool {
  can_be_kept(fleet, before, spot)
    and before[spot.host].replicas[spot.replica].service == service.name
    and before[spot.host].replicas[spot.replica].state is :starting
}
