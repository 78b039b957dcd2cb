// Why the copy that `least_wanted` finds isn't needed.
part of stopping

spec fn is_at(fleet: [Host], spot: Spot, service: Service, among: [Standing]) -> Bool {
  spot.host < fleet.size
    and fleet[spot.host].contact is :answering
    and spot.replica < fleet[spot.host].replicas.size
    and is_candidate(fleet[spot.host], fleet[spot.host].replicas[spot.replica], service, among)
}

// The host is overfull, or else the service has more than enough secure copies like this one.
spec fn is_spare(fleet: [Host], spot: Spot, service: Service) -> Bool {
  host = fleet[spot.host]
  is_over_memory(host) or every tally: Tally {
    if is_counted(host.replicas[spot.replica], host.declared, service, tally) {
      secure(fleet, service, tally) > service.copies
    }
  }
}

spec fn stays(host: Host, at: Size, service: Service) -> Bool {
  host.replicas[at].memory_mb == service.memory_mb and not host.declared.is_in_repair
}

spec fn has_standing(host: Host, replica: Replica, service: Service, among: [Standing]) -> Bool {
  replica.service == service.name and match replica.state {
    :running => among.has(:running)
    :starting if is_counted(replica, host.declared, service, :confirmed_and_can_stay) =>
      among.has(:coming_up)
    :starting => among.has(if replica.has_run { :holdover } else { :unwanted })
    :start_sent | :stop_sent | :stopping => false
  }
}

spec fn is_candidate(host: Host, replica: Replica, service: Service, among: [Standing]) -> Bool {
  has_standing(host, replica, service, among)
    and (replica.state is :running or every move in host.moves { move.id != replica.id })
}

spec fn holds(host: Host, service: Service, among: [Standing]) -> Bool {
  host.contact is :answering
    and any replica in host.replicas { is_candidate(host, replica, service, among) }
}

spec fn all_stay(host: Host, service: Service, among: [Standing]) -> Bool {
  host.contact is not :answering or every replica in host.replicas {
    if is_candidate(host, replica, service, among) {
      replica.memory_mb == service.memory_mb and not host.declared.is_in_repair
    }
  }
}

// A copy on an overfull host goes before any other, and then one that's due to be replaced.
spec fn goes_first(fleet: [Host], spot: Spot, service: Service, among: [Standing]) -> Bool {
  is_over_memory(fleet[spot.host]) or every host in fleet {
    not (is_over_memory(host) and holds(host, service, among))
      and (not stays(fleet[spot.host], spot.replica, service) or all_stay(host, service, among))
  }
}

proof fn extra_running_is_spare(fleet: [Host], spot: Spot, service: Service) {
  require is_at(fleet, spot, service, [:running]), goes_first(fleet, spot, service, [:running])
  require serving(fleet, service.name) > service.copies
  claim is_spare(fleet, spot, service)
}

proof fn extra_starting_is_spare(fleet: [Host], spot: Spot, service: Service, among: [Standing]) {
  require is_at(fleet, spot, service, among), not among.has(:running)
  require not among.has(:holdover)
    or fleet.sum(host => counted_on(host, service, :running_or_holdover)) > service.copies
  require not among.has(:coming_up)
    or fleet.sum(host => if host.contact is :answering { host.supplies(service) } else { 0 })
      > service.copies
  require every host in fleet { has_no_start_to_send(host) }
  require is_over_memory(fleet[spot.host]) or every host in fleet { not is_over_memory(host) }
  claim is_spare(fleet, spot, service)
}

// What the stops have achieved, and taking one back mustn't undo.
spec fn is_sound_plan(before: [Host], fleet: [Host], services: [Service]) -> Bool {
  only_stops(before, fleet)
    and (every host in fleet {
      has_no_start_to_send(host)
        and keeps_only_declared(host, services)
        and not is_over_memory(host)
    })
    and every service in services {
      spares(before, fleet, service) and serving(fleet, service.name) <= service.copies
    }
}

// An overfull host is to stop this copy, which would fit.
spec fn can_be_kept(fleet: [Host], before: [Host], spot: Spot) -> Bool {
  spot.host < before.size
    and spot.replica < before[spot.host].replicas.size
    and is_over_memory(before[spot.host])
    and before[spot.host].replicas[spot.replica].state is :starting | :running
    and fleet[spot.host].replicas[spot.replica].state is :stop_sent
    and kept_mb(fleet[spot.host]) + before[spot.host].replicas[spot.replica].memory_mb
      <= before[spot.host].declared.memory_mb
}

spec fn loses_none_that_fit(
  before: Host,
  after: Host,
  service: Service,
  among: [Standing],
) -> Bool {
  (not among.has(:running) or none_lost_fit_on(before, after, service, :running))
    and (not among.has(:coming_up) or none_lost_fit_on(before, after, service, :starting))
}
