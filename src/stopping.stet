// Chooses the copies to stop. A copy that has to move is stopped only once its replacement is
// running, at which point it's a duplicate like any other.
part proofs/stopping, stopping/overfull

import ./declaration { Service, has_distinct_names }
import ./hosts { Host }
import ./replicas { Replica }
import ./standings { Standing }
import ./terms/matching { all_fit, fits, has_only_declared, is_met, matches }
import ./terms/needed_copies {
  Tally, counted_on, is_counted, keeps_what_fits, none_lost_fit_on, secure, spares,
}
import ./terms/planning {
  has_no_start_to_send, is_over_memory, keeps_only_declared, kept_mb, only_stops, only_stops_on,
  serving, serving_on,
}

pub fn stop_unwanted(edit fleet: List<Host>, services: [Service]) {
  proved require has_distinct_names(services), every host in fleet { has_no_start_to_send(host) }
  claim only_stops(old fleet, fleet)
  claim every service in services { spares(old fleet, fleet, service) }
  claim every service in services { keeps_what_fits(old fleet, fleet, service) }
  claim every service in services { serving(fleet, service.name) <= service.copies }
  claim every host in fleet {
    keeps_only_declared(host, services) and not is_over_memory(host)
  }

  claim if matches(old fleet, services) { identical(fleet, old fleet) }
  claim if all_fit(old fleet) {
    every service in services {
      serving(fleet, service.name) == min(serving(old fleet, service.name), service.copies)
    }
  }

  before = copy fleet
  for edit host in fleet {
    invariant if matches(old fleet, services) { identical(fleet, old fleet) }

    stop_undeclared(edit host, services)
  }

  for at, service in services {
    invariant every host in fleet { keeps_only_declared(host, services) }
    invariant every one in services { spares(old fleet, fleet, one) }
    invariant if all_fit(old fleet) { all_fit(fleet) }
    invariant every i in 0..services.size {
      serving(fleet, services[i].name)
        == if i < at {
          min(serving(old fleet, services[i].name), services[i].copies)
        } else {
          serving(old fleet, services[i].name)
        }
    }

    invariant if matches(old fleet, services) { identical(fleet, old fleet) }

    // Services have distinct names, so a step for one of them spares them all.
    prove every one in services { one == service or one.name != service.name }
    stop_extra_running(edit fleet, service)

    // This spares the prover from joining two steps at once.
    prove only_stops(old fleet, fleet) and every one in services { spares(old fleet, fleet, one) }
    stop_extra_starting(edit fleet, service, :overfull_hosts)
  }

  for at in 0..fleet.size {
    invariant only_stops(old fleet, fleet)
    invariant every host in fleet { keeps_only_declared(host, services) }
    invariant every one in services { spares(old fleet, fleet, one) }
    invariant every one in services { serving(fleet, one.name) <= one.copies }
    invariant every i in 0..at { not is_over_memory(fleet[i]) }

    relieve(edit fleet, at)
  }

  // Until now, a starting copy might yet have been needed in place of an overfull host's.
  for service in services {
    invariant only_stops(old fleet, fleet)
    invariant every host in fleet {
      keeps_only_declared(host, services) and not is_over_memory(host)
    }

    stop_extra_starting(edit fleet, service, :all_hosts)
  }

  keep_needed(edit fleet, before, services)
}

fn stop_undeclared(edit host: Host, services: [Service]) {
  claim only_stops_on(old host, host)
  claim keeps_only_declared(host, services)
  claim if has_only_declared(old host, services) { identical(host, old host) }
  claim every service in services {
    serving_on(host, service.name) == serving_on(old host, service.name)
  }

  claim every service in services {
    every tally: Tally {
      counted_on(host, service, tally) == counted_on(old host, service, tally)
    }
  }

  claim if fits(old host) { fits(host) }

  if host.contact is not :answering { return }
  for at in 0..host.replicas.size {
    replica = host.replicas[at]
    if replica.is_live() and not services.any(service => service.name == replica.service) {
      host.stop(at)
    }
  }
}

fn stop_extra_running(edit fleet: List<Host>, service: Service) {
  claim only_stops(old fleet, fleet)
  claim every other: Service {
    if other == service or other.name != service.name { spares(old fleet, fleet, other) }
  }

  claim serving(fleet, service.name) == min(serving(old fleet, service.name), service.copies)
  claim every name: Text {
    name == service.name or serving(fleet, name) == serving(old fleet, name)
  }

  claim if all_fit(old fleet) { all_fit(fleet) }
  claim if is_met(old fleet, service) { identical(fleet, old fleet) }

  prove if is_met(fleet, service) { serving(fleet, service.name) <= service.copies }
  while standings.running(fleet, service.name) > service.copies {
    invariant min(serving(old fleet, service.name), service.copies)
      <= serving(fleet, service.name)
      <= serving(old fleet, service.name)

    spot = least_wanted(fleet, service, [:running]) else panic("a copy was counted as running")
    proof extra_running_is_spare(fleet, spot, service)
    stop(edit fleet, spot)
  }
}

type Scope = overfull_hosts | all_hosts

const starting: [Standing] = [:coming_up, :holdover, :unwanted]

fn stop_extra_starting(edit fleet: List<Host>, service: Service, scope: Scope) {
  proved require every host in fleet { has_no_start_to_send(host) }
  proved require scope is :overfull_hosts or every host in fleet { not is_over_memory(host) }
  claim every other: Service {
    if other == service or other.name != service.name { spares(old fleet, fleet, other) }
  }

  claim only_stops(old fleet, fleet)
  claim every name: Text { serving(fleet, name) == serving(old fleet, name) }
  claim if all_fit(old fleet) { all_fit(fleet) }
  claim if is_met(old fleet, service) { identical(fleet, old fleet) }

  prove if is_met(fleet, service) {
    fleet.sum(host => if host.contact is :answering { host.supplies(service) } else { 0 })
      <= service.copies
  }

  if not has_a_starting_copy(fleet, service) { return }

  loop {
    invariant only_stops(old fleet, fleet)
    invariant every other: Service {
      if other == service or other.name != service.name { spares(old fleet, fleet, other) }
    }

    extra = starting.filter(standing => standings.has_too_many(fleet, service, standing))
    spot = least_wanted(fleet, service, extra) else return
    if scope is :overfull_hosts and not fleet[spot.host].is_overfull() { return }

    proof extra_starting_is_spare(fleet, spot, service, extra)
    stop(edit fleet, spot)
  }
}

// This is much quicker than counting, and is false of most services in most passes.
fn has_a_starting_copy(fleet: [Host], service: Service) -> Bool {
  fleet.any(host => {
    host.replicas.any(replica => replica.state is :starting and replica.service == service.name)
  })
}

// Positions in the fleet, and in that host's replicas.
data Spot { host: Size, replica: Size }

fn stop(edit fleet: List<Host>, spot: Spot) {
  proved require spot.host < fleet.size
    and fleet[spot.host].contact is :answering
    and spot.replica < fleet[spot.host].replicas.size
    and fleet[spot.host].replicas[spot.replica].is_live()
  claim only_stops(old fleet, fleet)
  claim every service: Service {
    if is_spare(old fleet, spot, service) { spares(old fleet, fleet, service) }
  }

  claim every name: Text {
    serving(fleet, name)
      == serving(old fleet, name) - Int(
        (old fleet)[spot.host].replicas[spot.replica].state is :running
          and (old fleet)[spot.host].replicas[spot.replica].service == name
      )
  }

  fleet[spot.host].stop(spot.replica)
}

// Of the service's copies with these standings, finds the one that would be missed least.
fn least_wanted(fleet: [Host], service: Service, among: [Standing]) -> Spot? {
  claim if result is some(spot) {
    is_at(fleet, spot, service, among) and goes_first(fleet, spot, service, among)
  }

  var spots = List<Spot>()
  for at, host in fleet {
    invariant every spot in spots { is_at(fleet, spot, service, among) }
    invariant every spot in spots {
      if stays(fleet[spot.host], spot.replica, service) {
        all_stay(fleet[spot.host], service, among)
      }
    }

    invariant every i in 0..at {
      if holds(fleet[i], service, among) {
        any spot in spots { spot.host == i }
      }
    }

    if candidate(host, service, among) is some(replica) { spots.push(Spot { host: at, replica }) }
  }

  spots.min_by(spot => {
    host = fleet[spot.host]
    replica = host.replicas[spot.replica]

    // Running copies of any size crowd a running one, but starting copies may be about to go.
    crowd = if replica.state is :running {
      host.running(service.name)
    } else {
      host.supplies(service)
    }

    // An overfull host has less than none.
    room = host.declared.memory_mb - host.live_mb()
    (room >= 0, host.can_stay(replica, service), -crowd, room)
  })
}

// The host's copy that should go first: one of an earlier size, or else the last one listed. A
// move's copy is never a duplicate.
fn candidate(host: Host, service: Service, among: [Standing]) -> Size? {
  claim (result is not none) == holds(host, service, among)
  claim if result is some(at) {
    at < host.replicas.size
      and is_candidate(host, host.replicas[at], service, among)
      and (not stays(host, at, service) or all_stay(host, service, among))
  }

  if host.contact is not :answering { return none }
  host.replicas.find_where(replica => {
    replica.memory_mb != service.memory_mb and may_go(host, replica, service, among)
  }) else host.replicas.find_last_where(replica => may_go(host, replica, service, among))
}

fn may_go(host: Host, replica: Replica, service: Service, among: [Standing]) -> Bool {
  standings.is_among(host, replica, service, among) and not host.is_moving_in(replica)
}
