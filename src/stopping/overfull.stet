// Chooses the copies that an overfull host loses, and takes back the stops that it can do without.
part of stopping

// Stops copies until the rest fit. It spares a service's last running copy if it can, and next one
// that other overfull hosts may yet make the last. Of the rest, it takes the smallest copy that
// frees enough, or else the largest.
fn relieve(edit fleet: List<Host>, at: Size) {
  claim only_stops(old fleet, fleet)
  claim every service: Service { spares(old fleet, fleet, service) }
  claim every name: Text { serving(fleet, name) <= serving(old fleet, name) }
  claim at < fleet.size and not is_over_memory(fleet[at])
  claim if all_fit(old fleet) { identical(fleet, old fleet) }

  if not fleet[at].is_overfull() { return }

  // Both count each service's running copies. The second is what it would have left if every other
  // host that's still overfull lost its copies.
  var running_now = running_counts(fleet, _ => true)
  var left_at_worst = running_counts(fleet, other => other == at or not fleet[other].is_overfull())
  while fleet[at].is_overfull() {
    excess = fleet[at].live_mb() - fleet[at].declared.memory_mb
    victim = fleet[at].replicas.find_min_by(
      replica => (
        not replica.is_live(),
        replica.state is :running and running_now.get(replica.service) == 1,
        replica.state is :running and left_at_worst.get(replica.service) == 1,
        replica.memory_mb < excess,
        (replica.memory_mb - excess).abs(),
      )
    ) else panic("an overfull host has a copy")
    lost = fleet[at].replicas[victim]
    if lost.state is :running {
      running_now[lost.service] -= 1
      left_at_worst[lost.service] -= 1
    }

    fleet[at].stop(victim)
  }
}

// Counts each service's running copies, on the hosts whose positions are included.
fn running_counts(fleet: [Host], is_included: fn(Size) -> Bool) -> Map<Text, Int> {
  var counts = Map<Text, Int>()
  for at, host in fleet {
    if host.contact is not :answering or not is_included(at) { continue }
    for replica in host.replicas {
      if replica.state is :running { counts.increment(replica.service) }
    }
  }

  counts
}

// An overfull host's later losses may have made room for its earlier ones. Each service with no
// running copy gets one back first, and then the one that had the fewest gets the room that's left.
// Here and below, `before` is the fleet with none of the plan's stops.
fn keep_needed(edit fleet: List<Host>, before: [Host], services: [Service]) {
  proved require has_distinct_names(services), is_sound_plan(before, fleet, services)
  claim is_sound_plan(before, fleet, services)
  claim every service in services { keeps_what_fits(before, fleet, service) }
  claim if all_fit(before) { identical(fleet, old fleet) }

  in_order = services.sorted_by(service => running(fleet, service.name))
  for service in in_order {
    invariant is_sound_plan(before, fleet, services)
    invariant if all_fit(before) { identical(fleet, old fleet) }

    if running(fleet, service.name) > 0 { break }
    if needless_stop(fleet, before, service, only_running: true) is some(spot) {
      keep(edit fleet, before, spot)
    }
  }

  for at, service in in_order {
    invariant every done in in_order[..at] { keeps_what_fits(before, fleet, done) }

    while needless_stop(fleet, before, service) is some(spot) {
      invariant is_sound_plan(before, fleet, services)
      invariant if all_fit(before) { identical(fleet, old fleet) }

      keep(edit fleet, before, spot)
    }
  }
}

fn keep(edit fleet: List<Host>, before: [Host], spot: Spot) {
  proved require only_stops(before, fleet), can_be_kept(fleet, before, spot)
  claim only_stops(before, fleet)
  claim every at, host in old fleet { is_over_memory(fleet[at]) == is_over_memory(host) }
  claim every service: Service {
    if spares(before, old fleet, service) { spares(before, fleet, service) }
  }

  claim every service: Service {
    if keeps_what_fits(before, old fleet, service) { keeps_what_fits(before, fleet, service) }
  }

  claim every name: Text {
    serving(fleet, name)
      == serving(old fleet, name) + Int(
        before[spot.host].replicas[spot.replica].state is :running
          and before[spot.host].replicas[spot.replica].service == name
      )
  }

  fleet[spot.host].keep(spot.replica, before[spot.host].replicas[spot.replica].state)
}

// Finds a copy that's to be stopped, though the service is short and its host has room for it. One
// that would only wait for its replacement comes last.
fn needless_stop(
  fleet: [Host],
  before: [Host],
  service: Service,
  only_running: Bool = false,
) -> Spot? {
  proved require only_stops(before, fleet), every host in fleet { has_no_start_to_send(host) }
  claim match result {
    some(spot) => can_be_kept(fleet, before, spot)
      and before[spot.host].replicas[spot.replica].service == service.name
      and (before[spot.host].replicas[spot.replica].state is :starting
        or serving(fleet, service.name) < service.copies)
    none => only_running or keeps_what_fits(before, fleet, service)
  }

  prove every host in fleet {
    counted_on(host, service, :running) == serving_on(host, service.name)
      and counted_on(host, service, :confirmed_and_can_stay)
        == if host.contact is :answering { host.supplies(service) } else { 0 }
  }

  lacks_running = running(fleet, service.name) < service.copies
  lacks_confirmed = not only_running and confirmed(fleet, service) < service.copies
  lacks_waiting = not only_running and running_or_waiting(fleet, service) < service.copies
  var waiting: Spot? = none
  for at, host in before {
    invariant if waiting is some(spot) { was_starting(fleet, before, spot, service) }
    invariant every i in 0..at {
      not is_over_memory(before[i])
        or (not lacks_running or none_lost_fit_on(before[i], fleet[i], service, :running))
          and (not lacks_confirmed or none_lost_fit_on(before[i], fleet[i], service, :starting))
    }

    if not host.is_overfull() { continue }

    room = host.declared.memory_mb - fleet[at].live_mb()
    for replica, was in host.replicas {
      invariant if waiting is some(spot) { was_starting(fleet, before, spot, service) }
      invariant every i in 0..replica {
        if fleet[at].replicas[i].state is :stop_sent
            and host.replicas[i].memory_mb <= room
            and is_of_use(host.replicas[i], host.declared, service) {
          if host.replicas[i].state is :running { not lacks_running } else { not lacks_confirmed }
        }
      }

      is_needed = match was.state {
        :running => lacks_running
        :starting if host.is_waiting(was, service) => lacks_waiting
        :starting => lacks_confirmed and may_stay(host, replica, service)
        :start_sent | :stop_sent | :stopping => false
      }

      if was.service == service.name
          and is_needed
          and was.memory_mb <= room
          and fleet[at].replicas[replica].state is :stop_sent {
        spot = Spot { host: at, replica }
        if not host.is_waiting(was, service) { return spot }
        waiting = waiting else spot
      }
    }
  }

  waiting
}
