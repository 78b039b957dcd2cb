// Chooses the copies that an overfull host loses, and takes back the stops that it can do without.
part of stopping

// Stops copies until the rest fit. It spares a service's last running copy if it can, and next one
// that other overfull hosts may yet make the last. Of the rest, it takes the smallest copy that
// frees enough, or else the largest.
fn relieve(edit fleet: List<Host>, at: Size) {
  claim only_stops(old fleet, fleet)
  claim every service: Service { spares(old fleet, fleet, service) }
  claim every name: Text { serving(fleet, name) <= serving(old fleet, name) }
  claim at < fleet.size and not is_over_memory(fleet[at])
  claim if all_fit(old fleet) { identical(fleet, old fleet) }

  if not fleet[at].is_overfull() { return }

  // Both count each service's running copies. The second is what it would have left if every other
  // host that's still overfull lost its copies.
  var running_now = running_counts(fleet, _ => true)
  var left_at_worst = running_counts(fleet, other => other == at or not fleet[other].is_overfull())
  while fleet[at].is_overfull() {
    excess = fleet[at].live_mb() - fleet[at].declared.memory_mb
    victim = fleet[at].replicas.find_min_by(
      replica => (
        not replica.is_live(),
        replica.state is :running and running_now.get(replica.service) == 1,
        replica.state is :running and left_at_worst.get(replica.service) == 1,
        replica.memory_mb < excess,
        (replica.memory_mb - excess).abs(),
      )
    ) else panic("an overfull host has a copy")
    lost = fleet[at].replicas[victim]
    if lost.state is :running {
      running_now[lost.service] -= 1
      left_at_worst[lost.service] -= 1
    }

    fleet[at].stop(victim)
  }
}

// Counts each service's running copies, on the hosts whose positions are included.
fn running_counts(fleet: [Host], is_included: fn(Size) -> Bool) -> Map<Text, Int> {
  var counts = Map<Text, Int>()
  for at, host in fleet {
    if host.contact is not :answering or not is_included(at) { continue }
    for replica in host.replicas {
      if replica.state is :running { counts.increment(replica.service) }
    }
  }

  counts
}

// An overfull host's later losses may have made room for its earlier ones. Each service with no
// running copy gets one back first, and then the one that had the fewest gets the room that's left.
// Here and below, `before` is the fleet with none of the plan's stops.
fn keep_needed(edit fleet: List<Host>, before: [Host], services: [Service]) {
  proved require has_distinct_names(services), is_sound_plan(before, fleet, services)
  claim is_sound_plan(before, fleet, services)
  claim every service in services { keeps_what_fits(before, fleet, service) }
  claim if all_fit(before) { identical(fleet, old fleet) }

  if not before.any(host => host.is_overfull()) { return }

  in_order = services.sorted_by(service => standings.running(fleet, service.name))
  for service in in_order {
    invariant is_sound_plan(before, fleet, services)

    if standings.running(fleet, service.name) > 0 { break }
    if needless_stop(fleet, before, service, [:running]) is some(spot) {
      keep(edit fleet, before, spot)
    }
  }

  for at, service in in_order {
    invariant is_sound_plan(before, fleet, services)
    invariant every done in in_order[..at] { keeps_what_fits(before, fleet, done) }

    while needless_stop(fleet, before, service, [:running, :coming_up]) is some(spot) {
      invariant is_sound_plan(before, fleet, services)

      keep(edit fleet, before, spot)
    }

    // A holdover isn't up and is due to be replaced, so it gets only the room that's left.
    while needless_stop(fleet, before, service, [:holdover]) is some(spot) {
      invariant is_sound_plan(before, fleet, services) and keeps_what_fits(before, fleet, service)

      keep(edit fleet, before, spot)
    }
  }
}

fn keep(edit fleet: List<Host>, before: [Host], spot: Spot) {
  proved require only_stops(before, fleet), can_be_kept(fleet, before, spot)
  claim only_stops(before, fleet)
  claim every at, host in old fleet { is_over_memory(fleet[at]) == is_over_memory(host) }
  claim every service: Service {
    if spares(before, old fleet, service) { spares(before, fleet, service) }
  }

  claim every service: Service {
    if keeps_what_fits(before, old fleet, service) { keeps_what_fits(before, fleet, service) }
  }

  claim every name: Text {
    serving(fleet, name)
      == serving(old fleet, name) + Int(
        before[spot.host].replicas[spot.replica].state is :running
          and before[spot.host].replicas[spot.replica].service == name
      )
  }

  fleet[spot.host].keep(spot.replica, before[spot.host].replicas[spot.replica].state)
}

// Finds a copy with one of these standings that's to be stopped, though the service has too few
// like it and its host has room for it.
fn needless_stop(fleet: [Host], before: [Host], service: Service, among: [Standing]) -> Spot? {
  proved require only_stops(before, fleet), every host in fleet { has_no_start_to_send(host) }
  claim match result {
    some(spot) => can_be_kept(fleet, before, spot)
      and before[spot.host].replicas[spot.replica].service == service.name
      and (before[spot.host].replicas[spot.replica].state is :starting
        or serving(fleet, service.name) < service.copies)
    none =>
      not (among.has(:running) and among.has(:coming_up)) or keeps_what_fits(before, fleet, service)
  }

  prove every host in fleet {
    counted_on(host, service, :running) == serving_on(host, service.name)
      and counted_on(host, service, :confirmed_and_can_stay)
        == if host.contact is :answering { host.supplies(service) } else { 0 }
  }

  needed = among.filter(standing => standings.has_too_few(fleet, service, standing))
  if needed.is_empty() { return none }

  for at, host in before {
    invariant every i in 0..at {
      not is_over_memory(before[i]) or loses_none_that_fit(before[i], fleet[i], service, needed)
    }

    if not host.is_overfull() { continue }

    room = host.declared.memory_mb - fleet[at].live_mb()
    for replica, was in host.replicas {
      if standings.is_among(host, was, service, needed)
          and was.memory_mb <= room
          and fleet[at].replicas[replica].state is :stop_sent {
        return Spot { host: at, replica }
      }
    }
  }

  none
}
