// Chooses where to start the copies that are missing.
part proofs/placing

import ./declaration { Service, has_distinct_names }
import ./failed_starts
import ./hosts { Host }
import ./terms/first_copies {
  gets_no_second_copy, had_its_chance, has_no_copy, has_no_room, has_no_smaller_start, is_fair_to,
  is_left_out, starts_leave_no_more_out, stays_fair,
}
import ./terms/matching { counts_agree, is_met, listed_on, matches }
import ./terms/placements {
  gains_one_copy, only_places, places_just, reopens_nothing, starts_only_missing,
}
import ./terms/planning {
  has_no_start_to_send, is_placed_if_possible, is_unchanged, only_starts, placed, placed_on,
  starts_to_send,
}

// Makes the ids of new copies. Each pass has a random tag, so that ids don't repeat.
pub data Ids { tag: Text, count: Int = 0 }

pub fn Ids.next(edit self, service: Service) -> Text {
  @count += 1
  "{service.name}-{@tag}-{@count}"
}

pub fn supplied(fleet: [Host], service: Service) -> Int {
  claim result == placed(fleet, service)

  fleet.sum(host => host.supplies(service))
}

// Each service gets all its copies in its turn, unless that would leave another with none.
pub fn start_missing(edit fleet: List<Host>, services: [Service], edit ids: Ids) {
  proved require has_distinct_names(services), every host in fleet { has_no_start_to_send(host) }
  claim only_places(old fleet, fleet, services)
  claim every service in services { starts_only_missing(old fleet, fleet, service) }
  claim if matches(old fleet, services) { identical(fleet, old fleet) }
  claim every service in services { is_placed_if_possible(fleet, service) }
  claim every service in services { is_fair_to(fleet, service, services) }

  prove every service in services { not (is_met(fleet, service) and is_left_out(fleet, service)) }

  before = copy fleet
  start_in_turn(edit fleet, before, services, edit ids)
  if services.any(service => not has_a_copy(fleet, service) and is_owed_a_copy(before, service)) {
    fleet = before
    start_first_copies(edit fleet, before, services, edit ids)
    spec firsts = fleet
    start_in_turn(edit fleet, before, services, edit ids)
    prove every service in services { is_fair_to(fleet, service, services) } by {
      stays_fair(firsts, fleet, services, service)
    }
  } else {
    prove every service in services { not is_left_out(fleet, service) } by {
      starts_leave_no_more_out(before, fleet, services, service)
    }
  }
}

// One that's due to be replaced counts, as long as it's running.
fn has_a_copy(fleet: [Host], service: Service) -> Bool {
  claim result == not has_no_copy(fleet, service)

  fleet.any(host => host.supplies(service) > 0 or host.running(service.name) > 0)
}

// The service has no copy, and a host where it doesn't keep failing has room for one.
fn is_owed_a_copy(fleet: [Host], service: Service) -> Bool {
  claim if every host in fleet { has_no_start_to_send(host) } {
    result == is_left_out(fleet, service)
  }

  service.copies > 0
    and not has_a_copy(fleet, service)
    and fleet.any(
      host => host.obstacle(service) is none and not failed_starts.keeps_failing(host, service)
    )
}

// Here and below, `before` is the fleet with none of the pass's starts. Judging by that keeps a
// service's place from depending on which hosts the others have filled.
fn start_first_copies(edit fleet: List<Host>, before: [Host], services: [Service], edit ids: Ids) {
  proved require has_distinct_names(services), identical(fleet[..], before)
  proved require every host in fleet { has_no_start_to_send(host) }
  claim only_places(old fleet, fleet, services)
  claim every service in services { starts_only_missing(old fleet, fleet, service) }
  claim every service in services { gets_no_second_copy(fleet, service) }
  claim every service in services { had_its_chance(fleet, service) }

  // So a service that's left unchanged gets no second copy.
  prove every name: Text { starts_to_send(fleet, name) == 0 }

  in_order = services.sorted_by(service => -service.memory_mb)
  for at, service in in_order {
    invariant only_places(old fleet, fleet, services) and reopens_nothing(old fleet, fleet)
    invariant every i in 0..at { had_its_chance(fleet, in_order[i]) }
    invariant every i in at..in_order.size { is_unchanged(old fleet, fleet, in_order[i]) }
    invariant every i in at..in_order.size { has_no_smaller_start(fleet, in_order[i]) }

    if is_owed_a_copy(before, service) { _ = start_one(edit fleet, service, edit ids) }
  }
}

// A service that keeps failing chooses last, or it would take the same room in every pass. Of the
// rest, one that has no copy at all chooses first, and then the largest, since small copies fit in
// the gaps that large ones leave.
fn start_in_turn(edit fleet: List<Host>, before: [Host], services: [Service], edit ids: Ids) {
  proved require has_distinct_names(services)
  claim only_places(old fleet, fleet, services)
  claim every service in services { starts_only_missing(old fleet, fleet, service) }
  claim if matches(old fleet, services) { identical(fleet, old fleet) }
  claim every service in services { is_placed_if_possible(fleet, service) }
  claim every service in services {
    if has_no_room(old fleet, service) { is_unchanged(old fleet, fleet, service) }
  }

  in_order = services.sorted_by(
    service => (
      failed_starts.service_place(before, service),
      has_a_copy(fleet, service),
      -service.memory_mb,
    )
  )
  prove has_distinct_names(in_order)
  for at, service in in_order {
    invariant every i in 0..at { starts_only_missing(old fleet, fleet, in_order[i]) }
    invariant every i in at..in_order.size { is_unchanged(old fleet, fleet, in_order[i]) }
    invariant every done in in_order[..at] { is_placed_if_possible(fleet, done) }
    invariant only_places(old fleet, fleet, services) and reopens_nothing(old fleet, fleet)

    start_copies(edit fleet, service, edit ids)
  }
}

// It starts no more than are missing, and stops short only if no host can take one.
fn start_copies(edit fleet: List<Host>, service: Service, edit ids: Ids) {
  claim places_just(old fleet, fleet, service) and reopens_nothing(old fleet, fleet)
  claim starts_only_missing(old fleet, fleet, service) and is_placed_if_possible(fleet, service)
  claim if is_met(old fleet, service) or has_no_room(old fleet, service) {
    identical(fleet, old fleet)
  }

  proof met_is_placed(fleet, service)
  while supplied(fleet, service) < service.copies {
    if not start_one(edit fleet, service, edit ids) { return }
  }
}

// Returns false if no host can take a copy.
fn start_one(edit fleet: List<Host>, service: Service, edit ids: Ids) -> Bool {
  claim places_just(old fleet, fleet, service) and reopens_nothing(old fleet, fleet)
  claim result == not has_no_room(old fleet, service)
  claim if result { gains_one_copy(old fleet, fleet, service) } else { identical(fleet, old fleet) }
  claim if has_no_smaller_start(old fleet, service) { had_its_chance(fleet, service) }

  at = best_host(fleet, service) else return false
  fleet[at].start(service, ids.next(service))
  proof starts_reopen_nothing(old fleet, fleet, [service])
  true
}

// Prefers the host with the fewest copies of this service, and then the one with the most room.
// One where the service keeps failing to start goes to the back of the queue.
pub fn best_host(fleet: [Host], service: Service) -> Size? {
  claim match result {
    some(at) => at < fleet.size and fleet[at].can_take(service)
    none => every host in fleet { not host.can_take(service) }
  }

  at = try fleet.find_min_by(
    host => (
      host.obstacle(service) is not none,
      failed_starts.host_place(host, service),
      host.supplies(service),
      -host.free_mb(),
    )
  )
  if fleet[at].obstacle(service) is none { at } else { none }
}
