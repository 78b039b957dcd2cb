// Chooses where to start the copies that are missing.
import ./declaration { Service, has_distinct_names }
import ./failed_starts
import ./hosts { Host }
import ./terms/first_copies {
  gets_no_second_copy, had_its_chance, has_no_copy, has_no_room, has_no_smaller_start, is_fair_to,
  is_left_out, starts_leave_no_more_out, stays_fair,
}
import ./terms/matching { counts_agree, is_met, listed_on, matches }
import ./terms/moves { has_same_moves }
import ./terms/needed_copies { Tally, counted_on }
import ./terms/planning {
  has_no_start_to_send, is_placed_if_possible, is_unchanged, only_starts, placed, serving,
  starts_only_missing, starts_to_send,
}

// Makes the ids of new copies. Each pass has a random tag, so that ids don't repeat.
pub data Ids { tag: Text, count: Int = 0 }

pub fn Ids.next(edit self, service: Service) -> Text {
  @count += 1
  "{service.name}-{@tag}-{@count}"
}

pub fn supplied(fleet: [Host], service: Service) -> Int {
  claim result == placed(fleet, service)

  fleet.sum(host => host.supplies(service))
}

// Each service gets all its copies in its turn, unless that would leave another with none.
pub fn start_missing(edit fleet: List<Host>, services: [Service], edit ids: Ids) {
  proved require has_distinct_names(services), every host in fleet { has_no_start_to_send(host) }
  claim only_starts(old fleet, fleet, services)
  claim has_same_moves(old fleet, fleet)
  claim every service in services { starts_only_missing(old fleet, fleet, service) }
  claim every service: Service {
    every tally: Tally {
      every at, host in fleet {
        counted_on(host, service, tally) == counted_on((old fleet)[at], service, tally)
      }
    }
  }

  claim if matches(old fleet, services) { identical(fleet, old fleet) }
  claim every service in services { is_placed_if_possible(fleet, service) }
  claim every service in services { is_fair_to(fleet, service, services) }
  claim every name: Text { serving(fleet, name) == serving(old fleet, name) }

  prove every service in services { not (is_met(fleet, service) and is_left_out(fleet, service)) }

  before = copy fleet
  start_in_turn(edit fleet, before, services, edit ids)
  if services.any(service => not has_a_copy(fleet, service) and is_owed_a_copy(before, service)) {
    fleet = before
    start_first_copies(edit fleet, before, services, edit ids)
    spec firsts = fleet
    start_in_turn(edit fleet, before, services, edit ids)
    prove every service in services { is_fair_to(fleet, service, services) } by {
      stays_fair(firsts, fleet, services, service)
    }
  } else {
    prove every service in services { not is_left_out(fleet, service) } by {
      starts_leave_no_more_out(before, fleet, services, service)
    }
  }
}

// The service has no copy, and a host where it doesn't keep failing has room for one.
fn is_owed_a_copy(fleet: [Host], service: Service) -> Bool {
  claim if every host in fleet { has_no_start_to_send(host) } {
    result == is_left_out(fleet, service)
  }

  service.copies > 0
    and not has_a_copy(fleet, service)
    and fleet.any(
      host => host.obstacle(service) is none and not failed_starts.keeps_failing(host, service)
    )
}

// Here and below, `before` is the fleet with none of the pass's starts. Judging by that keeps a
// service's place from depending on which hosts the others have filled.
fn start_first_copies(edit fleet: List<Host>, before: [Host], services: [Service], edit ids: Ids) {
  proved require has_distinct_names(services), identical(fleet[..], before)
  proved require every host in fleet { has_no_start_to_send(host) }
  claim only_starts(old fleet, fleet, services)
  claim has_same_moves(old fleet, fleet)
  claim every service in services { starts_only_missing(old fleet, fleet, service) }
  claim every service in services { gets_no_second_copy(fleet, service) }
  claim every service in services { had_its_chance(fleet, service) }
  claim every name: Text { serving(fleet, name) == serving(old fleet, name) }
  claim every other: Service {
    every tally: Tally {
      every at, host in fleet {
        counted_on(host, other, tally) == counted_on((old fleet)[at], other, tally)
      }
    }
  }

  // So a service that's left unchanged gets no second copy.
  prove every name: Text { starts_to_send(fleet, name) == 0 }

  in_order = services.sorted_by(service => -service.memory_mb)
  for at, service in in_order {
    invariant only_starts(old fleet, fleet, services)
    invariant every name: Text { serving(fleet, name) == serving(old fleet, name) }
    invariant every i in 0..at { had_its_chance(fleet, in_order[i]) }
    invariant every i in at..in_order.size { is_unchanged(old fleet, fleet, in_order[i]) }
    invariant every i in at..in_order.size { has_no_smaller_start(fleet, in_order[i]) }
    invariant every other: Service {
      if had_its_chance(old fleet, other) { had_its_chance(fleet, other) }
    }

    if is_owed_a_copy(before, service) { start_one(edit fleet, service, edit ids) }
  }
}

fn start_one(edit fleet: List<Host>, service: Service, edit ids: Ids) {
  claim only_starts(old fleet, fleet, [service])
  claim has_same_moves(old fleet, fleet)
  claim every name: Text { serving(fleet, name) == serving(old fleet, name) }
  claim every other: Service {
    every tally: Tally {
      every at, host in fleet {
        counted_on(host, other, tally) == counted_on((old fleet)[at], other, tally)
      }
    }
  }

  claim every other: Service {
    other.name == service.name or is_unchanged(old fleet, fleet, other)
  }

  claim is_unchanged(old fleet, fleet, service)
    or (placed(fleet, service) == placed(old fleet, service) + 1
      and starts_to_send(fleet, service.name) == starts_to_send(old fleet, service.name) + 1)

  claim if has_no_smaller_start(old fleet, service) { had_its_chance(fleet, service) }
  claim every other: Service {
    if had_its_chance(old fleet, other) { had_its_chance(fleet, other) }
  }

  at = best_host(fleet, service) else return
  fleet[at].start(service, ids.next(service))
  prove every other: Service {
    if had_its_chance(old fleet, other) { had_its_chance(fleet, other) }
  } by {
    starts_leave_no_more_out(old fleet, fleet, [service], other)
  }
}

// A service that keeps failing chooses last, or it would take the same room in every pass. Of the
// rest, one that has no copy at all chooses first, and then the largest, since small copies fit in
// the gaps that large ones leave.
fn start_in_turn(edit fleet: List<Host>, before: [Host], services: [Service], edit ids: Ids) {
  proved require has_distinct_names(services)
  claim only_starts(old fleet, fleet, services)
  claim has_same_moves(old fleet, fleet)
  claim every service in services { starts_only_missing(old fleet, fleet, service) }
  claim every service: Service {
    every tally: Tally {
      every at, host in fleet {
        counted_on(host, service, tally) == counted_on((old fleet)[at], service, tally)
      }
    }
  }

  claim if matches(old fleet, services) { identical(fleet, old fleet) }
  claim every service in services { is_placed_if_possible(fleet, service) }
  claim every name: Text { serving(fleet, name) == serving(old fleet, name) }
  claim every service in services {
    if has_no_room(old fleet, service) { is_unchanged(old fleet, fleet, service) }
  }

  in_order = services.sorted_by(
    service => (
      failed_starts.service_place(before, service),
      has_a_copy(fleet, service),
      -service.memory_mb,
    )
  )
  prove has_distinct_names(in_order)
  for at, service in in_order {
    invariant every i in 0..at { starts_only_missing(old fleet, fleet, in_order[i]) }
    invariant every i in at..in_order.size { is_unchanged(old fleet, fleet, in_order[i]) }
    invariant every done in in_order[..at] { is_placed_if_possible(fleet, done) }
    invariant every other: Service {
      if has_no_room(old fleet, other) { has_no_room(fleet, other) }
    }

    start_copies(edit fleet, service, edit ids)
  }
}

// One that's due to be replaced counts, as long as it's running.
fn has_a_copy(fleet: [Host], service: Service) -> Bool {
  claim result == not has_no_copy(fleet, service)

  fleet.any(host => host.supplies(service) > 0 or host.running(service.name) > 0)
}

fn start_copies(edit fleet: List<Host>, service: Service, edit ids: Ids) {
  claim only_starts(old fleet, fleet, [service])
  claim has_same_moves(old fleet, fleet)

  claim every other: Service {
    every tally: Tally {
      every at, host in fleet {
        counted_on(host, other, tally) == counted_on((old fleet)[at], other, tally)
      }
    }
  }

  // It starts no more than are missing, and stops short only if no host can take one.
  claim starts_only_missing(old fleet, fleet, service)
  claim every other: Service {
    other.name == service.name or is_unchanged(old fleet, fleet, other)
  }

  claim is_placed_if_possible(fleet, service)
  claim every other: Service {
    if is_placed_if_possible(old fleet, other) { is_placed_if_possible(fleet, other) }
  }

  claim every name: Text { serving(fleet, name) == serving(old fleet, name) }
  claim if is_met(old fleet, service) { identical(fleet, old fleet) }
  claim if has_no_room(old fleet, service) { identical(fleet, old fleet) }
  claim every other: Service {
    if has_no_room(old fleet, other) { has_no_room(fleet, other) }
  }

  prove if is_met(fleet, service) {
    fleet.sum(host => host.supplies(service)) >= service.copies
  } by {
    prove every host in fleet { host.supplies(service) >= listed_on(host, service.name) } by {
      counts_agree(host, service)
    }
  }

  while supplied(fleet, service) < service.copies {
    invariant starts_only_missing(old fleet, fleet, service)
    invariant every other: Service {
      other.name == service.name or is_unchanged(old fleet, fleet, other)
    }

    invariant every other: Service {
      if is_placed_if_possible(old fleet, other) { is_placed_if_possible(fleet, other) }
    }

    invariant every name: Text { serving(fleet, name) == serving(old fleet, name) }
    invariant if is_met(old fleet, service) { identical(fleet, old fleet) }
    invariant if has_no_room(old fleet, service) { identical(fleet, old fleet) }
    invariant every other: Service {
      if has_no_room(old fleet, other) { has_no_room(fleet, other) }
    }

    at = best_host(fleet, service) else return
    fleet[at].start(service, ids.next(service))
  }
}

// Prefers the host with the fewest copies of this service, and then the one with the most room.
// One where the service keeps failing to start goes to the back of the queue.
pub fn best_host(fleet: [Host], service: Service) -> Size? {
  claim match result {
    some(at) => at < fleet.size and fleet[at].can_take(service)
    none => every host in fleet { not host.can_take(service) }
  }

  at = try fleet.find_min_by(
    host => (
      host.obstacle(service) is not none,
      failed_starts.host_place(host, service),
      host.supplies(service),
      -host.free_mb(),
    )
  )
  if fleet[at].obstacle(service) is none { at } else { none }
}
