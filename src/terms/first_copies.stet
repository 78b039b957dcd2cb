// The terms in which the claims say that first copies come first, which is rule 7 of NOTES.md.
// They're about a fleet as a plan leaves it, with its starts still to be sent.
import ../declaration { Service }
import ../hosts { Host }
import ./planning {
  only_starts, only_starts_on, placed, placed_on, serving, serving_on, starts_to_send,
}

// If the service is left with no copy though a host was open to it, then it lost that room to
// services that are at least as large, and each of those got only its first copy.
pub spec fn is_fair_to(fleet: [Host], service: Service, services: [Service]) -> Bool {
  not is_left_out(fleet, service)
    or (has_no_room_before_smaller(fleet, service) and every other in services {
      other.memory_mb < service.memory_mb or gets_no_second_copy(fleet, other)
    })
}

pub spec fn is_left_out(fleet: [Host], service: Service) -> Bool {
  service.copies > 0
    and has_no_copy(fleet, service)
    and any host in fleet { was_open_to(host, service) }
}

pub spec fn has_no_copy(fleet: [Host], service: Service) -> Bool {
  placed(fleet, service) == 0 and serving(fleet, service.name) == 0
}

// It had room before the plan's starts, and the service hasn't failed there in three passes.
pub spec fn was_open_to(host: Host, service: Service) -> Bool {
  taken_mb =
    host.replicas.sum(replica => if replica.state is :start_sent { 0 } else { replica.memory_mb })
  fits_beside(host, service, taken_mb) and (host.setbacks.get(service.name)?.passes else 0) < 3
}

// No host could take a copy, even if the plan started no smaller ones.
pub spec fn has_no_room_before_smaller(fleet: [Host], service: Service) -> Bool {
  every host in fleet {
    not fits_beside(host, service, mb_before_smaller(host, service))
  }
}

pub spec fn mb_before_smaller(host: Host, service: Service) -> Int {
  host.replicas.sum(replica => {
    is_smaller_start = replica.state is :start_sent and replica.memory_mb < service.memory_mb
    if is_smaller_start { 0 } else { replica.memory_mb }
  })
}

pub spec fn fits_beside(host: Host, service: Service, taken_mb: Int) -> Bool {
  host.contact is :answering
    and not host.declared.is_in_repair
    and taken_mb + service.memory_mb <= host.declared.memory_mb
}

// Any copy that's started is the only one that the service has.
pub spec fn gets_no_second_copy(fleet: [Host], service: Service) -> Bool {
  starts_to_send(fleet, service.name) == 0
    or (placed(fleet, service) == 1 and serving(fleet, service.name) == 0)
}

// ## Steps on the way

pub spec fn has_no_room(fleet: [Host], service: Service) -> Bool {
  every host in fleet { not host.can_take(service) }
}

pub spec fn has_no_smaller_start(fleet: [Host], service: Service) -> Bool {
  every host in fleet {
    host.contact is not :answering or every replica in host.replicas {
      replica.state is not :start_sent or replica.memory_mb >= service.memory_mb
    }
  }
}

pub spec fn had_its_chance(fleet: [Host], service: Service) -> Bool {
  not is_left_out(fleet, service) or has_no_room_before_smaller(fleet, service)
}

proof fn starts_only_add(before: Host, after: Host, services: [Service], service: Service) {
  require only_starts_on(before, after, services)
  claim was_open_to(after, service) == was_open_to(before, service)
  claim mb_before_smaller(after, service) >= mb_before_smaller(before, service)
  claim placed_on(after, service) >= placed_on(before, service)
  claim serving_on(after, service.name) >= serving_on(before, service.name)

  prove after.replicas == before.replicas + after.replicas[before.replicas.size..]
}

pub proof fn starts_leave_no_more_out(
  before: [Host],
  after: [Host],
  services: [Service],
  service: Service,
) {
  require only_starts(before, after, services)
  claim if is_left_out(after, service) { is_left_out(before, service) }
  claim if had_its_chance(before, service) { had_its_chance(after, service) }

  prove every at, host in before {
    was_open_to(after[at], service) == was_open_to(host, service)
      and mb_before_smaller(after[at], service) >= mb_before_smaller(host, service)
      and placed_on(after[at], service) >= placed_on(host, service)
      and serving_on(after[at], service.name) >= serving_on(host, service.name)
  } by {
    starts_only_add(host, after[at], services, service)
  }
}

// If the first copies leave no room for a service, they leave none for a larger one either.
pub proof fn stays_fair(firsts: [Host], after: [Host], services: [Service], service: Service) {
  require only_starts(firsts, after, services), had_its_chance(firsts, service)
  require every other in services {
    if is_left_out(firsts, service)
        and other.memory_mb >= service.memory_mb
        and has_no_room(firsts, other) {
      gets_no_second_copy(after, other)
    }
  }

  claim is_fair_to(after, service, services)

  starts_leave_no_more_out(firsts, after, services, service)
  prove every host in firsts {
    mb_before_smaller(host, service) <= host.replicas.sum(replica => replica.memory_mb)
  }
}
