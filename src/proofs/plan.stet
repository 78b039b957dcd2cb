// Why each step of a plan undoes nothing that holds before it.
part of plan

proof fn turns_need_no_orders(before: [Host], after: [Host], services: [Service]) {
  require differ_only_in_setbacks(before, after)
  claim if needs_no_orders(before, services) { needs_no_orders(after, services) }

  prove every service in services {
    if crowded(after, service) { crowded(before, service) }
  }
}

proof fn moves_keep_placed(started: [Host], after: [Host], services: [Service], service: Service) {
  require only_starts(started, after, services), moves_once_or_not(started, after, service)
  require is_placed_if_possible(started, service)
  claim is_placed_if_possible(after, service)

  prove every at, host in started {
    if after[at].can_take(service) { host.can_take(service) }
  } by {
    prove after[at].replicas == host.replicas + after[at].replicas[host.replicas.size..]
  }
}

// If a service is left out, there's no room to move one that's at least as large.
proof fn moves_keep_fair(started: [Host], after: [Host], services: [Service], service: Service) {
  require only_starts(started, after, services), is_fair_to(started, service, services)
  require every other in services { moves_once_or_not(started, after, other) }
  require every name: Text { serving(after, name) == serving(started, name) }
  claim is_fair_to(after, service, services)

  stays_fair(started, after, services, service)
}

proof fn moves_keep_needed(
  before: [Host],
  started: [Host],
  after: [Host],
  service: Service,
  tally: Tally,
) {
  require keeps_needed(before, started, service, tally), counts_stay(started, after)
  claim keeps_needed(before, after, service, tally)
}

proof fn starts_add_up(first: [Host], second: [Host], third: [Host], services: [Service]) {
  require only_starts(first, second, services), only_starts(second, third, services)
  claim only_starts(first, third, services)
}

proof fn same_moves_count_alike(before: [Host], after: [Host]) {
  require has_same_moves(before, after)
  claim under_way(after) == under_way(before)
  claim every name: Text { moves_of(after, name) == moves_of(before, name) }
}
