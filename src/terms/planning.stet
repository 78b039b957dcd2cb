// The terms in which the claims count copies, and say what each step of a plan may change.
import ../declaration { Service }
import ../hosts { Host }
import ../replicas { Replica }

// The copies that are confirmed to be running, and haven't been told to stop.
pub spec fn serving(fleet: [Host], name: Str) -> Int { fleet.sum(host => serving_on(host, name)) }

pub spec fn serving_on(host: Host, name: Str) -> Int {
  if host.contact is not :answering { return 0 }
  host.replicas.count(replica => replica.state is :running and replica.service == name)
}

// The copies that need no replacement. That includes pending ones, and those in a grace period.
pub spec fn placed(fleet: [Host], service: Service) -> Int {
  fleet.sum(host => placed_on(host, service))
}

pub spec fn placed_on(host: Host, service: Service) -> Int {
  if host.contact is :lost(_) or host.declared.is_in_repair { return 0 }
  host.replicas.count(replica => {
    replica.state is :start_sent | :starting | :running
      and replica.service == service.name
      and replica.memory_mb == service.memory_mb
  })
}

pub spec fn is_placed_if_possible(fleet: [Host], service: Service) -> Bool {
  placed(fleet, service) >= service.copies or every host in fleet { not host.can_take(service) }
}

// Copies were marked to be stopped, and that's all. A host that didn't answer is just as it was.
pub spec fn only_stops(before: [Host], after: [Host]) -> Bool {
  after.size == before.size and every at, host in before { only_stops_on(host, after[at]) }
}

pub spec fn only_stops_on(before: Host, after: Host) -> Bool {
  is_same_host(before, after)
    and after.moves == before.moves
    and after.replicas.size == before.replicas.size
    and every at, replica in before.replicas { is_kept_or_stopped(replica, after.replicas[at]) }
}

// The same, except that copies of declared services may also have been added, to be started.
pub spec fn only_orders(before: [Host], after: [Host], services: [Service]) -> Bool {
  after.size == before.size
    and every at, host in before { only_orders_on(host, after[at], services) }
}

pub spec fn only_orders_on(before: Host, after: Host, services: [Service]) -> Bool {
  is_same_host(before, after)
    and after.replicas.size >= before.replicas.size
    and every at, replica in after.replicas {
      if at < before.replicas.size {
        is_kept_or_stopped(before.replicas[at], replica)
      } else {
        is_new_copy(replica, services)
      }
    }
}

pub spec fn is_same_host(before: Host, after: Host) -> Bool {
  after.declared == before.declared
    and after.contact == before.contact
    and identical(after.attempts, before.attempts)
    and (before.contact is :answering or after.replicas == before.replicas)
}

pub spec fn is_kept_or_stopped(before: Replica, after: Replica) -> Bool {
  after == before
    or (before.state is :start_sent | :starting | :running
      and after == Replica { ..before, state: :stop_sent })
}

pub spec fn is_new_copy(replica: Replica, services: [Service]) -> Bool {
  replica.state is :start_sent and any service in services {
    service.name == replica.service and service.memory_mb == replica.memory_mb
  }
}

// Copies were added to be started, and those that were there are untouched.
pub spec fn only_starts(before: [Host], after: [Host], services: [Service]) -> Bool {
  after.size == before.size
    and every at, host in before { only_starts_on(host, after[at], services) }
}

pub spec fn only_starts_on(before: Host, after: Host, services: [Service]) -> Bool {
  is_same_host(before, after)
    and identical(after.setbacks, before.setbacks)
    and after.replicas.size >= before.replicas.size
    and every at, replica in after.replicas {
      if at < before.replicas.size {
        replica == before.replicas[at]
      } else {
        is_new_copy(replica, services)
      }
    }
}

// Copies that have been told to stop are left out, since stopping more wouldn't free their memory.
pub spec fn is_over_memory(host: Host) -> Bool {
  host.contact is :answering and host.declared.memory_mb < kept_mb(host)
}

pub spec fn kept_mb(host: Host) -> Int {
  host.replicas.sum(replica => {
    if replica.state is :stop_sent | :stopping { 0 } else { replica.memory_mb }
  })
}

pub spec fn keeps_only_declared(host: Host, services: [Service]) -> Bool {
  host.contact is not :answering or every replica in host.replicas {
    replica.state is :stop_sent | :stopping
      or any service in services { service.name == replica.service }
  }
}

// What a stop has put right, a later stop doesn't undo.
pub proof fn stops_only_free(before: Host, after: Host) {
  about only_stops_on(before, after)

  require only_stops_on(before, after)

  claim is_over_memory(before) or not is_over_memory(after)
}

// A report settles every start that was pending, so this holds of the fleet that a pass observes.
pub spec fn has_no_start_to_send(host: Host) -> Bool {
  host.contact is not :answering
    or every replica in host.replicas { replica.state is not :start_sent }
}

// The copies that are to be started in this pass.
pub spec fn starts_to_send(fleet: [Host], name: Str) -> Int {
  fleet.sum(host => starts_to_send_on(host, name))
}

pub spec fn starts_to_send_on(host: Host, name: Str) -> Int {
  if host.contact is not :answering { return 0 }
  host.replicas.count(replica => replica.state is :start_sent and replica.service == name)
}

// How many new copies a service can need. An overfull host may lose its copies, so they're left
// out.
pub spec fn shortfall(fleet: [Host], service: Service) -> Int {
  max(
    service.copies
      - fleet.sum(host => if is_over_memory(host) { 0 } else { placed_on(host, service) }),
    0,
  )
}

// A host with a start to send is within its memory, by the claim on `Host`.
pub proof fn starts_never_overfill(before: Host, after: Host, services: [Service]) {
  about only_starts_on(before, after, services)

  require only_starts_on(before, after, services)

  claim is_over_memory(before) or not is_over_memory(after)
}

pub spec fn is_unchanged(before: [Host], after: [Host], service: Service) -> Bool {
  placed(after, service) == placed(before, service)
    and starts_to_send(after, service.name) == starts_to_send(before, service.name)
}
