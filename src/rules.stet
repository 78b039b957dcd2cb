// The terms in which the claims state the rules of NOTES.md. The planner doesn't call any of them.
import ./declaration { Service }
import ./hosts { Host }

// The hosts that answer have the declared copies and no others, within their memory.
pub spec fn matches(fleet: [Host], services: [Service]) -> Bool {
  all_fit(fleet)
    and (every host in fleet { has_only_declared(host, services) })
    and every service in services { is_met(fleet, service) }
}

pub spec fn all_fit(fleet: [Host]) -> Bool {
  every host in fleet { fits(host) }
}

pub spec fn fits(host: Host) -> Bool {
  host.contact is not :answering
    or host.replicas.sum(replica => replica.memory_mb) <= host.declared.memory_mb
}

pub spec fn has_only_declared(host: Host, services: [Service]) -> Bool {
  host.contact is not :answering or every replica in host.replicas {
    any service in services { service.name == replica.service }
  }
}

// The hosts that answer have the right number of copies, and none has to move or be resized.
pub spec fn is_met(fleet: [Host], service: Service) -> Bool {
  fleet.sum(host => reported(host, service.name)) == service.copies
    and every host in fleet { can_keep(host, service) }
}

pub spec fn reported(host: Host, name: Str) -> Int {
  if host.contact is :answering {
    host.replicas.count(replica => replica.service == name)
  } else {
    0
  }
}

pub spec fn can_keep(host: Host, service: Service) -> Bool {
  host.contact is not :answering or every replica in host.replicas {
    if replica.service == service.name {
      replica.state is :running | :starting
        and replica.memory_mb == service.memory_mb
        and not host.declared.is_in_repair
    }
  }
}

// For a service that's met, the planner's ways of counting copies agree with `reported`.
pub proof fn counts_agree(host: Host, service: Service) {
  require can_keep(host, service)
  claim host.running(service.name) <= reported(host, service.name) <= host.supplies(service)
  claim if host.contact is :answering { host.supplies(service) == reported(host, service.name) }
}

// The copies that are confirmed to be running, and haven't been told to stop.
pub spec fn serving(fleet: [Host], name: Str) -> Int { fleet.sum(host => serving_on(host, name)) }

pub spec fn serving_on(host: Host, name: Str) -> Int {
  if host.contact is not :answering { return 0 }
  host.replicas.count(replica => replica.state is :running and replica.service == name)
}

// The copies that need no replacement. That includes pending ones, and those in a grace period.
pub spec fn placed(fleet: [Host], service: Service) -> Int {
  fleet.sum(host => placed_on(host, service))
}

pub spec fn placed_on(host: Host, service: Service) -> Int {
  if host.contact is :lost(_) or host.declared.is_in_repair { return 0 }
  host.replicas.count(replica => {
    replica.state is :start_sent | :starting | :running
      and replica.service == service.name
      and replica.memory_mb == service.memory_mb
  })
}

pub spec fn is_placed_if_possible(fleet: [Host], service: Service) -> Bool {
  placed(fleet, service) >= service.copies or every host in fleet { not host.can_take(service) }
}
