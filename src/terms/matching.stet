// The terms in which the claims say that what's running matches the declaration, which is rule 3 of
// NOTES.md.
import ../declaration { Service }
import ../fleets { Fleet }
import ../hosts { Host }
import ./moves { crowded, under_way }

// The hosts that answer have the declared copies and no others, within their memory.
pub spec fn matches(fleet: [Host], services: [Service]) -> Bool {
  all_fit(fleet)
    and (every host in fleet { has_only_declared(host, services) })
    and every service in services { is_met(fleet, service) }
}

pub spec fn all_fit(fleet: [Host]) -> Bool {
  every host in fleet { fits(host) }
}

pub spec fn fits(host: Host) -> Bool {
  host.contact is not :answering
    or host.replicas.sum(replica => replica.memory_mb) <= host.declared.memory_mb
}

pub spec fn has_only_declared(host: Host, services: [Service]) -> Bool {
  host.contact is not :answering or every replica in host.replicas {
    any service in services { service.name == replica.service }
  }
}

// The hosts that answer have the right number of copies, and none has to move or be resized.
pub spec fn is_met(fleet: [Host], service: Service) -> Bool {
  fleet.sum(host => listed_on(host, service.name)) == service.copies
    and every host in fleet { can_keep(host, service) }
}

pub spec fn listed_on(host: Host, name: Str) -> Int {
  if host.contact is :answering {
    host.replicas.count(replica => replica.service == name)
  } else {
    0
  }
}

pub spec fn can_keep(host: Host, service: Service) -> Bool {
  host.contact is not :answering or every replica in host.replicas {
    if replica.service == service.name {
      replica.state is :running | :starting
        and replica.memory_mb == service.memory_mb
        and not host.declared.is_in_repair
    }
  }
}

// For a service that's met, the planner's ways of counting copies agree with `listed_on`.
pub proof fn counts_agree(host: Host, service: Service) {
  require can_keep(host, service)
  claim host.running(service.name) <= listed_on(host, service.name) <= host.supplies(service)
  claim if host.contact is :answering { host.supplies(service) == listed_on(host, service.name) }
}

// The hosts that answer have the declared copies, and no spread service is crowded.
pub spec fn needs_no_orders(fleet: [Host], services: [Service]) -> Bool {
  matches(fleet, services) and every service in services { not crowded(fleet, service) }
}

// The fleet needs no commands, no move is under way, all its copies have come up, and the latest
// declaration is in use.
pub spec fn is_at_rest(fleet: Fleet) -> Bool {
  needs_no_orders(fleet.hosts, fleet.services)
    and under_way(fleet.hosts) == 0
    and fleet.mistake is none
    and every host in fleet.hosts { all_run(host) }
}

pub spec fn all_run(host: Host) -> Bool {
  host.contact is not :answering or every replica in host.replicas { replica.state is :running }
}
