// Why comparing two totals is enough to show that a fleet has no stray copy.
part of status

import ../terms/matching

spec fn held_on(host: Host) -> Int {
  if host.contact is :answering { host.replicas.size } else { 0 }
}

spec fn is_settled(host: Host, replica: Replica, service: Service) -> Bool {
  not host.declared.is_in_repair and replica.state is :running and replica.is_current(service)
}

spec fn all_settled(host: Host, services: [Service]) -> Bool {
  host.contact is not :answering or every replica in host.replicas {
    any service in services { is_settled(host, replica, service) }
  }
}

proof fn host_total(host: Host, services: [Service]) {
  require has_distinct_names(services)
  claim services.sum(service => host.settled(service)) <= held_on(host)
  claim (services.sum(service => host.settled(service)) == held_on(host))
    == all_settled(host, services)

  if host.contact is not :answering { return }

  sum_by_rows_or_columns(
    host.replicas,
    services,
    (replica, service) => Int(is_settled(host, replica, service)),
    replica => Int(any service in services { is_settled(host, replica, service) }),
    service => host.settled(service),
  )
}

proof fn fleet_total(fleet: [Host], services: [Service]) {
  require has_distinct_names(services)
  claim (services.sum(service => fleet.sum(host => host.settled(service)))
      == fleet.sum(host => held_on(host)))
    == every host in fleet { all_settled(host, services) }

  sum_by_rows_or_columns(
    fleet,
    services,
    (host, service) => host.settled(service),
    host => services.sum(service => host.settled(service)),
    service => fleet.sum(host => host.settled(service)),
  )
  prove every host in fleet {
    services.sum(service => host.settled(service)) <= held_on(host)
      and (services.sum(service => host.settled(service)) == held_on(host))
        == all_settled(host, services)
  } by {
    host_total(host, services)
  }
}

proof fn totals_tell(fleet: [Host], services: [Service]) {
  claim if has_distinct_names(services) {
    ((every service in services { fleet.sum(host => host.settled(service)) == service.copies })
        and fleet.sum(host => held_on(host)) == services.sum(service => service.copies)
        and every host in fleet { not is_over_memory(host) })
      == (matches(fleet, services) and every host in fleet { all_run(host) })
  }

  if not has_distinct_names(services) { return }
  fleet_total(fleet, services)
  prove every host in fleet {
    all_settled(host, services)
        == (all_run(host)
          and has_only_declared(host, services)
          and every service in services { can_keep(host, service) })
      and (not all_run(host) or is_over_memory(host) == not fits(host))
      and (not all_settled(host, services)
        or every service in services { host.settled(service) == listed_on(host, service.name) })
  }

  prove if every host in fleet { all_settled(host, services) } {
    every service in services {
      fleet.sum(host => host.settled(service)) == fleet.sum(host => listed_on(host, service.name))
    }
  }
}
