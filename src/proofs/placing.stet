// Why a start does no harm to what placing has already settled.
part of placing

proof fn met_is_placed(fleet: [Host], service: Service) {
  claim if is_met(fleet, service) { placed(fleet, service) >= service.copies }

  if not is_met(fleet, service) { return }

  // Every copy that's listed can stay, so each is placed.
  prove every host in fleet { placed_on(host, service) >= listed_on(host, service.name) } by {
    counts_agree(host, service)
  }
}

proof fn starts_reopen_nothing(before: [Host], after: [Host], services: [Service]) {
  require only_starts(before, after, services)
  claim reopens_nothing(before, after)

  prove every service: Service {
    if had_its_chance(before, service) { had_its_chance(after, service) }
  } by {
    starts_leave_no_more_out(before, after, services, service)
  }

  prove every service: Service {
    every at, host in before {
      placed_on(after[at], service) >= placed_on(host, service)
        and (host.can_take(service) or not after[at].can_take(service))
    }
  } by {
    prove after[at].replicas == host.replicas + after[at].replicas[host.replicas.size..]
  }
}
