// Finds the copies that have taken too long to start, and stops them.
import ./declaration { Service }
import ./hosts { Host, Replica }

// The ids of the reported copies that are past their limits. `known` is the host as the last pass
// left it, and `at` is when its report came in.
pub fn overdue(known: Host, reported: [Replica], services: [Service], at: Moment) -> Set<Text> {
  var ids = Set<Text>()
  for replica in reported {
    if replica.state is not :starting { continue }
    attempt = known.attempts.get(replica.id) else continue
    is_late = services.any(service => {
      service.name == replica.service
        and service.start_limit_seconds is some(limit)
        and at - attempt.since >= limit
    })

    if is_late { _ = ids.add(replica.id) }
  }

  ids
}

pub fn stop_overdue(edit host: Host) {
  if host.contact is not :answering { return }
  for at in 0..host.replicas.size {
    replica = host.replicas[at]
    if replica.state is :starting and host.overdue.has(replica.id) { host.stop(at) }
  }
}
