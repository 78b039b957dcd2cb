// Finds the copies that have taken too long to start, and stops them.
import ./declaration { Service }
import ./hosts { Host, gives_up_overdue }
import ./replicas { Listed }
import ./terms/planning { serving_on }
import ./terms/start_limits { finds_overdue }

// The ids of the reported copies that are past their limits. `known` is the host as the last pass
// left it, and `at` is when its report came in.
pub fn overdue(known: Host, listed: [Listed], services: [Service], at: Moment) -> Set<Text> {
  claim finds_overdue(result, known, listed, services, at)

  accepted = known.accepted_stops()
  var ids = Set<Text>()
  for replica in listed {
    if replica.state is not :starting { continue }
    attempt = known.attempts.get(replica.id) else continue

    // A copy that was stopped for another reason isn't a failed start, however slow it is to go.
    if accepted.has(replica.id) and not attempt.has_failed { continue }

    is_late = services.any(service => {
      service.name == replica.service
        and service.start_limit_seconds is some(limit)
        and at - attempt.since >= limit
    })

    if is_late { _ = ids.add(replica.id) }
  }

  ids
}

pub fn stop_overdue(edit host: Host) {
  claim gives_up_overdue(old host, host)
  claim if (old host).overdue.is_empty() { identical(host, old host) }

  // Whatever is taken to be overdue, no service loses a running copy by it.
  claim every name: Text { serving_on(host, name) == serving_on(old host, name) }

  if host.contact is not :answering { return }
  for at in 0..host.replicas.size {
    replica = host.replicas[at]
    if replica.state is :starting and host.overdue.has(replica.id) { host.stop(at) }
  }
}
