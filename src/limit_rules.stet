// The terms in which the claims state the rules for start limits. The planner doesn't call any of
// them.
import ./declaration { Service }
import ./hosts { Host, Replica }

// `was` is the host as the last pass left it, if that knew of it.
pub spec fn timed_from(was: Host?, id: Str) -> Moment? { (try was).attempts.get(id)?.since }

// The copy is listed as starting, and by `at` its service's limit has passed since its time began.
pub spec fn is_past_its_limit(
  replica: Replica,
  since: Moment?,
  services: [Service],
  at: Moment,
) -> Bool {
  replica.state is :starting and since is some(began) and any service in services {
    service.name == replica.service
      and service.start_limit_seconds is some(limit)
      and at - began >= limit
  }
}

// The overdue copies are just those that are past their limits.
pub spec fn finds_overdue(host: Host, was: Host?, services: [Service], at: Moment) -> Bool {
  every id: Text {
    host.overdue.has(id) == any replica in host.replicas {
      replica.id == id and is_past_its_limit(replica, timed_from(was, id), services, at)
    }
  }
}

// A report leaves a time on just the copies that it lists as starting, and a silence on those that
// had one. Each keeps the time that it had, unless the clock is now before that.
pub spec fn keeps_times(host: Host, was: Host?, now: Moment) -> Bool {
  every id: Text {
    is_timed = if host.contact is :answering {
      any replica in host.replicas { replica.id == id and replica.state is :starting }
    } else {
      timed_from(was, id) is not none
    }

    host.attempts.has(id) == is_timed
      and (not is_timed or host.attempts[id].since == min(timed_from(was, id) else now, now))
  }
}
