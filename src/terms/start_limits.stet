// The terms in which the claims state the rules for start limits.
import ../agents { Answer }
import ../declaration { Service }
import ../hosts { Host }
import ../replicas { Listed }

// `was` is the host as the last pass left it, if that knew of it.
pub spec fn timed_from(was: Host?, id: Str) -> Moment? { (try was).attempts.get(id)?.since }

// The copy is listed as starting, and by `at` its service's limit has passed since its time began.
pub spec fn is_past_its_limit(
  replica: Listed,
  since: Moment?,
  services: [Service],
  at: Moment,
) -> Bool {
  replica.state is :starting and since is some(began) and any service in services {
    service.name == replica.service
      and service.start_limit_seconds is some(limit)
      and at - began >= limit
  }
}

// The copy's stop was accepted without its having been given up.
pub spec fn was_stopped_in_time(was: Host?, id: Str) -> Bool {
  was is some(known)
    and known.has_accepted_stop_of(id)
    and known.attempts.get(id)?.has_failed != true
}

// The overdue copies are just those that are past their limits, and weren't stopped before that.
pub spec fn finds_overdue(
  overdue: Set<Text>,
  was: Host?,
  listed: [Listed],
  services: [Service],
  at: Moment,
) -> Bool {
  every id: Text {
    overdue.has(id)
      == (not was_stopped_in_time(was, id) and any replica in listed {
        replica.id == id and is_past_its_limit(replica, timed_from(was, id), services, at)
      })
  }
}

// A report leaves a time on just the copies that it lists as starting, and a silence on those that
// had one. Each keeps the time that it had, unless the clock is now before that.
pub spec fn keeps_times(host: Host, was: Host?, listed: [Listed], now: Moment) -> Bool {
  every id: Text {
    is_timed = if host.contact is :answering {
      any replica in listed { replica.id == id and replica.state is :starting }
    } else {
      timed_from(was, id) is not none
    }

    host.attempts.has(id) == is_timed
      and (not is_timed or host.attempts[id].since == min(timed_from(was, id) else now, now))
  }
}

// Only a report makes a copy overdue, and it's judged as of when that came in.
pub spec fn follows_limits(
  host: Host,
  was: Host?,
  answer: Answer,
  now: Moment,
  services: [Service],
) -> Bool {
  match answer {
    :report(report, heard_at) => keeps_times(host, was, report.copies, now)
      and finds_overdue(host.overdue, was, report.copies, services, min(heard_at, now))
    :no_report(_) => keeps_times(host, was, [], now) and host.overdue.is_empty()
  }
}
