// The terms in which the claims say how a pass takes in a report or a silence.
import ../agents { Answer, Report }
import ../fleets { Fleet }
import ../hosts { Host }
import ../replicas { Listed }

pub spec fn is_sound(report: Report, host: Str) -> Bool {
  report.host == host and every at, replica in report.copies {
    every i in 0..at { report.copies[i].id != replica.id }
  }
}

pub spec fn remembered(fleet: Fleet, name: Str) -> Host? {
  fleet.hosts[try fleet.hosts.find_where(host => host.declared.name == name)]
}

// The host holds just the listed copies, each in its listed state unless its stop was accepted.
// `was` is the host as the last pass left it, if that knew of it.
pub spec fn takes_in(host: Host, was: Host?, listed: [Listed]) -> Bool {
  host.replicas.size == listed.size and every at, one in listed {
    replica = host.replicas[at]
    is_accepted = was is some(known) and known.has_accepted_stop_of(one.id)
    replica.id == one.id
      and replica.service == one.service
      and replica.memory_mb == one.memory_mb
      and replica.has_accepted_stop() == is_accepted
      and replica.has_run
        == (replica.state is :running
          or (was is some(known) and known.has_reported_running(one.id)))
      and match one.state {
        :starting => replica.state == if is_accepted { :stop_sent } else { :starting }
        :running => replica.state == if is_accepted { :stop_sent } else { :running }
        :stopping => replica.state is :stopping
      }
  }
}

// Only a report changes which copies a host is taken to hold, so a pending start stays pending
// until then. Only a report ends a silence, too, and the host is lost once that has lasted `grace`.
pub spec fn follows(host: Host, was: Host?, answer: Answer, now: Moment, grace: Duration) -> Bool {
  match answer {
    :report(report, _) => host.contact is :answering and takes_in(host, was, report.copies)
    :no_report(_) => {
      began = match was?.contact {
        some(:silent(earlier)) | some(:lost(earlier)) => min(earlier.since, now)
        some(:answering) | none => now
      }

      (if was is some(known) { host.replicas == known.replicas } else { host.replicas.is_empty() })
        and host.contact is :silent(silence) | :lost(silence)
        and silence.since == began
        and (host.contact is :lost(_)) == (now - began >= grace)
    }
  }
}
