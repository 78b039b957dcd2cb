// The terms in which the claims say that a needed copy isn't stopped, which is rule 5 of NOTES.md.
import ../declaration { DeclaredHost, Service }
import ../hosts { Host }
import ../replicas { Replica, State }
import ./planning {
  has_no_start_to_send, is_over_memory, kept_mb, only_starts, only_stops, placed, placed_on,
  serving, serving_on, shortfall, starts_to_send, starts_to_send_on,
}

// The ways to count a service's copies on the hosts that answer. A copy can stay if it has the
// declared size and its host isn't in repair, so the last two protect a replacement. A holdover has
// run, is starting again and can't stay.
pub type Tally = running | running_or_holdover | running_and_can_stay | confirmed_and_can_stay

pub spec fn is_counted(replica: Replica, on: DeclaredHost, service: Service, tally: Tally) -> Bool {
  can_stay = replica.memory_mb == service.memory_mb and not on.is_in_repair
  replica.service == service.name and match tally {
    :running => replica.state is :running
    :running_or_holdover =>
      replica.state is :running or (replica.state is :starting and replica.has_run and not can_stay)
    :running_and_can_stay => replica.state is :running and can_stay
    :confirmed_and_can_stay => replica.state is :starting | :running and can_stay
  }
}

pub spec fn counted_on(host: Host, service: Service, tally: Tally) -> Int {
  if host.contact is not :answering { return 0 }
  host.replicas.count(replica => is_counted(replica, host.declared, service, tally))
}

// Either the service still has its declared number, or only hosts over their memory lost any.
pub spec fn keeps_needed(before: [Host], after: [Host], service: Service, tally: Tally) -> Bool {
  after.sum(host => counted_on(host, service, tally)) >= service.copies
    or only_overfull_lose(before, after, service, tally)
}

pub spec fn only_overfull_lose(
  before: [Host],
  after: [Host],
  service: Service,
  tally: Tally,
) -> Bool {
  after.size == before.size and every at, host in before {
    is_over_memory(host)
      or counted_on(after[at], service, tally) == counted_on(host, service, tally)
  }
}

// Each needed copy that an overfull host loses is too large to fit beside those that it keeps. A
// running copy is needed if too few run, and a starting one if too few can stay.
pub spec fn keeps_what_fits(before: [Host], after: [Host], service: Service) -> Bool {
  (serving(after, service.name) >= service.copies
      or none_lost_fit(before, after, service, :running))
    and (after.sum(host => counted_on(host, service, :confirmed_and_can_stay)) >= service.copies
      or none_lost_fit(before, after, service, :starting))
}

pub spec fn none_lost_fit(before: [Host], after: [Host], service: Service, state: State) -> Bool {
  after.size == before.size and every at, host in before {
    not is_over_memory(host) or none_lost_fit_on(host, after[at], service, state)
  }
}

pub spec fn none_lost_fit_on(before: Host, after: Host, service: Service, state: State) -> Bool {
  after.replicas.size >= before.replicas.size and every at, was in before.replicas {
    if was.state == state
        and is_of_use(was, before.declared, service)
        and after.replicas[at].state is :stop_sent {
      kept_mb(after) + was.memory_mb > before.declared.memory_mb
    }
  }
}

// The copy is running, or else is starting and can stay.
pub spec fn is_of_use(replica: Replica, on: DeclaredHost, service: Service) -> Bool {
  is_counted(replica, on, service, :running)
    or is_counted(replica, on, service, :confirmed_and_can_stay)
}

// ## Steps on the way

// The copies that won't have to go to relieve their host.
pub spec fn secure(fleet: [Host], service: Service, tally: Tally) -> Int {
  fleet.sum(host => if is_over_memory(host) { 0 } else { counted_on(host, service, tally) })
}

// This is `keeps_needed` for one step of a plan. It relies only on the secure copies, since a later
// step may stop the others.
pub spec fn spares(before: [Host], after: [Host], service: Service) -> Bool {
  every tally: Tally {
    secure(after, service, tally) >= service.copies
      or only_overfull_lose(before, after, service, tally)
  }
}

pub proof fn steps_add_up(first: [Host], second: [Host], third: [Host], service: Service) {
  about spares(first, second, service), spares(second, third, service)

  require only_stops(first, second), spares(first, second, service)
  require only_stops(second, third), spares(second, third, service)

  claim spares(first, third, service)

  prove every tally: Tally {
    if only_overfull_lose(second, third, service, tally) {
      secure(third, service, tally) >= secure(second, service, tally)
    }
  }
}

// Stops never make it necessary to start more than was missing, or on an overfull host.
pub proof fn stops_add_no_shortfall(before: [Host], after: [Host], service: Service) {
  require only_stops(before, after), spares(before, after, service)
  require every host in before { has_no_start_to_send(host) }
  claim starts_to_send(after, service.name) == 0
  claim placed(after, service) <= placed(before, service)
  claim service.copies - placed(after, service) <= shortfall(before, service)

  prove every host in after { starts_to_send_on(host, service.name) == 0 }
  prove every at, host in before { placed_on(after[at], service) <= placed_on(host, service) }
  prove every host in after {
    counted_on(host, service, :confirmed_and_can_stay) <= placed_on(host, service)
  }

  prove secure(after, service, :confirmed_and_can_stay) <= placed(after, service)
  prove if only_overfull_lose(before, after, service, :confirmed_and_can_stay) {
    every at, host in before {
      is_over_memory(host) or placed_on(after[at], service) == placed_on(host, service)
    }
  }
}

pub proof fn starts_make_no_room(
  before: [Host],
  stopped: [Host],
  after: [Host],
  services: [Service],
  service: Service,
) {
  require only_stops(before, stopped), only_starts(stopped, after, services)
  require keeps_what_fits(before, stopped, service)
  claim keeps_what_fits(before, after, service)

  prove every at, host in stopped {
    kept_mb(after[at]) >= kept_mb(host)
      and serving_on(after[at], service.name) >= serving_on(host, service.name)
      and counted_on(after[at], service, :confirmed_and_can_stay)
        >= counted_on(host, service, :confirmed_and_can_stay)
  } by {
    prove after[at].replicas == host.replicas + after[at].replicas[host.replicas.size..]
  }
}

pub spec fn counts_stay(before: [Host], after: [Host]) -> Bool {
  after.size == before.size and every service: Service {
    every tally: Tally {
      every at, host in after {
        counted_on(host, service, tally) == counted_on(before[at], service, tally)
      }
    }
  }
}
