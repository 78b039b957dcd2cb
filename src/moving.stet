// Chooses the moves to begin. A move only starts an extra copy. Once that's running, the service
// has a duplicate, which is cleared like any other.
import ./declaration { Service, has_distinct_names }
import ./hosts { Host }
import ./placing { Ids }
import ./spread
import ./terms/first_copies { has_no_room }
import ./terms/moves { crowded, is_behind, is_unmoved, moves_once_or_not, under_way, whole }
import ./terms/needed_copies { counts_stay }
import ./terms/planning { only_starts, placed_on, serving, serving_on, starts_to_send_on }

// What holds a pass's moves back. `now` is the time of the pass.
pub data Pace { now: Moment, max_moves: Int, wait: Duration }

// When the wait that began at `since` ends, if there's one and it isn't over.
pub fn Pace.wait_end(self, since: Moment?) -> Moment? {
  began = try since
  if @now - began < @wait { began + @wait } else { none }
}

pub fn count_moves(fleet: [Host]) -> Int { fleet.sum(host => host.moves.size) }

// The services that run on the fewest hosts go first, since a failure would cost them most.
pub fn begin_moves(edit fleet: List<Host>, services: [Service], pace: Pace, edit ids: Ids) {
  proved require has_distinct_names(services)
  claim only_starts(old fleet, fleet, services)
  claim under_way(fleet) <= max(under_way(old fleet), pace.max_moves)
  claim every service in services { moves_once_or_not(old fleet, fleet, service) }
  claim every name: Text { serving(fleet, name) == serving(old fleet, name) }
  claim counts_stay(old fleet, fleet)
  claim if every service in services { not crowded(old fleet, service) } {
    identical(fleet, old fleet)
  }

  in_order = services.sorted_by(service => fleet.count(host => host.running(service.name) > 0))
  prove has_distinct_names(in_order)
  for at, service in in_order {
    invariant only_starts(old fleet, fleet, services)
    invariant every i in 0..at { moves_once_or_not(old fleet, fleet, in_order[i]) }
    invariant every i in at..in_order.size { is_unmoved(old fleet, fleet, in_order[i]) }
    invariant every other: Service {
      if has_no_room(old fleet, other) { has_no_room(fleet, other) }
    }

    if count_moves(fleet) >= pace.max_moves { return }
    begin_move(edit fleet, service, pace, edit ids)
  }
}

fn begin_move(edit fleet: List<Host>, service: Service, pace: Pace, edit ids: Ids) {
  claim only_starts(old fleet, fleet, [service])
  claim under_way(fleet) <= under_way(old fleet) + 1
  claim moves_once_or_not(old fleet, fleet, service)
  claim identical(fleet, old fleet) or (whole(old fleet, service) and crowded(old fleet, service))
  claim every other: Service {
    other.name == service.name or is_unmoved(old fleet, fleet, other)
  }

  claim every name: Text { serving(fleet, name) == serving(old fleet, name) }
  claim counts_stay(old fleet, fleet)
  claim every other: Service {
    if has_no_room(old fleet, other) { has_no_room(fleet, other) }
  }

  if not service.spread { return }
  if fleet.any(host => host.has_move_of(service.name)) or not spread.is_whole(fleet, service) {
    return
  }

  at = destination(fleet, service, pace) else return
  prove every host in fleet {
    starts_to_send_on(host, service.name) == 0
      and placed_on(host, service) == serving_on(host, service.name)
  }

  fleet[at].begin_move(service, ids.next(service))
}

fn destination(fleet: [Host], service: Service, pace: Pace) -> Size? {
  claim if result is some(at) {
    at < fleet.size and is_behind(fleet[at], fleet, service) and fleet[at].can_take(service)
  }

  spread.hosts_behind(fleet, service)
    .filter(
      at => fleet[at].obstacle(service) is none and not is_passed_over(fleet[at], service, pace)
    )
    .min_by(at => (fleet[at].running(service.name), -fleet[at].free_mb()))
}

fn is_passed_over(host: Host, service: Service, pace: Pace) -> Bool {
  host.is_stopping_a_copy()
    or pace.wait_end(host.returned_at) is not none
    or pace.wait_end(host.failed_moves.get(service.name)?.at) is not none
}
