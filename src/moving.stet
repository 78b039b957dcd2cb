// Chooses the moves to begin. A move only starts an extra copy. Once that's running, the service
// has a duplicate, which is cleared like any other.
import ./declaration { Service }
import ./hosts { Host }
import ./placing { Ids }
import ./spread

// What holds a pass's moves back. `now` is the time of the pass.
pub data Pace { now: Moment, max_moves: Int, wait: Duration }

// When the wait that began at `since` ends, if there's one and it isn't over.
pub fn Pace.wait_end(self, since: Moment?) -> Moment? {
  began = try since
  if @now - began < @wait { began + @wait } else { none }
}

pub fn count_moves(fleet: [Host]) -> Int { fleet.sum(host => host.moves.size) }

// The services that run on the fewest hosts go first, since a failure would cost them most.
pub fn begin_moves(edit fleet: List<Host>, services: [Service], pace: Pace, edit ids: Ids) {
  in_order = services
    .filter(service => service.spread)
    .sorted_by(service => fleet.count(host => host.running(service.name) > 0))
  for service in in_order {
    if count_moves(fleet) >= pace.max_moves { return }
    begin_move(edit fleet, service, pace, edit ids)
  }
}

fn begin_move(edit fleet: List<Host>, service: Service, pace: Pace, edit ids: Ids) {
  if fleet.any(host => host.has_move_of(service.name)) or not spread.is_whole(fleet, service) {
    return
  }

  at = destination(fleet, service, pace) else return
  fleet[at].begin_move(service, ids.next(service))
}

fn destination(fleet: [Host], service: Service, pace: Pace) -> Size? {
  spread.hosts_behind(fleet, service)
    .filter(
      at => fleet[at].obstacle(service) is none and not is_passed_over(fleet[at], service, pace)
    )
    .min_by(at => (fleet[at].running(service.name), -fleet[at].free_mb()))
}

fn is_passed_over(host: Host, service: Service, pace: Pace) -> Bool {
  host.is_stopping_a_copy()
    or pace.wait_end(host.returned_at) is not none
    or pace.wait_end(host.failed_moves.get(service.name)?.at) is not none
}
