// Chooses the moves to begin. A move only starts an extra copy. Once that's running, the service
// has a duplicate, which is cleared like any other.
import ./declaration { Service }
import ./hosts { Host }
import ./placing { Ids }
import ./spread

// What holds a pass's moves back.
pub data Pace { max_moves: Int }

pub fn count_moves(fleet: [Host]) -> Int { fleet.sum(host => host.moves.size) }

// The services that run on the fewest hosts go first, since a failure would cost them most.
pub fn begin_moves(edit fleet: List<Host>, services: [Service], pace: Pace, edit ids: Ids) {
  in_order = services
    .filter(service => service.spread)
    .sorted_by(service => fleet.count(host => host.running(service.name) > 0))
  for service in in_order {
    if count_moves(fleet) >= pace.max_moves { return }
    begin_move(edit fleet, service, edit ids)
  }
}

fn begin_move(edit fleet: List<Host>, service: Service, edit ids: Ids) {
  if fleet.any(host => host.has_move_of(service.name)) or not spread.is_whole(fleet, service) {
    return
  }

  at = destination(fleet, service) else return
  fleet[at].begin_move(service, ids.next(service))
}

fn destination(fleet: [Host], service: Service) -> Size? {
  spread.hosts_behind(fleet, service)
    .filter(at => fleet[at].obstacle(service) is none and not fleet[at].is_stopping_a_copy())
    .min_by(at => (fleet[at].running(service.name), -fleet[at].free_mb()))
}
