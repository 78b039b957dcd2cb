// The terms in which the claims state the rules for moves.
import ../declaration { Service }
import ../hosts { Host }
import ./first_copies { has_no_room }
import ./planning { is_unchanged, placed, serving, serving_on, starts_to_send }

pub spec fn under_way(fleet: [Host]) -> Int { fleet.sum(host => host.moves.size) }

pub spec fn moves_of(fleet: [Host], name: Str) -> Int {
  fleet.sum(host => host.moves.count(move => move.service.name == name))
}

pub spec fn is_behind(host: Host, fleet: [Host], service: Service) -> Bool {
  service.spread and any other in fleet {
    serving_on(other, service.name) - serving_on(host, service.name) >= 2
  }
}

pub spec fn crowded(fleet: [Host], service: Service) -> Bool {
  any host in fleet { is_behind(host, fleet, service) and host.can_take(service) }
}

pub spec fn whole(fleet: [Host], service: Service) -> Bool {
  serving(fleet, service.name) == service.copies
    and every host in fleet { has_only_settled(host, service) }
}

// Unless the host is lost, all its copies of the service are running and can stay.
pub spec fn has_only_settled(host: Host, service: Service) -> Bool {
  host.contact is :lost(_) or every replica in host.replicas {
    if replica.service == service.name {
      host.contact is :answering
        and not host.declared.is_in_repair
        and replica.state is :running
        and replica.memory_mb == service.memory_mb
    }
  }
}

// The service had no move, and now has one. Its declared copies all keep running, and the only
// other one that's placed is the move's, which is to be started.
pub spec fn begins_a_move(before: [Host], after: [Host], service: Service) -> Bool {
  service.spread
    and moves_of(before, service.name) == 0
    and moves_of(after, service.name) == 1
    and serving(after, service.name) == service.copies
    and placed(after, service) == service.copies + 1
    and starts_to_send(after, service.name) == 1
}

pub spec fn has_same_moves(before: [Host], after: [Host]) -> Bool {
  after.size == before.size and every at, host in before { after[at].moves == host.moves }
}

pub spec fn moves_once_or_not(before: [Host], after: [Host], service: Service) -> Bool {
  is_unmoved(before, after, service)
    or (begins_a_move(before, after, service) and not has_no_room(before, service))
}

pub spec fn is_unmoved(before: [Host], after: [Host], service: Service) -> Bool {
  is_unchanged(before, after, service)
    and moves_of(after, service.name) == moves_of(before, service.name)
}
