// Decides a pass's commands. They're left in the fleet as replicas in the two `_sent` states.
part proofs/plan

import ./declaration { Service, has_distinct_names }
import ./failed_starts
import ./giving_up
import ./hosts { Host, differ_only_in_setbacks, times_its_starts }
import ./moving { Pace }
import ./placing { Ids }
import ./stopping
import ./terms/first_copies { is_fair_to, stays_fair }
import ./terms/matching { all_fit, needs_no_orders }
import ./terms/moves {
  begins_a_move, crowded, has_same_moves, moves_of, moves_once_or_not, under_way,
}
import ./terms/needed_copies {
  Tally, counts_stay, keeps_needed, keeps_what_fits, starts_make_no_room, stops_add_no_shortfall,
}
import ./terms/planning {
  has_no_start_to_send, is_over_memory, is_placed_if_possible, keeps_only_declared, only_orders,
  only_starts, placed, serving, shortfall, starts_to_send,
}

// Returns the fleet with the pass's orders marked, and counts the pass's turns in both. A service
// has had its turn even if the plan is then dropped, as it is if it can't be saved.
pub fn draw_up(edit fleet: List<Host>, services: [Service], pace: Pace, tag: Str) -> List<Host> {
  proved require has_distinct_names(services), every host in fleet { has_no_start_to_send(host) }
  claim differ_only_in_setbacks(old fleet, fleet)

  // Turns go by the copies as they were reported, so this comes before any stop.
  failed_starts.count_turns(edit fleet, services)
  proof turns_need_no_orders(old fleet, fleet, services)

  var planned = copy fleet
  for edit host in planned { giving_up.stop_overdue(edit host) }
  prove if every host in fleet { host.overdue.is_empty() } { identical(planned, fleet) }

  close_gap(edit planned, services, pace, tag)
  spec untimed = planned
  for edit host in planned { host.time_starts(pace.now) }
  prove every at, host in untimed { times_its_starts(host, planned[at], pace.now) }
  planned
}

pub fn close_gap(edit fleet: List<Host>, services: [Service], pace: Pace, tag: Str) {
  proved require has_distinct_names(services), every host in fleet { has_no_start_to_send(host) }

  // A host that didn't answer is left as it was, and no other keeps what it mustn't hold.
  claim only_orders(old fleet, fleet, services)
  claim every host in fleet {
    keeps_only_declared(host, services) and not is_over_memory(host)
  }

  claim if needs_no_orders(old fleet, services) {
    identical(fleet, old fleet) and every host in fleet { host.orders().is_empty() }
  }

  claim every service in services { is_placed_if_possible(fleet, service) }

  // No service gets a second copy in room that one with none could have had.
  claim every service in services { is_fair_to(fleet, service, services) }

  // Nothing is started in place of a copy that's pending, or on a host in its grace period. The
  // only copy that's started without being missing is a move's.
  claim every service in services {
    begins_a_move(old fleet, fleet, service)
      or (placed(fleet, service) <= max(placed(old fleet, service), service.copies)
        and starts_to_send(fleet, service.name) <= shortfall(old fleet, service)
        and moves_of(fleet, service.name) == moves_of(old fleet, service.name))
  }

  // No move begins while `max_moves` are under way.
  claim under_way(fleet) <= max(under_way(old fleet), pace.max_moves)

  // Extra copies are stopped, and only a host that's over its memory can lose a needed one, or a
  // replacement.
  claim every service in services { serving(fleet, service.name) <= service.copies }
  claim every service in services {
    every tally: Tally { keeps_needed(old fleet, fleet, service, tally) }
  }

  // Even that host keeps a needed copy that fits.
  claim every service in services { keeps_what_fits(old fleet, fleet, service) }

  claim if all_fit(old fleet) {
    every service in services {
      serving(fleet, service.name) == min(serving(old fleet, service.name), service.copies)
    }
  }

  var ids = Ids { tag }
  stopping.stop_unwanted(edit fleet, services)
  prove every service in services {
    placed(fleet, service) <= placed(old fleet, service)
      and starts_to_send(fleet, service.name) == 0
      and service.copies - placed(fleet, service) <= shortfall(old fleet, service)
  } by {
    stops_add_no_shortfall(old fleet, fleet, service)
  }

  // Starts change none of these counts, so it's enough that the stops keep the needed copies.
  prove every service in services {
    every tally: Tally { keeps_needed(old fleet, fleet, service, tally) }
  }

  spec stopped = fleet
  placing.start_missing(edit fleet, services, edit ids)
  proof same_moves_count_alike(old fleet, fleet)
  prove every service in services {
    placed(fleet, service) <= max(placed(old fleet, service), service.copies)
      and starts_to_send(fleet, service.name) <= shortfall(old fleet, service)
  }

  prove every service in services {
    every tally: Tally { keeps_needed(old fleet, fleet, service, tally) }
  }

  spec started = fleet
  moving.begin_moves(edit fleet, services, pace, edit ids)
  proof starts_add_up(stopped, started, fleet, services)
  prove every service in services { keeps_what_fits(old fleet, fleet, service) } by {
    starts_make_no_room(old fleet, stopped, fleet, services, service)
  }

  prove every service in services { is_placed_if_possible(fleet, service) } by {
    moves_keep_placed(started, fleet, services, service)
  }

  prove every service in services { is_fair_to(fleet, service, services) } by {
    moves_keep_fair(started, fleet, services, service)
  }

  prove every service in services {
    every tally: Tally { keeps_needed(old fleet, fleet, service, tally) }
  } by {
    moves_keep_needed(old fleet, started, fleet, service, tally)
  }
}
