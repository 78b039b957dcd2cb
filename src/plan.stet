// Decides a pass's commands. They're left in the fleet as replicas in the two `_sent` states.
import ./declaration { Service, has_distinct_names }
import ./hosts { Host }
import ./placing
import ./rules {
  all_fit, is_placed_if_possible, is_over_memory, keeps_only_declared, matches, only_orders,
  serving,
}
import ./stopping

pub fn close_gap(edit fleet: List<Host>, services: [Service], tag: Str) {
  claim only_orders(old fleet, fleet, services)
  claim every host in fleet {
    keeps_only_declared(host, services) and not is_over_memory(host)
  }

  claim if matches(old fleet, services) { identical(fleet, old fleet) }
  claim every service in services { is_placed_if_possible(fleet, service) }

  // Extra copies are stopped and needed ones aren't, unless a host is over its memory.
  claim if all_fit(old fleet) and has_distinct_names(services) {
    every service in services {
      serving(fleet, service.name) == min(serving(old fleet, service.name), service.copies)
    }
  }

  var ids = placing.Ids { tag }
  stopping.stop_unwanted(edit fleet, services)
  placing.start_missing(edit fleet, services, edit ids)
}
