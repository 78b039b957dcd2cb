// Decides a pass's commands. They're left in the fleet as replicas in the two `_sent` states.
import ./declaration { Service }
import ./hosts { Host }
import ./placing
import ./rules { matches }
import ./stopping

pub fn close_gap(edit fleet: List<Host>, services: [Service], tag: Str) {
  claim if matches(old fleet, services) { identical(fleet, old fleet) }

  var ids = placing.Ids { tag }
  stopping.stop_unwanted(edit fleet, services)
  placing.start_missing(edit fleet, services, edit ids)
}
