// What each copy is worth to its service, and whether the service has too many or too few like it.
import ./declaration { Service }
import ./hosts { Host }
import ./replicas { Replica }
import ./terms/needed_copies { counted_on }
import ./terms/planning { serving }

// A copy that has restarted and can't stay is a holdover. It's kept until it's replaced, as it
// would be if it were running.
pub type Standing =
  | running    // whether or not it can stay
  | coming_up  // starting, and can stay
  | holdover   // starting again after it has run, and can't stay
  | unwanted   // starting for the first time, and can't stay

// Only the service's running and starting copies have one. This and the next are inline, since each
// stop asks them of every copy.
inline fn standing_of(host: Host, replica: Replica, service: Service) -> Standing? {
  if replica.state is not :running | :starting or replica.service != service.name { return none }
  if replica.state is :running { return :running }
  if host.can_stay(replica, service) { return :coming_up }
  if is_holdover(host, replica, service) { :holdover } else { :unwanted }
}

pub inline fn is_among(host: Host, replica: Replica, service: Service, among: [Standing]) -> Bool {
  standing_of(host, replica, service) is some(standing) and among.has(standing)
}

fn is_holdover(host: Host, replica: Replica, service: Service) -> Bool {
  replica.state is :starting
    and replica.has_run
    and replica.service == service.name
    and not host.can_stay(replica, service)
}

pub fn holdovers(host: Host, service: Service) -> Int {
  if host.contact is not :answering { return 0 }
  host.replicas.count(replica => is_holdover(host, replica, service))
}

pub fn running(fleet: [Host], name: Str) -> Int {
  claim result == serving(fleet, name)

  fleet.sum(host => host.running(name))
}

// The copies that can stay, on hosts that have just answered.
fn confirmed(fleet: [Host], service: Service) -> Int {
  fleet.sum(host => if host.contact is :answering { host.supplies(service) } else { 0 })
}

fn running_or_holdover(fleet: [Host], service: Service) -> Int {
  claim result == fleet.sum(host => counted_on(host, service, :running_or_holdover))

  fleet.sum(host => host.running(service.name) + holdovers(host, service))
}

// Whether a copy of this standing is needed depends on how this count compares with the declared
// number. An unwanted one never is.
fn deciding_count(fleet: [Host], service: Service, standing: Standing) -> Int? {
  match standing {
    :running => running(fleet, service.name)
    :coming_up => confirmed(fleet, service)
    :holdover => running_or_holdover(fleet, service)
    :unwanted => none
  }
}

pub fn has_too_many(fleet: [Host], service: Service, standing: Standing) -> Bool {
  count = deciding_count(fleet, service, standing) else return true
  count > service.copies
}

pub fn has_too_few(fleet: [Host], service: Service, standing: Standing) -> Bool {
  count = deciding_count(fleet, service, standing) else return false
  count < service.copies
}
