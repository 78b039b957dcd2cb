// How evenly a service's copies are spread. README.md defines "behind", "crowded" and "whole".
import ./declaration { Service }
import ./hosts { Host }
import ./terms/moves { crowded, is_behind, whole }

// The positions of the hosts that are behind. Only a spread service has any.
pub fn hosts_behind(fleet: [Host], service: Service) -> List<Size> {
  claim every at in result { at < fleet.size and is_behind(fleet[at], fleet, service) }
  claim every at, host in fleet {
    if is_behind(host, fleet, service) { result.has(at) }
  }

  if not service.spread { return [] }

  most = fleet.map(host => host.running(service.name)).max() else return []
  var behind = List<Size>()
  for at, host in fleet {
    if host.running(service.name) + 2 <= most { behind.push(at) }
  }

  behind
}

pub fn is_crowded(fleet: [Host], service: Service) -> Bool {
  claim result == crowded(fleet, service)

  hosts_behind(fleet, service).any(at => fleet[at].obstacle(service) is none)
}

pub fn is_whole(fleet: [Host], service: Service) -> Bool {
  claim result == whole(fleet, service)

  fleet.sum(host => host.settled(service)) == service.copies and fleet.all(host => {
    host.contact is :lost(_)
      or host.replicas.count(replica => replica.service == service.name) == host.settled(service)
  })
}
