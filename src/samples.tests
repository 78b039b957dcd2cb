// Short ways to write hosts and services in tests.
import ./declaration { DeclaredHost, Megabytes, Service }
import ./hosts { Host, Replica, State }

pub fn service(name: Str, copies: Size, memory_mb: Megabytes) -> Service {
  Service { name, copies, memory_mb }
}

// The id names the service, as in "web-1".
pub fn replica(id: Str, memory_mb: Megabytes, state: State = :running) -> Replica {
  Replica { id, service: id.cut('-').0, memory_mb, state }
}

pub fn host(memory_mb: Megabytes, replicas: [Replica] = [], is_in_repair: Bool = false) -> Host {
  declared = DeclaredHost { name: "host", memory_mb, is_in_repair }
  Host(declared).after_report(declared, replicas)
}

pub fn silent(was: Host) -> Host { was.after_silence(was.declared, "down", Moment.epoch(), 60s) }

pub fn lost(was: Host) -> Host { was.after_silence(was.declared, "down", Moment.epoch(), 0s) }
