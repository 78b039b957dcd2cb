// Writes a scene's declaration, as in `declare([a, b.in_repair()], [copies_of("web", 2, 300)])`.
// It has types of its own, so that it doesn't share a mistake with the program's.
import json { Json }
import time
import server/scenarios { peer_address, write_file }

pub const usual_memory_mb = 1000

pub data HostEntry { name: Text, memory_mb: Int = usual_memory_mb, repair: Bool = false }

pub const a = HostEntry { name: "a" }
pub const b = HostEntry { name: "b" }
pub const c = HostEntry { name: "c" }

pub fn host_named(name: Str) -> HostEntry { HostEntry { name } }

pub fn HostEntry.with_mb(self, memory_mb: Int) -> HostEntry { HostEntry { ..self, memory_mb } }

pub fn HostEntry.in_repair(self) -> HostEntry { HostEntry { ..self, repair: true } }

// Here and in Settings, what's none is left out of the file.
pub data ServiceEntry is Json {
  name: Text,
  copies: Int,
  memory_mb: Int,
  spread: Bool? = none,
  start_limit_seconds: time.Seconds? = none,
}

pub fn copies_of(name: Str, copies: Int, memory_mb: Int) -> ServiceEntry {
  ServiceEntry { name, copies, memory_mb }
}

pub const one_web = copies_of("web", 1, 400)
pub const two_webs = copies_of("web", 2, 500)

pub fn ServiceEntry.spread_out(self) -> ServiceEntry { ServiceEntry { ..self, spread: true } }

pub fn ServiceEntry.with_limit(self, limit: Duration?) -> ServiceEntry {
  ServiceEntry { ..self, start_limit_seconds: limit }
}

pub data Settings {
  grace: Duration? = none,
  interval: Duration? = none,
  timeout: Duration? = none,
  max_moves: Int? = none,
  move_wait: Duration? = none,
}

pub fn declare(hosts: [HostEntry], services: [ServiceEntry], given: Settings = Settings {}) {
  host_entries = hosts.map(host => {
    json.object()
      .put("name", host.name)
      .put("agent", peer_address(host.name))
      .put("memory_mb", host.memory_mb)
      .put("repair", host.repair)
      .finish()
  })

  var file = json.object()
    .raw_list("hosts", host_entries)
    .raw_list("services", services.map(service => json.encode(service)))
  if given.grace is some(period) { file = file.put("grace_seconds", period.seconds()) }
  if given.interval is some(pause) { file = file.put("interval_seconds", pause.float_seconds()) }
  if given.timeout is some(limit) { file = file.put("timeout_seconds", limit.float_seconds()) }
  if given.max_moves is some(most) { file = file.put("max_moves", most) }
  if given.move_wait is some(wait) { file = file.put("move_wait_seconds", wait.float_seconds()) }
  write_file("fleet.json", file.finish())
}
