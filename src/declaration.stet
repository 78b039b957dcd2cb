// What the team has written down: the hosts, and the services that should run on them.
import json { Json }
import settings
import system
import time
import web

pub type Name = Text where is_name(it), "has to be made of letters, digits, '-', '_' and '.'"

// The upper limit, four petabytes, keeps a host's total far from overflowing.
pub type Megabytes = Int where 1 <= it <= 4_000_000_000

// Only a service that's `spread` has its copies moved apart. With no `start_limit_seconds`, a copy
// may take any time to start.
pub data Service is Json {
  name: Name,
  copies: Size,
  memory_mb: Megabytes,
  spread: Bool = false,
  start_limit_seconds: time.Seconds? = none,
}

pub data DeclaredHost { name: Name, memory_mb: Megabytes, is_in_repair: Bool = false }

// `agents` has the address of each host's agent, by the host's name.
pub type Declaration {
  pub readonly hosts: List<DeclaredHost>,
  pub readonly agents: Map<Text, web.Site>,
  pub readonly services: List<Service>,
  pub readonly grace: Duration,
  pub readonly interval: Duration,
  pub readonly timeout: Duration,
  pub readonly max_moves: Int,
  pub readonly move_wait: Duration,
}
  claim has_distinct_names(@services)
  claim every i in 0..@hosts.size {
    every j in 0..i { @hosts[i].name != @hosts[j].name }
  }

pub spec fn has_distinct_names(services: [Service]) -> Bool {
  every i in 0..services.size {
    every j in 0..i { services[i].name != services[j].name }
  }
}

// Neither list has a default, so that a file that has lost one can't stop every copy.
pub data File is Json {
  hosts: List<HostEntry>,
  services: List<Service>,
  grace_seconds: time.Seconds = 60s,
  interval_seconds: time.Seconds = 10s,
  timeout_seconds: time.Seconds = 5s,
  max_moves: Int = 1,
  move_wait_seconds: time.Seconds = 300s,
}

pub data HostEntry { name: Name, agent: system.Setting, memory_mb: Megabytes, repair: Bool = false }

pub data Mistake { message: Text }

fn is_name(text: Str) -> Bool {
  not text.is_empty()
    and text.bytes.all(byte => byte.is_letter() or byte.is_digit() or byte is '-' | '_' | '.')
}

pub fn Declaration.from_file(file: File) -> Declaration {
  claim if succeeds {
    result.services == file.services
      and result.grace == file.grace_seconds
      and result.interval == file.interval_seconds
      and result.timeout == file.timeout_seconds
      and result.max_moves == file.max_moves
      and result.move_wait == file.move_wait_seconds
      and result.hosts.size == file.hosts.size
      and every at, host in file.hosts {
        result.hosts[at].name == host.name
          and result.hosts[at].memory_mb == host.memory_mb
          and result.hosts[at].is_in_repair == host.repair
      }
  }

  // Two hosts that shared an agent would each spoil the other's ticket.
  claim if succeeds {
    every i in 0..file.hosts.size {
      every j in 0..i { file.hosts[i].agent[..] != file.hosts[j].agent[..] }
    }
  }

  check_unique("host", file.hosts.map(host => copy host.name))
  check_unique("service", file.services.map(service => copy service.name))
  if file.grace_seconds < 0s { fail Mistake { message: "grace_seconds can't be negative" } }
  if file.interval_seconds <= 0s {
    fail Mistake { message: "interval_seconds has to be above 0" }
  }

  if file.timeout_seconds <= 0s {
    fail Mistake { message: "timeout_seconds has to be above 0" }
  }

  if file.max_moves < 1 { fail Mistake { message: "max_moves has to be at least 1" } }
  if file.move_wait_seconds < 0s {
    fail Mistake { message: "move_wait_seconds can't be negative" }
  }

  for service in file.services {
    if service.start_limit_seconds is some(limit) and limit <= 0s {
      fail Mistake { message: "the start_limit_seconds of {service.name} has to be above 0" }
    }
  }

  var hosts = List<DeclaredHost>(), agents = Map<Text, web.Site>()
  for host in file.hosts {
    hosts.push(DeclaredHost {
      name: host.name,
      memory_mb: host.memory_mb,
      is_in_repair: host.repair,
    })

    agents[host.name] = agent_site(host)
  }

  check_own_agents(file.hosts)
  Declaration {
    hosts,
    agents,
    services: file.services,
    grace: file.grace_seconds,
    interval: file.interval_seconds,
    timeout: file.timeout_seconds,
    max_moves: file.max_moves,
    move_wait: file.move_wait_seconds,
  }
}

fn check_unique(kind: Str, names: [Text]) {
  claim succeeds == every i in 0..names.size {
    every j in 0..i { names[i] != names[j] }
  }

  var seen = Set<Text>()
  for name in names {
    if not seen.add(name) {
      fail Mistake { message: "the {kind} {name} is declared twice" }
    }
  }
}

// Addresses are compared as text, so two spellings of one aren't caught.
fn check_own_agents(hosts: [HostEntry]) {
  claim succeeds == every i in 0..hosts.size {
    every j in 0..i { hosts[i].agent[..] != hosts[j].agent[..] }
  }

  var owners = Map<Text, Text>()
  for at, host in hosts {
    invariant every address: Text {
      owners.has(address) == any i in 0..at { hosts[i].agent[..] == address }
    }

    if owners.get(host.agent[..]) is some(owner) {
      fail Mistake { message: "the hosts {owner} and {host.name} have the same agent" }
    }

    owners[host.agent[..]] = host.name
  }
}

fn agent_site(host: HostEntry) -> web.Site {
  mistake = Mistake { message: "the agent of {host.name} isn't an http:// or https:// address" }
  url = settings.parse_url(host.agent) else fail mistake
  web.site(url) catch _ { fail mistake }
}
