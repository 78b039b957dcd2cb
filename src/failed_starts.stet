// How failed starts are counted and forgotten, and the order that they put hosts and services in.
import ./declaration { Service }
import ./hosts { Host, differ_only_in_setbacks }
import ./placing
import ./replicas { Listed, Replica }

// One failed start isn't worth giving up the best host for, since most copies never move back.
const tries_per_host = 3

// By the usual order, services that keep failing can keep one of their number off a host for good.
// So one that has missed this many turns there goes ahead of the rest.
const most_missed_turns = 10

pub const never_came_up = "it never came up"
pub const took_too_long = "it took too long to start"

// A service's failures to start on one host.
pub data Setback {
  passes: Int,   // in how many passes it has failed
  reason: Text,  // why it failed last

  // How many passes ago that was. It isn't a time, so that a clock that's set back costs no host
  // its turn.
  age: Int = 0,

  // In how many passes since then the service has wanted a copy, and this host was next for it.
  // Another service may have taken the room each time.
  turns: Int = 0,
}

// ## Counting and forgetting

// By service, why a report shows that a start has failed. `known` is the host as the last pass left
// it. A copy that was given up has been counted, whatever becomes of it.
pub fn shown_by_report(known: Host, listed: [Listed], overdue: Set<Text>) -> Map<Text, Text> {
  alive = Set.of(listed.filter(one => one.state is not :stopping).map(one => copy one.id))
  var reasons = Map<Text, Text>()
  for replica in known.replicas {
    if replica.state is not :start_sent | :starting or known.has_given_up(replica.id) { continue }
    if not alive.has(replica.id) { reasons[replica.service] = never_came_up }
  }

  for one in listed {
    if one.state is not :starting or not overdue.has(one.id) { continue }
    if not known.has_given_up(one.id) { reasons[one.service] = took_too_long }
  }

  reasons
}

// `reasons` has one for each service that didn't start.
pub fn count(edit setbacks: Map<Text, Setback>, reasons: Map<Text, Text>) {
  for service, reason in reasons {
    passes = (setbacks.get(service)?.passes else 0) + 1
    setbacks[service] = Setback { passes, reason, age: 0, turns: 0 }
  }
}

pub fn one_pass_older(take setbacks: Map<Text, Setback>) -> Map<Text, Setback> {
  for _, edit setback in setbacks { setback.age += 1 }
  setbacks
}

// A copy that runs for the first time shows that its service's earlier failures on that host are
// over. `ran_earlier` has the ids of the copies that had run before this report.
pub fn forget_on_first_run(
  edit setbacks: Map<Text, Setback>,
  held: [Replica],
  ran_earlier: Set<Text>,
) {
  for replica in held {
    if replica.state is :running and not ran_earlier.has(replica.id) {
      _ = setbacks.swap_remove(replica.service)
    }
  }
}

// Once all of a service's declared copies are running and can stay, or it's no longer declared,
// every host gets a fresh chance with it.
pub fn forget_unless_short(edit fleet: List<Host>, services: [Service]) {
  claim differ_only_in_setbacks(old fleet, fleet)

  short = services.filter(service => fleet.sum(host => host.settled(service)) < service.copies)
  names = Set.of(short.map(service => "{service.name}"))
  for edit host in fleet { host.setbacks.retain((service, _) => names.has(service)) }
}

// ## Taking turns

// Each service that lacks a copy, or has an overdue one, has a turn on its best host in this pass.
pub fn count_turns(edit fleet: List<Host>, services: [Service]) {
  claim differ_only_in_setbacks(old fleet, fleet)

  for service in services {
    wants_a_copy = placing.supplied(fleet, service) < service.copies
      or fleet.any(host => host.gives_up_a_copy_of(service.name))
    if not wants_a_copy { continue }

    at = placing.best_host(fleet, service) else continue
    if edit fleet[at].setbacks.get(service.name) is some(setback) { setback.turns += 1 }
  }
}

// The latest turn is this pass's, which hasn't been missed yet.
fn Setback.missed_turns(self) -> Int { @turns - 1 }

pub fn keeps_failing(host: Host, service: Service) -> Bool {
  (host.setbacks.get(service.name)?.passes else 0) >= tries_per_host
}

// A count that sorts with the largest first.
pub type MostFirst = distinct Int

fn most_first(number: Int) -> MostFirst { MostFirst(-number) }

// The place of a host or a service in its queue. Places are compared field by field, and the least
// goes first.
pub data Place is Ordered {
  is_sent_to_the_back: Bool = false,
  turns_owed: MostFirst = MostFirst(0),
  passes_since_failing: MostFirst = MostFirst(0),
}

// Hosts where the service keeps failing come last, and of those the oldest failure comes first.
pub fn host_place(host: Host, service: Service) -> Place {
  if not keeps_failing(host, service) { return Place {} }

  age = host.setbacks[service.name].age
  Place { is_sent_to_the_back: true, passes_since_failing: most_first(age) }
}

// A service loses its place only once it keeps failing on every host that can take it. Of those
// that have, any that's owed turns comes first, and then the one whose latest failure is oldest.
pub fn service_place(fleet: [Host], service: Service) -> Place {
  at = placing.best_host(fleet, service) else return Place {}
  if not keeps_failing(fleet[at], service) { return Place {} }

  missed = fleet[at].setbacks[service.name].missed_turns()
  ages = fleet.filter_map(host => host.setbacks.get(service.name)?.age)
  Place {
    is_sent_to_the_back: true,
    turns_owed: most_first(if missed >= most_missed_turns { missed } else { 0 }),
    passes_since_failing: most_first(ages.min() else panic("it has failed on its best host")),
  }
}
