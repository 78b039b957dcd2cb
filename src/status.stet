// Describes the fleet as the last pass left it, and explains whatever isn't as declared.
part proofs/status

import printf
import unicode
import ./declaration { Service, has_distinct_names }
import ./failed_starts
import ./fleets { Fleet }
import ./hosts { Host }
import ./moving
import ./placing
import ./replicas { Replica, State }
import ./spread
import ./standings
import ./terms/matching {
  all_run, can_keep, fits, has_only_declared, is_at_rest, listed_on, matches,
}
import ./terms/planning { is_over_memory }

// Whether the hosts that answer run exactly the declared copies, with nothing still changing.
pub fn is_as_declared(fleet: Fleet) -> Bool {
  claim if has_distinct_names(fleet.services) { result == is_at_rest(fleet) }

  proof totals_tell(fleet.hosts, fleet.services)
  held = fleet.hosts.sum(host => if host.contact is :answering { host.replicas.size } else { 0 })
  fleet.mistake is none
    and fleet.services.all(
      service => fleet.hosts.sum(host => host.settled(service)) == service.copies
    )
    and held == fleet.services.sum(service => service.copies)
    and not fleet.hosts.any(host => host.is_overfull())
    and moving.count_moves(fleet.hosts) == 0
    and not fleet.services.any(service => spread.is_crowded(fleet.hosts, service))
}

// It leaves out the time of the pass, so it changes only when the fleet does.
pub fn describe(fleet: Fleet) -> Text {
  claim if has_distinct_names(fleet.services) { result.ends_with(verdict(is_at_rest(fleet))) }

  var notes = List<Text>()
  if fleet.mistake is some(mistake) {
    notes.push("The last good declaration is in use, as the file has a mistake: {mistake}")
  }

  for service in fleet.services {
    notes.append(explain(fleet.hosts, service))
    notes.append(explain_spread(fleet, service))
  }

  for host in fleet.hosts { notes.append(host_notes(host)) }

  // Part of a note may be an agent's own words.
  lines = notes.map(note => "{printf.replace_control_chars(note)}\n").join("")
  "{service_table(fleet)}\n{host_table(fleet.hosts)}\n{lines}{verdict(is_as_declared(fleet))}"
}

pub table verdict(is_matched: Bool) -> Str {
  true  => "What's running matches the declaration."
  false => "What's running doesn't match the declaration."
}

fn unplaced(fleet: [Host], service: Service) -> Int {
  max(service.copies - placing.supplied(fleet, service), 0)
}

fn service_table(fleet: Fleet) -> Text {
  var rows: List<List<Text>> = [["SERVICE", "WANTED", "RUNNING", "STARTING", "SILENT", "UNPLACED"]]
  for service in fleet.services {
    var starting = 0, silent = 0
    for host in fleet.hosts {
      if host.contact is :answering {
        starting += host.supplies(service) - host.settled(service)
      } else {
        silent += host.supplies(service)
      }
    }

    running = standings.running(fleet.hosts, service.name)
    counts = [service.copies, running, starting, silent, unplaced(fleet.hosts, service)]
    var row: List<Text> = [service.name]
    for count in counts { row.push("{count}") }
    rows.push(row)
  }

  unicode.format_table(rows, [:left, :right, :right, :right, :right, :right])
}

fn host_table(fleet: [Host]) -> Text {
  var rows: List<List<Text>> = [["HOST", "STATE", "MEMORY", "COPIES"]]
  for host in fleet {
    contact = match host.contact {
      :answering => "up"
      :silent(_) => "silent"
      :lost(_) => "lost"
    }

    state = if host.declared.is_in_repair { "{contact}, in repair" } else { "{contact}" }
    memory = "{host.used_mb()}/{host.declared.memory_mb} MB"
    rows.push([host.declared.name, state, memory, holdings(host)])
  }

  unicode.format_table(rows, [:left, :left, :right, :left])
}

// Such as "2 web, 1 web (starting)".
fn holdings(host: Host) -> Text {
  var counts = Map<Text, Int>()
  for replica in host.replicas {
    counts.increment(replica.service + state_label(replica.state))
  }

  if counts.is_empty() { return "none" }
  counts.keys().sorted().map(label => "{counts[label]} {label}").join(", ")
}

table state_label(state: State) -> Str {
  :start_sent => " (start pending)"
  :starting   => " (starting)"
  :running    => ""
  :stop_sent  => " (stop pending)"
  :stopping   => " (stopping)"
}

fn explain(fleet: [Host], service: Service) -> List<Text> {
  var notes = List<Text>()
  missing = unplaced(fleet, service)
  if missing > 0 {
    notes.push("{service.name}: couldn't place {copies(missing)} of {service.memory_mb} MB:")
    if fleet.is_empty() { notes.push("  no host is declared") }
    for host in fleet {
      notes.push("  {host.declared.name} {why_not(host, service)}")
    }
  }

  for host in fleet {
    name = host.declared.name
    var reasons = List<Text>()
    if host.gives_up_a_copy_of(service.name) { reasons.push(failed_starts.took_too_long) }
    if missing == 0 and host.setbacks.get(service.name) is some(setback) {
      reasons.push_unique(setback.reason)
    }

    for reason in reasons {
      notes.push("{service.name}: a start on {name} failed: {reason}")
    }

    leaving =
      host.running(service.name) - host.settled(service) + standings.holdovers(host, service)
    if leaving > 0 {
      cause = if host.declared.is_in_repair { "for the repair" } else { "for the new size" }
      notes.push("{service.name}: keeping {copies(leaving)} on {name} until replaced {cause}")
    }
  }

  notes
}

const untried = "has room, and may be tried in a later pass"

fn why_not(host: Host, service: Service) -> Text {
  match host.obstacle(service) {
    some(:no_answer) => "isn't answering"
    some(:in_repair) => "is in repair"
    some(:no_room) => {
      freeing = host.used_mb() - host.live_mb()
      room = "has {max(host.free_mb(), 0)} MB free"
      if freeing > 0 { "{room}, and is stopping {freeing} MB of copies" } else { room }
    }

    // With room to spare, a copy is only missing because its start was refused in this pass.
    none => match host.setbacks.get(service.name) {
      some(setback) => "failed to start it: {setback.reason}"
      none => untried
    }
  }
}

fn explain_spread(fleet: Fleet, service: Service) -> List<Text> {
  if fleet.hosts.first_where(host => host.has_move_of(service.name)) is some(destination) {
    return ["{service.name}: moving a copy to {destination.declared.name}"]
  }

  behind = spread.hosts_behind(fleet.hosts, service)
  if behind.is_empty() or not spread.is_whole(fleet.hosts, service) { return [] }

  var notes: List<Text> = ["{service.name}: isn't evenly spread:"]
  for at in behind {
    host = fleet.hosts[at]
    notes.push("  {host.declared.name} {why_no_move(fleet, host, service)}")
  }

  notes
}

fn why_no_move(fleet: Fleet, host: Host, service: Service) -> Text {
  if host.obstacle(service) is not none { return why_not(host, service) }

  var reasons = List<Text>()
  if host.is_stopping_a_copy() { reasons.push("is stopping a copy") }
  if fleet.pace().wait_end(host.returned_at) is some(end) {
    reasons.push("was silent, and has to wait until {end}")
  }

  if host.failed_moves.get(service.name) is some(failure) {
    if fleet.pace().wait_end(failure.at) is some(end) {
      reasons.push("has to wait until {end}, as a move failed there: {failure.reason}")
    } else if host.refused_moves.has(service.name) {
      reasons.push("refused the move: {failure.reason}")
    }
  }

  if not reasons.is_empty() { return reasons.join("; ") }

  // A move that was refused is over, but it had its turn in this pass.
  if fleet.hosts.first_where(other => other.refused_moves.has(service.name)) is some(refuser) {
    return "has room, but {refuser.declared.name} was tried first"
  }

  refusals = fleet.hosts.sum(other => other.refused_moves.size)
  if moving.count_moves(fleet.hosts) + refusals >= fleet.max_moves {
    return "has to wait its turn, as max_moves is {fleet.max_moves}"
  }

  untried
}

fn host_notes(host: Host) -> List<Text> {
  name = host.declared.name
  match host.contact {
    :answering => host.troubles.map(trouble => "{name} {trouble}")
    :silent(silence) => [
      "{name} is in its grace period, silent since {silence.since}: {silence.reason}",
    ]
    :lost(silence) => [
      "{name} is past its grace period, silent since {silence.since}: {silence.reason}",
    ]
  }
}

fn copies(count: Int) -> Text { count.with_noun("copy", "copies") }
