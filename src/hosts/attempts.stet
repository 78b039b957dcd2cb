// How long a host's copies have been starting.
part of hosts

// A copy that has yet to come up. `since` is the time of the pass that ordered it, or that first
// saw it starting. It `has_failed` once it has been given up, even if it then isn't stopped.
pub data Attempt { since: Moment, has_failed: Bool = false }

// If the clock was set back, a copy's time starts again, as a grace period does.
fn Attempt.as_of(self, now: Moment) -> Attempt { Attempt { ..self, since: min(@since, now) } }

// Just the copies that are listed as starting are timed, and the overdue ones have failed.
fn Host.attempts_after_report(
  self,
  listed: [Listed],
  overdue: Set<Text>,
  now: Moment,
) -> Map<Text, Attempt> {
  claim every id: Text {
    result.has(id) == any one in listed { one.id == id and one.state is :starting }
  }

  claim every id, attempt in result { attempt.since == min(timed_from(self, id) else now, now) }

  var attempts = Map<Text, Attempt>()
  for one in listed {
    if one.state is not :starting { continue }
    var attempt = (@attempts.get(one.id) else Attempt { since: now }).as_of(now)
    if overdue.has(one.id) { attempt.has_failed = true }
    attempts[one.id] = attempt
  }

  attempts
}

fn Host.attempts_after_silence(self, now: Moment) -> Map<Text, Attempt> {
  var attempts = copy @attempts
  for _, edit attempt in attempts { attempt = attempt.as_of(now) }
  attempts
}

// Every start is timed, since its service may yet be given a limit. What's pending on a silent host
// is from an earlier pass.
pub fn Host.time_starts(edit self, now: Moment) {
  claim times_its_starts(old self, self, now)

  if @contact is not :answering { return }
  for replica in @replicas {
    if replica.state is :start_sent { @attempts[replica.id] = Attempt { since: now } }
  }
}

pub fn Host.has_given_up(self, id: Str) -> Bool { @attempts.get(id)?.has_failed == true }

pub fn Host.gives_up_a_copy_of(self, name: Str) -> Bool {
  not @overdue.is_empty()
    and @replicas.any(replica => replica.service == name and @overdue.has(replica.id))
}
