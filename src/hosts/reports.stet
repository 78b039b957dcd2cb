// What a pass learns of a host from its report, or from its silence.
part of hosts

// A report settles everything that was pending, since an agent refuses any orders that reach it
// after a later report.
pub fn Host.after_report(
  self,
  declared: DeclaredHost,
  listed: [Listed],
  now: Moment,
  overdue: Set<Text> = Set(),
) -> Host {
  claim result.declared == declared and result.contact is :answering
  claim takes_in(result, self, listed) and result.overdue == overdue
  claim keeps_times(result, self, listed, now)

  accepted = @accepted_stops()
  ran_earlier = @ids_that_have_run()
  held = listed.map(one => one.to_replica(accepted.has(one.id), ran_earlier.has(one.id)))

  var setbacks = failed_starts.one_pass_older(@setbacks)
  failed_starts.forget_on_first_run(edit setbacks, held, ran_earlier)
  failed_starts.count(edit setbacks, failed_starts.shown_by_report(self, listed, overdue))

  (moves, failed_moves) = @moves_after_report(listed, overdue, now)
  Host {
    declared,
    contact: :answering,
    replicas: held,
    setbacks,
    attempts: @attempts_after_report(listed, overdue, now),
    moves,
    failed_moves,
    returned_at: if @contact is :answering { @returned_at } else { now },
    overdue,
    troubles: [],
    refused_moves: [],
  }
}

// The ids of the copies that the agent has agreed to stop, in any pass.
pub fn Host.accepted_stops(self) -> Set<Text> {
  claim every id: Text { result.has(id) == @has_accepted_stop_of(id) }

  Set.of(@replicas.filter(replica => replica.has_accepted_stop()).map(replica => copy replica.id))
}

// The ids of the copies that have been reported running. In older states, only the state says so.
fn Host.ids_that_have_run(self) -> Set<Text> {
  claim every id: Text { result.has(id) == @has_reported_running(id) }

  ran = @replicas.filter(replica => replica.has_run or replica.state is :running)
  Set.of(ran.map(replica => copy replica.id))
}

// The grace period runs from the first question that went unanswered, and not from the last answer.
// Otherwise one missed answer after the reconciler had itself been down would use it all up.
pub fn Host.after_silence(
  self,
  declared: DeclaredHost,
  reason: Str,
  now: Moment,
  grace: Duration,
) -> Host {
  claim result.declared == declared and result.replicas == @replicas
  claim result.contact is :silent(silence) | :lost(silence)
    and silence.since == min(@silent_since() else now, now)
    and (result.contact is :lost(_)) == (now - silence.since >= grace)
  claim result.overdue.is_empty() and keeps_times(result, self, [], now)

  // If the clock was set back, the period starts again instead of waiting for it to catch up.
  silence = Silence { since: min(@silent_since() else now, now), reason }
  contact: Contact = if now - silence.since >= grace { :lost(silence) } else { :silent(silence) }
  Host {
    ..self,
    declared,
    contact,
    setbacks: failed_starts.one_pass_older(@setbacks),
    attempts: @attempts_after_silence(now),
    overdue: Set(),
    troubles: [],
    refused_moves: [],
  }
}

fn Host.silent_since(self) -> Moment? {
  match @contact {
    :answering => none
    :silent(silence) | :lost(silence) => silence.since
  }
}
