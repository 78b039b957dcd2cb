// What a pass learns of a host from its report, or from its silence.
part of hosts

// A report settles everything that was pending, since an agent refuses any orders that reach it
// after a later report.
pub fn Host.after_report(
  self,
  declared: DeclaredHost,
  listed: [Listed],
  now: Moment,
  overdue: Set<Text> = Set(),
) -> Host {
  claim result.declared == declared and result.contact is :answering
  claim takes_in(result, self, listed) and result.overdue == overdue
  claim keeps_times(result, self, listed, now)

  var moves = List<Move>(), failed_moves = copy @failed_moves
  for move in @moves {
    match listed.first_where(replica => replica.id == move.id)?.state {
      some(:running) => {}
      some(:starting) if not overdue.has(move.id) => moves.push(move)
      some(:starting) => failed_moves[move.service.name] = FailedMove {
        at: now,
        reason: failed_starts.took_too_long,
      }
      else => failed_moves[move.service.name] = FailedMove {
        at: now,
        reason: failed_starts.never_came_up,
      }
    }
  }

  var attempts = Map<Text, Attempt>()
  for replica in listed {
    if replica.state is not :starting { continue }
    var attempt = (@attempts.get(replica.id) else Attempt { since: now }).as_of(now)
    if overdue.has(replica.id) { attempt.has_failed = true }
    attempts[replica.id] = attempt
  }

  accepted = @accepted_stops()
  have_run = @have_run()
  replicas = listed.map(one => one.to_replica(accepted.has(one.id), have_run.has(one.id)))

  var setbacks = failed_starts.one_pass_older(@setbacks)
  failed_starts.forget_on_first_run(edit setbacks, replicas, have_run)
  failed_starts.count(edit setbacks, failed_starts.shown_by_report(self, listed, overdue))
  Host {
    declared,
    contact: :answering,
    replicas,
    setbacks,
    moves,
    returned_at: if @contact is :answering { @returned_at } else { now },
    failed_moves,
    refused_moves: [],
    attempts,
    overdue,
  }
}

// The ids of the copies that the agent has agreed to stop, in any pass.
pub fn Host.accepted_stops(self) -> Set<Text> {
  claim every id: Text { result.has(id) == @has_accepted_stop_of(id) }

  Set.of(@replicas.filter(replica => replica.has_accepted_stop()).map(replica => copy replica.id))
}

// The ids of the copies that have been reported running. In older states, only the state says so.
fn Host.have_run(self) -> Set<Text> {
  claim every id: Text { result.has(id) == @has_run(id) }

  have_run = @replicas.filter(replica => replica.has_run or replica.state is :running)
  Set.of(have_run.map(replica => copy replica.id))
}

// The grace period runs from the first question that went unanswered, and not from the last answer.
// Otherwise one missed answer after the reconciler had itself been down would use it all up.
pub fn Host.after_silence(
  self,
  declared: DeclaredHost,
  reason: Str,
  now: Moment,
  grace: Duration,
) -> Host {
  claim result.declared == declared and result.replicas == @replicas
  claim result.contact is :silent(silence) | :lost(silence)
    and silence.since == min(@silent_since() else now, now)
    and (result.contact is :lost(_)) == (now - silence.since >= grace)
  claim result.overdue.is_empty() and keeps_times(result, self, [], now)

  // If the clock was set back, the period starts again instead of waiting for it to catch up.
  silence = Silence { since: min(@silent_since() else now, now), reason }
  contact: Contact = if now - silence.since >= grace { :lost(silence) } else { :silent(silence) }
  var attempts = copy @attempts
  for _, edit attempt in attempts { attempt = attempt.as_of(now) }
  Host {
    ..self,
    declared,
    contact,
    setbacks: failed_starts.one_pass_older(@setbacks),
    troubles: [],
    refused_moves: [],
    attempts,
    overdue: Set(),
  }
}

fn Host.silent_since(self) -> Moment? {
  match @contact {
    :answering => none
    :silent(silence) | :lost(silence) => silence.since
  }
}
