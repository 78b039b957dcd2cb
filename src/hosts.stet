// What's known about one host: whether it answers, and which copies it holds.
import ./declaration { DeclaredHost, Megabytes }

// The two `_sent` states are pending: the order may or may not have been carried out.
pub type State = start_sent | starting | running | stop_sent | stopping

// One copy of a service.
pub data Replica { id: Text, service: Text, memory_mb: Megabytes, state: State }

// A silent host becomes lost when its grace period is over.
pub type Contact = answering | silent(Silence) | lost(Silence)

pub data Silence { since: Moment, reason: Text }

// A host that doesn't answer keeps the replicas that it was last known to have.
pub type Host {
  pub readonly declared: DeclaredHost,
  pub readonly contact: Contact,
  pub readonly replicas: List<Replica>,
}

// A host that has never been asked. It's taken to be empty until it says otherwise.
pub fn Host.new(declared: DeclaredHost) -> Host {
  Host { declared, contact: :answering, replicas: [] }
}

// A report settles everything that was pending, since an agent refuses any orders that reach it
// after a later report.
pub fn Host.after_report(self, declared: DeclaredHost, reported: [Replica]) -> Host {
  require reported.all(replica => replica.state is :starting | :running | :stopping)
  claim result.declared == declared and result.contact is :answering
  claim result.replicas == reported

  Host { declared, contact: :answering, replicas: reported }
}

// The grace period runs from the first question that went unanswered, and not from the last answer.
// Otherwise one missed answer after the reconciler had itself been down would use it all up.
pub fn Host.after_silence(
  self,
  declared: DeclaredHost,
  reason: Str,
  now: Moment,
  grace: Duration,
) -> Host {
  claim result.declared == declared and result.replicas == @replicas
  claim result.contact is :silent(silence) | :lost(silence)
    and silence.since == min(@silent_since() else now, now)
    and (result.contact is :lost(_)) == (now - silence.since >= grace)

  // If the clock was set back, the period starts again instead of waiting for it to catch up.
  silence = Silence { since: min(@silent_since() else now, now), reason }
  contact: Contact = if now - silence.since >= grace { :lost(silence) } else { :silent(silence) }
  Host { declared, contact, replicas: @replicas }
}

fn Host.silent_since(self) -> Moment? {
  match @contact {
    :answering => none
    :silent(silence) | :lost(silence) => silence.since
  }
}
