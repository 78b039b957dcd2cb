// The terms in which the claims speak of a single host. They're part of its module, since they're
// its methods or build a Host.
part of hosts

pub spec fn Host.can_take(self, service: Service) -> Bool {
  @contact is :answering
    and not @declared.is_in_repair
    and @replicas.sum(replica => replica.memory_mb) + service.memory_mb <= @declared.memory_mb
}

pub spec fn Host.has_accepted_stop_of(self, id: Str) -> Bool {
  any replica in @replicas { replica.id == id and replica.has_accepted_stop() }
}

pub spec fn Host.has_reported_running(self, id: Str) -> Bool {
  any replica in @replicas {
    replica.id == id and (replica.has_run or replica.state is :running)
  }
}

pub spec fn Host.remembers(self, was: Replica) -> Bool {
  any replica in @replicas { is_same_copy(was, replica) }
}

// An order may have been confirmed, but the copy counts toward its service just as it did.
pub spec fn is_same_copy(was: Replica, now: Replica) -> Bool {
  now == Replica { ..was, state: now.state, is_stop_accepted: now.is_stop_accepted }
    and (now.has_accepted_stop() or not was.has_accepted_stop())
    and now.is_live() == was.is_live()
    and (now.state is :running) == (was.state is :running)
}

pub spec fn differ_only_in_setbacks(before: [Host], after: [Host]) -> Bool {
  after.size == before.size and every at, host in before {
    identical(after[at], Host { ..host, setbacks: after[at].setbacks })
  }
}

pub spec fn Host.is_to_start(self, id: Str) -> Bool {
  @contact is :answering
    and any replica in @replicas { replica.id == id and replica.state is :start_sent }
}

// The copies that are to be started in this pass are timed from `now`, and that's all.
pub spec fn times_its_starts(before: Host, after: Host, now: Moment) -> Bool {
  identical(after, Host { ..before, attempts: after.attempts }) and every id: Text {
    after.attempts.get(id)?.since
      == if before.is_to_start(id) { now } else { before.attempts.get(id)?.since }
  }
}

// The overdue copies that are starting are told to stop, and that's all.
pub spec fn gives_up_overdue(before: Host, after: Host) -> Bool {
  identical(after, Host { ..before, replicas: after.replicas })
    and after.replicas.size == before.replicas.size
    and every at, was in before.replicas {
      is_given_up =
        before.contact is :answering and was.state is :starting and before.overdue.has(was.id)
      after.replicas[at] == if is_given_up { Replica { ..was, state: :stop_sent } } else { was }
    }
}
