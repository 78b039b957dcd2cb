// A pass's commands for a host: marking them, sending them and taking in their receipt.
part of hosts

// A pass's commands for one host. `stop` holds ids.
pub data Orders { stop: List<Text>, start: List<Start> }

pub data Start { id: Text, service: Text, memory_mb: Megabytes }

pub fn Orders.is_empty(self) -> Bool { @stop.is_empty() and @start.is_empty() }

pub fn Host.start(edit self, service: Service, id: Str) {
  proved require @can_take(service)

  @replicas.push(Replica {
    id,
    service: service.name,
    memory_mb: service.memory_mb,
    state: :start_sent,
    is_stop_accepted: false,
  })
}

pub fn Host.stop(edit self, at: Size) {
  proved require @contact is :answering
  require at < @replicas.size

  @replicas[at].state = :stop_sent
}

// Takes back a stop that hasn't been sent yet. `was` is the state that the report gave.
pub fn Host.keep(edit self, at: Size, was: State) {
  proved require @contact is :answering and was is :starting | :running
  proved require at < @replicas.size and not @replicas[at].has_accepted_stop()

  @replicas[at].state = was
}

// What's pending on a silent host is from an earlier pass, and has to be looked up, not sent again.
pub fn Host.orders(self) -> Orders {
  claim result.is_empty()
    == (@contact is not :answering
      or every replica in @replicas { replica.state is not :start_sent | :stop_sent })

  // They name the copies that the plan marked, each once, and no others.
  claim if @contact is :answering {
    result.stop
        == @replicas.filter(replica => replica.state is :stop_sent).map(replica => copy replica.id)
      and result.start
        == @replicas.filter(replica => replica.state is :start_sent).map(replica => Start {
          id: replica.id,
          service: replica.service,
          memory_mb: replica.memory_mb,
        })
  }

  // The starts that are sent fit beside all else that's there, even if every stop fails.
  claim if not result.start.is_empty() {
    result.start.sum(start => start.memory_mb)
        + @replicas.sum(replica => if replica.state is :start_sent { 0 } else { replica.memory_mb })
      <= @declared.memory_mb
  }

  if @contact is not :answering { return Orders { stop: [], start: [] } }

  stops = @replicas.filter(replica => replica.state is :stop_sent)
  starts = @replicas.filter(replica => replica.state is :start_sent)
  Orders {
    stop: stops.map(replica => copy replica.id),
    start: starts.map(replica => {
      Start { id: replica.id, service: replica.service, memory_mb: replica.memory_mb }
    }),
  }
}

// The agent has taken every order but those in `refused`, which has a reason for each id.
pub fn Host.note_receipt(edit self, refused: Map<Text, Text>, now: Moment) {
  claim @declared == old @declared and @contact == old @contact
  claim every was in old @replicas {
    (was.state is :start_sent and refused.has(was.id)) or @remembers(was)
  }

  claim every was in old @replicas {
    if was.state is :stop_sent and not refused.has(was.id) { @has_accepted_stop_of(was.id) }
  }

  var kept = List<Replica>(), failed = Map<Text, Text>()
  for replica in @replicas {
    match (replica.state, refused.get(replica.id)) {
      (:start_sent, none) => kept.push(Replica { ..replica, state: :starting })
      (:stop_sent, none) =>
        kept.push(Replica { ..replica, state: :stopping, is_stop_accepted: true })
      (:start_sent, some(reason)) => {
        failed[replica.service] = reason
        if @moves.find_where(move => move.id == replica.id) is some(at) {
          @moves.remove(at)
          @failed_moves[replica.service] = FailedMove { at: now, reason }
          @refused_moves.push(replica.service)
        }
      }
      (:stop_sent, some(reason)) => {
        @troubles.push("refused to stop {replica.id}: {reason}")
        kept.push(replica)
      }
      (:starting | :running | :stopping, _) => kept.push(replica)
    }
  }

  @replicas = kept
  failed_starts.count(edit @setbacks, failed)
}

// The orders stay pending until the next report.
pub fn Host.note_no_receipt(edit self, reason: Str) {
  @troubles.push("didn't confirm its orders: {reason}")
}
