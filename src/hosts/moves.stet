// The moves to a host, and the waits that hold them back.
part of hosts

// The extra copy that a move has started, and its service's entry as that was then.
pub data Move { id: Text, service: Service }

// `at` is the time of the pass that saw the move fail.
pub data FailedMove { at: Moment, reason: Text }

pub fn Host.begin_move(edit self, service: Service, id: Str) {
  proved require @can_take(service)

  @start(service, id)
  @moves.push(Move { id, service })
}

pub fn Host.has_move_of(self, name: Str) -> Bool { @moves.any(move => move.service.name == name) }

// Whether it's the copy of a move that's under way.
pub fn Host.is_moving_in(self, replica: Replica) -> Bool {
  replica.state is :start_sent | :starting and @moves.any(move => move.id == replica.id)
}

pub fn Host.is_stopping_a_copy(self) -> Bool { @replicas.any(replica => not replica.is_live()) }

// Returns the moves that are still under way, and each service's latest failure. A move is over
// once its copy is running.
fn Host.moves_after_report(
  self,
  listed: [Listed],
  overdue: Set<Text>,
  now: Moment,
) -> (List<Move>, Map<Text, FailedMove>) {
  var under_way = List<Move>(), failures = copy @failed_moves
  for move in @moves {
    name = move.service.name
    match listed.first_where(one => one.id == move.id)?.state {
      some(:running) => {}
      some(:starting) if not overdue.has(move.id) => under_way.push(move)
      some(:starting) => failures[name] = FailedMove {
        at: now,
        reason: failed_starts.took_too_long,
      }
      some(:stopping) | none => failures[name] = FailedMove {
        at: now,
        reason: failed_starts.never_came_up,
      }
    }
  }

  (under_way, failures)
}

// The copy of a move that's called off is left to be treated like any other.
pub fn Host.call_off_moves(edit self, services: [Service]) {
  is_unfit = @contact is :lost(_) or @is_overfull() or @declared.is_in_repair
  @moves.retain(move => not is_unfit and services.has(move.service))
}

// If the clock was set back, a wait starts again, as a grace period does. A failure is forgotten
// only once its wait is over and its service is no longer declared.
pub fn Host.review_waits(edit self, services: Set<Text>, now: Moment, wait: Duration) {
  @returned_at = @returned_at.map(at => min(at, now))
  for _, edit failure in @failed_moves { failure.at = min(failure.at, now) }
  @failed_moves.retain((service, failure) => services.has(service) or now - failure.at < wait)
}
