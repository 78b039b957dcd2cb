// What's known about one host: whether it answers, and which copies it holds.
part terms/one_host

import json { Json }
import ./declaration { DeclaredHost, Megabytes, Service }
import ./terms/reports { takes_in }
import ./terms/start_limits { keeps_times }

// The two `_sent` states are pending: the order may or may not have been carried out.
pub type State = start_sent | starting | running | stop_sent | stopping

// The states that an agent may report.
pub type Phase = starting | running | stopping

pub table Phase.state(self) -> State {
  :starting => :starting
  :running  => :running
  :stopping => :stopping
}

// A copy as its agent lists it.
pub data Listed is Json { id: Text, service: Text, memory_mb: Megabytes, state: Phase }

// Once its stop has been accepted, a copy is told to stop again until it's listed as stopping.
fn Listed.to_replica(self, is_stop_accepted: Bool, ran_earlier: Bool) -> Replica {
  state: State = if is_stop_accepted and @state is not :stopping {
    :stop_sent
  } else {
    @state.state()
  }

  Replica {
    id: @id,
    service: @service,
    memory_mb: @memory_mb,
    state,
    is_stop_accepted,
    has_run: ran_earlier or state is :running,
  }
}

// One copy of a service. It `has_run` once it has been reported running. Ask `has_accepted_stop` in
// place of reading `is_stop_accepted`.
pub data Replica is Json {
  id: Text,
  service: Text,
  memory_mb: Megabytes,
  state: State,
  is_stop_accepted: Bool? = none,
  has_run: Bool = false,
}

// Older states don't say why a copy is stopping, so it's taken to have been told to.
pub fn Replica.has_accepted_stop(self) -> Bool { @is_stop_accepted else (@state is :stopping) }

pub fn Replica.is_live(self) -> Bool { @state is :start_sent | :starting | :running }

// Whether it's a copy of the service as that's declared now. One of an earlier size isn't.
pub fn Replica.is_current(self, service: Service) -> Bool {
  @memory_mb == service.memory_mb and @service == service.name
}

// A silent host becomes lost when its grace period is over.
pub type Contact = answering | silent(Silence) | lost(Silence)

pub data Silence { since: Moment, reason: Text }

// In how many passes a service has failed to start on a host, and why it did last. `age` is how
// many passes ago that was. It isn't a time, so that a clock that's set back costs no host its
// turn. `turns` is in how many of those the service has lacked a copy, and this host was next for
// it.
pub data Setback { passes: Int, reason: Text, age: Int = 0, turns: Int = 0 }

// The extra copy that a move has started, and its service's entry as that was then.
pub data Move { id: Text, service: Service }

// `at` is the time of the pass that saw the move fail.
pub data FailedMove { at: Moment, reason: Text }

// A copy that has yet to come up. `since` is the time of the pass that ordered it, or that first
// saw it starting. It `has_failed` once it has been given up, even if it then isn't stopped.
pub data Attempt { since: Moment, has_failed: Bool = false }

// A host that doesn't answer keeps the replicas that it was last known to have. `setbacks` is by
// service, and `troubles` says what went wrong with this pass's orders. `moves` has those that are
// under way to this host, and `returned_at` is the time of the pass that last saw a silence end.
// `failed_moves` has each service's latest, and `refused_moves` names the services whose moves were
// refused in this pass. `attempts` is by id, and `overdue` has the ids of the copies
// that this pass gives up.
pub type Host {
  pub readonly declared: DeclaredHost,
  pub readonly contact: Contact,
  pub readonly replicas: List<Replica>,
  pub readonly setbacks: Map<Text, Setback> = Map(),
  pub readonly troubles: List<Text> = [],
  pub readonly moves: List<Move> = [],
  pub readonly returned_at: Moment? = none,
  pub readonly failed_moves: Map<Text, FailedMove> = Map(),
  pub readonly refused_moves: List<Text> = [],
  pub readonly attempts: Map<Text, Attempt> = Map(),
  pub readonly overdue: Set<Text> = Set(),
}
  // Once a start is to be sent, all that's confirmed or pending fits in the declared memory.
  claim if @contact is :answering and @replicas.any(replica => replica.state is :start_sent) {
    @replicas.sum(replica => replica.memory_mb) <= @declared.memory_mb
      and not @declared.is_in_repair
  }

  // A copy whose stop was accepted doesn't count toward its service.
  claim every replica in @replicas { not (replica.has_accepted_stop() and replica.is_live()) }

pub Host is Json

// Why a host can't take another copy of a service.
pub type Obstacle = no_answer | in_repair | no_room

// A pass's commands for one host. `stop` holds ids.
pub data Orders { stop: List<Text>, start: List<Start> }

pub data Start { id: Text, service: Text, memory_mb: Megabytes }

pub fn Orders.is_empty(self) -> Bool { @stop.is_empty() and @start.is_empty() }

// A host that has never been asked. It's taken to be empty until it says otherwise.
pub fn Host.new(declared: DeclaredHost) -> Host {
  Host { declared, contact: :answering, replicas: [] }
}

const never_came_up = "it never came up"
pub const took_too_long = "it took too long to start"

// A report settles everything that was pending, since an agent refuses any orders that reach it
// after a later report.
pub fn Host.after_report(
  self,
  declared: DeclaredHost,
  listed: [Listed],
  now: Moment,
  overdue: Set<Text> = Set(),
) -> Host {
  claim result.declared == declared and result.contact is :answering
  claim takes_in(result, self, listed) and result.overdue == overdue
  claim keeps_times(result, self, listed, now)

  alive = Set.of(listed.filter(one => one.state is not :stopping).map(one => copy one.id))
  var failed = Map<Text, Text>()
  for replica in @replicas {
    if @attempts.get(replica.id)?.has_failed == true { continue }
    if replica.state is :start_sent | :starting and not alive.has(replica.id) {
      failed[replica.service] = never_came_up
    }
  }

  var moves = List<Move>(), failed_moves = copy @failed_moves
  for move in @moves {
    match listed.first_where(replica => replica.id == move.id)?.state {
      some(:running) => {}
      some(:starting) if not overdue.has(move.id) => moves.push(move)
      some(:starting) => failed_moves[move.service.name] = FailedMove {
        at: now,
        reason: took_too_long,
      }
      else => failed_moves[move.service.name] = FailedMove { at: now, reason: never_came_up }
    }
  }

  var attempts = Map<Text, Attempt>()
  for replica in listed {
    if replica.state is not :starting { continue }
    var attempt = (@attempts.get(replica.id) else Attempt { since: now }).as_of(now)
    if overdue.has(replica.id) and not attempt.has_failed {
      failed[replica.service] = took_too_long
      attempt.has_failed = true
    }

    attempts[replica.id] = attempt
  }

  accepted = @accepted_stops()
  have_run = @have_run()
  replicas = listed.map(one => one.to_replica(accepted.has(one.id), have_run.has(one.id)))

  // A copy that comes up shows that its service's earlier failures here are over.
  var setbacks = one_pass_older(@setbacks)
  for replica in replicas {
    if replica.state is :running and not have_run.has(replica.id) {
      _ = setbacks.swap_remove(replica.service)
    }
  }

  Host {
    declared,
    contact: :answering,
    replicas,
    setbacks: with_failures(setbacks, failed),
    moves,
    returned_at: if @contact is :answering { @returned_at } else { now },
    failed_moves,
    refused_moves: [],
    attempts,
    overdue,
  }
}

// The ids of the copies that the agent has agreed to stop, in any pass.
pub fn Host.accepted_stops(self) -> Set<Text> {
  claim every id: Text { result.has(id) == @has_accepted_stop_of(id) }

  Set.of(@replicas.filter(replica => replica.has_accepted_stop()).map(replica => copy replica.id))
}

// The ids of the copies that have been reported running. In older states, only the state says so.
fn Host.have_run(self) -> Set<Text> {
  claim every id: Text { result.has(id) == @has_run(id) }

  have_run = @replicas.filter(replica => replica.has_run or replica.state is :running)
  Set.of(have_run.map(replica => copy replica.id))
}

// If the clock was set back, a copy's time starts again, as a grace period does.
fn Attempt.as_of(self, now: Moment) -> Attempt { Attempt { ..self, since: min(@since, now) } }

fn one_pass_older(take setbacks: Map<Text, Setback>) -> Map<Text, Setback> {
  for _, edit setback in setbacks { setback.age += 1 }
  setbacks
}

// `failed` has a reason for each service that didn't start.
fn with_failures(take setbacks: Map<Text, Setback>, failed: Map<Text, Text>) -> Map<Text, Setback> {
  for service, reason in failed {
    setbacks[service] = Setback {
      passes: (setbacks.get(service)?.passes else 0) + 1,
      reason,
      age: 0,
      turns: 0,
    }
  }

  setbacks
}

// The grace period runs from the first question that went unanswered, and not from the last answer.
// Otherwise one missed answer after the reconciler had itself been down would use it all up.
pub fn Host.after_silence(
  self,
  declared: DeclaredHost,
  reason: Str,
  now: Moment,
  grace: Duration,
) -> Host {
  claim result.declared == declared and result.replicas == @replicas
  claim result.contact is :silent(silence) | :lost(silence)
    and silence.since == min(@silent_since() else now, now)
    and (result.contact is :lost(_)) == (now - silence.since >= grace)
  claim result.overdue.is_empty() and keeps_times(result, self, [], now)

  // If the clock was set back, the period starts again instead of waiting for it to catch up.
  silence = Silence { since: min(@silent_since() else now, now), reason }
  contact: Contact = if now - silence.since >= grace { :lost(silence) } else { :silent(silence) }
  var attempts = copy @attempts
  for _, edit attempt in attempts { attempt = attempt.as_of(now) }
  Host {
    ..self,
    declared,
    contact,
    setbacks: one_pass_older(@setbacks),
    troubles: [],
    refused_moves: [],
    attempts,
    overdue: Set(),
  }
}

fn Host.silent_since(self) -> Moment? {
  match @contact {
    :answering => none
    :silent(silence) | :lost(silence) => silence.since
  }
}

// A copy holds its memory until a report no longer lists it, even if it has been told to stop.
pub fn Host.used_mb(self) -> Int { @replicas.sum(replica => replica.memory_mb) }

pub fn Host.free_mb(self) -> Int { @declared.memory_mb - @used_mb() }

// How many of the service's declared copies this host supplies. The rest need starting elsewhere.
pub fn Host.supplies(self, service: Service) -> Int {
  if @contact is :lost(_) or @declared.is_in_repair { return 0 }
  @replicas.count(replica => replica.is_live() and replica.is_current(service))
}

pub fn Host.obstacle(self, service: Service) -> Obstacle? {
  claim (result is none) == @can_take(service)

  if @contact is not :answering { return :no_answer }
  if @declared.is_in_repair { return :in_repair }
  if @free_mb() < service.memory_mb { return :no_room }
  none
}

pub fn Host.start(edit self, service: Service, id: Str) {
  proved require @can_take(service)

  @replicas.push(Replica {
    id,
    service: service.name,
    memory_mb: service.memory_mb,
    state: :start_sent,
    is_stop_accepted: false,
  })
}

// The memory that will be in use once the stops have taken effect.
pub fn Host.live_mb(self) -> Int {
  @replicas.sum(replica => if replica.is_live() { replica.memory_mb } else { 0 })
}

// That happens if its declared memory is lowered, or someone else starts a copy.
pub fn Host.is_overfull(self) -> Bool {
  @contact is :answering and @live_mb() > @declared.memory_mb
}

// Only a host that has just answered is believed.
pub fn Host.running(self, name: Str) -> Int {
  if @contact is not :answering { return 0 }
  @replicas.count(replica => replica.state is :running and replica.service == name)
}

pub fn Host.stop(edit self, at: Size) {
  proved require @contact is :answering
  require at < @replicas.size

  @replicas[at].state = :stop_sent
}

// Takes back a stop that hasn't been sent yet. `was` is the state that the report gave.
pub fn Host.keep(edit self, at: Size, was: State) {
  proved require @contact is :answering and was is :starting | :running
  proved require at < @replicas.size and @replicas[at].is_stop_accepted != true

  @replicas[at].state = was
}

// What's pending on a silent host is from an earlier pass, and has to be looked up, not sent again.
pub fn Host.orders(self) -> Orders {
  claim result.is_empty()
    == (@contact is not :answering
      or every replica in @replicas { replica.state is not :start_sent | :stop_sent })

  // They name the copies that the plan marked, each once, and no others.
  claim if @contact is :answering {
    result.stop
        == @replicas.filter(replica => replica.state is :stop_sent).map(replica => copy replica.id)
      and result.start
        == @replicas.filter(replica => replica.state is :start_sent).map(replica => Start {
          id: replica.id,
          service: replica.service,
          memory_mb: replica.memory_mb,
        })
  }

  // The starts that are sent fit beside all else that's there, even if every stop fails.
  claim if not result.start.is_empty() {
    result.start.sum(start => start.memory_mb)
        + @replicas.sum(replica => if replica.state is :start_sent { 0 } else { replica.memory_mb })
      <= @declared.memory_mb
  }

  if @contact is not :answering { return Orders { stop: [], start: [] } }

  stops = @replicas.filter(replica => replica.state is :stop_sent)
  starts = @replicas.filter(replica => replica.state is :start_sent)
  Orders {
    stop: stops.map(replica => copy replica.id),
    start: starts.map(replica => {
      Start { id: replica.id, service: replica.service, memory_mb: replica.memory_mb }
    }),
  }
}

// The agent has taken every order but those in `refused`, which has a reason for each id.
pub fn Host.note_receipt(edit self, refused: Map<Text, Text>, now: Moment) {
  claim @declared == old @declared and @contact == old @contact
  claim every was in old @replicas {
    (was.state is :start_sent and refused.has(was.id)) or @remembers(was)
  }

  claim every was in old @replicas {
    if was.state is :stop_sent and not refused.has(was.id) { @has_accepted_stop_of(was.id) }
  }

  var kept = List<Replica>(), failed = Map<Text, Text>()
  for replica in @replicas {
    match (replica.state, refused.get(replica.id)) {
      (:start_sent, none) => kept.push(Replica { ..replica, state: :starting })
      (:stop_sent, none) =>
        kept.push(Replica { ..replica, state: :stopping, is_stop_accepted: true })
      (:start_sent, some(reason)) => {
        failed[replica.service] = reason
        if @moves.find_where(move => move.id == replica.id) is some(at) {
          @moves.remove(at)
          @failed_moves[replica.service] = FailedMove { at: now, reason }
          @refused_moves.push(replica.service)
        }
      }
      (:stop_sent, some(reason)) => {
        @troubles.push("refused to stop {replica.id}: {reason}")
        kept.push(replica)
      }
      (:starting | :running | :stopping, _) => kept.push(replica)
    }
  }

  @replicas = kept
  @setbacks = with_failures(@setbacks, failed)
}

// The orders stay pending until the next report.
pub fn Host.note_no_receipt(edit self, reason: Str) {
  @troubles.push("didn't confirm its orders: {reason}")
}

pub fn Host.keep_setbacks(edit self, services: Set<Text>) {
  @setbacks.retain((service, _) => services.has(service))
}

pub fn Host.count_turn(edit self, name: Str) {
  if edit @setbacks.get(name) is some(setback) { setback.turns += 1 }
}

// How many of the service's copies are confirmed to be running here, and can stay.
pub fn Host.settled(self, service: Service) -> Int {
  if @contact is not :answering or @declared.is_in_repair { return 0 }
  @replicas.count(replica => replica.state is :running and replica.is_current(service))
}

// Whether the copy is due to be replaced, and is starting again after it has run.
pub fn Host.is_waiting(self, replica: Replica, service: Service) -> Bool {
  replica.state is :starting
    and replica.has_run
    and replica.service == service.name
    and (@declared.is_in_repair or not replica.is_current(service))
}

pub fn Host.waiting(self, service: Service) -> Int {
  if @contact is not :answering { return 0 }
  @replicas.count(replica => @is_waiting(replica, service))
}

// ## Moves

pub fn Host.begin_move(edit self, service: Service, id: Str) {
  proved require @can_take(service)

  @start(service, id)
  @moves.push(Move { id, service })
}

pub fn Host.has_move_of(self, name: Str) -> Bool { @moves.any(move => move.service.name == name) }

// Whether it's the copy of a move that's under way.
pub fn Host.is_moving_in(self, replica: Replica) -> Bool {
  replica.state is :start_sent | :starting and @moves.any(move => move.id == replica.id)
}

pub fn Host.is_stopping_a_copy(self) -> Bool { @replicas.any(replica => not replica.is_live()) }

// The copy of a move that's called off is left to be treated like any other.
pub fn Host.call_off_moves(edit self, services: [Service]) {
  is_unfit = @contact is :lost(_) or @is_overfull() or @declared.is_in_repair
  @moves.retain(move => not is_unfit and services.has(move.service))
}

// If the clock was set back, a wait starts again, as a grace period does. A failure is forgotten
// only once its wait is over and its service is no longer declared.
pub fn Host.review_waits(edit self, services: Set<Text>, now: Moment, wait: Duration) {
  @returned_at = @returned_at.map(at => min(at, now))
  for _, edit failure in @failed_moves { failure.at = min(failure.at, now) }
  @failed_moves.retain((service, failure) => services.has(service) or now - failure.at < wait)
}

// ## Start limits

// Every start is timed, since its service may yet be given a limit. What's pending on a silent host
// is from an earlier pass.
pub fn Host.time_starts(edit self, now: Moment) {
  claim times_its_starts(old self, self, now)

  if @contact is not :answering { return }
  for replica in @replicas {
    if replica.state is :start_sent { @attempts[replica.id] = Attempt { since: now } }
  }
}

pub fn Host.gives_up_a_copy_of(self, name: Str) -> Bool {
  not @overdue.is_empty()
    and @replicas.any(replica => replica.service == name and @overdue.has(replica.id))
}
