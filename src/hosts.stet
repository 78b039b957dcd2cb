// What's known about one host: whether it answers, and which copies it holds.
part hosts/attempts, hosts/moves, hosts/orders, hosts/reports, terms/one_host

import json { Json }
import ./declaration { DeclaredHost, Megabytes, Service }
import ./failed_starts { Setback }
import ./replicas { Listed, Replica, State }
import ./terms/reports { takes_in }
import ./terms/start_limits { keeps_times, timed_from }

// A silent host becomes lost when its grace period is over.
pub type Contact = answering | silent(Silence) | lost(Silence)

pub data Silence { since: Moment, reason: Text }

pub type Host {
  pub readonly declared: DeclaredHost,

  // These are remembered from pass to pass.
  pub readonly contact: Contact,
  pub readonly replicas: List<Replica>,               // as last known, if it doesn't answer
  pub setbacks: Map<Text, Setback> = Map(),           // its failed starts, by service
  pub readonly attempts: Map<Text, Attempt> = Map(),  // the copies yet to come up, by id

  // So are these, for moves to this host.
  pub readonly moves: List<Move> = [],                       // those under way
  pub readonly failed_moves: Map<Text, FailedMove> = Map(),  // each service's latest
  pub readonly returned_at: Moment? = none,                  // when a pass last saw a silence end

  // These last one pass, and are saved only for `status`. Each report or silence resets them.
  pub readonly overdue: Set<Text> = Set(),      // the ids of the copies to give up
  pub readonly troubles: List<Text> = [],       // what went wrong with the orders
  pub readonly refused_moves: List<Text> = [],  // the services whose moves were refused
}
  // Once a start is to be sent, all that's confirmed or pending fits in the declared memory.
  claim if @contact is :answering and @replicas.any(replica => replica.state is :start_sent) {
    @replicas.sum(replica => replica.memory_mb) <= @declared.memory_mb
      and not @declared.is_in_repair
  }

  // A copy whose stop was accepted doesn't count toward its service.
  claim every replica in @replicas { not (replica.has_accepted_stop() and replica.is_live()) }

pub Host is Json

// A host that has never been asked. It's taken to be empty until it says otherwise.
pub fn Host.new(declared: DeclaredHost) -> Host {
  Host { declared, contact: :answering, replicas: [] }
}

// A copy holds its memory until a report no longer lists it, even if it has been told to stop.
pub fn Host.used_mb(self) -> Int { @replicas.sum(replica => replica.memory_mb) }

pub fn Host.free_mb(self) -> Int { @declared.memory_mb - @used_mb() }

// The memory that will be in use once the stops have taken effect.
pub fn Host.live_mb(self) -> Int {
  @replicas.sum(replica => if replica.is_live() { replica.memory_mb } else { 0 })
}

// That happens if its declared memory is lowered, or someone else starts a copy.
pub fn Host.is_overfull(self) -> Bool {
  @contact is :answering and @live_mb() > @declared.memory_mb
}

// Why a host can't take another copy of a service.
pub type Obstacle = no_answer | in_repair | no_room

pub fn Host.obstacle(self, service: Service) -> Obstacle? {
  claim (result is none) == @can_take(service)

  if @contact is not :answering { return :no_answer }
  if @declared.is_in_repair { return :in_repair }
  if @free_mb() < service.memory_mb { return :no_room }
  none
}

// Whether it's a copy of the service that isn't due to be replaced, for a repair or a new size.
pub fn Host.can_stay(self, replica: Replica, service: Service) -> Bool {
  not @declared.is_in_repair and replica.is_current(service)
}

// How many of the service's declared copies this host supplies. The rest need starting elsewhere.
pub fn Host.supplies(self, service: Service) -> Int {
  if @contact is :lost(_) { return 0 }
  @replicas.count(replica => replica.is_live() and @can_stay(replica, service))
}

// How many of the service's copies are confirmed to be running here, and can stay.
pub fn Host.settled(self, service: Service) -> Int {
  if @contact is not :answering { return 0 }
  @replicas.count(replica => replica.state is :running and @can_stay(replica, service))
}

// Only a host that has just answered is believed.
pub fn Host.running(self, name: Str) -> Int {
  if @contact is not :answering { return 0 }
  @replicas.count(replica => replica.state is :running and replica.service == name)
}
