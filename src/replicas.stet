// One copy of a service, as its agent lists it and as it's remembered.
import json { Json }
import ./declaration { Megabytes, Service }

// The two `_sent` states are pending: the order may or may not have been carried out.
pub type State = start_sent | starting | running | stop_sent | stopping

// The states that an agent may report.
pub type Phase = starting | running | stopping

pub table Phase.state(self) -> State {
  :starting => :starting
  :running  => :running
  :stopping => :stopping
}

// A copy as its agent lists it.
pub data Listed is Json { id: Text, service: Text, memory_mb: Megabytes, state: Phase }

// Once its stop has been accepted, a copy is told to stop again until it's listed as stopping.
pub fn Listed.to_replica(self, is_stop_accepted: Bool, ran_earlier: Bool) -> Replica {
  state: State = if is_stop_accepted and @state is not :stopping {
    :stop_sent
  } else {
    @state.state()
  }

  Replica {
    id: @id,
    service: @service,
    memory_mb: @memory_mb,
    state,
    is_stop_accepted,
    has_run: ran_earlier or state is :running,
  }
}

pub data Replica is Json {
  id: Text,
  service: Text,
  memory_mb: Megabytes,
  state: State,
  is_stop_accepted: Bool? = none,  // none in older states, which `has_accepted_stop` allows for
  has_run: Bool = false,           // whether it has ever been reported running
}

// Older states don't say why a copy is stopping, so it's taken to have been told to.
pub fn Replica.has_accepted_stop(self) -> Bool { @is_stop_accepted else (@state is :stopping) }

pub fn Replica.is_live(self) -> Bool { @state is :start_sent | :starting | :running }

// Whether it's a copy of the service as that's declared now. One of an earlier size isn't.
pub fn Replica.is_current(self, service: Service) -> Bool {
  @memory_mb == service.memory_mb and @service == service.name
}
