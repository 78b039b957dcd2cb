import ./replicas { Phase }
import ./samples { after_refusing, listing }

const declared = DeclaredHost { name: "a", memory_mb: 1000 }

fn web(id: Str, state: State) -> Replica {
  Replica {
    id,
    service: "web",
    memory_mb: 300,
    state,
    is_stop_accepted: false,
    has_run: state is :running,
  }
}

fn Host.reports(self, copies: [Replica], second: Int = 1000) -> Host {
  now = Moment.from_seconds(second)
  var host = @after_report(declared, listing(copies), now)
  host.review_waits(Set.of(["web"]), now, 300s)
  host
}

fn Host.misses(self, second: Int) -> Host {
  @after_silence(declared, "timed out", Moment.from_seconds(second), 60s)
}

test "a host is lost after a whole grace period of silence, and its copies are remembered" {
  host = Host(declared).reports([web("1", :running)]).misses(1000)
  expect host.misses(1059).contact is :silent(_)
  expect host.misses(1059).misses(1060).contact is :lost(_)
  expect host.misses(1060).replicas == [web("1", :running)]
}

test "one answer starts the grace period again" {
  host = Host(declared).misses(1000).reports([]).misses(1059)
  expect host.misses(1118).contact is :silent(_)
}

test "a clock that's set back doesn't put off the end of the grace period for long" {
  expect Host(declared).misses(1_000_000).misses(1000).misses(1060).contact is :lost(_)
}

test "a receipt confirms the orders that it doesn't refuse" {
  service = Service { name: "web", copies: 2, memory_mb: 300 }
  var host = Host(declared).reports([web("1", :running)])
  host.stop(0)
  host.start(service, "2")
  host.start(service, "3")
  host.note_receipt(Map.of_pairs([("1", "it's stuck"), ("3", "no image")]), Moment.epoch())

  expect host.replicas == [Replica { ..web("1", :stop_sent), has_run: true }, web("2", :starting)]
  expect host.troubles == ["refused to stop 1: it's stuck"]
  expect host.setbacks.get("web") == Setback { passes: 1, reason: "no image" }

  next = host.reports([])
  expect next.setbacks.get("web") == Setback { passes: 2, reason: "it never came up" }
  expect next.troubles.is_empty()
}

test "a copy that was reported stopping, but never told to, counts again if it runs" {
  expect Host(declared).reports([web("1", :stopping)]).reports([web("1", :running)]).running("web")
    == 1
}

// ## Moves

test "a host's wait runs from the pass that saw it return, and a break starts it again" {
  expect Host(declared).reports([]).returned_at is none

  back = Host(declared).misses(1000).reports([], 1010).reports([], 1020)
  expect back.returned_at == Moment.from_seconds(1010)
  expect back.misses(1030).reports([], 1040).returned_at == Moment.from_seconds(1040)

  // So does a clock that's set back to before the return.
  expect back.reports([], 500).reports([], 510).returned_at == Moment.from_seconds(500)
}

fn with_a_move() -> Host {
  var host = Host(declared)
  host.begin_move(Service { name: "web", copies: 2, memory_mb: 300, spread: true }, "1")
  host
}

fn failure_at(second: Int, reason: Str = "it never came up") -> FailedMove {
  FailedMove { at: Moment.from_seconds(second), reason }
}

test "a move goes on while its copy is starting, and fails unless that comes to be running" {
  starting = with_a_move().misses(990).reports([web("1", :starting)])
  expect starting.has_move_of("web") and starting.failed_moves.is_empty()

  done = starting.reports([web("1", :running)])
  expect done.moves.is_empty() and done.failed_moves.is_empty()

  failed = starting.reports([each(web("1", :stopping), web("2", :starting))], 1010)
  expect failed.moves.is_empty() and failed.failed_moves.get("web") == failure_at(1010)
}

test "a move fails if its start is refused, but not if a later receipt names its copy" {
  refusal: Map<Text, Text> = Map.of_pairs([("1", "no image")])
  var host = with_a_move()
  host.note_receipt(refusal, Moment.from_seconds(1000))
  expect host.moves.is_empty() and host.failed_moves.get("web") == failure_at(1000, "no image")

  host = with_a_move().reports([web("1", :starting)])
  host.note_receipt(refusal, Moment.from_seconds(1000))
  expect host.has_move_of("web") and host.failed_moves.is_empty()
}

test "a failure outlasts a silence, and its service's removal for as long as its wait" {
  var host = with_a_move().reports([], 1000).misses(1010).reports([], 5000)
  expect host.failed_moves.get("web") == failure_at(1000)
  expect host.reports([], 500).failed_moves.get("web") == failure_at(500)

  host.review_waits(Set(), Moment.from_seconds(1299), 300s)
  expect host.failed_moves.has("web")
  host.review_waits(Set(), Moment.from_seconds(1300), 300s)
  expect host.failed_moves.is_empty()
}

// ## Start limits

// The copy "1" is ordered at 1000 s.
fn with_a_start() -> Host {
  var host = Host(declared)
  host.start(Service { name: "web", copies: 1, memory_mb: 300 }, "1")
  host.time_starts(Moment.from_seconds(1000))
  host
}

fn Host.starting(self, second: Int) -> Host { @reports([web("1", :starting)], second) }

fn Host.timed_from(self) -> Int? { @attempts.get("1").map(attempt => attempt.since.seconds()) }

test "a start is timed from the pass that ordered it, through reports and silences" {
  expect with_a_start().starting(1010).starting(1020).timed_from() == 1000

  var silent = with_a_start().misses(1010)
  silent.time_starts(Moment.from_seconds(1010))
  expect silent.misses(2000).starting(2010).timed_from() == 1000
}

test "a copy that's just found starting is timed from the first pass that saw it so" {
  expect Host(declared).starting(1010).starting(1020).timed_from() == 1010

  over = with_a_start().reports([each(web("1", :running), web("1", :stopping), web("2", :running))])
  expect over.attempts.is_empty() and over.starting(1020).starting(1030).timed_from() == 1020
}

test "a start is timed afresh if the clock is set back to before it, even on a silent host" {
  expect with_a_start().starting(500).starting(510).timed_from() == 500
  expect with_a_start().misses(500).starting(510).timed_from() == 500
  expect with_a_start().starting(1020).starting(1010).timed_from() == 1000
}

fn Host.gives_up(self, ids: [Text]) -> Host {
  copies = ids.map(id => web(id, :starting))
  @after_report(declared, listing(copies), Moment.from_seconds(2000), overdue: Set.of(ids))
}

test "a copy that's given up is one failed start, whatever becomes of it" {
  once = Setback { passes: 1, reason: "it took too long to start" }
  host = with_a_start().gives_up(["1"]).gives_up(["1"]).misses(2010).starting(500).gives_up(["1"])
  expect host.setbacks.get("web") == Setback { ..once, age: 4 }
  expect host.starting(2020).reports([], 2030).setbacks.get("web") == Setback { ..once, age: 6 }

  // Once it has run, starting again is another start. Only its first run clears its failures.
  again = host.reports([web("1", :running)], 2020).starting(2030).gives_up(["1"])
  expect again.setbacks.get("web")?.passes == 1
  twice = again.reports([web("1", :running)], 2040).starting(2050).gives_up(["1"])
  expect twice.setbacks.get("web")?.passes == 2
}

test "failed starts that one report shows count as one pass" {
  host = Host(declared).reports(["1", "2", "3"].map(id => web(id, :starting))).gives_up(["1", "2"])
  expect host.setbacks.get("web")?.passes == 1
}

// ## Failed starts

type Few = Int where 0 <= it <= 2

// A start that never comes up. Its copy is listed as starting and then as stopping, each for so
// many reports, and is then gone.
data Flop { is_confirmed: Bool, starting: Few, is_stopped: Bool, stopping: Few, has_gaps: Bool }

fn Host.failed_passes(self) -> Int { @setbacks.get("web")?.passes else 0 }

test "however a start ends without coming up, it counts once, unless it was told to stop" (
  flops: List<Flop>,
) {
  var host = Host(declared)
  for flop in flops {
    before = host.failed_passes()
    host.start(Service { name: "web", copies: 1, memory_mb: 300 }, "1")
    if flop.is_confirmed { host.note_receipt(Map(), Moment.epoch()) }
    for _ in 0..flop.starting { host = host.starting(1000) }
    expect host.failed_passes() == before

    if flop.is_stopped {
      host.stop(0)
      if flop.is_confirmed { host.note_receipt(Map(), Moment.epoch()) }
    }

    for left in reverse 0..=flop.stopping {
      if flop.has_gaps { host = host.misses(1000) }
      host = host.reports(List.filled(min(left, 1), web("1", :stopping)))
      expect host.failed_passes() == before + Int(not flop.is_stopped)
    }
  }
}

test "a failure counts even if the same report shows another copy coming up" {
  host =
    after_refusing(Host(declared), "web", 2).reports([web("1", :starting), web("2", :starting)])
  next = host.reports(
    each([web("1", :running), web("2", :stopping)], [web("1", :stopping), web("2", :running)])
  )
  expect next.failed_passes() == 1
}

// What a report says of each of two copies, and whether their stops are then refused or accepted.
data Sighting { phases: [Phase?; 2], stops_are_refused: Bool? }

fn Host.after(self, sighting: Sighting) -> Host {
  var copies = List<Replica>()
  for at, slot in sighting.phases {
    if slot is some(phase) { copies.push(web("{at}", phase.state())) }
  }

  var host = @reports(copies)
  if sighting.stops_are_refused is some(is_refused) {
    for at in 0..copies.size {
      if host.replicas[at].is_live() { host.stop(at) }
    }

    refused: Map<Text, Text> = Map.of(copies, one => (copy one.id, "it's busy"))
    host.note_receipt(if is_refused { refused } else { Map() }, Moment.epoch())
  }

  host
}

// Two hosts give the same reports, and one of them also refuses a start in every pass.
test "a failure counts until a copy of its service is first reported running, and no longer" (
  sightings: List<Sighting>,
) {
  var plain = Host(declared), refuser = Host(declared), seen = Set<Text>(), refusals = 0
  for number, sighting in sightings {
    stopped = plain.accepted_stops()
    plain = plain.after(sighting)
    refuser = refuser.after(sighting)
    for at, slot in sighting.phases {
      if slot is none { _ = seen.swap_remove("{at}") }
      if slot == :running and not stopped.has("{at}") and seen.add("{at}") { refusals = 0 }
    }

    expect refuser.failed_passes() == plain.failed_passes() + refusals
    expect (refuser.setbacks.get("db")?.passes else 0) == number
    refuser = after_refusing(after_refusing(refuser, "web"), "db")
    refusals += 1
  }
}
