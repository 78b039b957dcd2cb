// Saved states that are damaged, or that earlier builds wrote.
import server/scenarios { CommandResult, Peers, read_file, run_command, set_peer, wait, write_file }
import ../main { scene }
import ./declaring { Settings, a, b, copies_of, declare, host_named, one_web, two_webs }
import ./fakes { Agents }
import ./steps {
  odd_value, out_of_date, pass_sending, run_once, speaks_of_the_source, spoiled, valid,
  web_is_tried_on,
}

with scenarios
with Peers = Agents {}

// Puts this text where an earlier run would have saved it, with NOW standing for the present time.
fn leave_state(text: Str) {
  write_file("reconciler-state/fleet.json", text.replace("NOW", "{Clock.now()}"))
}

test "damaged state isn't taken for none" {
  scene(() => {
    declare([a], [copies_of("web", 1, 300)])
    leave_state("\{")
    outcome = run_once()
    expect outcome.exit_code == 3 and outcome.stderr.contains("damaged") and Peers.starts == 0
  })
}

test "the user is never told to remove a file that may not be the reconciler's" {
  text = each(valid, "", "\{", "[]", "some notes")
  command = each("status", "once other.json", "run other.json")
  scene(() => {
    write_file("other.json", valid)
    write_file("config/fleet.json", text)
    outcome = run_command("{command} --state config")
    expect outcome.exit_code == 3 and outcome.stdout == ""
    expect read_file("config/fleet.json") == text
    expect not outcome.stderr.contains("remove") and outcome.stderr.contains("check --state")
  })
}

// Web has failed for an hour on a host that's no longer declared.
const saved_with_failures = `
  {"at":"2027-01-07T08:53:52.536452Z",
   "services":[{"name":"web","copies":1,"memory_mb":400,"spread":false},
     {"name":"db","copies":1,"memory_mb":100,"spread":false}],
   "hosts":[{"declared":{"name":"a","memory_mb":1000,"is_in_repair":false},"contact":"answering",
     "replicas":[{"id":"db-1","service":"db","memory_mb":100,"state":"running"}],
     "setbacks":{"web":{"passes":360,"reason":"no such image"}},
     "troubles":[],"moves":[],"failed_moves":{},"refused_moves":[],
     "attempts":{"web-d55ea691-1":{"since":"2027-01-07T08:53:52.536452Z","has_failed":false}},
     "overdue":[]}],
   "interval_seconds":10,"timeout_seconds":5,"max_moves":1,"move_wait_seconds":300}
  `

test "a state with failed starts opens, unless it's cut short" {
  scene(() => {
    declare([], [copies_of("web", 1, 400)])
    leave_state(saved_with_failures[..350])
    cut_short = run_once()
    expect cut_short.exit_code == 3 and cut_short.stdout == ""
    expect cut_short.stderr.contains("damaged")

    leave_state(saved_with_failures)
    stdout = """
      SERVICE  WANTED  RUNNING  STARTING  SILENT  UNPLACED
      web           1        0         0       0         1

      HOST  STATE  MEMORY  COPIES

      web: couldn't place 1 copy of 400 MB:
        no host is declared
      What's running doesn't match the declaration.

      """
    expect run_once() == CommandResult { exit_code: 1, stdout }
  })
}

// Both hosts have long been silent, with orders pending.
const saved_in_a_silence = `
  {"at":"2020-01-01T00:00:00.000Z",
   "services":[{"name":"web","copies":3,"memory_mb":300,"spread":false}],
   "hosts":[
    {"declared":{"name":"alpha","memory_mb":1000,"is_in_repair":false},
     "contact":{"silent":{"since":"2020-01-01T00:00:00.000Z","reason":"timed out"}},
     "replicas":[
      {"id":"web-1","service":"web","memory_mb":300,"state":"running",
       "is_stop_accepted":false,"has_run":true},
      {"id":"web-2","service":"web","memory_mb":300,"state":"start_sent",
       "is_stop_accepted":false,"has_run":false},
      {"id":"web-3","service":"web","memory_mb":300,"state":"stop_sent",
       "is_stop_accepted":true,"has_run":true}],
     "setbacks":{"web":{"passes":4,"reason":"no such image","age":2,"turns":1}},
     "troubles":[],"moves":[],"failed_moves":{},"refused_moves":[],
     "attempts":{"web-2":{"since":"2020-01-01T00:00:00.000Z","has_failed":false}},"overdue":[]},
    {"declared":{"name":"beta","memory_mb":1000,"is_in_repair":true},
     "contact":{"silent":{"since":"2020-01-01T00:00:00.000Z","reason":"timed out"}},
     "replicas":[
      {"id":"web-4","service":"web","memory_mb":300,"state":"starting",
       "is_stop_accepted":false,"has_run":true}],
     "setbacks":{},"troubles":[],"moves":[],"failed_moves":{},"refused_moves":[],
     "attempts":{"web-4":{"since":"2020-01-01T00:00:00.000Z","has_failed":false}},"overdue":[]}],
   "interval_seconds":10,"timeout_seconds":5,"max_moves":1,"move_wait_seconds":300}
  `

test "a saved silence goes on, with its pending orders, until its host is lost or undeclared" {
  since = "silent since 2020-01-01T00:00:00.000Z"
  why = "not sent, because the connection failed: connection refused"
  scene(() => {
    write_file("kept/fleet.json", saved_in_a_silence)
    declare(
      [host_named("alpha"), host_named("beta").in_repair()],
      [copies_of("web", 3, 300)],
      Settings { grace: 3_000_000_000 * 1s },
    )
    for name in ["alpha", "beta"] { set_peer(name, :down) }
    in_grace = """
      SERVICE  WANTED  RUNNING  STARTING  SILENT  UNPLACED
      web           3        0         0       2         1

      HOST   STATE                   MEMORY  COPIES
      alpha  silent             900/1000 MB  1 web, 1 web (start pending), 1 web (stop pending)
      beta   silent, in repair  300/1000 MB  1 web (starting)

      web: couldn't place 1 copy of 300 MB:
        alpha isn't answering
        beta isn't answering
      alpha is in its grace period, {since}: {why}
      beta is in its grace period, {since}: {why}
      What's running doesn't match the declaration.

      """
    expect run_command("once fleet.json --state kept")
      == CommandResult { exit_code: 1, stdout: in_grace }

    declare([host_named("alpha")], [copies_of("web", 3, 300)])
    past_grace = """
      SERVICE  WANTED  RUNNING  STARTING  SILENT  UNPLACED
      web           3        0         0       0         3

      HOST   STATE       MEMORY  COPIES
      alpha  lost   900/1000 MB  1 web, 1 web (start pending), 1 web (stop pending)

      web: couldn't place 3 copies of 300 MB:
        alpha isn't answering
      alpha is past its grace period, {since}: {why}
      What's running doesn't match the declaration.

      """
    expect run_command("once fleet.json --state kept")
      == CommandResult { exit_code: 1, stdout: past_grace }
  })
}

test "whichever list of a saved state is wrong, the message doesn't ask for a change to the source" {
  text = spoiled(saved_with_failures, each("services", "hosts", "replicas"), odd_value())
  scene(() => {
    leave_state(text)
    outcome = run_command("status")
    expect outcome.exit_code == 3 and not speaks_of_the_source(outcome.stderr)
  })
}

test "a state that was saved with no interval or timeout is judged by the defaults" {
  saved = `
    {"at":"NOW","services":[{"name":"web","copies":1,"memory_mb":300}],
     "hosts":[{"declared":{"name":"a","memory_mb":1000,"is_in_repair":false},"contact":"answering",
     "replicas":[{"id":"web-0f1a143d-1","service":"web","memory_mb":300,"state":"running"}],
     "setbacks":{},"troubles":[]}]}
    `
  scene(() => {
    leave_state(saved)
    wait(44s)
    expect run_command("status").exit_code == 0

    wait(2s)
    shown = run_command("status")
    expect shown.exit_code == 1
      and shown.stdout.ends_with("What's running matches the declaration.\n" + out_of_date)
  })
}

test "a state from before there were moves opens, with none under way and no wait" {
  saved = `
    {"at":"NOW","services":[{"name":"web","copies":2,"memory_mb":500}],
     "hosts":[{"declared":{"name":"b","memory_mb":1000,"is_in_repair":false},"contact":"answering",
     "replicas":[{"id":"web-0f1a143d-1","service":"web","memory_mb":500,"state":"starting"}],
     "setbacks":{},"troubles":[]}],"interval_seconds":10,"timeout_seconds":5}
    `
  scene(() => {
    leave_state(saved)
    shown = run_command("status")
    expect shown.exit_code == 1 and not shown.stdout.contains("moving")

    Peers.add("a", 1000, [two_webs])
    declare([a, b], [two_webs.spread_out()])
    _ = pass_sending("start web on b")
  })
}

test "a copy that's starting in an older state is timed from the first pass that sees it" {
  saved = `
    {"at":"NOW","services":[{"name":"web","copies":1,"memory_mb":400,"spread":false}],
     "hosts":[{"declared":{"name":"a","memory_mb":1000,"is_in_repair":false},"contact":"answering",
     "replicas":[{"id":"web-a0","service":"web","memory_mb":400,"state":"STATE"}],
     "setbacks":{},"troubles":[],"moves":[],"failed_moves":{},"refused_moves":[]}]}
    `.replace("STATE", each("starting", "start_sent"))
  scene(() => {
    leave_state(saved)
    Peers.add("a", 1000, [one_web])
    Peers.hang_copies("a")
    declare([a], [one_web.with_limit(2s)])
    wait(1h)
    _ = pass_sending("")
    wait(1900ms)
    _ = pass_sending("")
    wait(100ms)
    _ = pass_sending("stop web on a, start web on a")
  })
}

test "failures in an older state tie, whatever their counts, and are older than any since" {
  saved = `
    {"at":"NOW","services":[{"name":"web","copies":1,"memory_mb":400}],"hosts":[
     {"declared":{"name":"a","memory_mb":1000},"contact":"answering","replicas":[],
      "setbacks":{"web":{"passes":3,"reason":"no such image"}}},
     {"declared":{"name":"b","memory_mb":2000},"contact":"answering","replicas":[],
      "setbacks":{"web":{"passes":360,"reason":"no such image"}}}]}
    `
  scene(() => {
    leave_state(saved)
    Peers.refuse_starts("web", "no such image")
    declare([a, b.with_mb(2000)], [one_web])
    web_is_tried_on("b a b a")
  })
}

test "a copy that's stopping in an older state is taken to have had its stop accepted" {
  saved = `
    {"at":"NOW","services":[{"name":"web","copies":1,"memory_mb":400}],
     "hosts":[{"declared":{"name":"a","memory_mb":1000,"is_in_repair":false},"contact":"answering",
     "replicas":[{"id":"web-a0","service":"web","memory_mb":400,"state":"stopping"}]}]}
    `
  scene(() => {
    leave_state(saved)
    Peers.add("a", 1000, [one_web])
    Peers.add("b", 1200)
    Peers.hide_stops("a")
    declare([a, b.with_mb(1200)], [one_web])
    _ = pass_sending("stop web on a, start web on b")
  })
}
