// Declarations that are accepted, and the mistakes that are named.
import json
import server/scenarios { CommandResult, Peers, run_command, write_file }
import ../main { scene }
import ./fakes { Agents }
import ./steps { run_once, valid }

with scenarios
with Peers = Agents {}

const with_moves = `
  {
    "hosts": [
      {"name": "alpha", "agent": "http://127.0.0.1:7071", "memory_mb": 1000},
      {"name": "beta", "agent": "http://127.0.0.1:7072", "memory_mb": 1000}
    ],
    "services": [
      {"name": "web", "copies": 2, "memory_mb": 100, "spread": true},
      {"name": "db", "copies": 1, "memory_mb": 300, "spread": false}
    ],
    "max_moves": 3, "move_wait_seconds": 0
  }
  `

const with_limits = `
  {
    "hosts": [
      {"name": "alpha", "agent": "http://127.0.0.1:7071", "memory_mb": 1000},
      {"name": "beta", "agent": "http://127.0.0.1:7072", "memory_mb": 1000}
    ],
    "services": [
      {"name": "web", "copies": 2, "memory_mb": 100, "spread": true, "start_limit_seconds": 0.5},
      {"name": "db", "copies": 2, "memory_mb": 100, "start_limit_seconds": 600},
      {"name": "mail", "copies": 2, "memory_mb": 100}
    ]
  }
  `

const at_the_edges = `
  {"hosts": [{"name": "Rack_1.a-2", "agent": "http://127.0.0.1:7071", "memory_mb": 4000000000}],
   "services": [], "grace_seconds": 0}
  `

fn check_text(text: Str) -> CommandResult {
  write_file("fleet.json", text)
  run_command("check fleet.json")
}

test "a valid declaration is accepted" {
  (text, contents) = each(
    (valid, "2 hosts and 2 services"),
    (with_moves, "2 hosts and 2 services"),
    (with_limits, "2 hosts and 3 services"),
    (at_the_edges, "1 host and 0 services"),
  )
  scene(() => {
    expect check_text(text)
      == CommandResult { stdout: "The declaration is valid, with {contents}.\n" }
  })
}

test "each mistake in a declaration is named, by every command" {
  command = each("check", "once", "run")
  (text, right, wrong, message) = each(
    (valid, `"name": "b"`, `"name": "a"`, "the host a is declared twice"),
    (valid, `"db"`, `"web"`, "the service web is declared twice"),
    (valid, `"db"`, `"d b"`, "letters, digits"),
    (valid, `"copies": 2`, `"copies": -1`, "7: copies must be at least 0"),
    (valid, "300", "0", "7: memory_mb must be"),
    (valid, "repair", "repiar", "repiar"),
    (valid, "http://b", "ftp://b", "the agent of b isn't"),
    (valid, `"grace_seconds": 30`, `"grace_seconds": -1`, "grace_seconds"),
    (valid, `"interval_seconds": 2`, `"interval_seconds": 0`, "interval_seconds"),
    (valid, "0.5", "0", "timeout_seconds"),
    (with_moves, `"max_moves": 3`, `"max_moves": 0`, "max_moves has to be at least 1"),
    (with_moves, `"max_moves": 3`, `"max_moves": -1`, "max_moves has to be at least 1"),
    (with_moves, `"max_moves": 3`, `"max_moves": 1.5`, "max_moves"),
    (with_moves, `seconds": 0`, `seconds": -1`, "move_wait_seconds can't be negative"),
    (with_moves, "true", `"yes"`, "spread"),
    (with_limits, "0.5", "0", "the start_limit_seconds of web has to be above 0"),
    (with_limits, "600", "-1", "the start_limit_seconds of db has to be above 0"),
    (with_limits, "0.5", `"soon"`, "start_limit_seconds"),
  )
  scene(() => {
    write_file("fleet.json", text.replace(right, wrong))
    outcome = run_command("{command} fleet.json")
    expect outcome.exit_code == 2 and outcome.stdout == "" and outcome.stderr.contains(message)
  })
}

test "a file that has lost its services is refused before any pass" {
  scene(() => {
    write_file("fleet.json", `{"hosts": [{"name": "a", "agent": "http://a", "memory_mb": 1000}]}`)
    outcome = run_once()
    expect outcome.exit_code == 2 and outcome.stdout == "" and outcome.stderr.contains("services")
  })
}

test "a file that's cut off, or has no services, isn't taken to declare nothing" {
  scene(() => {
    expect check_text(each("", valid[..200], `{"hosts": []}`)).exit_code == 2
  })
}

// Each host is a name, its agent's port and whether it's in repair.
fn with_agents(hosts: [(Str, Int, Bool)]) -> Text {
  entries = hosts.map(((name, agent_port, is_in_repair)) => {
    json.object()
      .put("name", name)
      .put("agent", "http://127.0.0.1:{agent_port}")
      .put("memory_mb", 1000)
      .put("repair", is_in_repair)
      .finish()
  })

  web = `[{"name": "web", "copies": 2, "memory_mb": 100}]`
  json.object().raw_list("hosts", entries).raw("services", web).finish()
}

fn same_agent(first: Str, second: Str) -> CommandResult {
  stderr = "reconciler: the hosts {first} and {second} have the same agent\n"
  CommandResult { exit_code: 2, stderr }
}

test "two hosts with the same agent are a mistake, for every command" {
  command = each("check", "once", "run")
  scene(() => {
    expect check_text(with_agents([("alpha", 7071, false), ("beta", 7072, false)]))
      == CommandResult { stdout: "The declaration is valid, with 2 hosts and 1 service.\n" }

    write_file("fleet.json", with_agents([("alpha", 7071, false), ("beta", 7071, false)]))
    expect run_command("{command} fleet.json") == same_agent("alpha", "beta")
  })
}

test "the first host that repeats an address is named, even if the other is in repair" {
  text = with_agents([
    ("alpha", 7071, false),
    ("gamma", 7072, true),
    ("delta", 7073, false),
    ("beta", 7072, false),
    ("omega", 7071, false),
  ])
  scene(() => { expect check_text(text) == same_agent("gamma", "beta") })
}

test "a null in place of a number of copies is named" {
  scene(() => {
    outcome =
      check_text(`{"hosts": [], "services": [{"name": "web", "copies": null, "memory_mb": 400}]}`)
    expect outcome.exit_code == 2 and outcome.stdout == ""
    expect outcome.stderr.contains("copies is null")
  })
}
