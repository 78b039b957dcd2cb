// These tests run the real main on a simulated machine.
import server/scenarios { CommandResult, run_command, write_file }

with scenarios

const valid = `
  {
    "hosts": [
      {"name": "a", "agent": "http://a.example:7070", "memory_mb": 1000},
      {"name": "b", "agent": "http://b.example:7070", "memory_mb": 1000, "repair": true}
    ],
    "services": [
      {"name": "web", "copies": 2, "memory_mb": 300},
      {"name": "db", "copies": 0, "memory_mb": 500}
    ],
    "grace_seconds": 30, "interval_seconds": 2, "timeout_seconds": 0.5
  }
  `

fn check_text(text: Str) -> CommandResult {
  write_file("fleet.json", text)
  run_command("check fleet.json")
}

test "a valid declaration is accepted" {
  scenarios.run(main, autostart: false, () => {
    expect check_text(valid)
      == CommandResult { stdout: "The declaration is valid, with 2 hosts and 2 services.\n" }
  })
}

test "each mistake in a declaration is named" {
  (right, wrong, message) = each(
    (`"name": "b"`, `"name": "a"`, "the host a is declared twice"),
    (`"db"`, `"web"`, "the service web is declared twice"),
    (`"db"`, `"d b"`, "letters, digits"),
    (`"copies": 2`, `"copies": -1`, "7: copies must be at least 0"),
    ("300", "0", "7: memory_mb must be"),
    ("repair", "repiar", "repiar"),
    ("http://b", "ftp://b", "the agent of b isn't"),
    (`"grace_seconds": 30`, `"grace_seconds": -1`, "grace_seconds"),
    (`"interval_seconds": 2`, `"interval_seconds": 0`, "interval_seconds"),
    ("0.5", "0", "timeout_seconds"),
  )
  scenarios.run(main, autostart: false, () => {
    outcome = check_text(valid.replace(right, wrong))
    expect outcome.exit_code == 2 and outcome.stderr.contains(message)
  })
}

test "a file that's cut off, or has no services, isn't taken to declare nothing" {
  scenarios.run(main, autostart: false, () => {
    expect check_text(each("", valid[..200], `{"hosts": []}`)).exit_code == 2
  })
}
