// What `status` shows, and when it's out of date.
import server/scenarios {
  Behavior, CommandResult, Peers, checkpoint, run_command, set_peer_behavior, start_command, wait,
}
import ../main { scene }
import ./declaring { Settings, a, copies_of, declare }
import ./fakes { Agents }
import ./steps { out_of_date, passes, run_once }

with scenarios
with Peers = Agents {}

test "the status is that of the last pass, and asks nobody" {
  scene(() => {
    stderr = "reconciler: no pass has been saved in the state folder\n"
    expect run_command("status") == CommandResult { exit_code: 3, stderr }

    declare([a], [copies_of("web", 2, 600)])
    expect run_once().exit_code == 1
    wait(30s)

    since = checkpoint()
    shown = run_command("status")
    expect shown.exit_code == 1 and shown.stdout.starts_with("The last pass was 30s ago")
    expect shown.stdout.contains("web: couldn't place 1 copy of 600 MB:\n  a has 400 MB free\n")
    expect since.outgoing_calls("POST").is_empty()

    declare([a], [copies_of("web", 1, 600)])
    passes(1)
    expect run_once().exit_code == 0 and run_command("status").exit_code == 0
  })
}

test "a start that timed out is shown as pending" {
  scene(() => {
    declare([a], [copies_of("web", 1, 600)])
    set_peer_behavior("a", Behavior { path: "/orders", response: :stall })
    _ = run_command("once fleet.json --state elsewhere")
    shown = run_command("status --state elsewhere").stdout
    expect shown.contains("600/1000 MB  1 web (start pending)")
    expect shown.contains("a didn't confirm its orders: ")
  })
}

test "the status says when the last pass is out of date, until there's another" {
  scene(() => {
    declare([a], [copies_of("web", 1, 300)], Settings { interval: 1s, timeout: 1s })
    passes(2)
    found = run_once()
    expect found.exit_code == 0

    wait(5s)
    recent = run_command("status")
    expect recent.exit_code == 0 and recent.stdout.starts_with("The last pass was 5s ago")
    expect recent.stdout.cut_text("\n\n").1 == found.stdout

    wait(2s)
    stale = run_command("status")
    expect stale.exit_code == 1 and stale.stdout.starts_with("The last pass was 7s ago")
    expect stale.stdout.cut_text("\n\n").1 == found.stdout + out_of_date

    expect run_once() == found and run_command("status").exit_code == 0
  })
}

type Quarters = Int where 1 <= it <= 400  // of a second
type LastPass = by_once | by_killed_run

test "whatever the last pass used, it's out of date just when it's older than three such rounds" (
  interval: Quarters,
  timeout: Quarters,
  last_pass: LastPass,
  is_matched: Bool,
) {
  scene(() => {
    // Neither an earlier pass's settings count, nor a later edit's.
    declare([a], [], Settings { interval: 1h })
    passes(1)
    wanted = copies_of("huge", Int(not is_matched), 2000)
    declare([a], [wanted], Settings { interval: interval * 250ms, timeout: timeout * 250ms })
    match last_pass {
      :by_once => passes(1)
      :by_killed_run => {
        process = start_command("run fleet.json")
        wait(100ms)
        process.signal(:kill)
      }
    }

    declare([a], [], Settings { interval: 1h })
    wait((3 * (interval + timeout) - 1) * 250ms)
    recent = run_command("status")
    expect recent.exit_code == Int(not is_matched) and recent.stdout.ends_with("declaration.\n")

    wait(250ms)
    stale = run_command("status")
    expect stale.exit_code == 1 and stale.stdout.ends_with("declaration.\n" + out_of_date)
  })
}
