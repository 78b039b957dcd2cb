#!/usr/bin/env python3
"""Runs the built program against the demo's agents, over real connections."""
import json
import os
import pathlib
import signal
import subprocess
import sys
import time

PROGRAM, FIRST_PORT = os.environ["PROGRAM"], int(os.environ["PORT"])
AGENT = pathlib.Path(__file__).resolve().parent.parent / "demo" / "agent.py"
HOSTS = ["a", "b", "c"]
STUCK = {"a": ["slow"]}
children = []


def spawn(*command):
    children.append(subprocess.Popen(command, stdout=subprocess.DEVNULL))
    return children[-1]


def declare(services, memory_mb=1000, in_repair=None, spread=False, limit=None):
    """Replaces the file by a rename, as many editors do."""
    limits = {"start_limit_seconds": limit} if limit else {}
    declaration = {
        "hosts": [
            {
                "name": name,
                "agent": f"http://127.0.0.1:{FIRST_PORT + at}",
                "memory_mb": memory_mb,
                "repair": name == in_repair,
            }
            for at, name in enumerate(HOSTS)
        ],
        "services": [
            {"name": n, "copies": c, "memory_mb": m, "spread": spread, **limits}
            for n, c, m in services
        ],
        "grace_seconds": 2,
        "interval_seconds": 0.1,
        "timeout_seconds": 2,
        "max_moves": 100,
        "move_wait_seconds": 1,
    }
    pathlib.Path("new.json").write_text(json.dumps(declaration))
    os.replace("new.json", "fleet.json")


def wait_for_status(exit_code, *phrases):
    deadline = time.monotonic() + 60
    while time.monotonic() < deadline:
        status = subprocess.run([PROGRAM, "status"], capture_output=True, text=True)
        words = " ".join(status.stdout.split())
        if status.returncode == exit_code and all(phrase in words for phrase in phrases):
            return
        time.sleep(0.05)
    sys.exit(f"expected {phrases}, but the status is:\n{status.stdout}{status.stderr}")


try:
    agents = [
        spawn(sys.executable, AGENT, name, str(FIRST_PORT + at), *STUCK.get(name, []))
        for at, name in enumerate(HOSTS)
    ]
    declare([])
    spawn(PROGRAM, "run", "fleet.json")
    wait_for_status(0, "a up", "b up", "c up")
    declare([("web", 2, 600)])
    wait_for_status(0, "a up 600/1000 MB 1 web b up 600/1000 MB 1 web c up 0/1000 MB none")

    # A frozen host's copy is replaced, and the duplicate is cleared when it thaws.
    agents[0].send_signal(signal.SIGSTOP)
    wait_for_status(0, "a lost", "c up 600/1000 MB 1 web")
    agents[0].send_signal(signal.SIGCONT)
    wait_for_status(0, "a up 0/1000 MB none", "web 2 2 0 0 0")

    declare([("web", 2, 600)], in_repair="b")
    wait_for_status(0, "b up, in repair 0/1000 MB none")
    declare([("web", 3, 600)], in_repair="b")
    wait_for_status(1, "couldn't place 1 copy of 600 MB: a has 400 MB free b is in repair")

    # Far more copies than a small team has are started, moved apart after a repair, and then stopped.
    many = [(f"s{n}", 30, 10 + n) for n in range(100)]
    declare(many, memory_mb=100_000, in_repair="b")
    wait_for_status(0, "s99 30 30 0 0 0")
    declare(many, memory_mb=100_000, spread=True)
    wait_for_status(0, *(f"{name} up 59500/100000 MB" for name in HOSTS))
    declare([(f"s{n}", 1, 10 + n) for n in range(100)], memory_mb=100_000)
    wait_for_status(0, "s99 1 1 0 0 0")

    # Copies that never come up on a are waited for until they have a limit, and then end up elsewhere.
    declare([("slow", 3000, 10)], memory_mb=100_000)
    wait_for_status(1, "slow 3000 2000 1000 0 0")
    declare([("slow", 3000, 10)], memory_mb=100_000, limit=0.5)
    wait_for_status(0, "slow 3000 3000 0 0 0", "a up 0/100000 MB none")
finally:
    for child in children:
        child.kill()
        child.wait()
