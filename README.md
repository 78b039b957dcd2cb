# reconciler

Keeps the declared number of each service's copies running across several hosts. In each pass it
asks every host's agent what's really running, and sends the starts and stops that close the gap.
It spreads copies apart, replaces those on a silent host after a grace period, clears the duplicates
when that host returns, and empties hosts that are marked for repair.

## Try it
This builds the program and runs it against three pretend agents. To move the program, take the
`stet-tls-…` file beside it too.

    stet build -o tmp/reconciler
    python3 demo/agent.py alpha 7071 &
    python3 demo/agent.py beta 7072 &
    python3 demo/agent.py gamma 7073 &
    tmp/reconciler run demo/fleet.json

While it runs, edit demo/fleet.json or kill an agent. With beta gone, `tmp/reconciler status` soon
includes:

    search: couldn't place 1 copy of 3000 MB:
      alpha has 584 MB free
      beta isn't answering
      gamma has 1024 MB free

## Commands
| Command | What it does |
|-|-|
| `run FILE` | Makes passes until it's stopped, and prints each order and each change of status. It reads FILE before every pass. After a bad edit it keeps to the last good one, and the status says so |
| `once FILE` | Makes one pass, and prints its orders and the status |
| `status` | Prints the status as of the last pass, and how long ago that was. It calls no agent |
| `check FILE` | Looks for mistakes in FILE |

What's remembered between passes is kept in `./reconciler-state`, or in the folder that
`--state DIR` names. Only one `run` or `once` can use a folder at a time, and either is safe to kill.

`once` and `status` exit with 0 if what's running matches the declaration, and with 1 if it doesn't
yet, as in any pass that sends orders. 2 is a mistake in the command line or the declaration, and 3
a state folder that's in use, damaged, unwritable or, for `status`, empty.

## The declaration
[demo/fleet.json](demo/fleet.json) has every field.

| Field | Meaning |
|-|-|
| `hosts` | Each has a `name`, its `agent`'s URL and the `memory_mb` that copies may use. `"repair": true` empties it |
| `services` | Each has a `name`, a number of `copies` and the `memory_mb` of one copy |
| `grace_seconds` | How long a host may be silent before its copies are replaced. The default is 60 |
| `interval_seconds` | The pause between passes. The default is 10 |
| `timeout_seconds` | How long an agent has to answer a call. The default is 5 |

A copy on a host in repair is stopped only once its replacement is running, and so is one whose
service's `memory_mb` has changed. Copies of a service that isn't declared are stopped. **Empty a
host before you delete it from the file,** since it's then forgotten, along with whatever it runs.

## What an agent has to do
No real agent comes with this program. One answers two calls, in JSON and with status 200, as
[demo/agent.py](demo/agent.py) does. They carry no credentials, so keep agents on a private network.

`POST /report` lists every copy that the agent manages, with a ticket that it has never given before.
A copy's state is `starting`, `running` or `stopping`. It's listed from the moment that its start is
accepted until its memory is free, and the agent drops one that fails to come up.

    {"host": "alpha", "ticket": "9f2c",
     "copies": [{"id": "web-7730584b-4", "service": "web", "memory_mb": 512, "state": "running"}]}

`POST /orders` brings a pass's commands. The agent answers without waiting for them to finish, with
`{}` or with reasons for those that it won't carry out, as in `{"refused": {"ID": "no such image"}}`.

    {"ticket": "9f2c", "stop": ["web-7730584b-4"],
     "start": [{"id": "db-76d53b54-1", "service": "db", "memory_mb": 1024}]}

**If the ticket isn't that of its latest report, the agent has to do nothing,** and answers 409. That
makes a report the last word on a start that timed out: if it isn't listed, it can never happen, and
is safe to repeat.

## What's proved, and what's only tested
These are proved, for any fleet, given what the agents last reported:
- A host's starts fit in its declared memory beside all that's confirmed or pending there, including
  copies that are being stopped.
- A host that didn't answer in this pass has no orders, so a start that's pending there isn't sent
  to it again. A pass sends nothing until it has saved its state.
- If the hosts that answer hold just the declared copies, the plan adds no commands.
- A silent host counts as lost exactly when its grace period is over. Until then its copies count as
  placed, as pending ones do, and starts never take that count above the declared number. A copy
  that's on a host in repair, or of an earlier size, never counts.
- A plan stops a service's extra running copies and never a needed one, provided that no host is
  over its declared memory.
- After a plan, each service has all its copies placed, or else no host can take another.

These are only tested: which host is chosen, relieving a host that's over its memory, that passes
come to rest, the status, the files and the calls, and the code that passes values between them and
the proved parts. The tests run the whole program with lost and late calls, failing disks and kills,
and run the built one with 3,000 copies. That an agent keeps its promises is assumed.
