# reconciler

Keeps the declared number of each service's copies running across several hosts. In each pass it
asks every host's agent what's really running, and sends the starts and stops that close the gap.
It spreads copies apart, replaces those on a silent host after a grace period, clears the duplicates
when that host returns, and empties hosts that are marked for repair. If a service asks for it, its
copies are moved apart again afterward, and one that takes too long to start is given up.

## Try it
This builds the program and runs it against three pretend agents. To move the program, take the
`stet-tls-…` file beside it too.

    stet build -o tmp/reconciler
    python3 demo/agent.py alpha 7071 &
    python3 demo/agent.py beta 7072 &
    python3 demo/agent.py gamma 7073 &
    tmp/reconciler run demo/fleet.json

While it runs, edit demo/fleet.json or kill an agent. With beta gone, `tmp/reconciler status` soon
includes:

    search: couldn't place 1 copy of 3000 MB:
      alpha has 584 MB free
      beta isn't answering
      gamma has 1024 MB free

## Commands
| Command | What it does |
|-|-|
| `run FILE` | Makes passes until it's stopped, and prints each order and each change of status. It reads FILE before every pass. After a bad edit it keeps to the last good one, and the status says so |
| `once FILE` | Makes one pass, and prints its orders and the status |
| `status` | Prints the status as of the last pass, and how long ago that was. It calls no agent |
| `check FILE` | Looks for mistakes in FILE |

What's remembered between passes is kept in `./reconciler-state`, or in the folder that
`--state DIR` names. Only one `run` or `once` can use a folder at a time, and either is safe to kill.
**Losing that folder can skip a grace period.** A host that was never heard from is taken to be
empty, so the copies of one that's silent just then are started elsewhere at once.

`once` and `status` exit with 0 if what's running matches the declaration, and with 1 if it doesn't
yet, as in any pass that sends orders. 2 is a mistake in the command line or the declaration, and 3
a state folder that's in use, damaged, unwritable or, for `status`, empty.

The last pass is out of date once it's older than three times the sum of the `interval_seconds` and
`timeout_seconds` that it used, which is 45 seconds by default. `status` then adds the last line
`This is out of date: is the reconciler running?` and exits with 1. **If you run `once` on a
schedule, set `interval_seconds` to match it.** A pass that's dated in the future isn't out of date,
so after the clock is set back, a reconciler that has stopped goes unnoticed for that much longer.

## The declaration
[demo/fleet.json](demo/fleet.json) has every field.

| Field | Meaning |
|-|-|
| `hosts` | Each has a `name`, its `agent`'s URL and the `memory_mb` that copies may use. `"repair": true` empties it |
| `services` | Each has a `name`, a number of `copies` and the `memory_mb` of one copy. `"spread": true` has its copies moved apart. `start_limit_seconds`, above 0, is how long a copy may take to start |
| `grace_seconds` | How long a host may be silent before its copies are replaced. The default is 60 |
| `interval_seconds` | The pause between passes. The default is 10 |
| `timeout_seconds` | How long an agent has to answer a call. The default is 5 |
| `max_moves` | How many moves may be under way at once. The default is 1 |
| `move_wait_seconds` | How long moves avoid a host that has returned from a silence, or failed a move of that service. The default is 300 |

Two hosts whose `agent` is the same text are a mistake, even if one is in repair. One address that's
spelled in two ways, as with `localhost` and `127.0.0.1`, isn't caught, and its host may then get no
orders.

A copy on a host in repair is stopped only once its replacement is running, and so is one whose
service's `memory_mb` has changed. Such a copy also waits if it restarts and is reported `starting`:
a service keeps as many of those as it lacks running copies, though start limits and overfull hosts
still apply. One that was never reported running is stopped at once.

Copies of a service that isn't declared are stopped. **Empty a host before you delete it from the
file,** since it's then forgotten, along with whatever it runs.

When room is short, a service that would be left with no copy gets one before another gets a second,
unless it keeps failing to start. Room that's being freed isn't held for anyone, so **stop a service
in one edit, and use its room in the next.**

If a host's memory is lowered below what it runs, it stops copies until the rest fit. It spares a
service's last running copy first, and next one whose others are all on other hosts that are still
overfull. Hosts are relieved one at a time, in declared order, and after duplicates are cleared,
which is done without looking ahead. **This doesn't find the best choice for every fleet,** so a
service can still lose all its copies where another choice would have kept one.

## Starts that keep failing
A start fails if its agent refuses it, or if its copy is dropped or reported `stopping` before it has
come up. After three passes of that on a host, the service's other hosts are tried first. Hosts that
have all had their three then take turns, oldest failure first, and so do failing services that want
the same room. A host's failures are forgotten when a copy of that service is first reported running
there. [NOTES.md](NOTES.md) gives the exact order.

## Giving up on a start
A copy that stays `starting` is waited for without end, unless its service has a
`start_limit_seconds`. Then one that still isn't running that long after it was ordered is given up.
It's told to stop, the same pass places its replacement, and the status says:

    web: a start on a failed: it took too long to start

That counts as one failed start on its host. The replacement may go to the same host, until starts
have failed there in three passes. A new limit also applies to copies that are already starting. A
copy that's reported running is kept, however late it came up, unless its stop has been accepted. One
on a silent host waits for that host's next report, or for the end of its grace period.
[NOTES.md](NOTES.md) says how the time is counted.

## Moving copies apart
For a spread service, a host is *behind* if it runs at least two fewer copies than another. The
service is *crowded* if such a host answers, isn't in repair and has room for a copy. A move then
starts one extra copy there, and once that's running, a duplicate is stopped. Moves get the room
that's left after a pass's other starts. A service has one at a time, and only begins one when it's
*whole*: its declared copies are all running and can stay, and it has no others but on lost hosts.
[NOTES.md](NOTES.md) says which service and host are chosen, and when a move fails or is called off.

What's running doesn't match while a move is under way or a spread service is crowded, even if it's
only waiting. The status says why:

    web: moving a copy to b
    db: isn't evenly spread:
      b has to wait its turn, as max_moves is 1
      c was silent, and has to wait until 2027-01-07T09:05:00.000Z

A move times out only by its service's `start_limit_seconds`: if its copy is given up, it fails. With
no limit, one whose copy stays `starting` counts toward `max_moves` until it's called off. **Keep
`move_wait_seconds` well above the time between passes,** or a host that refuses a move is chosen
again in each pass, and other moves may never get a turn.

## What an agent has to do
No real agent comes with this program. One answers two calls, in JSON and with status 200, as
[demo/agent.py](demo/agent.py) does. They carry no credentials, so keep agents on a private network.

`POST /report` lists every copy that the agent manages, with a ticket that it has never given before.
A copy's state is `starting`, `running` or `stopping`. It's listed from the moment that its start is
accepted until its memory is free, and the agent drops one that fails to come up.

    {"host": "alpha", "ticket": "9f2c",
     "copies": [{"id": "web-7730584b-4", "service": "web", "memory_mb": 512, "state": "running"}]}

`POST /orders` brings a pass's commands. The agent answers without waiting for them to finish, with
`{}` or with reasons for those that it won't carry out, as in `{"refused": {"ID": "no such image"}}`.

    {"ticket": "9f2c", "stop": ["web-7730584b-4"],
     "start": [{"id": "db-76d53b54-1", "service": "db", "memory_mb": 1024}]}

**If the ticket isn't that of its latest report, the agent has to do nothing,** and answers 409. That
makes a report the last word on a start that timed out: if it isn't listed, it can never happen, and
is safe to repeat.

**Report a copy as `stopping` as soon as its stop is accepted.** Once the reconciler has the receipt,
it counts the copy as stopping for as long as that's listed, and each pass that finds it `running` or
`starting` asks for the stop again. But after a refusal or no receipt, it believes the report, and a
copy that's still listed as `running` can then get the service's other copy stopped as a duplicate.
Receipts are saved at the end of their pass, so one is lost if the reconciler ends before that save.

## What's proved, and what's only tested
The numbers are those of the rules in [NOTES.md](NOTES.md). These words are used below:
- A copy *can stay* if it has the declared size and its host isn't in repair.
- A copy is *placed* if it can stay, is ordered, starting or running, and its host isn't lost.
- A host is *overfull* if its copies exceed its declared memory, leaving out those that are stopping.
- A copy whose stop was accepted is *stopping*, whatever it's reported to be.
- A *plan* is what a pass decides after it has given up any copies, so it takes those to be stopping.

**Each proof is about one pass, and otherwise takes the agents' reports at their word.** After a stop
with no saved receipt, a copy that's reported running counts as running, so two passes can between them
stop both copies of a duplicate. A copy that comes up just after its report can still be given up.
The proofs don't cover a crash, or how `run` and `once` hand the declaration and the state from one
pass to the next. They say what a pass does if it ends, and not that it ends or never panics.

These are proved, for any fleet:
- **Memory (1).** A host's starts fit in its declared memory beside all that's confirmed or pending
  there, including copies that are being stopped. A plan stops copies on each overfull host that
  answers, until the rest fit, though an agent may refuse a stop.
- **Starts with no answer (2).** Only a pass sends orders. They're the ones that it has just saved
  for that host, with the ticket of a report that the host gave in the same pass. A start is
  remembered, and saved, until its agent refuses it or reports again, and a host that didn't answer
  gets no orders. The text that's saved reads back as the same state.
- **Quiet (3).** A pass sends no orders if the hosts that answer hold just the declared copies, within
  their memory, all of those can stay, no spread service is crowded and no copy is past its start
  limit.
- **"Matches".** The status says so, and `once` and `status` exit with 0, exactly when the fleet is
  quiet in that way, those copies are all running, no move is under way and no bad edit has been
  noted. Silent hosts are left out, whatever they may still run. For `status`, this assumes a state
  file that a pass wrote, and that isn't out of date.
- **Grace (4).** A silence runs from the first pass that got no answer, or from when the clock was set
  back, and a host is lost exactly when that has lasted the grace period. A plan leaves a silent
  host's copies as they were, so they're still placed until it's lost. Apart from a move, a plan
  starts copies only for those that aren't placed or are on overfull hosts, and never beyond the
  declared number.
- **Needed copies (5).** On the hosts that answer, a plan keeps at most the declared number of a
  service's running copies. If it keeps fewer, it stops one only on an overfull host, and only if it
  wouldn't fit beside what that host keeps. On any other host, it stops a copy that can stay only if
  it keeps the declared number of those, all running if that one was. So it's the copy on a host in
  repair that goes, and not its replacement. Every copy of an undeclared service is told to stop, if
  its host answers.
- **Restarts.** A copy is known to have run from the first report that shows it running, for as long
  as it's listed. If it's starting again and can't stay, a plan stops it only on an overfull host, or
  if the service keeps its declared number of running copies and ones like it.
- **Accepted stops (14).** A receipt marks each stop that it doesn't refuse as accepted. The mark lasts
  through reports, silences and saves for as long as the copy is listed, and a marked copy never counts
  as ordered, starting or running. A report that lists it as starting or running leaves its stop to be
  sent again. That a new mark is in the pass's last save is only tested.
- **Missing copies (6).** After a plan, each service has all its copies placed, or else no host can
  take another. That doesn't mean that they ever run: a start is placed even if it goes on to fail.
- **First copies (7).** If a plan leaves a service that wants copies with none, any room that it could
  have had went to services that are at least as large, each for its only copy. That leaves out room
  that's still being freed, and hosts where it's recorded as having failed in three passes.
- **An old pass (8).** A pass saves its time, and the interval and the timeout that it used. `status`
  exits with 1 if by those the saved pass is out of date.
- **Moves (9, 10).** A plan begins a move only for a spread service that has no other. It then keeps
  the declared number of that service's copies running, and starts just one more. It begins none while
  the declared `max_moves` are under way. The stop that follows a move keeps the needed copies, as
  every stop does (5).
- **Start limits (12, 13).** A pass gives up a copy exactly when its host has just reported it
  starting, its service has a limit, that limit had passed when the report came in, and no stop of it
  has been accepted. So it never gives up one that's reported running. A copy's time runs from the pass
  that ordered it or found it starting, and is saved before any order is sent. It's kept through
  silences, and for as long as reports list the copy as starting, unless the clock is set back to
  before it.
- **Agents.** A declaration is accepted only if no two hosts have the same text as their `agent`.

These are only tested:
- The order in which services are placed, which host gets a copy, which of equally spare copies is
  stopped, and which ones an overfull host loses or keeps.
- That a duplicate that's still starting is stopped, as is a restarted copy that's no longer needed,
  and one that can't stay and has never run.
- Counting and forgetting failed starts, passing over a host for them, and that every host with room
  for a failing service keeps getting turns (15).
- That a service whose starts keep failing is placed after the others. It can still keep a larger
  one out, if its copies are given up and each replacement fits beside the one that's stopping.
- That a crowded service does get its move, which service and host are chosen, the waits, and that a
  move's copy isn't cleared while it starts.
- When a move ends or fails, that it's remembered until then, and that moves come to an end (11).
- That every host's orders are sent, and only once in a pass, that ids don't repeat, and that passes
  come to rest.
- The status apart from the line that says whether it matches. That includes its reasons for a copy
  that couldn't be placed or moved or was given up, and the line that says it's out of date.
- That `run` follows edits to the declaration, and notes a bad one.
- Reading the declaration's file, the state folder and its lock, and the HTTP calls.

The tests run the whole program with lost and late calls, failing disks, kills and generated outages,
and run the built one with 3,000 copies.

These are checked as it runs: that a report names its own host, lists no id twice and has only known
states, and that a state file that's read has no starts that overfill a host that answered, and counts
no copy whose stop was accepted. That an agent keeps its promises is assumed.
