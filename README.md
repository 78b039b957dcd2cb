# reconciler

This program is for a small team that runs services on a few hosts. You write down which services
should run, how many copies each needs and how much memory a copy uses. The reconciler then keeps
that many copies running.

It works in passes. In each one it asks an agent on every host what's really running, and sends the
starts and stops that close the gap. It spreads copies apart, replaces those on a silent host after a
grace period, clears the duplicates when that host returns, and empties hosts that are marked for
repair. Its status explains anything that it couldn't place.

## Try it
Run these commands in one shell, from the project's top folder. They build the program, start three
pretend agents, and have the reconciler keep the services in [demo/fleet.json](demo/fleet.json)
running on them.

    stet build -o tmp/reconciler
    python3 demo/agent.py alpha 7071 & alpha=$!
    python3 demo/agent.py beta 7072 & beta=$!
    python3 demo/agent.py gamma 7073 & gamma=$!
    sleep 2
    tmp/reconciler run demo/fleet.json > tmp/run.log & reconciler=$!
    sleep 3
    tmp/reconciler status

After a line that gives the time of the last pass, the status shows a healthy fleet:

    SERVICE  WANTED  RUNNING  STARTING  SILENT  UNPLACED
    web           3        3         0       0         0
    search        2        2         0       0         0

    HOST   STATE        MEMORY  COPIES
    alpha  up     3512/4096 MB  1 search, 1 web
    beta   up     3512/4096 MB  1 search, 1 web
    gamma  up      512/2048 MB  1 web

    What's running matches the declaration.

Now take a host away, and wait for its grace period of five seconds to end.

    kill $beta
    sleep 10
    tmp/reconciler status

Its copy of web has been replaced, and the status says why its copy of search can't be:

    search: couldn't place 1 copy of 3000 MB:
      alpha has 584 MB free
      beta isn't answering
      gamma has 1024 MB free

You can also edit demo/fleet.json while it runs, and read the orders that it sends in tmp/run.log.
When you're done, stop everything and remove what the reconciler remembered.

    kill $reconciler $alpha $gamma
    rm -r reconciler-state

If you move the program elsewhere, take the `stet-tls-…` file beside it too.

## Commands
| Command | What it does |
|-|-|
| `run FILE` | Makes passes until it's stopped, and prints each order and each change of status. It reads FILE before every pass. After a bad edit it keeps to the last good one, and the status says so |
| `once FILE` | Makes one pass, and prints its orders and the status |
| `status` | Prints the status as of the last pass, and how long ago that was. It calls no agent |
| `check FILE` | Looks for mistakes in FILE |

What's remembered between passes is kept in `./reconciler-state`, or in the folder that
`--state DIR` names. Only one `run` or `once` can use a folder at a time, and either is safe to kill.
**Losing that folder can skip a grace period.** A host that was never heard from is taken to be
empty, so the copies of one that's silent just then are started elsewhere at once. **The declaration
can't be inside the state folder,** since the program refuses to take it from a place that it may edit.

**`run` stalls if nobody reads its output.** Once a pipe is full, it makes no more passes and sends no
more orders, so send the output to a file or to something that keeps reading.

`once` and `status` exit with 0 if what's running matches the declaration, and with 1 if it doesn't
yet, as in any pass that sends orders. The code is 2 for a mistake in the command line or the
declaration, and 3 for a state folder that's in use, damaged, unwritable or, for `status`, empty.

The last pass is out of date once it's older than three times the sum of the `interval_seconds` and
`timeout_seconds` that it used, which is 45 seconds by default. `status` then adds the last line
`This is out of date: is the reconciler running?` and exits with 1. **If you run `once` on a
schedule, set `interval_seconds` to match it.** A pass that's dated in the future isn't out of date,
so after the clock is set back, a reconciler that has stopped goes unnoticed for that much longer.

## The declaration
[demo/fleet.json](demo/fleet.json) has every field.

| Field | Meaning |
|-|-|
| `hosts` | Each has a `name`, its `agent`'s URL and the `memory_mb` that copies may use. `"repair": true` empties it |
| `services` | Each has a `name`, a number of `copies` and the `memory_mb` of one copy. `"spread": true` has its copies moved apart. `start_limit_seconds`, above 0, is how long a copy may take to start |
| `grace_seconds` | How long a host may be silent before it's *lost*, and its copies are replaced. The default is 60 |
| `interval_seconds` | The pause between passes. The default is 10 |
| `timeout_seconds` | How long an agent has to answer a call. The default is 5 |
| `max_moves` | How many moves may be under way at once. The default is 1 |
| `move_wait_seconds` | How long moves avoid a host that has returned from a silence, or failed a move of that service. The default is 300 |

Two hosts whose `agent` is the same text are a mistake, even if one is in repair. One address that's
spelled in two ways, as with `localhost` and `127.0.0.1`, isn't caught, and its host may then get no
orders.

A copy on a host in repair is stopped only once its replacement is running, and so is one whose
service's `memory_mb` has changed. If the replacement fits nowhere, the copy keeps running, and the
status says why. Such a copy is also kept if it restarts and is reported `starting`. A service keeps
as many of those as it lacks running copies, though start limits and overfull hosts treat them as
starting. One that was never reported running is stopped at once.

Copies of a service that isn't declared are stopped. **Empty a host before you delete it from the
file,** since it's then forgotten, along with whatever it runs.

When room is short, a service that would be left with no copy gets one before another gets a second,
unless it keeps failing to start. Room that's being freed isn't held for anyone, so **stop a service
in one edit, and use its room in the next.**

If a host's memory is lowered below what it runs, it's *overfull*, and stops copies until the rest fit,
even if they have nowhere else to go. It spares a service's last running copy first, and next one whose
others are all on other hosts that are still overfull. Hosts are relieved one at a time, in declared
order, and after duplicates are cleared, which is done without looking ahead. **This doesn't find the
best choice for every fleet,** so a service can still lose all its copies where another choice would
have kept one.

## Starts that keep failing
A start fails if its agent refuses it, or if its copy is dropped or reported `stopping` before it has
come up. After three passes of that on a host, the service's other hosts are tried first. Hosts that
have all had their three then take turns, oldest failure first, and so do failing services that want
the same room. A host's failures are forgotten when a copy of that service is first reported running
there. [NOTES.md](NOTES.md) gives the exact order.

## Giving up on a start
A copy that stays `starting` is waited for without end, unless its service has a
`start_limit_seconds`. Then one that still isn't running that long after it was ordered is given up.
It's told to stop, the same pass places its replacement, and the status says:

    web: a start on a failed: it took too long to start

That counts as one failed start on its host. The replacement may go to the same host, until starts
have failed there in three passes. A new limit also applies to copies that are already starting. A
copy that's reported running is kept, however late it came up, unless its stop has been accepted. One
on a silent host waits for that host's next report, or for the end of its grace period.
[NOTES.md](NOTES.md) says how the time is counted.

## Moving copies apart
For a spread service, a host is *behind* if it runs at least two fewer copies than another. The
service is *crowded* if such a host answers, isn't in repair and has room for a copy. A move then
starts one extra copy there, and once that's running, a duplicate is stopped. Moves get the room
that's left after a pass's other starts. A service has one at a time, and only begins one when it's
*whole*: its declared copies are all running and can stay, and it has no others but on lost hosts.
[NOTES.md](NOTES.md) says which service and host are chosen, and when a move fails or is called off.

What's running doesn't match while a move is under way or a spread service is crowded, even if it's
only waiting. The status says why:

    web: moving a copy to b
    db: isn't evenly spread:
      b has to wait its turn, as max_moves is 1
      c was silent, and has to wait until 2027-01-07T09:05:00.000Z

A move times out only by its service's `start_limit_seconds`: if its copy is given up, it fails. With
no limit, one whose copy stays `starting` counts toward `max_moves` until it's called off. **Keep
`move_wait_seconds` well above the time between passes,** or a host that refuses a move is chosen
again in each pass, and other moves may never get a turn.

## What an agent has to do
No real agent comes with this program. One answers two calls, in JSON and with status 200, as
[demo/agent.py](demo/agent.py) does. They carry no credentials, so keep agents on a private network.

`POST /report` lists every copy that the agent manages, with a ticket that it has never given before.
A copy's state is `starting`, `running` or `stopping`. It's listed from the moment that its start is
accepted until its memory is free, and the agent drops one that fails to come up.

    {"host": "alpha", "ticket": "9f2c",
     "copies": [{"id": "web-7730584b-4", "service": "web", "memory_mb": 512, "state": "running"}]}

**A report has to repeat the order's `memory_mb`.** If the agent rounds it, the copy is taken to have
an earlier size, and is replaced again and again.

`POST /orders` brings a pass's commands. The agent answers without waiting for them to finish, with
`{}` or with reasons for those that it won't carry out, as in `{"refused": {"ID": "no such image"}}`.

    {"ticket": "9f2c", "stop": ["web-7730584b-4"],
     "start": [{"id": "db-76d53b54-1", "service": "db", "memory_mb": 1024}]}

**If the ticket isn't that of its latest report, the agent has to do nothing,** and answers 409. That
makes a report the last word on a start that timed out: if it isn't listed, it can never happen, and
is safe to repeat.

**Report a copy as `stopping` as soon as its stop is accepted.** Once the reconciler has the receipt,
it counts the copy as stopping for as long as that's listed, and each pass that finds it `running` or
`starting` asks for the stop again. But after a refusal or no receipt, it believes the report, and a
copy that's still listed as `running` can then get the service's other copy stopped as a duplicate.
Receipts are saved at the end of their pass, so one is lost if the reconciler ends before that save.

## What's proved, and what's only tested
The compiler proves the following for every fleet. **Each proof is about one pass, and takes the
agents' reports at their word.**

- **No start overfills a host.** A new copy always fits beside everything that's there, on its way
  or still stopping. An overfull host that answers is told to stop copies until the rest
  fit, though its agent may refuse.
- **A start with no answer isn't forgotten.** Orders are saved before they're sent, and go only to a
  host that has reported in that pass, with its report's ticket. A start is remembered until its agent
  refuses it or reports again. What's saved reads back unchanged.
- **A pass with nothing to do sends nothing.** That's when the hosts that answer hold just the declared
  copies, within their memory, and none has to be replaced, moved apart or given up.
- **"Matches" can be trusted.** The status says so, and `once` and `status` exit with 0, exactly when
  there's nothing to do, every copy is running, no move is under way and no bad edit has been noted.
  Silent hosts are left out, whatever they may still run. `status` exits with 1 if the last pass is
  out of date, and otherwise relies on a state file that a pass wrote.
- **A silent host is lost exactly when its grace period ends,** though that starts again if the clock is
  set back to before it. Until then its copies still count, unless they're due to be replaced for a
  repair or a new size.
- **Nothing extra is started.** Apart from a move, a pass starts no more copies than a service lacks or
  has on overfull hosts. Its starts never leave more than the declared number, apart from copies
  that are due to be replaced, stopping or on a lost host.
- **A needed copy isn't stopped.** A running copy is stopped only if its service keeps its declared
  number running, or if its host is overfull and it wouldn't fit beside the rest. Nor is a needed
  replacement stopped in place of the old copy, unless its host is overfull or it's given up.
- **Extra copies are stopped.** On the hosts that answer, running copies beyond the declared number
  are told to stop, and so is every copy of a service that isn't declared.
- **A restart doesn't cost a copy its place.** If it's due to be replaced and is starting again, it's
  stopped only if its service keeps enough copies that are running or like it, its host is
  overfull, or it's given up.
- **A copy whose stop was accepted never counts again,** for as long as it's listed. That a new
  acceptance is in the pass's last save is only tested.
- **A missing copy is ordered if any host can take it.** That doesn't mean that it will come up.
- **First copies come first.** If a service is left with no copy, any room that it could have had
  went to the only copies of services that are at least as large. That leaves out room that's still
  being freed, and hosts where it's recorded as having failed in three passes.
- **A move is careful.** It begins only for a spread service that has no other move and keeps its
  declared copies running, and it starts just one more. None begins while `max_moves` are under way.
- **A copy is given up exactly when it's too slow.** Its host has just reported it still starting at or
  past its service's limit, and no stop of it has been accepted. Its time is saved before any order
  is sent, and is kept through silences, unless the clock is set back to before it began.
- **No two hosts have the same text as their `agent`** in a declaration that's accepted.

The proofs don't cover a crash, or how `run` and `once` hand the declaration and the state from one
pass to the next. After a stop with no saved receipt, a copy that's reported running counts as running,
so two passes can between them stop both copies of a duplicate. A copy that comes up just after its
report can still be given up. The proofs also don't say that a pass always ends, or never panics.

The rest is only tested:
- Tests check the order in which services are placed, which host gets a copy, which of equally spare
  copies is stopped, and which ones an overfull host loses.
- They check that a starting copy is stopped if it's a duplicate, or is due to be replaced and either
  has never run or is no longer needed.
- They check how failed starts are counted and forgotten, and that every host with room for a failing
  service keeps getting turns. Such a service is placed after the others, but it can still keep a
  larger one out, if its copies are given up and each replacement fits beside the one that's stopping.
- They check that a crowded service gets its move, where that goes, its waits, that its copy isn't
  cleared while it starts, how it ends or fails, and that moves come to an end.
- They check that every host's orders are sent just once in a pass, that ids don't repeat, and that
  passes come to rest.
- They check the rest of the status, including its reasons and the line that says it's out of date.
- They check reading the declaration, following edits to it, the state folder and its lock, and the
  HTTP calls.

The tests run the whole program with lost and late calls, failing disks, kills and generated outages,
and run the built one with 3,000 copies.

As it runs, the program checks that a report names its own host, lists no id twice and has only known
states. It also checks that a state file has no starts that overfill a host that answered, and counts
no copy whose stop was accepted. It assumes that agents keep their promises.

## Working on it
`stet test` runs the tests, and `stet prove` proves the claims. Start reading at src/pass.stet, which
makes one pass, and src/plan.stet, which decides its orders. The terms that the claims use are in
src/terms, and the tests of the whole program are in src/scenes. [NOTES.md](NOTES.md) has the rules
that must always hold, and the finer ones that this page leaves out.
